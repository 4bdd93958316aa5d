// README.md's "How a winner is picked", written out so that the proofs can hold the package to it.
//
// FROZEN: Stations don't upgrade together, so what this file says of an input must never change. If
// a proof against it fails, mend the code. The two share only SipHash and the table of logarithms,
// whose every entry is tested. Keep it that way, or one slip would change both.
import siphash
import ../delay { knots }

pub spec fn score(key: [u8; 16], pass_id: Str, station: Str) -> u64 {
  a = sip(key, pass_id)
  b = sip(key, a.le_bytes())
  sip(a.le_bytes() + b.le_bytes(), station)
}

spec fn sip(key: [u8], input: [u8]) -> u64 {
  require key.size == 16

  siphash.siphash_spec(key, input, 2, 4)
}

pub spec fn delay(score: u64) -> Int {
  z = (score | 1).leading_zeros()
  shifted = (score | 1) <<% z
  i = Int((shifted >> 53) & 0x3ff)
  f = Int((shifted >> 29) & 0xff_ffff)
  z * (1 << 56) + knots[i] * ((1 << 24) - f) + knots[i + 1] * f + 1
}

// Whether station `a` comes before station `b` for this pass.
pub spec fn beats(key: [u8; 16], id: Str, a: Str, a_weight: u64, b: Str, b_weight: u64) -> Bool {
  (a_score, b_score) = (score(key, id, a), score(key, id, b))
  (a_product, b_product) = (delay(a_score) * b_weight, delay(b_score) * a_weight)
  if a_product != b_product { return a_product < b_product }
  if a_score != b_score { return a_score > b_score }
  a < b
}
