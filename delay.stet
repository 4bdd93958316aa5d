// Turns a score into a delay: about -log2(score / 2^64), in units of 2^-56.
//
// Scores are spread evenly, so delays are spread exponentially. If each station divides its delay
// by its weight, its chance of having the shortest is its share of the total weight. Multiplying
// the score itself by the weight would favor heavy stations far more than that.
//
// There are no floats here, since two machines' logarithms may differ in the last bit. Like scores,
// delays must never change.

// A delay is never 0, so that it always takes forever at a weight of 0.
pub type Delay = u64 where it >= 1

// The logarithm is drawn as a straight line across each of this many segments of an octave.
const segments = 1024

// The number of positions within a segment.
const steps = 1 << 24

// A delay at the end of a segment, in units of 2^-32.
pub type Knot = Int where 0 <= it <= 1 << 32

pub const knots: [Knot; segments + 1] = all_knots() else panic("a knot is too large")

pub fn delay_of(score: u64) -> Delay {
  odd_score = score | 1  // 0 has no logarithm.
  octaves = odd_score.leading_zeros()
  mantissa = odd_score <<% octaves
  segment = Int(mantissa >> 53) % segments
  step = Int(mantissa >> 29) % steps
  within_octave = knots[segment] * (steps - step) + knots[segment + 1] * step
  u64(octaves * (1 << 56) + within_octave + 1)
}

fn all_knots() -> [Knot; segments + 1]? {
  var all: [Knot; segments + 1] = [0; segments + 1]
  for index in 0..=segments { all[index] = try knot(index) }
  all
}

// Returns log2(2 * segments / (segments + index)), rounded down. Squaring a number doubles its
// logarithm, so each squaring reveals one more bit. This only runs while the package is built.
fn knot(index: Int) -> Knot? {
  require 0 <= index <= segments

  one: i128 = 1 << 62
  var number = one * 2 * segments / (segments + index), bits = 0
  for _ in 0..=32 {
    invariant 0 <= number < 4 * one

    bits *= 2
    if number >= 2 * one {
      bits += 1
      number /= 2
    }

    number = number * number / one
  }

  Knot.of(bits)
}
