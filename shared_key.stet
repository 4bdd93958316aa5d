// The federation's secret, and the scores that it gives to stations.
//
// Scores are part of what stations agree on, so how they're worked out must never change.
import codec
import siphash

// Test reports and `stet eval` print even private fields, but never what's inside a seal. A
// `secret` field would make every caller grant `may reveal`. `from host to host` lets callers pass
// keys and plans through their own ports.
sealed Hidden from host to host

pub type SharedKey { hidden: Hidden<[u8; 16]> }

fn SharedKey.bytes(self) -> [u8; 16] { reveal @hidden }

// The bytes should be random, since whoever can guess them can predict every winner.
pub fn SharedKey.new(bytes: [u8; 16]) -> SharedKey {
  claim result.bytes() == bytes

  SharedKey { hidden: Hidden(bytes) }
}

// Reads a key from exactly 32 hex digits, in either case. Returns none for any other text.
pub fn SharedKey.from_hex(text: Str) -> SharedKey? {
  claim (result is not none) == (text.size == 32 and codec.is_hex(text))
  claim if result is some(read_key) {
    codec.hex_decoded(text) is some(decoded) and read_key.bytes()[..] == decoded
  }

  bytes = try codec.from_hex(text)
  if bytes.size != 16 { return none }
  var exact = [u8(0); 16]
  exact.copy_from(bytes)
  SharedKey(exact)
}

// Scores the stations for one pass. A pass's id is hashed once, however many stations see it.
pub type PassKey { bytes: [u8; 16] }

pub fn PassKey.new(key: SharedKey, pass_id: Str) -> PassKey {
  var bytes = [u8(0); 16]
  bytes.store_le64(0, siphash.siphash(key.bytes(), pass_id))
  bytes.store_le64(8, siphash.siphash(key.bytes(), bytes[..8]))
  PassKey { bytes }
}

// A score depends on no other station, which is why removing one leaves the rest in their order.
pub fn PassKey.score(self, station: Str) -> u64 { siphash.siphash(@bytes, station) }
