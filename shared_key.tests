const key_text = "000102030405060708090a0b0c0d0e0f"

fn score(key: Str, pass_id: Str, station: Str) -> u64 {
  PassKey(SharedKey.from_hex(key) else panic("the test's key is valid"), pass_id).score(station)
}

// These came from a separate implementation. If they change, old and new stations will disagree.
test "scores are the same in every version" {
  expect score(key_text, "25544/48213", "kiruna") == 0xba3d_cf45_757b_dfb1
  expect score(key_text, "25544/48213", "tromsø") == 0x48_980e_7a19_24b2
  expect score(key_text, "25544/48214", "kiruna") == 0x9070_3514_5c6e_2ed4
  expect score(key_text, "", "") == 0x1c77_c9bf_ecc7_7838
}

test "a key's hex gives its bytes" (bytes: [u8; 16]) {
  expect SharedKey.from_hex(codec.hex(bytes)) == SharedKey(bytes)
  expect SharedKey.from_hex(codec.hex(bytes).upper_ascii()) == SharedKey(bytes)
}

test "anything but 32 hex digits is refused" {
  text = each("", "00", key_text[1..], "{key_text}00", "{key_text}\n", "g{key_text[1..]}")
  expect SharedKey.from_hex(text) is none
}

test "every byte of the key affects a score" {
  var bytes = [u8(0); 16]
  before = PassKey(SharedKey(bytes), "pass").score("kiruna")
  bytes[each(0..16)] = 1
  expect PassKey(SharedKey(bytes), "pass").score("kiruna") != before
}

test "a pass's id doesn't run into a station's name" {
  expect score(key_text, "ab", "c") != score(key_text, "a", "bc")
}
