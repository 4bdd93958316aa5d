const key_text = "000102030405060708090a0b0c0d0e0f"

fn score(key: Str, pass_id: Str, station: Str) -> u64 {
  PassKey(SharedKey.from_hex(key) else panic("the test's key is valid"), pass_id).score(station)
}

// These came from a separate implementation. If they change, old and new stations will disagree.
test "scores are the same in every version" {
  expect score(key_text, "25544/48213", "kiruna") == 0xba3d_cf45_757b_dfb1
  expect score(key_text, "25544/48213", "tromsø") == 0x48_980e_7a19_24b2
  expect score(key_text, "25544/48214", "kiruna") == 0x9070_3514_5c6e_2ed4
  expect score(key_text, "", "") == 0x1c77_c9bf_ecc7_7838
}

// So did these.
test "a station's name is hashed whole, and as it's spelled" {
  id = "25544/48213"
  expect score(key_text, id, "ground-station-north") == 0x02a2_59ad_d478_1b7a
  expect score(key_text, id, "ground-station-south") == 0x7c70_55dd_66f5_7d9e
  expect score(key_text, id, "x".repeat(1000)) == 0xa620_a76f_417d_a1b4
  expect score(key_text, id, "Kiruna") == 0x904b_b82c_7e40_1171
  expect score(key_text, id, " kiruna ") == 0xfca5_2d7f_141e_35e1
  expect score(key_text, id, "kiruna\0") == 0x70d6_4f78_0086_d207

  // These are two ways to write the same letter.
  expect score(key_text, id, "troms\u{f6}") == 0x2c9d_3f39_bb2b_da59
  expect score(key_text, id, "tromso\u{308}") == 0xfd5e_aebb_4d52_d0e6
}

test "a pass's id is hashed whole, and as it's spelled" {
  long_id = "NOAA-19/2027-01-07T10:39:24Z/Orbit-92301"
  expect score(key_text, long_id, "kiruna") == 0x2a55_cf86_32d1_8a76
  expect score(key_text, "9".repeat(1000), "kiruna") == 0x93ff_f166_a7cc_7220
  expect score(key_text, " 25544/48213 ", "kiruna") == 0x7dbe_1c71_9f52_d6c4
}

test "a key's hex gives its bytes" (bytes: [u8; 16]) {
  expect SharedKey.from_hex(codec.hex(bytes))?.bytes() == bytes
  expect SharedKey.from_hex(codec.hex(bytes).upper_ascii())?.bytes() == bytes
}

test "anything but 32 hex digits is refused" {
  text = each("", "00", key_text[1..], "{key_text}00", "{key_text}\n", "g{key_text[1..]}")
  expect SharedKey.from_hex(text) is none
}

test "a key isn't picked out of a longer text" {
  text = each(" {key_text}", "0x{key_text}", `"` + key_text + `"`, key_text.repeat(2))
  expect SharedKey.from_hex(text) is none
}

test "every byte of the key affects a score" {
  var bytes = [u8(0); 16]
  before = PassKey(SharedKey(bytes), "pass").score("kiruna")
  bytes[each(0..16)] = 1
  expect PassKey(SharedKey(bytes), "pass").score("kiruna") != before
}

test "a pass's id doesn't run into a station's name" {
  expect score(key_text, "ab", "c") != score(key_text, "a", "bc")
}
