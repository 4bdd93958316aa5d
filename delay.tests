// These came from a separate implementation. If they change, old and new stations will disagree.
test "delays are the same in every version" {
  expect knots.sum() == 1_949_141_115_325
  expect delay_of(0) == (1 << 62) + 1
  expect delay_of(0x0123_4567_89ab_cdef) == 563_042_275_926_525_111
  expect delay_of(0x8000_0000_0000_0000) == (1 << 56) + 1
  expect delay_of(0xfedc_ba98_7654_3210) == 463_062_637_323_480
  expect delay_of(0xffff_ffff_ffff_ffff) == 3_026_290
}

test "every knot is its logarithm, rounded down" {
  for index, value in knots {
    exact = (2048.0 / F64(1024 + index)).log2() * F64(1 << 32)
    expect F64(value) <= exact < F64(value + 1)
  }
}

type Shift = Int where 0 <= it < 64

test "a delay is close to the logarithm" (bits: u64, shift: Shift) {
  score = bits >> shift
  exact = 64.0 - F64(score | 1).log2()
  expect (F64(delay_of(score)) / F64(1 << 56) - exact).abs() < 2e-7
}

test "a higher score never waits longer" (a: u64, b: u64) {
  expect delay_of(max(a, b)) <= delay_of(min(a, b))
}

test "delays keep their order where two segments or octaves meet" {
  for octave in 0..53 {
    for segment in 0..segments {
      start = u64(segments + segment) << (53 - octave)
      expect delay_of(start) <= delay_of(start - 1)
    }
  }
}
