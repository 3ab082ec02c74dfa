test speed_of {
  0, 48_000                => 0
  750, 48_000              => 0x0400_0000
  1, 3                     => 1_431_655_766
  24_000, 48_000           => 0x8000_0000
  9_000_000_000_000_000, 1 => 0x8000_0000
}

test "an unplugged pitch changes nothing, and octaves are exact" (speed: Speed) {
  expect transpose(speed, 0) == speed
  expect transpose(speed, -12 * semitone) == speed / 2
  expect transpose(speed, 12 * semitone) == min(Int(speed) * 2, 1 << 31)
}

test "every pitch is in tune to one part in a million" {
  for pitch in -32_768..=32_767 {
    exact = 50_000_000.0 * F64(2).pow(F64(pitch) / 6144.0)
    expect (F64(transpose(50_000_000, i16(pitch))) / exact - 1.0).abs() < 1.0e-6
  }
}
