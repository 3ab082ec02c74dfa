test speed_of {
  0, 48_000                => KnobSpeed { speed: 0, octaves: 0 }
  750, 48_000              => KnobSpeed { speed: 0x0400_0000, octaves: 0 }
  1, 3                     => KnobSpeed { speed: 1_431_655_766, octaves: 0 }
  24_000, 48_000           => KnobSpeed { speed: 0x8000_0000, octaves: 0 }
  36_000, 48_000           => KnobSpeed { speed: 0x6000_0000, octaves: 1 }
  9_000_000_000_000_000, 1 => KnobSpeed { speed: 0x8000_0000, octaves: 6 }
}

test "an unplugged pitch changes nothing, and octaves are exact" (speed: Speed) {
  knob = KnobSpeed { speed }
  expect transpose(knob, 0) == speed
  expect transpose(knob, -12 * semitone) == speed / 2
  expect transpose(knob, 12 * semitone) == min(Int(speed) * 2, 1 << 31)
}

test "every pitch is in tune to one part in a million" {
  for pitch in -32_768..=32_767 {
    exact = 50_000_000.0 * F64(2).pow(F64(pitch) / 6144.0)
    expect (F64(transpose(KnobSpeed { speed: 50_000_000 }, i16(pitch))) / exact - 1.0).abs()
      < 1.0e-6
  }
}
