// Why an oscillator's vector code gives the same samples as its steps.

part of oscillator

proof fn steady_phases(unit: Oscillator, pitches: Block, size: Span) {
  require every at in 0..size { pitches[at] == pitches[0] }
  claim every at in 0..size + 1 {
    unit.phase_after(pitches, at) == unit.phase +% u32(at) *% transpose(unit.speed, pitches[0])
  }
}

fn sines_agree_at(x: Distance) -> Bool {
  round_to_sine(i32(x)) == narrow_sine(x, true)
    and round_to_sine(-i32(x)) == -i32(narrow_sine(x, false))
}

fn check_sines() -> Bool {
  claim if result {
    every x in 0..=32_768 { sines_agree_at(u16(x)) }
  }

  for x in 0..32_769 {
    if not sines_agree_at(u16(x)) { return false }
  }

  true
}

// The build tries every point.
const sines_agree: Bool = check_sines()

proof fn narrow_sine_is_exact(x: Distance) {
  claim sines_agree_at(x)

  prove sines_agree
}
