// Why a higher pitch is never slower.

part of pitch

// The build checks that the ratios grow, even from the last part of a semitone to the next one.
const ratios_grow: Bool =
  fine_ratios.is_sorted() and fine_ratios[0] == 1 << fine_bits and check_semitones()

fn check_semitones() -> Bool {
  claim if result {
    every at in 0..127 { semitone_grows(at) }
  }

  for at in 0..127 {
    if not semitone_grows(at) { return false }
  }

  true
}

fn semitone_grows(at: Size) -> Bool {
  require at < 127

  u64(fine_ratios[semitone - 1]) * coarse_ratios[at] <= u64(coarse_ratios[at + 1]) << fine_bits
}

pub proof fn higher_is_faster(knob: KnobSpeed, low: Sample, high: Sample) {
  require low <= high
  claim transpose(knob, low) <= transpose(knob, high)
  decreases Int(high) - low

  if low < high {
    next_is_faster(knob, low)
    higher_is_faster(knob, low + 1, high)
  }
}

proof fn next_is_faster(knob: KnobSpeed, pitch: Sample) {
  require pitch < 32_767
  claim transpose(knob, pitch) <= transpose(knob, pitch + 1)

  prove ratios_grow

  spec part = Int(pitch).floor_mod(semitone)
  spec whole = Int(coarse_entry(pitch))
  spec nudged = (Int(knob.speed) * fine_ratios[part]) >> fine_bits
  if part < semitone - 1 {
    prove coarse_entry(pitch + 1) == whole and Int(pitch + 1).floor_mod(semitone) == part + 1
    mul_monotonic(fine_ratios[part], fine_ratios[part + 1], knob.speed)
  } else {
    prove coarse_entry(pitch + 1) == whole + 1 and Int(pitch + 1).floor_mod(semitone) == 0
    prove semitone_grows(whole)
    mul_monotonic(nudged << fine_bits, Int(knob.speed) * fine_ratios[part], coarse_ratios[whole])
    mul_monotonic(
      Int(fine_ratios[part]) * coarse_ratios[whole],
      Int(coarse_ratios[whole + 1]) << fine_bits,
      knob.speed,
    )
  }
}
