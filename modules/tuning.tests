// The coefficients as they're defined, in plain Ints.
fn plain_tune(speeds: CutoffSpeeds, damping: Int, bend: Sample) -> (Int, Int) {
  speed = Int(max(transpose(speeds.knob, bend), speeds.lowest))
  (entry, between) = (speed / (1 << 21), speed % (1 << 21))
  gain = (Int(tangents[entry]) * ((1 << 21) - between) + Int(tangents[entry + 1]) * between) >> 21
  (gain, one * one / (one + gain * (gain + damping) / one))
}

test "a sweep gives the plain coefficients for every bend" {
  knob = KnobSpeed { speed: each(u32(0), 1_000_001, 89_478_486, 1 << 31) }
  speeds = CutoffSpeeds { knob, lowest: each(u32(0), 89_478) }
  damping = each(i32(one / 10), 23_726_566)
  var bends = [i16(0); capacity], tunings = Tunings {}
  for start in -32_768..32_768 by capacity {
    for at in 0..capacity { bends[at] = i16(start + at) }
    tunings.sweep(speeds, damping, bends, capacity)
    for at, bend in bends {
      tuned = tune(speeds, damping, bend)
      expect (Int(tuned.gain), Int(tuned.keep)) == plain_tune(speeds, damping, bend)
      expect tunings.get(at) == tuned
    }
  }
}

test "a reciprocal is exact" (start: Divisor) {
  for number in start..=min(start + 1_000, 64 * one) {
    expect reciprocal(number) == one * one / Int(number)
  }
}

test "a sweep is right whether or not its bends stay within a window" (
  speeds: CutoffSpeeds,
  first: Sample,
) {
  slope = each(-500, -33, -32, -3, 3, 28, 33, 500)
  var bends = [i16(0); capacity], tunings = Tunings {}
  for at in 0..capacity { bends[at] = i16.wrap(first + slope * at) }
  tunings.sweep(speeds, one, bends, capacity)
  for at, bend in bends { expect tunings.get(at) == tune(speeds, one, bend) }
}
