// A slider sends hundreds of values a second, so each should be as quick in a large patch as in a
// small one.

import patchcord {
  Divider, DividerKnobs, Filter, FilterKnobs, Hertz, Oscillator, OscillatorKnobs, Patch, Sequencer,
  speaker,
}
import ./timing { check_time }

data Toy { patch: Patch, voice: Oscillator, tone: Filter, slow: Divider, tune: Sequencer }

fn main() {
  var few = Toy(1), many = Toy(2_000)

  // Only the best of many tries counts, so that a busy machine doesn't fail this.
  var small = 1h, large = 1h
  for _ in 0..100 {
    small = min(small, few.time_to_slide())
    large = min(large, many.time_to_slide())
  }

  Console.print("8,000 calls took {small} in a small patch, and {large} in a large one")
  check_time(large, baseline: small, most_times: 3)
}

fn Toy.new(other_count: Size) -> Toy {
  var patch = Patch(48_000)
  for _ in 0..other_count { patch.plug(patch.add_sequencer([1]).out, speaker) }
  voice = patch.add_oscillator(OscillatorKnobs { wave: :saw, frequency: 1 })
  tone = patch.add_filter(FilterKnobs { cutoff: 1 })
  slow = patch.add_divider(DividerKnobs { divisor: 1 })
  tune = patch.add_sequencer(List.filled(1 + other_count, i16(0)))
  Toy { patch, voice, tone, slow, tune }
}

fn Toy.time_to_slide(edit self) -> Duration {
  start = Clock.monotonic()
  for value in 1..=1_000 {
    voice = OscillatorKnobs { ..@patch.oscillator_knobs(@voice), frequency: Hertz(value) }
    @patch.turn_oscillator(@voice, voice)
    @patch.turn_filter(@tone, FilterKnobs { ..@patch.filter_knobs(@tone), cutoff: Hertz(value) })
    @patch.turn_divider(@slow, DividerKnobs { ..@patch.divider_knobs(@slow), divisor: value })
    @patch.set_step(@tune, 0, @patch.step(@tune, 0) ^ 1)
  }

  Clock.monotonic() - start
}
