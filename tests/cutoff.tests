// What a child hears with a filter's cutoff at the bottom of its slider.

import ../patchcord { FilterKnobs, FilterMode, Hertz, OscillatorKnobs, Sample, speaker }
import ./helpers { Toy }

test "a ringing filter dies away after its cutoff is turned to 0" {
  var toy = Toy.at_each_block_size(48_000)
  knobs = FilterKnobs { mode: each(FilterMode.all), cutoff: 440, resonance: 50 }
  voice = toy.patch.add_oscillator(OscillatorKnobs { wave: :sine, frequency: 440 })
  tone = toy.patch.add_filter(knobs)
  toy.patch.plug(voice.out, tone.input)
  toy.patch.plug(tone.out, speaker)
  _ = toy.play(4_825)

  toy.patch.turn_filter(tone, FilterKnobs { ..knobs, cutoff: 0 })
  toy.patch.unplug(voice.out, tone.input)
  _ = toy.play(9 * 48_000)
  expect toy.play(48_000).all(sample => -2 <= sample <= 2)
  expect toy.patch.filter_knobs(tone).cutoff == 0
}

// Four seconds of a steady 1,000 through a low-pass, which has a steady signal in its cutoff's
// input.
fn low_passed(cutoff: Hertz, input: Sample) -> List<Sample> {
  var toy = Toy.at_each_block_size()
  tone = toy.patch.add_filter(FilterKnobs { cutoff })
  toy.patch.plug(toy.high, tone.input)
  toy.patch.plug(toy.patch.add_sequencer([input]).out, tone.cutoff)
  toy.patch.plug(tone.out, speaker)
  toy.play(4_000)
}

test "a cutoff that's set or transposed below 1 Hz sounds like 1 Hz" {
  heard = each(low_passed(1, 0), low_passed(0, 0), low_passed(2, -12_288))
  expect [heard[0], heard[100], heard[500], heard[3_999]] == [0, 147, 980, 1_000]
}

test "a knob below 1 Hz is transposed from where it's set" {
  expect low_passed(0.5, 12_288)[100] == 424
}

test "every cutoff sounds the same at a sample rate where its limits clash" {
  var toy = Toy.at_each_block_size(2)
  tone = toy.patch.add_filter(FilterKnobs { cutoff: each(0, 1, 1_000) })
  toy.patch.plug(toy.high, tone.input)
  toy.patch.plug(tone.out, speaker)
  expect toy.play(4) == [801, 1_152, 891, 1_073]
}
