// What a child hears from a patch that nobody is changing, at any block size.

import ../patchcord {
  BlockSize, DividerKnobs, FilterKnobs, Hertz, Level, OscillatorKnobs, Patch, Sample, Steps,
  semitone, speaker,
}
import ./helpers { add_offset, add_square, play }

test "a patch with nothing in its speaker is silent" {
  var patch = Patch(8)
  expect play(edit patch, 0).is_empty() and play(edit patch, 2) == [0, 0]
  _ = add_offset(edit patch, 5)
  expect play(edit patch, 2) == [0, 0]
}

test "a tick reaches the speaker through a chain of modules in the same sample" {
  var patch = Patch(8, block_size: each(1, 3, 128))
  voice = add_offset(edit patch, 0)
  steps = patch.add_sequencer([10, 20, 30])
  half = patch.add_divider(DividerKnobs { divisor: 2 })
  clock = add_square(edit patch, 4)
  patch.plug(voice.out, speaker)
  patch.plug(steps.out, voice.level)
  patch.plug(half.out, steps.clock)
  patch.plug(clock, half.clock)
  expect play(edit patch, 13) == [10, 10, 10, 10, 20, 20, 20, 20, 30, 30, 30, 30, 10]
}

test "a signal goes round a ring of any length once in each sample" {
  var patch = Patch(8, block_size: each(1, 3, 128))
  ring = List.filled_by(each(1, 2, 7), i => add_offset(edit patch, if i == 0 { 1 } else { 0 }))
  for at, member in ring { patch.plug(member.out, ring[(at + 1) % ring.size].level) }
  patch.plug(ring[ring.size - 1].out, speaker)
  expect play(edit patch, 5) == [1, 2, 3, 4, 5]
}

test "cords in one input are added up before they're clipped" {
  var patch = Patch(8)
  for _ in 0..2 { patch.plug(patch.add_sequencer([30_000]).out, speaker) }
  expect play(edit patch, 1) == [32_767]
  patch.plug(patch.add_sequencer([-29_000]).out, speaker)
  expect play(edit patch, 1) == [31_000]
}

test "any divider is at its level for half of its ticks" (extra: u8, level: Level) {
  divisor = 1 + Int(extra)
  var patch = Patch(8)
  slow = patch.add_divider(DividerKnobs { divisor, level })
  patch.plug(add_square(edit patch, 4), slow.clock)
  patch.plug(slow.out, speaker)
  for at, sample in play(edit patch, 5 * divisor) {
    expect sample == if at % (2 * divisor) < divisor { level } else { 0 }
  }
}

test "any sequencer plays all its steps in turn, and says which one it's on" (steps: Steps) {
  var patch = Patch(8)
  tune = patch.add_sequencer(steps)
  patch.plug(add_square(edit patch, 4), tune.clock)
  patch.plug(tune.out, speaker)
  for at, step in steps + steps {
    expect play(edit patch, 2) == [step, step] and patch.position(tune) == at % steps.size
  }
}

test "a high knob that's transposed down plays the same note at any sample rate" {
  rate = each(u32(48_000), 8_000)
  var patch = Patch(rate)
  voice = patch.add_oscillator(OscillatorKnobs { wave: :square, frequency: 7_040 })
  patch.plug(patch.add_sequencer([-48 * semitone]).out, voice.pitch)
  patch.plug(voice.out, speaker)
  expect play(edit patch, rate).chunks_by(sample => sample > 0).size == 2 * 440
}

// The model's sessions are short and busy. This one has long quiet stretches, as real music does.
fn slow_tune(block_size: BlockSize, call_size: Size) -> List<Sample> {
  var patch = Patch(12_000, block_size), heard = List<Sample>()
  beat = patch.add_oscillator(OscillatorKnobs { wave: :sine, frequency: 9.7 })
  third = patch.add_divider(DividerKnobs { divisor: 3 })
  tune = patch.add_sequencer([0, 2_048, -3_584])
  voice = patch.add_oscillator(OscillatorKnobs { wave: :saw, frequency: 220 })
  tone = patch.add_filter(FilterKnobs { cutoff: 900, resonance: 90 })
  patch.plug(beat.out, third.clock)
  patch.plug(third.out, tune.clock)
  patch.plug(tune.out, voice.pitch)
  patch.plug(voice.out, tone.input)
  patch.plug(tone.out, tone.cutoff)
  patch.plug(tone.out, speaker)
  while heard.size < 12_000 { heard.append(play(edit patch, call_size)) }
  heard
}

test "a second of a slow tune is the same at every block size and call size" {
  expect slow_tune(each(3, 128, 4_097, 100_000), each(480, 12_000)) == slow_tune(1, 1)
}

test "everything can be plugged into everything, with every knob at its limit" {
  rate = each(u32(1), 48_000, u32.max_value())
  frequency = each(Hertz.units(0), Hertz.units(440_000), Hertz.units(Int.max_value()))
  sounds = [1, 64].map(block_size => {
    var patch = Patch(rate, block_size)
    voice = patch.add_oscillator(OscillatorKnobs { wave: :square, frequency, level: 32_767 })
    tone = patch.add_filter(FilterKnobs { mode: :high_pass, cutoff: frequency, resonance: 100 })
    slow = patch.add_divider(DividerKnobs { divisor: Int.max_value(), level: 32_767 })
    tune = patch.add_sequencer([-32_768, 32_767])
    for from in [voice.out, tone.out, slow.out, tune.out] {
      for to in [voice.pitch, voice.level, tone.input, tone.cutoff] { patch.plug(from, to) }
      for to in [slow.clock, slow.reset, tune.clock, tune.reset, speaker] { patch.plug(from, to) }
    }

    play(edit patch, 500)
  })

  expect sounds[0] == sounds[1]
}

test "a filter that's resting in a loop wakes on the sample that its signal changes" {
  sounds = [1, 128].map(block_size => {
    var patch = Patch(8_000, block_size)
    beat = add_square(edit patch, 9)
    tone = patch.add_filter(FilterKnobs { mode: :band_pass, cutoff: 500 })
    patch.plug(beat, tone.input)
    patch.plug(tone.out, tone.cutoff)
    patch.plug(tone.out, speaker)
    play(edit patch, 2_000)
  })

  expect sounds[0] == sounds[1]
}
