// What a child hears after turning a knob.

import ../patchcord {
  DividerKnobs, FilterKnobs, FilterMode, OscillatorKnobs, Patch, SampleRate, speaker,
}
import ./helpers { Toy, held }

test "an oscillator goes on from the same point in its cycle" {
  var toy = Toy.at_each_block_size()
  saw = OscillatorKnobs { wave: :saw, frequency: 100, level: 1_000 }
  voice = toy.patch.add_oscillator(saw)
  toy.patch.plug(voice.out, speaker)
  expect toy.play(3) == [1_000, 800, 600]

  toy.patch.turn_oscillator(voice, OscillatorKnobs { ..saw, frequency: 50 })
  expect toy.play(3) == [400, 300, 200]

  toy.patch.turn_oscillator(voice, OscillatorKnobs { wave: :square, frequency: 50, level: 500 })
  expect toy.play(3) == [500, -500, -500]

  square = toy.patch.oscillator_knobs(voice)
  toy.patch.turn_oscillator(voice, OscillatorKnobs { ..square, frequency: 900.001 })
  expect toy.patch.oscillator_knobs(voice)
    == OscillatorKnobs { wave: :square, frequency: 900.001, level: 500 }
}

test "a filter that has settled stays settled" {
  var toy = Toy.at_each_block_size()
  tone = toy.patch.add_filter(FilterKnobs { cutoff: 50 })
  toy.patch.plug(toy.high, tone.input)
  toy.patch.plug(tone.out, speaker)
  _ = toy.play(1_000)

  toy.patch.turn_filter(tone, FilterKnobs { cutoff: 5, resonance: 100 })
  expect toy.play(100) == held(1_000, 100)

  toy.patch.turn_filter(tone, FilterKnobs { mode: :high_pass, cutoff: 5, resonance: 100 })
  expect toy.play(100) == held(0, 100)
}

test "a filter rings on in a new mode, as if it had always been in it" {
  toy = Toy.at_each_block_size()
  knobs = FilterKnobs { mode: each(FilterMode.all), cutoff: 20, resonance: 100 }
  rings = FilterMode.all.map(mode => {
    var played = copy toy
    tone = played.patch.add_filter(FilterKnobs { ..knobs, mode })
    played.patch.plug(toy.high, tone.input)
    played.patch.plug(tone.out, speaker)
    _ = played.play(10)
    played.patch.turn_filter(tone, knobs)
    played.play(100)
  })

  expect rings.all(ring => ring == rings[0]) and rings[0].min() != rings[0].max()
}

// Turns a divider by 8 when its count is 5.
fn with_turned_divider(knobs: DividerKnobs) -> Toy {
  var toy = Toy.at_each_block_size()
  slow = toy.patch.add_divider(DividerKnobs { divisor: 8, level: 1_000 })
  toy.patch.plug(toy.beat, slow.clock)
  toy.patch.plug(slow.out, speaker)
  _ = toy.play(520)
  toy.patch.turn_divider(slow, knobs)
  toy
}

test "a divider keeps a count that fits its new divisor" {
  var toy = with_turned_divider(DividerKnobs { divisor: 16, level: 1_000 })
  expect toy.play(1_081) == held(1_000, 280) + held(0, 800) + [1_000]
}

test "a divider keeps the remainder of a count that doesn't fit" {
  var toy = with_turned_divider(DividerKnobs { divisor: 4, level: 700 })
  expect toy.play(480) == held(700, 80) + held(0, 200) + held(700, 200)
}

test "a divider that's turned before its first tick stays silent" {
  var toy = Toy.at_each_block_size()
  slow = toy.patch.add_divider(DividerKnobs { divisor: 8 })
  toy.patch.plug(slow.out, speaker)
  toy.patch.turn_divider(slow, DividerKnobs { divisor: 4 })
  expect toy.play(10) == held(0, 10)
}

test "a rise that a knob causes at a clock or a reset counts" {
  var toy = Toy.at_each_block_size()
  (tune, is_reset) = (toy.add_tune(), each(false, true))
  shut = OscillatorKnobs { wave: :square, frequency: 0, level: 0 }
  gate = toy.patch.add_oscillator(shut)
  toy.patch.plug(gate.out, if is_reset { tune.reset } else { tune.clock })
  expect toy.play(375).last() == 400

  toy.patch.turn_oscillator(gate, OscillatorKnobs { ..shut, level: 30_000 })
  expect toy.play(10) == held(if is_reset { 100 } else { 500 }, 10)
}

test "a delayed cord carries the sample that was played before the turn" {
  var toy = Toy.at_each_block_size()
  knobs = OscillatorKnobs { wave: :square, frequency: 0, level: 1 }
  offset = toy.patch.add_oscillator(knobs)
  toy.patch.plug(offset.out, offset.level)
  toy.patch.plug(offset.out, speaker)
  expect toy.play(5) == [1, 2, 3, 4, 5]

  toy.patch.turn_oscillator(offset, OscillatorKnobs { ..knobs, level: 100 })
  expect toy.play(5) == [105, 205, 305, 405, 505]
}

data Panel { voice: OscillatorKnobs, tone: FilterKnobs, slow: DividerKnobs }

test "any knobs read back exactly" (rate: SampleRate, first: Panel, second: Panel) {
  var patch = Patch(rate)
  voice = patch.add_oscillator(first.voice)
  (tone, slow) = (patch.add_filter(first.tone), patch.add_divider(first.slow))
  twin = copy patch
  patch.turn_oscillator(voice, second.voice)
  patch.turn_filter(tone, second.tone)
  patch.turn_divider(slow, second.slow)
  for (asked, panel) in [(twin, first), (patch, second)] {
    expect asked.oscillator_knobs(voice) == panel.voice
    expect asked.filter_knobs(tone) == panel.tone and asked.divider_knobs(slow) == panel.slow
  }
}
