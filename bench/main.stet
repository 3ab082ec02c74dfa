// Times patches of several shapes and sizes.

import patchcord { BlockSize, DividerKnobs, FilterKnobs, Hertz, OscillatorKnobs, Patch, speaker }
import random

const sample_rate = 48_000

// `voices` has no loops, `growls` has a small one in each voice, and `tangle` is plugged at random.
type Shape = voices | growls | tangle

fn main() {
  Console.print("shape   modules  block  ns a module a sample  times real time  us a move")
  for shape in Shape.all {
    for block_size in [1, 16, 128, 1_024] { measure(shape, 32, block_size) }
    measure(shape, 1_024, 128)
  }
}

fn measure(shape: Shape, module_count: Size, block_size: BlockSize) {
  var patch = Patch(sample_rate, block_size)
  match shape {
    :voices | :growls => for at in 0..module_count / 4 {
      add_voice(edit patch, at, shape is :growls)
    }
    :tangle => add_tangle(edit patch, module_count)
  }

  var samples = List.filled(50_000_000 / module_count, i16(0))
  start = Clock.monotonic()
  patch.render(edit samples)
  seconds = (Clock.monotonic() - start).float_seconds()

  columns = [
    shape.name.pad_end(6),
    "{module_count}".pad_start(7),
    "{block_size}".pad_start(5),
    (seconds * 1.0e9 / F64(samples.size * module_count)).to_fixed(2).pad_start(20),
    (F64(samples.size) / F64(sample_rate) / seconds).to_fixed(0).pad_start(15),
    "{time_to_move(edit patch).micros()}".pad_start(9),
  ]

  Console.print(columns.join("  "))
}

fn time_to_move(edit patch: Patch) -> Duration {
  cords = patch.cords()
  start = Clock.monotonic()
  for cord in cords { patch.move_cord(cord, cord) }
  (Clock.monotonic() - start) / cords.size
}

fn add_voice(edit patch: Patch, number: Size, has_loop: Bool) {
  voice = patch.add_oscillator(OscillatorKnobs { wave: :saw, frequency: Hertz(110 + number) })
  beat = patch.add_oscillator(OscillatorKnobs { wave: :sine, frequency: 4 })
  tune = patch.add_sequencer([0, 2_048, 3_584])
  tone = patch.add_filter(FilterKnobs { cutoff: 800, resonance: 50 })
  patch.plug(beat.out, tune.clock)
  patch.plug(tune.out, voice.pitch)
  patch.plug(voice.out, tone.input)
  patch.plug(tone.out, speaker)
  if has_loop { patch.plug(tone.out, voice.pitch) }
}

fn add_tangle(edit patch: Patch, module_count: Size) {
  var rng = random.new(1), inputs = List<patchcord.Input>(), outputs = List<patchcord.Output>()
  for _ in 0..module_count / 4 {
    voice = patch.add_oscillator(OscillatorKnobs { wave: :sine, frequency: 220 })
    tone = patch.add_filter(FilterKnobs { cutoff: 800, resonance: 50 })
    third = patch.add_divider(DividerKnobs { divisor: 3 })
    tune = patch.add_sequencer([-2_048, 0, 3_584])
    inputs.extend([voice.pitch, voice.level, tone.input, tone.cutoff])
    inputs.extend([third.clock, third.reset, tune.clock, tune.reset])
    outputs.extend([voice.out, tone.out, third.out, tune.out])
  }

  for input in inputs + [speaker] { patch.plug(outputs[rng.below(outputs.size)], input) }
}
