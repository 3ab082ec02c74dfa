// That the planner's drafts pass their checks is only tested, so this tries far more patches than
// the other tests do, and far larger ones. A draft that's refused panics.

import patchcord {
  DividerKnobs, FilterKnobs, Hertz, Input, OscillatorKnobs, Output, Patch, speaker,
}
import random

fn main() {
  for seed in 0..300 { repatch(seed, module_count: 1 + seed % 60) }
  repatch(0, module_count: 1_000)
}

// Plugs and unplugs at random, which goes from no loops, through many small ones, to one large one.
// Then it removes every module.
fn repatch(seed: Int, module_count: Size) {
  var rng = random.new(seed), patch = Patch(48_000)
  var inputs: List<Input> = [speaker], outputs = List<Output>()
  for _ in 0..module_count {
    (first, second, out) = add_any_module(edit patch, edit rng)
    inputs.extend([first, second])
    outputs.push(out)
  }

  var samples = List.filled(37, i16(0))
  for _ in 0..4 * module_count {
    if rng.chance(0.25) and rng.choice(patch.cords()) is some(cord) {
      patch.unplug(cord.from, cord.to)
    } else {
      from = rng.below(outputs.size)
      nearby = (2 * from + rng.between(-5, 8)).clamp(0, inputs.size - 1)
      patch.plug(
        outputs[from],
        inputs[if rng.chance(0.6) { nearby } else { rng.below(inputs.size) }],
      )
    }

    patch.render(edit samples)
  }

  rng.shuffle(edit outputs)
  for out in outputs {
    patch.remove(out)
    patch.render(edit samples)
  }
}

fn add_any_module(edit patch: Patch, edit rng: random.Rng) -> (Input, Input, Output) {
  frequency = Hertz(rng.below(2_000))
  match rng.below(3) {
    0 => {
      added = patch.add_oscillator(OscillatorKnobs { wave: :saw, frequency })
      (added.pitch, added.level, added.out)
    }
    1 => {
      added = patch.add_filter(FilterKnobs { cutoff: frequency })
      (added.input, added.cutoff, added.out)
    }
    else => {
      added = patch.add_divider(DividerKnobs { divisor: 2 })
      (added.clock, added.reset, added.out)
    }
  }
}
