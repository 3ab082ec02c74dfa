// A toy's sound waits while a cord is changed. Plugging one in plans the patch once, and pulling it
// out again shouldn't take much longer, however many loops the rest of the patch has.

import patchcord { Cord, Oscillator, OscillatorKnobs, Patch, speaker }
import random { Rng }
import ./timing { check_time }

// Each has a thousand loops or more.
table Shape  | module_count: Size {
  chain      | 1_000
  all_to_all | 64
  tangle     | 300
}

fn main() {
  var rng = random.new(1)
  for shape in Shape.all {
    var patch = Patch(48_000)
    rack = add_loops(edit patch, shape, edit rng)
    (before, beside) = (add_saw(edit patch), add_saw(edit patch))
    member = rack[rng.below(rack.size)]
    patch.plug(beside.out, member.level)
    patch.plug(member.out, beside.level)

    // These lead out of the loops, into them, and round a small loop beside them.
    compare_times(edit patch, Cord { from: member.out, to: speaker })
    compare_times(edit patch, Cord { from: before.out, to: member.pitch })
    compare_times(edit patch, Cord { from: beside.out, to: member.pitch })
  }
}

fn add_loops(edit patch: Patch, shape: Shape, edit rng: Rng) -> List<Oscillator> {
  rack = List.filled_by(shape.module_count, _ => add_saw(edit patch))
  for at, member in rack {
    match shape {
      :chain => {
        if at > 0 { patch.plug(rack[at - 1].out, member.pitch) }
        patch.plug(member.out, rack[0].level)
      }
      :all_to_all => for other in rack { patch.plug(member.out, other.pitch) }
      :tangle => for _ in 0..12 { patch.plug(member.out, rack[rng.below(rack.size)].pitch) }
    }
  }

  rack
}

fn add_saw(edit patch: Patch) -> Oscillator {
  patch.add_oscillator(OscillatorKnobs { wave: :saw, frequency: 100 })
}

// Only the best of many tries counts, so that a busy machine doesn't fail this.
fn compare_times(edit patch: Patch, cord: Cord) {
  var plugging = 1h, unplugging = 1h
  for _ in 0..30 {
    start = Clock.monotonic()
    patch.plug(cord.from, cord.to)
    plugged = Clock.monotonic()
    patch.unplug(cord.from, cord.to)
    unplugging = min(unplugging, Clock.monotonic() - plugged)
    plugging = min(plugging, plugged - start)
  }

  check_time(unplugging, baseline: plugging, most_times: 4)
}
