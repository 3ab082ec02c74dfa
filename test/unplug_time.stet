// A toy's sound waits while a cord is changed. Plugging one in plans the patch once, and pulling it
// out again shouldn't take much longer, however many loops the rest of the patch has.

import patchcord { Cord, Oscillator, OscillatorKnobs, Patch, speaker }

data TooSlow { plugging: Duration, unplugging: Duration }

TooSlow is Shown {
  fn text(self) -> Text {
    "plugging took {@plugging}, and unplugging took {@unplugging}"
  }
}

fn main() {
  var patch = Patch(48_000)
  chain = List.filled_by(1_000, _ => add_saw(edit patch))
  for at in 1..chain.size {
    patch.plug(chain[at - 1].out, chain[at].pitch)
    patch.plug(chain[at].out, chain[0].level)
  }

  compare_times(edit patch, Cord { from: chain[999].out, to: speaker })
}

fn add_saw(edit patch: Patch) -> Oscillator {
  patch.add_oscillator(OscillatorKnobs { wave: :saw, frequency: 100 })
}

// Only the best of many tries counts, so that a busy machine doesn't fail this.
fn compare_times(edit patch: Patch, cord: Cord) {
  var plugging = 1h, unplugging = 1h
  for _ in 0..30 {
    start = Clock.monotonic()
    patch.plug(cord.from, cord.to)
    plugged = Clock.monotonic()
    patch.unplug(cord.from, cord.to)
    unplugging = min(unplugging, Clock.monotonic() - plugged)
    plugging = min(plugging, plugged - start)
  }

  if unplugging > plugging * 4 { fail TooSlow { plugging, unplugging } }
}
