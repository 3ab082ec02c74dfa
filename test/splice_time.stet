// A toy's sound waits while a module is spliced in. That shouldn't take much longer than plugging
// in a cord, however many loops go through the one that's replaced.

import patchcord { Cord, FilterKnobs, OscillatorKnobs, Patch }
import ./timing { check_time }

fn main() {
  var patch = Patch(48_000)
  saw = OscillatorKnobs { wave: :saw, frequency: 100 }
  chain = List.filled_by(2_000, _ => patch.add_oscillator(saw))
  for at in 1..chain.size {
    patch.plug(chain[at - 1].out, chain[at].pitch)
    patch.plug(chain[at].out, chain[0].level)
  }

  // Every loop goes through this cord.
  cord = Cord { from: chain[0].out, to: chain[1].pitch }
  tone = patch.add_filter(FilterKnobs { cutoff: 900 })

  // Only the best of many tries counts, so that a busy machine doesn't fail this.
  var plugging = 1h, splicing = 1h
  for _ in 0..30 {
    var plugged = copy patch, spliced = copy patch
    start = Clock.monotonic()
    plugged.plug(cord.from, tone.input)
    middle = Clock.monotonic()
    spliced.splice(cord, tone.out)
    splicing = min(splicing, Clock.monotonic() - middle)
    plugging = min(plugging, middle - start)
  }

  check_time(splicing, baseline: plugging, most_times: 4)
}
