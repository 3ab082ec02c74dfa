// A museum's toy runs all day, so modules that have come and gone mustn't cost time or memory.

import patchcord { Oscillator, OscillatorKnobs, Patch, speaker }
import tasks
import ./timing { check_time }

data WrongSample { round: Int }

WrongSample is Shown {
  fn text(self) -> Text { "the tune was on the wrong note in round {@round}" }
}

const round_count = 100_000

// This is less than one byte for each round.
const most_bytes = 96 << 10

fn main() {
  tasks.isolated(limits: tasks.Limits { memory: most_bytes }, () => play_all_day())
}

fn play_all_day() {
  var patch = Patch(1_000)
  tune = patch.add_sequencer([100, 200, 300, 400, 500, 600, 700, 800])
  patch.plug(patch.add_oscillator(OscillatorKnobs { wave: :square, frequency: 10 }).out, tune.clock)
  patch.plug(tune.out, speaker)

  // Only the best of a thousand rounds counts, so that a busy machine doesn't fail this.
  var early = 1h, late = 1h, earlier: Oscillator? = none, heard = [i16(0)]
  for round in 0..round_count {
    start = Clock.monotonic()
    voice = patch.add_oscillator(OscillatorKnobs { wave: :saw, frequency: 100 })
    patch.plug(tune.out, voice.pitch)
    if earlier is some(gone) { patch.remove(gone.out) }
    earlier = voice
    patch.render(edit heard)

    elapsed = Clock.monotonic() - start
    if round < 1_000 { early = min(early, elapsed) }
    if round >= round_count - 1_000 { late = min(late, elapsed) }
    if heard[0] != 100 * (1 + round / 100 % 8) { fail WrongSample { round } }
  }

  Console.print("a round took {early} at first, and {late} at last")
  check_time(late, baseline: early, most_times: 3)
}
