// Any kind of module. Everything that a patch remembers as it plays is in its modules.

import ./divider { Divider }
import ./filter { Filter }
import ./oscillator { Oscillator }
import ./sequencer { Sequencer }
import ./signal { Sample, Signal, clip }

pub type Circuit =
  | oscillator(Oscillator)
  | filter(Filter)
  | divider(Divider)
  | sequencer(Sequencer)
  | speaker

// `latest` is the last sample that the module put out, which is what a delayed cord carries. It's
// kept outside loops too, since a cord may close one at any time.
pub data Module { circuit: Circuit, latest: Signal = 0 }

pub inline fn Module.step(edit self, first: Signal, second: Signal) -> Sample {
  claim never panics

  sample = match edit @circuit {
    :oscillator(unit) => unit.step(first, second)
    :filter(unit) => unit.step(first, second)
    :divider(unit) => unit.step(first, second)
    :sequencer(unit) => unit.step(first, second)
    :speaker => clip(first)
  }

  @latest = sample
  sample
}

pub simd fn Module.run(edit self, first: [Signal], second: [Signal], edit out: [Signal]) {
  require first.size == out.size, second.size == out.size

  claim never panics
  tested claim same as Module.run_by_steps

  match edit @circuit {
    :oscillator(unit) => unit.run(first, second, edit out)
    :filter(unit) => unit.run(first, second, edit out)
    :divider(unit) => unit.run(first, second, edit out)
    :sequencer(unit) => unit.run(first, second, edit out)
    :speaker => for at in 0..out.size { out[at] = clip(first[at]) }
  }

  if out.last() is some(sample) { @latest = sample }
}

fn Module.run_by_steps(edit self, first: [Signal], second: [Signal], edit out: [Signal]) {
  require first.size == out.size, second.size == out.size

  for at in 0..out.size { out[at] = @step(first[at], second[at]) }
}
