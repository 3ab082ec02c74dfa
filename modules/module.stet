// Any kind of module. Everything that a patch remembers as it plays is in its modules.

import ./block { Block, Span }
import ./divider { Divider }
import ./filter { Filter }
import ./oscillator { Oscillator }
import ./sequencer { Sequencer }
import ./signal { Sample, Signal, clip }

pub type Circuit =
  | oscillator(Oscillator)
  | filter(Filter)
  | divider(Divider)
  | sequencer(Sequencer)
  | speaker

// `latest` is the last sample that the module put out, which is what a delayed cord carries. It's
// kept outside loops too, since a cord may close one at any time.
pub data Module { circuit: Circuit, latest: Sample = 0 }

pub inline fn Module.step(edit self, first: Signal, second: Signal) -> Sample {
  claim never panics

  sample = match edit @circuit {
    :oscillator(unit) => unit.step(first, second)
    :filter(unit) => unit.step(first, second)
    :divider(unit) => unit.step(first, second)
    :sequencer(unit) => unit.step(first, second)
    :speaker => clip(first)
  }

  @latest = sample
  sample
}

// Steps a divider or a sequencer.
pub inline fn Module.count(edit self, clock: Sample, reset: Sample) -> Sample {
  match edit @circuit {
    :divider(unit) => unit.step(clock, reset)
    :sequencer(unit) => unit.step(clock, reset)
    else => panic("the module has a counter")
  }
}

pub inline fn Module.oscillator(self) -> edit Oscillator {
  match edit @circuit {
    :oscillator(unit) => unit
    else => panic("the module is an oscillator")
  }
}

pub inline fn Module.filter(self) -> edit Filter {
  match edit @circuit {
    :filter(unit) => unit
    else => panic("the module is a filter")
  }
}

pub inline fn Module.run(edit self, first: Block, second: Block, size: Span) -> Block {
  claim never panics
  tested claim (old self).steps_to(self, first, second, result[..size])

  out = match edit @circuit {
    :oscillator(unit) => unit.run(first, second, size)
    :filter(unit) => unit.run(first, second, size)
    :divider(unit) => unit.run(first, second, size)
    :sequencer(unit) => unit.run(first, second, size)
    :speaker => first
  }

  @latest = out[size - 1]
  out
}

// Whether stepping through the inputs puts out these samples, and leaves the module as `after`.
fn Module.steps_to(self, after: Module, first: Block, second: Block, out: [Sample]) -> Bool {
  var stepped = copy self
  for at, sample in out {
    if stepped.step(first[at], second[at]) != sample { return false }
  }

  stepped == after
}
