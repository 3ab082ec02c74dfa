// A step sequencer, which puts out the value of one step until its clock ticks.

import ./counter { Counter }
import ./signal { Sample, Signal }

pub type Steps = List<Sample> where it.size >= 1

pub type Sequencer { pub readonly counter: Counter, steps: Steps }
  where counter.length == steps.size

pub fn Sequencer.new(take steps: Steps) -> Sequencer {
  Sequencer { counter: Counter(steps.size), steps }
}

pub inline fn Sequencer.step(edit self, clock: Signal, reset: Signal) -> Sample {
  claim never panics

  @counter.step(clock, reset)
  @output()
}

// Does what `step` would for each sample of a block.
pub simd fn Sequencer.run(edit self, clocks: [Signal], resets: [Signal], edit out: [Signal]) {
  require clocks.size == out.size, resets.size == out.size

  if @counter.is_idle(clocks, resets) {
    out.fill(@output())
  } else {
    for at in 0..out.size { out[at] = @step(clocks[at], resets[at]) }
  }
}

inline fn Sequencer.output(self) -> Sample { @steps[@counter.position] }
