// A step sequencer, which puts out the value of one step until its clock ticks.

import cpu/simd512
import ./block { Block, Span }
import ./counter { Counter }
import ./signal { Sample, Signal }

pub type Steps = List<Sample> where it.size >= 1

pub type Sequencer { pub readonly counter: Counter, steps: Steps }
  where counter.length == steps.size

pub fn Sequencer.new(take steps: Steps) -> Sequencer {
  Sequencer { counter: Counter(steps.size), steps }
}

pub inline fn Sequencer.step(edit self, clock: Signal, reset: Signal) -> Sample {
  claim never panics

  @counter.step(clock, reset)
  @steps[@counter.position]
}

pub fn Sequencer.skip_reset(edit self) { @counter.skip_reset() }

pub spec fn Sequencer.is_same_but_for_reset(self, other: Sequencer) -> Bool {
  @counter.is_same_but_for_reset(other.counter)
    and self == (Sequencer { ..other, counter: @counter })
}

pub spec fn Sequencer.after(self, clocks: Block, resets: Block, count: Int) -> Sequencer {
  Sequencer { ..self, counter: @counter.after(clocks, resets, count) }
}

pub spec fn Sequencer.sample(self) -> Sample { @steps[@counter.position] }

// Does what `step` would for each sample of a block.
pub simd fn Sequencer.run(edit self, clocks: Block, resets: Block, size: Span) -> Block {
  claim self == (old self).after(clocks, resets, size)
  claim every at in 0..size {
    result[at] == (old self).after(clocks, resets, at + 1).sample()
  }

  simd512.enable()
  @counter.run(clocks, resets, size, count => @steps[count.position])
}
