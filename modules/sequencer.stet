// A step sequencer, which puts out the value of one step until its clock ticks.

import cpu/simd512
import ./block { Block, Span }
import ./counter { Counter }
import ./pitch { SampleRate }
import ./signal { Sample, Signal }

pub type Steps = List<Sample> where it.size >= 1

pub type Sequencer { pub readonly counter: Counter, pub readonly steps: Steps }
  where counter.length == steps.size

pub type StepError = no_such_step | only_step

StepError is Shown {
  fn text(self) -> Text {
    match self {
      :no_such_step => "the tune has no such step"
      :only_step => "a tune's only step can't be deleted"
    }
  }
}

pub fn Sequencer.new(take steps: Steps) -> Sequencer {
  Sequencer { counter: Counter(steps.size), steps }
}

pub fn Sequencer.get(self, at: Int) -> Sample { @steps.get(at) else fail StepError.no_such_step }

pub fn Sequencer.set(edit self, at: Int, value: Sample) {
  if not 0 <= at < @steps.size { fail StepError.no_such_step }
  @steps[at] = value
}

// A tune that hasn't started isn't playing a note yet, so it has none to stay on.
pub fn Sequencer.insert(edit self, at: Int, value: Sample) {
  if not 0 <= at <= @steps.size { fail StepError.no_such_step }
  position = @counter.position + Int(@counter.is_started and at <= @counter.position)
  @steps.insert(at, value)
  @counter = @counter.resized(@steps.size, position)
}

pub fn Sequencer.delete(edit self, at: Int) {
  if not 0 <= at < @steps.size { fail StepError.no_such_step }
  if @steps.size == 1 { fail StepError.only_step }
  position = @counter.position - Int(at < @counter.position)
  _ = @steps.remove(at)
  @counter = @counter.resized(@steps.size, if position < @steps.size { position } else { 0 })
}

pub spec fn Sequencer.has_set(self, before: Sequencer, at: Int, value: Sample) -> Bool {
  0 <= at < before.steps.size
    and @steps == before.steps.with_item_at(at, value)
    and @counter == before.counter
}

pub spec fn Sequencer.has_inserted(self, before: Sequencer, at: Int, value: Sample) -> Bool {
  was = before.counter.position
  @steps.get(at) == value
    and @steps.without(at) == before.steps
    and @counter.is_in_step_with(before.counter)
    and @counter.position == (if @counter.is_started and at <= was { was + 1 } else { was })
    and (@sample() == before.sample() or not @counter.is_started)
}

pub spec fn Sequencer.has_deleted(self, before: Sequencer, at: Int) -> Bool {
  was = before.counter.position
  note = if at == was { (was + 1) % before.steps.size } else { was }
  0 <= at < before.steps.size
    and @steps == before.steps.without(at)
    and @counter.is_in_step_with(before.counter)
    and @counter.position == (if at < note { note - 1 } else { note })
    and @sample() == before.steps[note]
}

pub inline fn Sequencer.step(edit self, clock: Signal, reset: Signal) -> Sample {
  claim never panics

  @counter.step(clock, reset)
  @steps[@counter.position]
}

pub fn Sequencer.skip_reset(edit self, sample_rate: SampleRate) { @counter.skip_reset(sample_rate) }

pub spec fn Sequencer.with_reset_skipped(self, sample_rate: SampleRate) -> Sequencer {
  Sequencer { ..self, counter: @counter.with_reset_skipped(sample_rate) }
}

pub spec fn Sequencer.after(self, clocks: Block, resets: Block, count: Int) -> Sequencer {
  Sequencer { ..self, counter: @counter.after(clocks, resets, count) }
}

pub spec fn Sequencer.sample(self) -> Sample { @steps[@counter.position] }

// Does what `step` would for each sample of a block.
pub simd fn Sequencer.run(edit self, clocks: Block, resets: Block, size: Span) -> Block {
  claim self == (old self).after(clocks, resets, size)
  claim every at in 0..size {
    result[at] == (old self).after(clocks, resets, at + 1).sample()
  }

  simd512.enable()
  @counter.run(clocks, resets, size, count => @steps[count.position])
}
