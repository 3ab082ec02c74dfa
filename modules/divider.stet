// A clock divider. At audio rates, it makes a lower note out of a higher one.

import cpu/simd512
import ./block { Block, Span }
import ./counter { Counter, Length }
import ./pitch { SampleRate }
import ./signal { Level, Sample, Signal, default_level }

pub data Knobs { divisor: Length, level: Level = default_level }

internal fn Knobs.numbers(self) -> [Int; 2] { [@divisor, @level] }

pub type Divider { pub readonly counter: Counter, level: Level }

pub fn Divider.new(knobs: Knobs) -> Divider {
  Divider { counter: Counter(knobs.divisor), level: knobs.level }
}

pub fn Divider.knobs(self) -> Knobs { Knobs { divisor: @counter.length, level: @level } }

pub fn Divider.turn(edit self, knobs: Knobs) {
  @counter = @counter.resized(knobs.divisor, @counter.position % knobs.divisor)
  @level = knobs.level
}

pub spec fn Divider.is_turned_from(self, before: Divider, knobs: Knobs) -> Bool {
  @knobs() == knobs
    and @counter.is_in_step_with(before.counter)
    and @counter.position == before.counter.position % knobs.divisor
    and (knobs != before.knobs() or self == before)
}

pub inline fn Divider.step(edit self, clock: Signal, reset: Signal) -> Sample {
  claim never panics

  @counter.step(clock, reset)
  output(@counter, @level)
}

pub fn Divider.skip_reset(edit self, sample_rate: SampleRate) { @counter.skip_reset(sample_rate) }

pub spec fn Divider.with_reset_skipped(self, sample_rate: SampleRate) -> Divider {
  Divider { ..self, counter: @counter.with_reset_skipped(sample_rate) }
}

pub spec fn Divider.after(self, clocks: Block, resets: Block, count: Int) -> Divider {
  Divider { ..self, counter: @counter.after(clocks, resets, count) }
}

pub spec fn Divider.sample(self) -> Sample { output(@counter, @level) }

// Does what `step` would for each sample of a block.
pub simd fn Divider.run(edit self, clocks: Block, resets: Block, size: Span) -> Block {
  claim self == (old self).after(clocks, resets, size)
  claim every at in 0..size {
    result[at] == (old self).after(clocks, resets, at + 1).sample()
  }

  simd512.enable()
  @counter.run(clocks, resets, size, count => output(count, @level))
}

// The output is high for the first half of the count. With an odd divisor, that half ends as the
// clock falls.
inline fn output(count: Counter, level: Level) -> Sample {
  ticks_ended = count.position + Int(not count.is_clock_high)
  ticks_left = count.length - count.position
  if count.is_started and ticks_ended < ticks_left { i16(level) } else { 0 }
}
