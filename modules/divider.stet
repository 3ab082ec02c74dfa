// A clock divider. At audio rates, it makes a lower note out of a higher one.

import ./counter { Counter, Length }
import ./signal { Level, Sample, Signal, default_level }

pub data Knobs { divisor: Length, level: Level = default_level }

pub type Divider { pub readonly counter: Counter, level: Level }

pub fn Divider.new(knobs: Knobs) -> Divider {
  Divider { counter: Counter(knobs.divisor), level: knobs.level }
}

pub inline fn Divider.step(edit self, clock: Signal, reset: Signal) -> Sample {
  claim never panics

  @counter.step(clock, reset)
  @output()
}

// Does what `step` would for each sample of a block.
pub simd fn Divider.run(edit self, clocks: [Signal], resets: [Signal], edit out: [Signal]) {
  require clocks.size == out.size, resets.size == out.size

  if @counter.is_idle(clocks, resets) {
    out.fill(@output())
  } else {
    for at in 0..out.size { out[at] = @step(clocks[at], resets[at]) }
  }
}

// The output is high for the first half of the count. With an odd divisor, that half ends as the
// clock falls.
inline fn Divider.output(self) -> Sample {
  ticks_ended = @counter.position + Int(not @counter.is_clock_high)
  ticks_left = @counter.length - @counter.position
  if @counter.is_started and ticks_ended < ticks_left { i16(@level) } else { 0 }
}
