// Counts a clock's ticks around a circle. Dividers and sequencers are both built on it.

import ./signal { Signal }

pub type Length = Int where it >= 1

pub type Counter {
  pub readonly length: Length,
  pub readonly position: Int = 0,

  // The first tick starts position 0 instead of leaving it, so that no tune skips its first note.
  pub readonly is_started: Bool = false,
  pub readonly is_clock_high: Bool = false,
  is_reset_high: Bool = false,
} where 0 <= position < length

pub fn Counter.new(length: Length) -> Counter {
  claim result.length == length

  Counter { length }
}

inline fn is_high(signal: Signal) -> Bool { signal > 0 }

pub inline fn Counter.step(edit self, clock: Signal, reset: Signal) {
  spec is_tick = clock > 0 and not old @is_clock_high
  spec is_reset = reset > 0 and not old @is_reset_high

  claim never panics
  claim @length == old @length
  claim @is_clock_high == (clock > 0) and @is_reset_high == (reset > 0)
  claim @is_started == if is_reset { clock > 0 } else { is_tick or old @is_started }
  claim if is_reset {
    @position == 0
  } else if is_tick and old @is_started {
    @position == (old @position + 1) % @length
  } else {
    @position == old @position
  }

  // Pulling out both cords can't cost a counter its place.
  claim if clock == 0 and reset == 0 { @position == old @position }

  if is_high(reset) and not @is_reset_high {
    // A tick that's under way counts as the first, so a reset that arrives a sample late, through
    // a feedback loop, works like one that's on time.
    @position = 0
    @is_started = is_high(clock)
  } else if is_high(clock) and not @is_clock_high {
    if @is_started {
      @position = if @position + 1 < @length { @position + 1 } else { 0 }
    }

    @is_started = true
  }

  @is_clock_high = is_high(clock)
  @is_reset_high = is_high(reset)
}

// Whether neither input crosses zero in a block, so that stepping through it would change nothing.
// At a musical tempo, that's true of nearly every block.
pub simd fn Counter.is_idle(self, clocks: [Signal], resets: [Signal]) -> Bool {
  require resets.size == clocks.size

  var crossings: i32 = 0
  for at in 0..clocks.size {
    crossings |= i32(is_high(clocks[at])) ^ i32(@is_clock_high)
    crossings |= i32(is_high(resets[at])) ^ i32(@is_reset_high)
  }

  crossings == 0
}
