// Counts a clock's ticks around a circle. Dividers and sequencers are both built on it.

part proofs/counter

import masks
import ./block { Block, Span, capacity, row_count, row_size }
import ./pitch { SampleRate }
import ./signal { Sample, Signal }

pub type Length = Int where it >= 1

pub type Counter {
  pub readonly length: Length,
  pub readonly position: Int = 0,

  // The first tick starts position 0 instead of leaving it, so that no tune skips its first note.
  pub readonly is_started: Bool = false,
  pub readonly is_clock_high: Bool = false,
  pub readonly is_reset_high: Bool = false,

  // The reset can't fire in this many more steps.
  pub readonly skips_left: u32 = 0,
} where 0 <= position < length

pub fn Counter.new(length: Length) -> Counter {
  claim result.length == length and result.skips_left == 0

  Counter { length }
}

inline fn is_high(signal: Signal) -> Bool { signal > 0 }

pub inline fn Counter.step(edit self, clock: Signal, reset: Signal) {
  spec is_tick = clock > 0 and not old @is_clock_high
  spec is_reset = reset > 0 and not old @is_reset_high and old @skips_left == 0

  claim never panics
  claim @length == old @length and @skips_left == max(old @skips_left - 1, 0)
  claim @is_clock_high == (clock > 0) and @is_reset_high == (reset > 0)
  claim @is_started == if is_reset { clock > 0 } else { is_tick or old @is_started }
  claim if is_reset {
    @position == 0
  } else if is_tick and old @is_started {
    @position == (old @position + 1) % @length
  } else {
    @position == old @position
  }

  // Pulling out both cords can't cost a counter its place.
  claim if clock == 0 and reset == 0 { @position == old @position }

  if is_high(reset) and not @is_reset_high and @skips_left == 0 {
    // A tick that's under way counts as the first, so a reset that arrives a sample late, through
    // a feedback loop, works like one that's on time.
    @position = 0
    @is_started = is_high(clock)
  } else if is_high(clock) and not @is_clock_high {
    if @is_started {
      @position = if @position + 1 < @length { @position + 1 } else { 0 }
    }

    @is_started = true
  }

  @is_clock_high = is_high(clock)
  @is_reset_high = is_high(reset)
  if @skips_left > 0 { @skips_left -= 1 }
}

// The same counter on another circle. It remembers its inputs, so it neither gains nor loses a
// rise.
pub fn Counter.resized(self, length: Length, position: Int) -> Counter {
  require 0 <= position < length

  Counter { ..self, length, position }
}

// Whether the same inputs would start, tick and reset them both.
pub spec fn Counter.is_in_step_with(self, other: Counter) -> Bool {
  @is_started == other.is_started
    and @is_clock_high == other.is_clock_high
    and @is_reset_high == other.is_reset_high
    and @skips_left == other.skips_left
}

// Keeps the reset from firing for a hundredth of a second. If it's high at the end of that, it has
// to fall and rise again. A delayed cord is a sample late, so that's at least two steps.
pub fn Counter.skip_reset(edit self, sample_rate: SampleRate) {
  @skips_left = max(sample_rate.ceil_div(100), 2)
}

// What a change to its reset's cords should make of a counter. The claims check `skip_reset`
// against this, so neither may call the other.
pub spec fn Counter.with_reset_skipped(self, sample_rate: SampleRate) -> Counter {
  Counter { ..self, skips_left: u32(skip_length(sample_rate)) }
}

// A hundredth of a second in samples, rounded up, and at least two.
pub spec fn skip_length(sample_rate: SampleRate) -> Int { max((Int(sample_rate) + 99) / 100, 2) }

pub spec fn Counter.stepped(self, clock: Sample, reset: Sample) -> Counter {
  var next = self
  next.step(clock, reset)
  next
}

// The counter after it has stepped through the first `count` samples of a block.
pub spec fn Counter.after(self, clocks: Block, resets: Block, count: Int) -> Counter {
  claim result.length == @length
  claim if 0 <= count <= capacity { result.skips_left == max(@skips_left - count, 0) }

  if not 0 < count <= capacity { return self }
  @after(clocks, resets, count - 1).stepped(clocks[count - 1], resets[count - 1])
}

// Does what `step` would for each sample of a block, and returns the `output` after each. It only
// steps where an input crosses zero or the reset is being skipped, which at a musical tempo is in
// hardly any block.
pub inline fn Counter.run(
  edit self,
  clocks: Block,
  resets: Block,
  size: Span,
  output: fn(Counter) -> Sample,
) -> Block {
  spec first_state = old self

  claim @length == old @length
  claim self == first_state.after(clocks, resets, size)
  claim every at in 0..size {
    result[at] == output(first_state.after(clocks, resets, at + 1))
  }

  var out = [i16(0); capacity], latest = output(self)
  for row in 0..row_count(size) {
    invariant self == first_state.after(clocks, resets, min(row * row_size, size))
    invariant latest == output(self)
    invariant every at in 0..min(row * row_size, size) {
      out[at] == output(first_state.after(clocks, resets, at + 1))
    }

    start = row * row_size
    spec var done = 0
    var samples = [latest; row_size]
    var changes =
      u64(crossings(clocks, start, @is_clock_high) | crossings(resets, start, @is_reset_high))
    changes |= first_lanes(@skips_left)
    while changes != 0 {
      invariant 0 <= done <= row_size and start + done <= size
      invariant self == first_state.after(clocks, resets, start + done) and latest == output(self)
      invariant every lane in 0..64 {
        has_bit(changes, lane)
          == (done <= lane < row_size and first_state.may_change(clocks, resets, start + lane))
      }

      invariant every lane in 0..done {
        samples[lane] == output(first_state.after(clocks, resets, start + lane + 1))
      }

      invariant every lane in done..row_size { samples[lane] == latest }
      decreases changes

      first = masks.first_set_bit(changes)
      if start + first >= size { break }
      proof holds_still(first_state, clocks, resets, start + done, start + first)
      @step(clocks[start + first], resets[start + first])
      spec done = first + 1
      latest = output(self)
      for lane in 0..row_size {
        samples[lane] = if i16(lane) >= i16(first) { latest } else { samples[lane] }
      }

      changes = masks.clear_first_set_bit(changes)
    }

    proof holds_still(first_state, clocks, resets, start + done, min(start + row_size, size))
    for lane in 0..row_size { out[start + lane] = samples[lane] }
  }

  out
}

// Has a bit for each sample of a row that's on the other side of zero from the one before.
inline fn crossings(samples: Block, start: Size, was_high: Bool) -> u32 {
  require start + row_size <= capacity

  claim every lane in 0..row_size {
    has_bit(result, lane)
      == ((samples[start + lane] > 0)
        != if lane == 0 { was_high } else { samples[start + lane - 1] > 0 })
  }

  highs = masks.bitmask_x32(lane => samples[start + lane] > 0)
  highs ^ ((highs <<% 1) | u32(was_high))
}

// Has a bit for each of a row's first `count` samples.
inline fn first_lanes(count: u32) -> u64 {
  claim every lane in 0..64 { has_bit(result, lane) == (lane < min(count, row_size)) }

  (u64(1) << min(count, row_size)) - 1
}
