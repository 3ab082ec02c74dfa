// A block of one signal. Modules work on it a row at a time, since a row fits in a vector.
//
// A block always has room for the most samples, and its size is passed along with it. What lies
// beyond that size is any valid sample, and must never affect the sound.

import masks
import ./signal { Sample, Signal }

pub const capacity = 128
pub const row_size = 32

pub type Block = [Sample; capacity]
pub type WideBlock = [Signal; capacity]

// How many of a block's samples are in use.
pub type Span = Int where 1 <= it <= capacity

pub inline fn row_count(size: Span) -> Int { (size + row_size - 1) >> 5 }

// Visits each position in the rows that are in use.
pub inline fn each_in_rows(size: Span, visit: fn(Int)) {
  for row in 0..row_count(size) {
    for lane in 0..row_size { visit(row * row_size + lane) }
  }
}

// The highest sample in the rows that are in use.
pub inline fn highest(samples: Block, size: Span) -> Sample {
  claim every at in 0..size { samples[at] <= result }

  var found = samples[0]
  for at in 0..row_count(size) * row_size { found = max(found, samples[at]) }
  found
}

// Whether a signal holds still, as a sequencer's or an empty input's does. This may say no because
// of a sample beyond the size, so it's only for choosing a quicker way to the same answer.
pub inline fn is_steady(samples: Block, size: Span) -> Bool {
  claim if result {
    every at in 0..size { samples[at] == samples[0] }
  }

  var differences = [i16(0); row_size]
  for row in 0..row_count(size) {
    invariant every at in 0..row * row_size {
      differences[at % row_size] != 0 or samples[at] == samples[0]
    }

    for lane in 0..row_size {
      differences[lane] |= samples[row * row_size + lane] ^ samples[0]
    }
  }

  masks.bitmask_x32(lane => differences[lane] != 0) == 0
}
