// A signal that moves slowly only uses a few neighboring entries of a table in one block. They fit
// in a vector, which is several times quicker to look things up in than memory is.

import masks
import ./block { Span, row_count, row_size }

pub const window_size = 16

// Returns the start of a window that has the entry for every position in the rows that are in use.
// It only tries the window around the first of them.
pub inline fn find_window(table_size: Size, size: Span, entry_at: fn(Int) -> u32) -> u32? {
  require table_size >= window_size

  claim if result is some(first) {
    first + window_size <= table_size
      and every at in 0..row_count(size) * row_size { entry_at(at) -% first < window_size }
  }

  start = u32((Int(entry_at(0)) - window_size / 2).clamp(0, table_size - window_size))
  var offsets = [u32(0); row_size]
  for row in 0..row_count(size) {
    invariant every at in 0..row * row_size { entry_at(at) -% start <= offsets[at % row_size] }

    for lane in 0..row_size { offsets[lane] |= entry_at(row * row_size + lane) -% start }
  }

  if masks.bitmask_x32(lane => offsets[lane] >= window_size) == 0 { start } else { none }
}

pub inline fn window_at<T: Plain + Copy>(entries: [T], start: u32) -> [T; window_size] {
  require Int(start) + window_size <= entries.size

  var nearby = [entries[start]; window_size]
  for at in 0..window_size { nearby[at] = entries[start + at] }
  nearby
}
