// Why a counter only has to step where an input crosses zero, or its reset is being skipped.

part of counter

// Whether it has a skip to use up, or an input is on the other side of zero from where it last was.
spec fn Counter.may_change(self, clocks: Block, resets: Block, at: Int) -> Bool {
  before = @after(clocks, resets, at)
  0 <= at < capacity
    and (before.skips_left > 0
      or before.is_clock_high != (clocks[at] > 0)
      or before.is_reset_high != (resets[at] > 0))
}

proof fn holds_still(counter: Counter, clocks: Block, resets: Block, from: Int, to: Int) {
  require 0 <= from <= to <= capacity
  require every at in from..to { not counter.may_change(clocks, resets, at) }
  claim every at in from..to + 1 {
    counter.after(clocks, resets, at) == counter.after(clocks, resets, from)
  }
}
