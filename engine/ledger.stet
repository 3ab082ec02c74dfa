// Checks a plan before it's played. The planner is clever and isn't proved, so the proofs about
// playing rely only on what's checked here: every stage reads the signals that it should, and no
// buffer, sum or cell is written again while its signal is still needed.

import ../modules/block { WideBlock, capacity, row_size }
import ../modules/module { Kind }
import ../modules/signal { Sample }
import ./buffers { Adder, Buffer, Job }
import ./loops { Member }
import ./network { Node, Source }
import ./order { Order }
import ./plan { Stage }

// A delayed cord reads the sample before a buffer. A whole spare row keeps the buffers aligned.
pub const buffer_spacing = capacity + row_size

// Where a node's signal is written.
pub type Store = buffer | sum | cell
pub data Home { store: Store, place: u32 }

// The samples have the cells first, and then the buffers, of which the first is silent.
pub data Layout { silent: Buffer, sample_count: u32, sum_count: u32 }

pub fn Layout.has(self, home: Home) -> Bool {
  place = Int(home.place)
  match home.store {
    :buffer => place >= @silent
      and (place - @silent) % buffer_spacing == 0
      and place + capacity <= @sample_count
    :sum => place < @sum_count
    :cell => place + capacity < @silent
  }
}

pub spec fn Layout.fits(self, samples: [Sample], sums: [WideBlock]) -> Bool {
  samples.size == @sample_count and sums.size == @sum_count
}

// A node's `end` is the turn at which another node takes over its home.
pub type Ledger {
  pub readonly order: Order,
  pub readonly kinds: List<Kind>,
  pub readonly layout: Layout,
  pub readonly homes: List<Home>,
  pub readonly ends: List<Size>,
}
  claim @kinds.size == @order.network.silence
  claim @homes.size == @order.turns.size and @ends.size == @order.turns.size
  claim @homes[@order.network.silence] == Home { store: :buffer, place: @layout.silent }
  claim every home in @homes { @layout.has(home) }
  claim every node in 0..@homes.size {
    every later in 0..@homes.size {
      if @homes[later] == @homes[node]
          and @homes[node].store != :cell
          and @order.turns[node] < @order.turns[later] {
        @ends[node] <= @order.turns[later]
      }
    }
  }

pub fn Ledger.check(
  take order: Order,
  take kinds: List<Kind>,
  layout: Layout,
  take homes: List<Home>,
) -> Ledger? {
  claim if result is some(ledger) {
    identical(ledger.order, old order) and ledger.kinds == old kinds and ledger.layout == layout
  }

  claim never panics

  count = order.nodes.size
  if kinds.size != order.network.silence or homes.size != count { return none }
  if homes[order.network.silence] != (Home { store: :buffer, place: layout.silent }) { return none }
  if not homes.all(home => layout.has(home)) { return none }

  var ends: List<Size> = List.filled(count, count)
  var next_turns: List<Size> =
    List.filled(Int(layout.sum_count) + layout.sample_count / buffer_spacing + 1, count)
  for turn, node in reverse order.nodes {
    invariant every later in 0..count {
      order.turns[later] < turn
        or homes[later].store == :cell
        or next_turns[slot(layout, homes[later])] <= order.turns[later]
    }

    invariant every done in 0..count {
      every later in 0..count {
        if homes[later] == homes[done]
            and homes[done].store != :cell
            and turn <= order.turns[done] < order.turns[later] {
          ends[done] <= order.turns[later]
        }
      }
    }

    if homes[node].store != :cell {
      ends[node] = replace(edit next_turns[slot(layout, homes[node])], turn)
    }
  }

  Ledger { order, kinds, layout, homes, ends }
}

// Numbers the sums and the buffers.
inline fn slot(layout: Layout, home: Home) -> Int {
  if home.store is :sum { home.place } else { Int(layout.sum_count) + home.place / buffer_spacing }
}

// The turns that one stage plays, from `start` up to `end`.
pub data Turns { start: Size, end: Size }

// Whether these stages play every turn after silence's, and play it rightly.
pub fn Ledger.allows(self, stages: [Stage]) -> Bool {
  claim never panics
  claim if result { @allows_each(stages) }

  var start: Size = 1
  for at, stage in stages {
    invariant start == first_turn(stages, at) and start <= @homes.size
    invariant every done in 0..at { @allows_stage(stages[done], first_turn(stages, done)) }

    if not @allows_stage(stage, start) { return false }
    start += stage.size()
  }

  start == @homes.size
}

pub spec fn Ledger.allows_each(self, stages: [Stage]) -> Bool {
  first_turn(stages, stages.size) == @homes.size
    and every at, stage in stages { @allows_stage(stage, first_turn(stages, at)) }
}

pub spec fn first_turn(stages: [Stage], at: Int) -> Int {
  claim result >= 1

  if 0 < at <= stages.size { first_turn(stages, at - 1) + stages[at - 1].size() } else { 1 }
}

pub fn Ledger.allows_stage(self, stage: Stage, start: Int) -> Bool {
  if not 1 <= start <= @homes.size - stage.size() { return false }
  turns = Turns { start, end: start + stage.size() }
  match stage {
    :block(job) => @allows_job(job, start, turns)
    :add(adder) => @allows_adder(adder, start, turns, is_loop: false)
    :filters(jobs) => every at, job in jobs {
      @allows_job(job, start + at, turns) and @kinds[job.module] == :filter
    }
    :loops(members) => every at, member in members { @allows_member(member, start + at, turns) }
  }
}

pub fn Ledger.allows_job(self, job: Job, turn: Size, turns: Turns) -> Bool {
  @order.nodes.get(turn) == Int(job.module)
    and job.module < @kinds.size
    and @can_read(job.module, 0, job.first, turns, false)
    and @can_read(job.module, 1, job.second, turns, false)
    and @can_write(job.module, job.out, turns, false)
}

// An input that isn't looped may be read ahead, as a whole block.
pub fn Ledger.allows_member(self, member: Member, turn: Size, turns: Turns) -> Bool {
  match member {
    :add(adder) => @allows_adder(adder, turn, turns, is_loop: true)
    :module(job, looped) => @order.nodes.get(turn) == Int(job.module)
      and job.module < @kinds.size
      and @kinds[job.module] != :speaker
      and @can_read(job.module, 0, job.first, turns, looped.first)
      and @can_read(job.module, 1, job.second, turns, looped.second)
      and @can_write(job.module, job.out, turns, true)
  }
}

pub fn Ledger.allows_adder(self, adder: Adder, turn: Size, turns: Turns, is_loop: Bool) -> Bool {
  node = @order.nodes.get(turn) else return false
  node > @kinds.size and match adder {
    :pair(first, second, out) => @can_add(node, 0, first, turns, is_loop)
      and @can_add(node, 1, second, turns, is_loop)
      and @can_write(node, out, turns, is_loop)
    :start(first, second, sum) => @can_add(node, 0, first, turns, is_loop)
      and @can_add(node, 1, second, turns, is_loop)
      and @homes[node] == Home { store: :sum, place: sum }
    :extend(sum, second) => @can_continue(node, sum)
      and @can_add(node, 1, second, turns, is_loop)
      and @homes[node] == Home { store: :sum, place: sum }
    :finish(sum, second, out) => @can_continue(node, sum)
      and @can_add(node, 1, second, turns, is_loop)
      and @can_write(node, out, turns, is_loop)
  }
}

pub inline fn Ledger.source(self, node: Node, side: Size) -> Source {
  require node < @homes.size, side < 2

  @order.network.sources[node][side]
}

// Whether one of a node's inputs is at this place when its turn comes. It may have been made by an
// earlier stage, and not yet been overwritten, or in a loop it may be another member's.
pub inline fn Ledger.can_read(
  self,
  node: Node,
  side: Size,
  place: u32,
  turns: Turns,
  is_loop: Bool,
) -> Bool {
  require node < @homes.size, node != @kinds.size, side < 2

  source = @source(node, side)
  (home, made) = (@homes[source.node], @order.turns[source.node])
  if made < turns.start {
    home == Home { store: :buffer, place } and @order.turns[node] <= @ends[source.node]
  } else {
    is_loop
      and made < turns.end
      and home.store != :sum
      and home.place == Int(place) + Int(source.is_delayed)
  }
}

// A buffer has a sum only after it's been clipped, so an adder mustn't read another one from there.
pub inline fn Ledger.can_add(
  self,
  node: Node,
  side: Size,
  place: u32,
  turns: Turns,
  is_loop: Bool,
) -> Bool {
  require @kinds.size < node < @homes.size, side < 2

  @source(node, side).node <= @kinds.size and @can_read(node, side, place, turns, is_loop)
}

pub inline fn Ledger.can_continue(self, node: Node, sum: u32) -> Bool {
  require @kinds.size < node < @homes.size

  source = @source(node, 0)
  @homes[source.node] == Home { store: :sum, place: sum }
    and not source.is_delayed
    and @order.turns[node] <= @ends[source.node]
}

// A buffer has to last for its whole stage. Cells are two samples apart, and in the members' order.
pub inline fn Ledger.can_write(self, node: Node, place: u32, turns: Turns, is_loop: Bool) -> Bool {
  require node < @homes.size

  @homes[node].place == place and match @homes[node].store {
    :buffer => @ends[node] >= turns.end and place > @layout.silent
    :cell => is_loop and place == 2 * (@order.turns[node] - turns.start) + 1
    :sum => false
  }
}
