// What one block should come to, and what the buffers should hold along the way. None of this is
// built.

import ../modules/block { Block, Span, WideBlock }
import ../modules/module { Module }
import ../modules/signal { Sample, Signal, add, clip }
import ./buffers { Buffer, Buffers }
import ./ledger { Ledger, Turns }
import ./sound { Rack, follows_its_inputs }

// The modules are as they were at the start of the block.
pub spec data Score { ledger: Ledger, modules: List<Module>, size: Span }

pub spec fn Score.is_valid(self) -> Bool {
  @modules.size == @ledger.kinds.size
    and every at, module in @modules { module.kind() == @ledger.kinds[at] }
}

pub spec fn Score.rack(self, time: Int) -> Rack {
  Rack { network: @ledger.order.network, modules: @modules }.after(time)
}

pub spec fn Score.signal(self, node: Int, time: Int) -> Signal {
  opaque
  @rack(time).signal(node)
}

// A module as it is before the sample at this time.
pub spec fn Score.state(self, node: Int, time: Int) -> Module {
  opaque

  claim if time == 0 and 0 <= node < @modules.size { result == @modules[node] }

  @rack(time).modules.get(node) else Module { circuit: :speaker }
}

pub spec fn Score.input(self, node: Int, side: Int, time: Int) -> Signal {
  source = @ledger.order.network.sources.get(node)?.get(side) else return 0
  if source.is_delayed { @state(source.node, time).latest } else { @signal(source.node, time) }
}

// Whether a block has what reaches one of a node's inputs.
pub spec fn Score.feeds(self, node: Int, side: Int, samples: Block) -> Bool {
  every time in 0..@size { samples[time] == clip(@input(node, side, time)) }
}

// Whether a node's buffer or sum has its signal for this time. Cells are left to the loops.
pub spec fn Score.is_stored(
  self,
  samples: [Sample],
  sums: [WideBlock],
  node: Int,
  time: Int,
) -> Bool {
  home = @ledger.homes.get(node) else return false
  match home.store {
    :buffer => samples.get(home.place + time) == clip(@signal(node, time))
    :sum => sums.get(home.place)?.get(time) == @signal(node, time)
    :cell => true
  }
}

// Whether every signal that's been made before this turn, and not yet overwritten, is right at this
// time.
pub spec fn Score.has_column(
  self,
  samples: [Sample],
  sums: [WideBlock],
  time: Int,
  turn: Int,
) -> Bool {
  every node in 0..@ledger.homes.size {
    if @ledger.order.turns[node] < turn <= @ledger.ends[node] {
      @is_stored(samples, sums, node, time)
    }
  }
}

pub spec fn Score.has_buffers(self, buffers: Buffers, turn: Int) -> Bool {
  @ledger.layout.fits(buffers.samples, buffers.sums)
    and every time in 0..@size { @has_column(buffers.samples, buffers.sums, time, turn) }
}

pub spec fn Score.has_modules(self, modules: [Module], turn: Int) -> Bool {
  modules.size == @ledger.kinds.size and every node, module in modules {
    module == @state(node, if @ledger.order.turns[node] < turn { @size } else { 0 })
  }
}

// Whether everything before this turn has been played for the whole block, and nothing after it.
pub spec fn Score.is_at(self, turn: Int, modules: [Module], buffers: Buffers) -> Bool {
  @is_valid() and @has_modules(modules, turn) and @has_buffers(buffers, turn)
}

pub proof fn steps_once(score: Score, node: Int, time: Int) {
  require score.is_valid(), 0 <= node < score.ledger.homes.size, time >= 0

  spec (first, second) = (score.input(node, 0, time), score.input(node, 1, time))

  claim if node < score.modules.size {
    score.state(node, time + 1) == score.state(node, time).stepped(clip(first), clip(second))
      and score.signal(node, time) == score.state(node, time + 1).latest
  } else {
    score.signal(node, time) == if node == score.modules.size { 0 } else { add(first, second) }
  }

  follows_its_inputs(score.rack(time), score.ledger.order.turns, node)
}

pub proof fn keeps_its_kind(score: Score, node: Int, time: Int) {
  require score.is_valid(), 0 <= node < score.modules.size, time >= 0
  claim score.state(node, time).kind() == score.ledger.kinds[node]
  decreases time

  if time > 0 { keeps_its_kind(score, node, time - 1) }
}

pub proof fn steps_through_a_block(
  score: Score,
  node: Int,
  first: Block,
  second: Block,
  count: Int,
) {
  require score.is_valid(), 0 <= node < score.modules.size, 0 <= count <= score.size
  require score.feeds(node, 0, first), score.feeds(node, 1, second)
  claim score.modules[node].after(first, second, count) == score.state(node, count)
  claim count == 0 or score.signal(node, count - 1) == score.state(node, count).latest
  decreases count

  if count > 0 {
    steps_through_a_block(score, node, first, second, count - 1)
    steps_once(score, node, count - 1)
  }
}

// What an earlier stage made is still there when this one begins.
pub proof fn reads_a_block(
  score: Score,
  buffers: Buffers,
  turns: Turns,
  node: Size,
  side: Size,
  place: Buffer,
) {
  require score.has_buffers(buffers, turns.start), side < 2
  require node < score.ledger.homes.size, node != score.ledger.kinds.size
  require turns.start <= score.ledger.order.turns[node],
    score.ledger.can_read(node, side, place, turns, false)
  claim buffers.has(place) and score.feeds(node, side, buffers.block(place))
}

// Only an adder can put out more than a sample holds.
pub proof fn is_a_sample(score: Score, node: Size, side: Size, time: Int) {
  require score.is_valid(), side < 2, node < score.ledger.homes.size, time >= 0
  require score.ledger.source(node, side).node <= score.modules.size
  claim clip(score.input(node, side, time)) == score.input(node, side, time)
}
