// Plays a whole patch one sample at a time, which is quicker than setting up blocks when only a few
// samples are wanted.

import ../modules/module { Module, clips_its_inputs }
import ../modules/signal { Sample, Signal, add, clip }
import ./network { Network, Node }
import ./order { Order }
import ./sound { Rack, follows_its_inputs }

// A node to run, and the two that it reads.
data Instruction { node: u32, first: u32, second: u32 }

// The cells hold each node's latest sample, but carry nothing from one call to the next.
pub type Stepper {
  instructions: List<Instruction>,
  pub readonly heard: Node,
  cells: List<Signal>,
  pub readonly order: ProofOnly<Order>,
}
  claim @cells.size == @order.nodes.size and @heard < @order.network.silence
  claim @instructions.size + 1 == @order.nodes.size
  claim every at, instruction in @instructions {
    instruction.is_for(@order.network, @order.nodes[at + 1])
  }

pub fn Stepper.new(order: Order, heard: Node) -> Stepper {
  proved require heard < order.network.silence
  claim identical(result.order, order) and result.heard == heard
  claim never panics

  Stepper {
    instructions: order.nodes[1..].map(node => instruction_of(order.network, node)),
    heard,
    cells: List.filled(order.nodes.size, i32(0)),
    order: proof_only(order),
  }
}

fn instruction_of(network: Network, node: Node) -> Instruction {
  [first, second] = network.sources[node]
  Instruction { node: u32(node), first: u32(first.node), second: u32(second.node) }
}

spec fn Instruction.is_for(self, network: Network, node: Node) -> Bool {
  @node == node
    and network.sources.get(node) is some([first, second])
    and @first == first.node
    and @second == second.node
}

// A delayed cord needs no code of its own. An Order has passed `Network.runs_in`, so the cord's
// reader runs while its source's cell still has the sample before.
pub fn Stepper.play(edit self, edit modules: [Module], edit out: [Sample]) {
  proved require modules.size == @order.network.silence

  spec start = Rack { network: old @order.network, modules: old modules }

  claim modules == start.after(out.size).modules
  claim every at, sample in out { sample == start.after(at + 1).latest(@heard) }
  claim identical(@order, old @order) and @heard == old @heard
  claim never panics

  spec turns = @order.turns
  edit cells = @cells[..]
  for at, module in modules { cells[at] = module.latest }
  cells[modules.size] = 0

  for time, edit sample in out {
    invariant modules == start.after(time).modules and cells[modules.size] == 0
    invariant every node in 0..modules.size { cells[node] == modules[node].latest }
    invariant every at in 0..time { out[at] == start.after(at + 1).latest(@heard) }

    spec rack = start.after(time)
    proof follows_its_inputs(rack, turns, modules.size)
    for at, instruction in @instructions {
      invariant every node in 0..cells.size {
        if turns[node] <= at { cells[node] == rack.signal(node) }
      }

      invariant every node in 0..modules.size {
        modules[node] == (if turns[node] <= at { rack.next() } else { rack }).modules[node]
          and cells[node] == modules[node].latest
      }

      (first, second) = (cells[instruction.first], cells[instruction.second])
      prove turns[instruction.node] == at + 1 and instruction.node != modules.size
      prove first == rack.input(instruction.node, 0) and second == rack.input(instruction.node, 1)
      proof follows_its_inputs(rack, turns, instruction.node)
      proof if instruction.node < modules.size {
        clips_its_inputs(modules[instruction.node], first, second)
      }

      cells[instruction.node] = if instruction.node < modules.size {
        modules[instruction.node].step(first, second)
      } else {
        add(first, second)
      }
    }

    sample = clip(cells[@heard])
  }
}
