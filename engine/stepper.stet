// Plays a whole patch one sample at a time, which is quicker than setting up blocks when only a few
// samples are wanted.

import ../modules/module { Module }
import ../modules/signal { Sample, Signal, add, clip }
import ./network { Group, Network, Node }

data Member { node: u32, first: u32, second: u32 }

// The cells hold each node's latest sample, but carry nothing from one call to the next.
pub type Stepper { members: List<Member>, heard: Node, cells: List<Signal> }

pub fn Stepper.new(network: Network, groups: [Group], heard: Node) -> Stepper {
  var members = List<Member>()
  for group in groups {
    match group {
      :single(node) => members.push(member_of(network, node))
      :feedback(nodes) => for node in nodes { members.push(member_of(network, node)) }
    }
  }

  Stepper { members, heard, cells: List.filled(network.sources.size, i32(0)) }
}

fn member_of(network: Network, node: Node) -> Member {
  [first, second] = network.sources[node]
  Member { node: u32(node), first: u32(first.node), second: u32(second.node) }
}

// A delayed cord needs no code of its own. Instant cords lead from its reader round to its source,
// so the reader runs first, while the source's cell still has the sample before.
pub fn Stepper.play(edit self, edit modules: [Module], edit out: [Sample]) {
  edit cells = @cells[..]
  for at, module in modules { cells[at] = module.latest }

  for edit sample in out {
    for member in @members {
      (first, second) = (cells[member.first], cells[member.second])
      cells[member.node] = if member.node < modules.size {
        modules[member.node].step(first, second)
      } else {
        add(first, second)
      }
    }

    sample = clip(cells[@heard])
  }
}
