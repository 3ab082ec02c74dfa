// Reorders a patch's groups so that filters which don't depend on each other run together, and
// likewise loops. By itself, a filter or a loop mostly waits for its own last sample.

import ./limits { to_u32 }
import ./network { Group, Network, Node }

pub type Batch = single(Node) | filters(List<Node>) | loops(List<Node>)

pub spec fn Batch.is_within(self, count: Int) -> Bool {
  match self {
    :single(node) => node < count
    :filters(nodes) | :loops(nodes) => every node in nodes { node < count }
  }
}

// Everything in a batch needs its buffers at once. So a patch is reordered in stretches that have
// no more than this many filters and loops, and a large one still needs few buffers.
const most_batched = 24

// Each batch comes after those that feed it, as each of the groups must.
pub fn batches(network: Network, groups: [Group], is_filter: [Bool]) -> List<Batch> {
  proved require every group in groups { group.is_within(network.sources.size) }
  claim every batch in result { batch.is_within(network.sources.size) }

  var schedule = Schedule {
    rounds_needed: List.filled(network.sources.size, 0),
    depths: List.filled(network.sources.size, 0),
  }

  var start: Size = 0, batched = 0
  for at, group in groups {
    if kind_of(group, is_filter) is :plain { continue }
    if batched == most_batched {
      schedule.add_stretch(network, groups[start..at], is_filter)
      (start, batched) = (at, 0)
    }

    batched += 1
  }

  schedule.add_stretch(network, groups[start..], is_filter)
  schedule.batches
}

// A stretch runs in rounds, each of which can have many groups of one kind. Rounds are counted back
// from the end, and go to each kind in rotation.
table GroupKind | first_round: Int | period: Int {
  plain         | 0                | 2
  filter        | 1                | 4
  feedback      | 3                | 4
}

inline fn GroupKind.has_round(self, round: Int) -> Bool { round % @period == @first_round }

fn kind_of(group: Group, is_filter: [Bool]) -> GroupKind {
  match group {
    :single(node) => if node < is_filter.size and is_filter[node] { :filter } else { :plain }
    :feedback(_) => :feedback
  }
}

// `rounds_needed` has how many rounds must be left after each node, for the nodes that read it.
type Schedule { batches: List<Batch> = [], rounds_needed: List<u32>, depths: List<u32> }

spec fn Schedule.is_for(self, network: Network) -> Bool {
  @rounds_needed.size == network.sources.size
    and @depths.size == network.sources.size
    and every batch in @batches { batch.is_within(network.sources.size) }
}

// Runs each group as late as it can, so that a signal is still made just before it's needed.
fn Schedule.add_stretch(edit self, network: Network, groups: [Group], is_filter: [Bool]) {
  proved require @is_for(network)
    and every group in groups { group.is_within(network.sources.size) }
  claim @is_for(network)

  var rounds = List.filled(groups.size, 0)
  for at, group in reverse groups {
    kind = kind_of(group, is_filter)
    rounds[at] = match group {
      :single(node) => @choose_round(network, [node], kind)
      :feedback(nodes) => @choose_round(network, nodes, kind)
    }
  }

  for round in reverse 0..=(rounds.max() else 0) {
    var together = List<Node>()
    for at, group in groups {
      if rounds[at] != round { continue }
      match group {
        :single(node) => if GroupKind.plain.has_round(round) {
          @batches.push(:single(node))
        } else {
          together.push(node)
        }
        :feedback(nodes) => together.extend(nodes)
      }
    }

    match together {
      [] => {}
      _ if GroupKind.feedback.has_round(round) => @add_loops(network, together)
      [node] => @batches.push(:single(node))
      else => @batches.push(:filters(together))
    }
  }
}

// Puts each node as far as it can from those that it waits for, so the processor can overlap them.
fn Schedule.add_loops(edit self, network: Network, nodes: [Node]) {
  proved require @is_for(network) and network.has_all(nodes)
  claim @is_for(network)

  for node in nodes {
    for source in network.sources[node] {
      if source.is_looped and not source.is_delayed {
        @depths[node] = max(@depths[node], to_u32(Int(@depths[source.node]) + 1))
      }
    }
  }

  @batches.push(:loops(nodes.sorted_by(node => @depths[node])))
}

fn Schedule.choose_round(edit self, network: Network, nodes: [Node], kind: GroupKind) -> Int {
  proved require @is_for(network) and network.has_all(nodes)
  claim @is_for(network)

  var earliest: u32 = 0
  for node in nodes { earliest = max(earliest, @rounds_needed[node]) }
  round = Int(earliest) + (kind.first_round - earliest).floor_mod(kind.period)

  // Plain nodes keep their order within a round, so they can share one with their sources.
  needed = to_u32(if kind is :plain { round } else { round + 1 })
  for node in nodes {
    for source in network.sources[node] {
      @rounds_needed[source.node] = max(@rounds_needed[source.node], needed)
    }
  }

  round
}
