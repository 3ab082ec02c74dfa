// A patch as a network of nodes, each of which reads exactly two others. The modules come first,
// under their own numbers. Then there's a node for silence, which feeds every empty input, and
// then the adders that combine cords that share an input.

import graph { Graph }
import ../jacks { Side }
import ./routes { Wire, are_within }
import ./wiring { Wiring }

pub type Node = Size
pub data Source { node: Node, is_delayed: Bool = false, is_looped: Bool = false }

pub type Network {
  pub readonly silence: Node,
  pub readonly sources: List<[Source; 2]>,

  // Whether each node is an adder that another adder carries on from, as its first source.
  pub readonly is_partial_sum: List<Bool>,

  // The wires that have been connected, and for each adder, those that it adds up.
  pub readonly wires: ProofOnly<List<Wire>>,
  pub readonly added: ProofOnly<List<List<Wire>>>,
}
  claim @silence < @sources.size
    and @is_partial_sum.size == @sources.size
    and @added.size == @sources.size
  claim every pair in @sources {
    pair[0].node < @sources.size and pair[1].node < @sources.size
  }
  claim every module in 0..@silence {
    @carries(@sources[module][0], wires_into(@wires, module, :first))
      and @carries(@sources[module][1], wires_into(@wires, module, :second))
  }
  claim every adder in @silence + 1..@sources.size {
    @added[adder].size >= 2
      and @carries(@sources[adder][0], @added[adder][..@added[adder].size - 1])
      and @carries(@sources[adder][1], @added[adder][@added[adder].size - 1..])
  }

pub spec fn wires_into(wires: [Wire], module: Int, side: Side) -> [Wire] {
  wires.filter(wire => wire.cord.to.module == module and wire.cord.to.side == side)
}

// Whether a source stands for the sum of just these wires.
pub spec fn Network.carries(self, source: Source, wires: [Wire]) -> Bool {
  if source.node < @silence {
    wires.size == 1
      and wires[0].cord.from.module == source.node
      and wires[0].is_delayed == source.is_delayed
  } else if source.node == @silence {
    wires.size == 0 and not source.is_delayed
  } else {
    source.node < @added.size and @added[source.node] == wires and not source.is_delayed
  }
}

// A strongly connected group: one node that's in no loop, or nodes that all feed each other.
pub type Group = single(Node) | feedback(List<Node>)

pub spec fn Group.is_within(self, count: Int) -> Bool {
  match self {
    :single(node) => node < count
    :feedback(nodes) => every node in nodes { node < count }
  }
}

pub fn Network.new(wiring: Wiring) -> Network {
  claim result.silence == wiring.module_count and is_permutation(result.wires, wiring.wires)

  silence = wiring.module_count
  var network = Network {
    silence,
    sources: List.filled(silence + 1, [Source { node: silence }; 2]),
    is_partial_sum: List.filled(silence + 1, false),
    wires: proof_only([]),
    added: proof_only(range_list(0, silence + 1).map(_ => [])),
  }

  // Cords from outside a loop are added up first, so that their adders stay outside it too.
  labels = wiring.sources().strongly_connected_components().labels
  network.connect_all(wiring.wires, labels, is_looped: false)
  network.connect_all(wiring.wires, labels, is_looped: true)

  network
}

fn is_in_a_loop(wire: Wire, labels: [u32]) -> Bool {
  labels.get(wire.cord.from.module) == labels.get(wire.cord.to.module)
}

fn Network.connect_all(edit self, wires: [Wire], labels: [u32], is_looped: Bool) {
  proved require are_within(wires, @silence)
  claim @silence == old @silence
  claim @wires == old @wires + wires.filter(wire => is_in_a_loop(wire, labels) == is_looped)

  for wire in wires {
    if is_in_a_loop(wire, labels) == is_looped { @connect(wire, is_looped) }
  }
}

fn Network.connect(edit self, wire: Wire, is_looped: Bool) {
  proved require wire.cord.from.module < @silence and wire.cord.to.module < @silence
  claim @silence == old @silence and @wires == old @wires + [wire]

  input = wire.cord.to
  var source = Source { node: wire.cord.from.module, is_delayed: wire.is_delayed, is_looped }
  earlier = @sources[input.module][Int(input.side)]
  prove @carries(earlier, wires_into(@wires, input.module, input.side)) by { cases input.side }
  if earlier.node != @silence {
    @is_partial_sum[earlier.node] = @is_adder(earlier.node)
    @is_partial_sum.push(false)
    @sources.push([earlier, source])
    @added = proof_only(@added + [wires_into(@wires, input.module, input.side) + [wire]])
    source = Source { node: @sources.size - 1, is_looped }
  }

  @sources[input.module][Int(input.side)] = source
  @wires = proof_only(@wires + [wire])
}

pub spec fn Network.has_all(self, nodes: [Node]) -> Bool {
  every node in nodes { node < @sources.size }
}

pub fn Network.is_adder(self, node: Node) -> Bool { node > @silence }

// Whether the nodes can take these turns in each sample. A source has to have had its turn if it's
// instant, and not have had it if it's delayed, and only a module remembers the sample before.
pub fn Network.runs_in(self, turns: [Size]) -> Bool {
  turns.size == @sources.size
    and @silence < turns.size <= u32.max_value()
    and every node, turn in turns {
      turn < turns.size
        and (node == @silence
          or (@is_in_time(@sources[node][0], turn, turns)
            and @is_in_time(@sources[node][1], turn, turns)))
    }
}

fn Network.is_in_time(self, source: Source, turn: Size, turns: [Size]) -> Bool {
  source.node < turns.size
    and if source.is_delayed {
      turns[source.node] >= turn and source.node < @silence
    } else {
      turns[source.node] < turn
    }
}

// Returns every node but silence, in groups. Each group comes after those that feed it, and within
// a group, each node comes after its instant sources.
pub fn Network.groups(self) -> List<Group> {
  claim every group in result { group.is_within(@sources.size) }

  all = Graph.of(@sources, (edges, pair) => edges.add_all([pair[0].node, pair[1].node]))
  components = all.strongly_connected_components()

  var members = List.filled(components.count, List<Node>())
  for node in @instant_order() {
    invariant every nodes in members { @has_all(nodes) }

    members[components.labels[node]].push(node)
  }

  // When a depth-first search leaves a group's last node, it has left all the group's sources.
  var groups = List<Group>(), unvisited = members.map(nodes => Int(nodes.size))
  for node in @frugal_postorder(components.order) {
    label = components.labels[node]
    unvisited[label] -= 1
    if unvisited[label] > 0 or node == @silence { continue }
    groups.push(
      if all.is_on_cycle(components, node) { :feedback(members[label]) } else { :single(node) }
    )
  }

  groups
}

fn Network.instant_order(self) -> List<u32> {
  instant = Graph.of(@sources, (edges, pair) => {
    for source in pair {
      if not source.is_delayed and source.node != @silence { edges.add(source.node) }
    }
  })

  instant.reverse_toposort() catch _ { panic("every feedback loop has a delayed cord") }
}

// Searches depth first from the last readers, so that a signal is made just before it's needed. Of
// two sources, it starts with the one that takes more buffers to make, as Sethi and Ullman do for
// registers. A tree of n nodes then needs about log2(n) buffers at most.
fn Network.frugal_postorder(self, sources_first: [u32]) -> List<u32> {
  require every node in sources_first { node < @sources.size }

  var needs = List.filled(@sources.size, 0)
  for node in sources_first {
    if node == @silence { continue }
    (first, second) = (needs[@sources[node][0].node], needs[@sources[node][1].node])
    needs[node] = if first == second { first + 1 } else { max(first, second) }
  }

  neediest_first = Graph.of(@sources, (edges, pair) => {
    (first, second) = (pair[0].node, pair[1].node)
    edges.add_all(if needs[first] >= needs[second] { [first, second] } else { [second, first] })
  })

  // allow(slow-guard): checking the starts takes less time than the search does.
  neediest_first.postorder(sources_first.reversed().map(node => Int(node)))
}
