// The order in which a network's nodes take their turns.

import ./network { Network, Node }

// Silence has the first turn. `turns` has each node's position in `nodes`.
pub type Order {
  pub readonly network: Network,
  pub readonly nodes: List<Node>,
  pub readonly turns: List<Size>,
}
  claim @network.runs_in(@turns) and @nodes.size == @turns.size and @nodes[0] == @network.silence
  claim every turn, node in @nodes { node < @turns.size and @turns[node] == turn }
  claim every node, turn in @turns { @nodes[turn] == node }

// Returns none unless every node has one turn, at which it can read its sources.
pub fn Order.check(take network: Network, take nodes: List<Node>) -> Order? {
  claim if result is some(order) { identical(order.network, old network) }
  claim never panics

  if nodes.first() != network.silence { return none }
  var turns: List<Size> = List.filled(nodes.size, 0)
  for turn, node in nodes {
    if node >= turns.size { return none }
    turns[node] = turn
  }

  if not network.runs_in(turns) { return none }
  if not every turn, node in nodes { turns[node] == turn } { return none }
  if not every node, turn in turns { nodes[turn] == node } { return none }
  Order { network, nodes, turns }
}
