import ./helpers { wired }

// Module 0 feeds 1, which feeds 2, whose cord back to 1 is delayed. Node 3 is silence, and node 4
// adds up module 1's two cords.
fn is_accepted(nodes: List<Node>) -> Bool {
  Order.check(Network(wired(3, [(0, 1), (1, 2), (2, 1)])), nodes) is not none
}

test is_accepted {
  [3, 0, 4, 1, 2]    => true
  [3, 4, 0, 1, 2]    => false
  [3, 0, 2, 4, 1]    => false
  [0, 3, 4, 1, 2]    => false
  [3, 0, 4, 1]       => false
  [3, 0, 4, 1, 1]    => false
  [3, 0, 4, 1, 2, 2] => false
  [3, 0, 4, 1, 5]    => false
  []                 => false
}
