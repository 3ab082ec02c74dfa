// Why each signal of a rack follows from its inputs.

part of sound

pub proof fn waits_add_up(rack: Rack, first: Int, second: Int) {
  require first >= 0, second >= 0
  claim identical(rack.after(first).after(second), rack.after(first + second))
}

// Where nodes can take turns, going back further changes nothing, so each node's signal follows
// from its inputs.
pub proof fn follows_its_inputs(rack: Rack, turns: [Size], node: Int) {
  require rack.network.runs_in(turns), rack.modules.size == rack.network.silence
  require 0 <= node < turns.size
  claim rack.signal(node)
    == if node < rack.modules.size {
      rack.next().modules[node].latest
    } else if node == rack.modules.size {
      0
    } else {
      add(rack.input(node, 0), rack.input(node, 1))
    }

  settles(rack, turns, node, turns.size)
}

proof fn settles(rack: Rack, turns: [Size], node: Int, depth: Int) {
  require rack.network.runs_in(turns), 0 <= node < turns.size, turns[node] < depth
  claim rack.output(node, depth + 1) == rack.output(node, depth)
  decreases depth

  if node != rack.network.silence {
    spec (first, second) = (rack.network.sources[node][0], rack.network.sources[node][1])
    if not first.is_delayed { settles(rack, turns, first.node, depth - 1) }
    if not second.is_delayed { settles(rack, turns, second.node, depth - 1) }
    prove rack.carried(first, depth) == rack.carried(first, depth - 1)
    prove rack.carried(second, depth) == rack.carried(second, depth - 1)
  }
}

pub proof fn keeps_its_kinds(rack: Rack, samples: Int) {
  claim every at, module in rack.after(samples).modules { module.kind() == rack.modules[at].kind() }
}
