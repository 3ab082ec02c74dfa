// Why each signal of a rack follows from its inputs.

part of sound

// Where nodes can take turns, going back further changes nothing, so each node's signal follows
// from its inputs.
pub proof fn follows_its_inputs(rack: Rack, turns: [Size], node: Int) {
  require rack.network.runs_in(turns), rack.modules.size == rack.network.silence
  require 0 <= node < turns.size
  claim rack.signal(node)
    == if node < rack.modules.size {
      rack.next().modules[node].latest
    } else if node == rack.modules.size {
      0
    } else {
      add(rack.input(node, 0), rack.input(node, 1))
    }

  settles(rack, turns, node, turns.size)
}

proof fn settles(rack: Rack, turns: [Size], node: Int, depth: Int) {
  require rack.network.runs_in(turns), 0 <= node < turns.size, turns[node] < depth
  claim rack.output(node, depth + 1) == rack.output(node, depth)
  decreases depth

  if node != rack.network.silence {
    spec (first, second) = (rack.network.sources[node][0], rack.network.sources[node][1])
    if not first.is_delayed { settles(rack, turns, first.node, depth - 1) }
    if not second.is_delayed { settles(rack, turns, second.node, depth - 1) }
  }
}

pub proof fn keeps_its_kinds(rack: Rack, samples: Int) {
  claim every at, module in rack.after(samples).modules { module.kind() == rack.modules[at].kind() }
}

pub proof fn keeps_its_settings(rack: Rack, samples: Int, at: Int, sample_rate: SampleRate) {
  require 0 <= at < rack.modules.size, rack.modules[at].obeys_its_knobs(sample_rate)

  spec module = rack.after(samples).modules[at]

  claim module.is_set_like(rack.modules[at]) and module.obeys_its_knobs(sample_rate)

  if samples > 0 {
    keeps_its_settings(rack, samples - 1, at, sample_rate)
    steps_keep_settings(rack.after(samples - 1).modules[at], sample_rate)
  }
}

// The network's adders and silence are only a way of adding up the cords.
pub proof fn follows_its_wires(rack: Rack, turns: [Size], wires: [Wire]) {
  require rack.network.runs_in(turns), rack.modules.size == rack.network.silence
  require is_permutation(rack.network.wires, wires), wires.size <= most_exact_cords
  claim is_one_sample(wires, rack.modules, rack.next().modules)

  spec (before, after) = (rack.modules, rack.next().modules)
  prove every at in 0..before.size {
    clip(rack.input(at, 0)) == mix(wires, at, :first, before, after)
      and clip(rack.input(at, 1)) == mix(wires, at, :second, before, after)
  } by {
    // The same goes for both inputs.
    mixes(rack, turns, wires, at, :first)
    mixes(rack, turns, wires, at, :second)
  }
}

proof fn mixes(rack: Rack, turns: [Size], wires: [Wire], module: Int, side: Side) {
  require rack.network.runs_in(turns), rack.modules.size == rack.network.silence
  require is_permutation(rack.network.wires, wires), wires.size <= most_exact_cords
  require 0 <= module < rack.modules.size
  claim clip(rack.input(module, Int(side)))
    == mix(wires, module, side, rack.modules, rack.next().modules)

  spec own = wires_into(rack.network.wires, module, side)
  adds_up(rack, turns, module, Int(side), own)
}

proof fn adds_up(rack: Rack, turns: [Size], node: Int, side: Int, wires: [Wire]) {
  require rack.network.runs_in(turns), rack.modules.size == rack.network.silence
  require 0 <= node < turns.size, 0 <= side < 2, wires.size <= most_exact_cords
  require rack.network.carries(rack.network.sources[node][side], wires)
  claim rack.input(node, side)
    == wires.sum(wire => on_wire(wire, rack.modules, rack.next().modules))
  claim -32_768 * wires.size <= rack.input(node, side) <= 32_767 * wires.size
  decreases wires.size

  spec source = rack.network.sources[node][side].node
  follows_its_inputs(rack, turns, source)
  if source > rack.network.silence {
    adds_up(rack, turns, source, 0, wires[..wires.size - 1])
    adds_up(rack, turns, source, 1, wires[wires.size - 1..])
  }
}
