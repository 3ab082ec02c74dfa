// Keeps a patch's cords, and decides which of them have a one-sample delay. The others are called
// instant.
//
// A cord is delayed exactly while it would otherwise close a loop of instant cords. So the instant
// cords never form a loop, and a cord that's outside every loop is never delayed.

import graph { Graph }
import ../jacks { Cord }

pub data Wire { cord: Cord, is_delayed: Bool }

// The wires are in the order that they were plugged in.
pub type Wiring { pub readonly module_count: Size = 0, pub readonly wires: List<Wire> = [] }

pub data NotPluggedIn {}

NotPluggedIn is Shown {
  fn text(self) -> Text { "that cord isn't plugged in" }
}

pub fn Wiring.new() -> Wiring { Wiring {} }

pub fn Wiring.add_module(edit self) { @module_count += 1 }

pub spec fn Wiring.cords(self) -> [Cord] { @wires.map(wire => wire.cord) }

// The other cords, in their order. If several join the same two jacks, only the newest is left out.
pub spec fn without_one(cords: [Cord], cord: Cord) -> [Cord] {
  at = cords.find_last_where(other => other == cord) else return cords
  cords.without(at)
}

pub fn Wiring.has_jacks_of(self, cord: Cord) -> Bool {
  cord.from.module < @module_count and cord.to.module < @module_count
}

pub fn Wiring.plug(edit self, cord: Cord) {
  require @has_jacks_of(cord)

  // The cords that were already there keep their timing.
  claim @wires.size == old @wires.size + 1
  claim @wires[..old @wires.size] == old @wires and @wires[old @wires.size].cord == cord
  claim @cords() == (old self).cords() + [cord]

  is_delayed = closes_loop(@instant_sources(), cord)
  @wires.push(Wire { cord, is_delayed })
}

// If several cords join the same two jacks, this pulls out the newest.
pub fn Wiring.unplug(edit self, cord: Cord) fails NotPluggedIn {
  claim succeeds == (old @wires).any(wire => wire.cord == cord)
  claim if fails { identical(self, old self) }
  claim @cords() == without_one((old self).cords(), cord)

  at = @wires.find_last_where(wire => wire.cord == cord) else fail NotPluggedIn {}
  removed = @wires.remove(at)
  if not removed.is_delayed { @drop_needless_delays() }
}

pub fn Wiring.move_cord(edit self, cord: Cord, moved: Cord) fails NotPluggedIn {
  require @has_jacks_of(moved)

  claim if succeeds { @cords() == without_one((old self).cords(), cord) + [moved] }

  @unplug(cord)
  @plug(moved)
}

// One pass is enough, since making a cord instant can only give the others more need of a delay.
fn Wiring.drop_needless_delays(edit self) {
  claim @cords() == (old self).cords()

  var instant = @instant_sources()
  for at in 0..@wires.size {
    if @wires[at].is_delayed and not closes_loop(instant, @wires[at].cord) {
      @wires[at].is_delayed = false
      instant = @instant_sources()
    }
  }
}

fn closes_loop(sources: Graph, cord: Cord) -> Bool {
  // allow(slow-guard): the list that it checks has one item.
  sources.reached([cord.from.module])[cord.to.module]
}

fn Wiring.instant_sources(self) -> Graph { @sources(wire => not wire.is_delayed) }

// A graph that leads from each module to those that feed it by one of the chosen wires.
pub fn Wiring.sources(self, is_chosen: fn(Wire) -> Bool) -> Graph {
  var edges = List<(Int, Int)>()
  for wire in @wires {
    if is_chosen(wire) { edges.push((wire.cord.to.module, wire.cord.from.module)) }
  }

  Graph.from_edges(@module_count, edges) else panic("cords only join modules of this patch")
}
