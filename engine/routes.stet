// What it means for cords to lead from one module to another, and the search that finds out.

part proofs/routes

import graph { Graph }
import ./limits { too_large }
import ./placed { Cord, swapped }

// A wire that isn't delayed is called instant.
pub data Wire { cord: Cord, is_delayed: Bool }

pub fn Wire.swapped(self, one: Size, other: Size) -> Wire {
  Wire { ..self, cord: @cord.swapped(one, other) }
}

pub spec data Route { wires: List<Wire> }

// Whether `route` is some of the wires, each of which starts at the module where the last one ends.
pub spec fn is_route(wires: [Wire], route: [Wire], from: Int, to: Int) -> Bool {
  last = route.last() else return from == to
  wires.has(last)
    and last.cord.to.module == to
    and is_route(wires, route[..route.size - 1], from, last.cord.from.module)
}

pub spec fn is_instant(route: [Wire]) -> Bool {
  every wire in route { not wire.is_delayed }
}

// Whether a signal gets from one module to the other within a sample. A module leads to itself.
pub spec fn leads(wires: [Wire], from: Int, to: Int) -> Bool {
  opaque
  any route: Route {
    is_route(wires, route.wires, from, to) and is_instant(route.wires)
  }
}

// Whether instant wires lead from a cord's input round to its output.
pub spec fn closes_loop(wires: [Wire], cord: Cord) -> Bool {
  leads(wires, cord.to.module, cord.from.module)
}

pub spec fn has_no_instant_loop(wires: [Wire]) -> Bool {
  every wire in wires { wire.is_delayed or not closes_loop(wires, wire.cord) }
}

// Whether every loop has a delay, and none could be dropped.
pub spec fn has_right_delays(wires: [Wire]) -> Bool {
  every wire in wires { wire.is_delayed == closes_loop(wires, wire.cord) }
}

// The wires with a module spliced into one, whose delay goes to the second that replaces it.
pub spec fn spliced(wires: [Wire], at: Int, module: Size, is_first_delayed: Bool) -> [Wire] {
  wire = wires.get(at) else return wires
  first = Wire { cord: wire.cord.into(module), is_delayed: is_first_delayed }
  wires.without(at) + [first, Wire { ..wire, cord: wire.cord.out_of(module) }]
}

pub spec fn are_within(wires: [Wire], module_count: Int) -> Bool {
  every wire in wires {
    wire.cord.from.module < module_count and wire.cord.to.module < module_count
  }
}

// A graph that leads from each module to those that feed it by an instant wire.
pub fn instant_sources(wires: [Wire], module_count: Size) -> Graph {
  proved require are_within(wires, module_count)
  claim result.node_count == module_count and is_graph_of(result, wires)
  claim never panics except [too_large]

  var edges = List<(Int, Int)>()
  for at, wire in wires {
    invariant every i in 0..at {
      wires[i].is_delayed or edges.has((wires[i].cord.to.module, wires[i].cord.from.module))
    }

    invariant every edge in edges { has_instant(wires, edge.1, edge.0) }

    if not wire.is_delayed { edges.push((wire.cord.to.module, wire.cord.from.module)) }
  }

  Graph.from_edges(module_count, edges) else too_large()
}

pub spec fn has_instant(wires: [Wire], from: Int, to: Int) -> Bool {
  any wire in wires {
    not wire.is_delayed and wire.cord.from.module == from and wire.cord.to.module == to
  }
}

// Whether a graph's edges are just the instant wires, backward.
pub spec fn is_graph_of(sources: Graph, wires: [Wire]) -> Bool {
  sources.targets.all(module => module < sources.node_count)
    and (every wire in wires {
      wire.is_delayed or sources.has_edge(wire.cord.to.module, u32.wrap(wire.cord.from.module))
    })
    and every to in 0..sources.node_count {
      every from: u32 {
        if sources.has_edge(to, from) { has_instant(wires, Int(from), to) }
      }
    }
}

pub fn finds_loop(sources: Graph, wires: ProofOnly<List<Wire>>, cord: Cord) -> Bool {
  proved require is_graph_of(sources, wires) and are_within(wires, sources.node_count)
  require cord.from.module < sources.node_count and cord.to.module < sources.node_count
  claim result == closes_loop(wires, cord)
  claim never panics

  // allow(slow-guard): the list that it checks has one item.
  found = sources.reachable([cord.from.module])
  prove every i in 0..found.size { leads(wires, Int(found[i]), cord.from.module) } by {
    found_leads(sources, wires, found, cord.from.module, i)
  }

  prove every route: Route {
    if is_route(wires, route.wires, cord.to.module, cord.from.module) and is_instant(route.wires) {
      found.has(u32(cord.to.module))
    }
  } by {
    route_is_found(sources, wires, found, route.wires, cord.to.module, cord.from.module)
  }

  found.has(u32(cord.to.module))
}

// Whether instant wires would join a wire and this cord into one loop.
pub spec fn loops_through(wires: [Wire], wire: Wire, cord: Cord) -> Bool {
  leads(wires, wire.cord.to.module, cord.from.module)
    and leads(wires, cord.to.module, wire.cord.from.module)
}

// Flags each wire that loops through a cord. It takes two searches, however many wires there are.
pub fn may_loop_through(wires: [Wire], module_count: Size, cord: Cord) -> List<Bool> {
  proved require are_within(wires, module_count)
  proved require cord.from.module < module_count and cord.to.module < module_count
  claim result.size == wires.size
  claim every at, wire in wires { result[at] or not loops_through(wires, wire, cord) }
  claim never panics except [too_large]

  instant = wires.filter(wire => not wire.is_delayed)
  forward = instant.map(wire => (Int(wire.cord.from.module), Int(wire.cord.to.module)))
  backward = instant.map(wire => (Int(wire.cord.to.module), Int(wire.cord.from.module)))
  is_after = reached(forward, module_count, cord.to.module)
  is_before = reached(backward, module_count, cord.from.module)
  proof stays_flagged(wires, is_after, true)
  proof stays_flagged(wires, is_before, false)
  wires.map(wire => is_before[wire.cord.to.module] and is_after[wire.cord.from.module])
}

fn reached(edges: [(Int, Int)], module_count: Size, start: Size) -> List<Bool> {
  proved require start < module_count
  claim result.size == module_count and result[start]
  claim every edge in edges { result[edge.1] or not result[edge.0] }
  claim never panics except [too_large]

  links = Graph.from_edges(module_count, edges) else too_large()
  var is_reached = List.filled(module_count, false)

  // allow(slow-guard): the list that it checks has one item.
  _ = links.mark_reached(edit is_reached, [start], (_, _) => true)
  is_reached
}
