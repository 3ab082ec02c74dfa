// Lemmas about routes: how they change with the wires, and why the search finds them.

part of routes

pub proof fn leads_by(wires: [Wire], route: [Wire], from: Int, to: Int) {
  require is_route(wires, route, from, to), is_instant(route)
  claim leads(wires, from, to)
}

proof fn leads_to_itself(wires: [Wire], module: Int) {
  claim leads(wires, module, module)

  leads_by(wires, [], module, module)
}

proof fn leads_on(wires: [Wire], from: Int, wire: Wire) {
  require leads(wires, from, wire.cord.from.module), wires.has(wire), not wire.is_delayed
  claim leads(wires, from, wire.cord.to.module)

  prove every route: Route {
    if is_route(wires, route.wires, from, wire.cord.from.module) and is_instant(route.wires) {
      leads(wires, from, wire.cord.to.module)
    }
  } by {
    leads_by(wires, route.wires + [wire], from, wire.cord.to.module)
  }
}

proof fn leads_through(wires: [Wire], from: Int, via: Int, to: Int) {
  require leads(wires, from, via), leads(wires, via, to)
  claim leads(wires, from, to)

  prove every route: Route {
    if is_route(wires, route.wires, via, to) and is_instant(route.wires) { leads(wires, from, to) }
  } by {
    leads_along(wires, route.wires, from, via, to)
  }
}

proof fn leads_along(wires: [Wire], route: [Wire], from: Int, via: Int, to: Int) {
  require leads(wires, from, via), is_route(wires, route, via, to), is_instant(route)
  claim leads(wires, from, to)

  if route.last() is some(last) {
    leads_along(wires, route[..route.size - 1], from, via, last.cord.from.module)
    leads_on(wires, from, last)
  }
}

// Taking wires away, or delaying them, makes no new loop.
pub proof fn loses_loops(before: [Wire], after: [Wire]) {
  require gains_at_most(before, after, none)
  claim every cord: Cord {
    if closes_loop(after, cord) { closes_loop(before, cord) }
  } by {
    leads_before(before, after, none, cord.to.module, cord.from.module)
  }
}

// Nor does a new instant wire, unless it closes one itself.
pub proof fn gains_no_loop(before: [Wire], after: [Wire], gained: Cord) {
  require has_no_instant_loop(before), not closes_loop(before, gained)
  require gains_at_most(before, after, gained)
  claim has_no_instant_loop(after)

  prove every wire in after {
    if not wire.is_delayed { not closes_loop(after, wire.cord) }
  } by {
    spec from = wire.cord.from.module
    spec to = wire.cord.to.module
    if closes_loop(after, wire.cord) {
      leads_before(before, after, gained, to, from)
      if before.has(wire) {
        leads_on(before, gained.to.module, wire)
        leads_through(before, gained.to.module, to, gained.from.module)
      }
    }
  }
}

// Whether `after` has no instant wire that `before` lacks, except perhaps for this cord.
pub spec fn gains_at_most(before: [Wire], after: [Wire], cord: Cord?) -> Bool {
  every wire in after { wire.is_delayed or before.has(wire) or wire.cord == cord }
}

// A route either was there before, or goes through the cord that was gained.
proof fn leads_before(before: [Wire], after: [Wire], gained: Cord?, from: Int, to: Int) {
  require gains_at_most(before, after, gained), leads(after, from, to)
  claim led(before, gained, from, to)

  prove every route: Route {
    if is_route(after, route.wires, from, to) and is_instant(route.wires) {
      led(before, gained, from, to)
    }
  } by {
    led_along(before, after, gained, route.wires, from, to)
  }
}

spec fn led(wires: [Wire], gained: Cord?, from: Int, to: Int) -> Bool {
  leads(wires, from, to)
    or (gained is some(cord)
      and leads(wires, from, cord.from.module)
      and leads(wires, cord.to.module, to))
}

proof fn led_along(
  before: [Wire],
  after: [Wire],
  gained: Cord?,
  route: [Wire],
  from: Int,
  to: Int,
) {
  require gains_at_most(before, after, gained), is_route(after, route, from, to), is_instant(route)
  claim led(before, gained, from, to)

  leads_to_itself(before, to)
  if route.last() is some(last) {
    led_along(before, after, gained, route[..route.size - 1], from, last.cord.from.module)
    if before.has(last) and leads(before, from, last.cord.from.module) {
      leads_on(before, from, last)
    }
  }
}

proof fn found_leads(sources: Graph, wires: [Wire], found: [u32], start: Int, at: Int) {
  require is_graph_of(sources, wires), 0 <= at < found.size
  require every i in 0..found.size {
    Int(found[i]) == start or sources.has_predecessor_in(found[i], found, i)
  }

  claim leads(wires, Int(found[at]), start)
  decreases at

  leads_to_itself(wires, start)
  prove every j in 0..at {
    if sources.has_edge(Int(found[j]), found[at]) { leads(wires, Int(found[at]), start) }
  } by {
    found_leads(sources, wires, found, start, j)
    one_wire_leads(wires, Int(found[at]), Int(found[j]))
    leads_through(wires, Int(found[at]), Int(found[j]), start)
  }
}

proof fn one_wire_leads(wires: [Wire], from: Int, to: Int) {
  require has_instant(wires, from, to)
  claim leads(wires, from, to)

  leads_to_itself(wires, from)
  prove every wire in wires {
    if not wire.is_delayed and wire.cord.from.module == from {
      leads(wires, from, wire.cord.to.module)
    }
  } by {
    leads_on(wires, from, wire)
  }
}

proof fn route_is_found(
  sources: Graph,
  wires: [Wire],
  found: [u32],
  route: [Wire],
  from: Int,
  to: Int,
) {
  require is_graph_of(sources, wires), are_within(wires, sources.node_count)
  require every i in 0..found.size { sources.all_successors_in(Int(found[i]), found, found.size) }
  require is_route(wires, route, from, to), is_instant(route), found.any(node => Int(node) == to)
  claim found.any(node => Int(node) == from)

  if route.last() is some(last) {
    route_is_found(sources, wires, found, route[..route.size - 1], from, last.cord.from.module)
  }
}

// Taking out a cord only opens the loops that went through it.
pub proof fn keeps_other_loops(before: [Wire], after: [Wire], lost: Cord) {
  require gains_at_most(after, before, lost)
  claim every wire in after {
    if closes_loop(before, wire.cord) {
      closes_loop(after, wire.cord) or loops_through(after, wire, lost)
    }
  } by {
    leads_before(after, before, lost, wire.cord.to.module, wire.cord.from.module)
  }
}

// And it opens none, if two instant wires join its ends by way of another module.
pub proof fn keeps_loops_by_detour(before: [Wire], after: [Wire], lost: Cord, via: Size) {
  require gains_at_most(after, before, lost)
  require has_instant(after, lost.from.module, via), has_instant(after, via, lost.to.module)
  claim every wire in after {
    if closes_loop(before, wire.cord) { closes_loop(after, wire.cord) }
  } by {
    keeps_other_loops(before, after, lost)
    if loops_through(after, wire, lost) {
      // The loop takes the first wire to the module,
      one_wire_leads(after, lost.from.module, via)
      leads_through(after, wire.cord.to.module, lost.from.module, via)

      // then the second,
      one_wire_leads(after, via, lost.to.module)

      // which brings it to the old cord's reader,
      leads_through(after, wire.cord.to.module, via, lost.to.module)

      // and goes on as it did.
      leads_through(after, wire.cord.to.module, lost.to.module, wire.cord.from.module)
    }
  }
}

// If a splice can keep the timing, then plugging in its two cords gives them just those delays.
pub proof fn plugs_in_time(wires: [Wire], at: Int, module: Size, is_first_delayed: Bool) {
  require 0 <= at < wires.size, has_right_delays(wires)
  require has_right_delays(spliced(wires, at, module, is_first_delayed))

  spec cord = wires[at].cord
  spec first = Wire { cord: cord.into(module), is_delayed: is_first_delayed }
  spec second = Wire { ..wires[at], cord: cord.out_of(module) }

  claim closes_loop(wires, first.cord) == first.is_delayed
  claim closes_loop(wires + [first], second.cord) == second.is_delayed

  spec after = spliced(wires, at, module, is_first_delayed)
  if closes_loop(wires, first.cord) { leads_before(after, wires, cord, module, cord.from.module) }
  if first.is_delayed {
    leads_before(wires, after, second.cord, module, cord.from.module)

    // If both new wires are delayed, the splice adds no instant one.
    if second.is_delayed { loses_loops(wires, after) }
  }

  if closes_loop(wires + [first], second.cord) {
    leads_before(after, wires + [first], cord, cord.to.module, module)
  }

  if second.is_delayed { loses_loops(wires + [first], after) }
}

// It can if neither of them would close a loop by itself, as when the module has no cords.
pub proof fn can_keep_timing(wires: [Wire], at: Int, module: Size) {
  require 0 <= at < wires.size, has_right_delays(wires)

  spec cord = wires[at].cord

  require not closes_loop(wires, cord.into(module)), not closes_loop(wires, cord.out_of(module))

  claim has_right_delays(spliced(wires, at, module, false))

  spec first = Wire { cord: cord.into(module), is_delayed: false }
  spec second = Wire { ..wires[at], cord: cord.out_of(module) }
  spec (half, after) = (wires + [first], spliced(wires, at, module, false))
  gains_no_loop(wires, half, first.cord)
  loses_loops(half, wires)
  if second.is_delayed {
    loses_loops(half, after)
    loses_loops(after, half)
    leads_on(half, cord.to.module, first)
  } else {
    gains_no_loop(half, after, second.cord)
    keeps_loops_by_detour(wires, after, cord, module)
  }
}

spec fn passes_on(wires: [Wire], flags: [Bool], flag: Bool) -> Bool {
  every wire in wires {
    if not wire.is_delayed and flags.get(wire.cord.from.module) == flag {
      flags.get(wire.cord.to.module) == flag
    }
  }
}

// If no instant wire leaves the modules that have some flag, then no route does.
proof fn stays_flagged(wires: [Wire], flags: [Bool], flag: Bool) {
  require passes_on(wires, flags, flag)
  claim every from in 0..flags.size {
    every to in 0..flags.size {
      if flags[from] == flag and leads(wires, from, to) { flags[to] == flag }
    }
  } by {
    prove every route: Route {
      if is_route(wires, route.wires, from, to) and is_instant(route.wires) { flags[to] == flag }
    } by {
      route_stays_flagged(wires, flags, flag, route.wires, from, to)
    }
  }
}

proof fn route_stays_flagged(
  wires: [Wire],
  flags: [Bool],
  flag: Bool,
  route: [Wire],
  from: Int,
  to: Int,
) {
  require passes_on(wires, flags, flag), flags.get(from) == flag
  require is_route(wires, route, from, to), is_instant(route)
  claim flags.get(to) == flag

  if route.last() is some(last) {
    route_stays_flagged(wires, flags, flag, route[..route.size - 1], from, last.cord.from.module)
  }
}

// Loops don't depend on how the modules are numbered.
pub proof fn swaps_loops(wires: [Wire], one: Size, other: Size) {
  spec after = wires.map(wire => wire.swapped(one, other))

  claim every cord: Cord {
    closes_loop(after, cord.swapped(one, other)) == closes_loop(wires, cord)
  } by {
    // A second swap undoes the first.
    prove after.map(wire => wire.swapped(one, other)) == wires
    keeps_loop(wires, one, other, cord)

    // So the same lemma gives the other direction.
    keeps_loop(after, one, other, cord.swapped(one, other))
  }
}

proof fn keeps_loop(wires: [Wire], one: Size, other: Size, cord: Cord) {
  spec after = wires.map(wire => wire.swapped(one, other))
  spec twin = cord.swapped(one, other)

  claim if closes_loop(wires, cord) { closes_loop(after, twin) }

  prove every route: Route {
    if is_route(wires, route.wires, cord.to.module, cord.from.module) and is_instant(route.wires) {
      closes_loop(after, twin)
    }
  } by {
    swaps_route(wires, one, other, route.wires, cord.to.module, cord.from.module)
  }
}

proof fn swaps_route(wires: [Wire], one: Size, other: Size, route: [Wire], from: Size, to: Size) {
  require is_route(wires, route, from, to), is_instant(route)

  spec after = wires.map(wire => wire.swapped(one, other))

  claim leads(after, swapped(from, one, other), swapped(to, one, other))

  if route.last() is some(last) {
    swaps_route(wires, one, other, route[..route.size - 1], from, last.cord.from.module)
    leads_on(after, swapped(from, one, other), last.swapped(one, other))
  }
}
