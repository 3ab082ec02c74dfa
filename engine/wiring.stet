// Keeps a patch's cords, and decides which of them have a one-sample delay. The others are called
// instant.
//
// A cord is delayed exactly while it would otherwise close a loop of instant cords. So the instant
// cords never form a loop, and a cord that's outside every loop is never delayed.

import graph { Graph }
import ./limits { too_large }
import ./placed { Cord }
import ./routes {
  Route, Wire, are_within, closes_loop, finds_loop, gains_no_loop, has_no_instant_loop,
  has_right_delays, plugs_in_time, spliced, instant_sources, is_instant, is_route,
  keeps_loops_by_detour, keeps_other_loops, loses_loops, may_loop_through, swaps_loops,
}

// The wires are in the order that they were plugged in.
pub type Wiring { pub readonly module_count: Size = 0, pub readonly wires: List<Wire> = [] }
  claim are_within(@wires, @module_count)
  claim has_right_delays(@wires)

pub data NotPluggedIn {}

NotPluggedIn is Shown {
  fn text(self) -> Text { "that cord isn't plugged in" }
}

pub fn Wiring.new() -> Wiring { Wiring {} }

pub fn Wiring.add_module(edit self) { @module_count += 1 }

// Removes a module that has no cords. The last module takes its position.
pub fn Wiring.remove_module(edit self, module: Size) {
  proved require module < @module_count
  proved require every wire in @wires { not wire.cord.touches(module) }

  last = @module_count - 1
  proof swaps_loops(@wires, module, last)
  @wires = @wires.map(wire => wire.swapped(module, last))
  @module_count = last
}

pub fn Wiring.newest_cord_at(self, module: Size) -> Cord? {
  @wires.last_where(wire => wire.cord.touches(module))?.cord
}

pub spec fn Wiring.cords(self) -> [Cord] { @wires.map(wire => wire.cord) }

// The other cords, in their order. If several join the same two jacks, only the newest is left out.
pub spec fn without_one<T: Exact + Equal>(cords: [T], cord: T) -> [T] {
  at = cords.find_last_where(other => other == cord) else return cords
  cords.without(at)
}

pub fn Wiring.has_jacks_of(self, cord: Cord) -> Bool {
  cord.from.module < @module_count and cord.to.module < @module_count
}

pub fn Wiring.plug(edit self, cord: Cord) {
  require @has_jacks_of(cord)

  // The cords that were already there keep their timing.
  claim @wires.size == old @wires.size + 1
  claim @wires[..old @wires.size] == old @wires and @wires[old @wires.size].cord == cord
  claim @cords() == (old self).cords() + [cord]
  claim @wires[old @wires.size].is_delayed == closes_loop(old @wires, cord)
  claim never panics except [too_large]

  spec before = @wires
  is_delayed = finds_loop(instant_sources(@wires, @module_count), proof_only(@wires), cord)
  @wires.push(Wire { cord, is_delayed })
  proof loses_loops(@wires, before)
  proof if is_delayed { loses_loops(before, @wires) } else { gains_no_loop(before, @wires, cord) }
}

// If several cords join the same two jacks, this pulls out the newest.
pub fn Wiring.unplug(edit self, cord: Cord) fails NotPluggedIn {
  claim succeeds == (old @wires).any(wire => wire.cord == cord)
  claim if fails { identical(self, old self) }
  claim @cords() == without_one((old self).cords(), cord)
  claim never panics except [too_large]

  @pull_out(@find(cord))
}

// The position of the newest cord between these two jacks.
fn Wiring.find(self, cord: Cord) -> Size {
  @wires.find_last_where(wire => wire.cord == cord) else fail NotPluggedIn {}
}

fn Wiring.pull_out(edit self, at: Size) {
  proved require at < @wires.size

  spec others = (old @wires).without(at)

  claim @cords() == (old self).cords().without(at)
  claim if has_right_delays(others) { @wires == others }
  claim never panics except [too_large]

  spec before = @wires
  removed = @wires.remove(at)
  proof loses_loops(before, @wires)
  proof if removed.is_delayed { loses_loops(@wires, before) }
  if not removed.is_delayed {
    is_in_doubt = may_loop_through(@wires, @module_count, removed.cord)
    proof keeps_other_loops(before, @wires, removed.cord)
    drop_needless_delays(edit @wires, @module_count, is_in_doubt)
  }
}

pub fn Wiring.move_cord(edit self, cord: Cord, moved: Cord) fails NotPluggedIn {
  require @has_jacks_of(moved)

  claim if succeeds { @cords() == without_one((old self).cords(), cord) + [moved] }
  claim never panics except [too_large]

  @unplug(cord)
  @plug(moved)
}

// Replaces a cord with one into a module's first input, and one from its output. The old cord comes
// out last, so that no loop is open in between, to lose its delay.
pub fn Wiring.splice(edit self, cord: Cord, module: Size) fails NotPluggedIn {
  proved require module < @module_count
  claim succeeds == (old @wires).any(wire => wire.cord == cord)
  claim if fails { identical(self, old self) }
  claim if succeeds {
    @cords() == without_one((old self).cords(), cord) + [cord.into(module), cord.out_of(module)]
  }

  claim if succeeds { keeps_timing(old @wires, @wires, cord, module) }
  claim never panics except [too_large]

  at = @find(cord)
  @plug(cord.into(module))
  spec first = @wires[@wires.size - 1]
  @plug(cord.out_of(module))
  spec second = @wires[@wires.size - 1]
  spec before = @wires
  prove before == old @wires + [first, second]
  prove before.without(at) == (old @wires).without(at) + [first, second]
  prove every is_delayed: Bool {
    if has_right_delays(spliced(old @wires, at, module, is_delayed)) {
      before.without(at) == spliced(old @wires, at, module, is_delayed)
    }
  } by {
    plugs_in_time(old @wires, at, module, is_delayed)
  }

  if @wires.last_items(2).any(wire => wire.is_delayed) {
    @pull_out(at)
  } else {
    // Every loop through the old cord now goes through the new ones, so no delay is in doubt.
    _ = @wires.remove(at)
    proof loses_loops(before, @wires)
    proof keeps_loops_by_detour(before, @wires, cord, module)
  }
}

// Whether the second new cord has taken over the old one's delay, and the others are as they were,
// if that can leave every loop with a delay, and none needless.
pub spec fn keeps_timing(before: [Wire], after: [Wire], cord: Cord, module: Size) -> Bool {
  at = before.find_last_where(wire => wire.cord == cord) else return false
  every is_first_delayed: Bool {
    if has_right_delays(spliced(before, at, module, is_first_delayed)) {
      after == spliced(before, at, module, is_first_delayed)
    }
  }
}

// Each delay that's in doubt takes a search. One pass is enough, since making a cord instant can
// only give the others more need of a delay.
fn drop_needless_delays(edit wires: List<Wire>, module_count: Size, is_in_doubt: [Bool]) {
  proved require are_within(wires, module_count) and has_no_instant_loop(wires)
  proved require is_in_doubt.size == wires.size and every at, wire in wires {
    is_in_doubt[at] or not wire.is_delayed or closes_loop(wires, wire.cord)
  }

  claim wires.map(wire => wire.cord) == (old wires).map(wire => wire.cord)
  claim are_within(wires, module_count)
  claim has_right_delays(wires)
  claim if has_right_delays(old wires) { wires == old wires }
  claim never panics except [too_large]

  var instant = instant_sources(wires, module_count)
  for at in 0..wires.size {
    // No loop loses its last delay, and each delay that's been passed over, or was never in doubt,
    // is still needed.
    invariant has_no_instant_loop(wires)
    invariant every i, wire in wires {
      (i >= at and is_in_doubt[i]) or not wire.is_delayed or closes_loop(wires, wire.cord)
    }

    if not is_in_doubt[at] { continue }
    if wires[at].is_delayed and not finds_loop(instant, proof_only(wires), wires[at].cord) {
      spec before = wires
      wires[at].is_delayed = false
      proof loses_loops(wires, before)
      proof gains_no_loop(before, wires, wires[at].cord)
      instant = instant_sources(wires, module_count)
    }
  }
}

// A graph that leads from each module to those that feed it.
pub fn Wiring.sources(self) -> Graph {
  edges = @wires.map(wire => (Int(wire.cord.to.module), Int(wire.cord.from.module)))
  Graph.from_edges(@module_count, edges) else too_large()
}

// Every feedback loop has a delay.
pub proof fn every_loop_has_a_delay(wiring: Wiring, route: [Wire], start: Int) {
  require route.size > 0, is_route(wiring.wires, route, start, start)
  claim any wire in route { wire.is_delayed }
}

// A cord is only delayed if it's in a loop, and in one that has no other delay.
pub proof fn every_delay_is_needed(wiring: Wiring, wire: Wire) {
  require wiring.wires.has(wire), wire.is_delayed
  claim any back: Route {
    is_route(wiring.wires, back.wires, wire.cord.to.module, wire.cord.from.module)
      and is_instant(back.wires)
  }
}
