import ./helpers { cord_between, wired }

fn Wiring.delayed(self) -> List<(Size, Size)> {
  @wires.filter(wire => wire.is_delayed).map(wire => (wire.cord.from.module, wire.cord.to.module))
}

test "only the cord that closes a loop is delayed" {
  expect wired(5, [(1, 2), (3, 1), (2, 3), (0, 1), (3, 4)]).delayed() == [(2, 3)]
  expect wired(1, [(0, 0)]).delayed() == [(0, 0)]
}

test "a new loop that already has a delay doesn't get another" {
  expect wired(3, [(0, 1), (1, 2), (2, 0), (0, 2)]).delayed() == [(2, 0)]
}

test "opening a loop takes its delay away" {
  var wiring = wired(2, [(0, 1), (1, 0)])
  wiring.unplug(cord_between(0, 1))
  expect wiring.delayed().is_empty()
}

test "a loop only has two delays while other loops need them both" {
  var wiring = wired(3, [(0, 1), (1, 2), (2, 1), (1, 0), (0, 2)])
  expect wiring.delayed() == [(2, 1), (1, 0)]

  wiring.unplug(cord_between(0, 1))
  wiring.unplug(cord_between(1, 2))
  expect wiring.delayed() == [(2, 1)]
}

// Modules 0, 1 and 2 are a ring whose last cord is delayed. Returns what's delayed once module 3
// has been given these cords, and then spliced in.
fn delayed_after_splice(own: [(Int, Int)], from: Size, to: Size) -> List<(Size, Size)> {
  var wiring = wired(4, [(0, 1), (1, 2), (2, 0)] + own)
  wiring.splice(cord_between(from, to), 3)
  wiring.delayed()
}

test "a splice leaves a loop's delay where it was" {
  expect delayed_after_splice([], 0, 1) == [(2, 0)]
  expect delayed_after_splice([], 2, 0) == [(3, 0)]
  expect delayed_after_splice([(0, 3), (3, 2), (3, 3)], 0, 1) == [(2, 0), (3, 3)]
}

test "a spliced cord that closes another loop is delayed, and no needless delay is kept" {
  expect delayed_after_splice([(3, 0)], 0, 1) == [(0, 3)]
  expect delayed_after_splice([(1, 3)], 0, 1) == [(3, 1)]
  expect delayed_after_splice([(3, 2)], 2, 0) == [(2, 3)]
}

type Module = Int where 0 <= it < 5

// Warshall's algorithm, which shares nothing with the searches in the real code.
fn instant_paths(wires: [Wire]) -> [[Bool; 5]; 5] {
  var leads = [[false; 5]; 5]
  for wire in wires {
    if not wire.is_delayed { leads[wire.cord.from.module][wire.cord.to.module] = true }
  }

  for via in 0..5 {
    for from in 0..5 {
      for to in 0..5 {
        if leads[from][via] and leads[via][to] { leads[from][to] = true }
      }
    }
  }

  leads
}

test "every loop has a delay, and every delay is needed by a loop" (toggles: [(Module, Module)]) {
  var wiring = wired(5, [])
  for (from, to) in toggles + toggles {
    cord = cord_between(from, to)
    wiring.unplug(cord) catch _ { wiring.plug(cord) }

    leads = instant_paths(wiring.wires)
    for module in 0..5 { expect not leads[module][module] }
    for (source, reader) in wiring.delayed() { expect source == reader or leads[reader][source] }
  }
}

// Whether just the cords that would close an instant loop are delayed.
fn delays_just_its_loops(wires: [Wire]) -> Bool {
  leads = instant_paths(wires)
  wires.all(wire => {
    (from, to) = (wire.cord.from.module, wire.cord.to.module)
    wire.is_delayed == (from == to or leads[to][from])
  })
}

fn expect_timing_is_kept(before: Wiring, from: Size, to: Size, module: Size) {
  cord = cord_between(from, to)
  var kept = copy before.wires, after = copy before
  replaced = kept.remove(kept.find_last_where(wire => wire.cord == cord) else panic("it's there"))

  after.splice(cord, module)
  expect delays_just_its_loops(after.wires)
  for is_delayed in [false, true] {
    first = Wire { cord: cord_between(from, module), is_delayed }
    wanted = kept + [first, Wire { ..replaced, cord: cord_between(module, to) }]
    expect after.wires.map(wire => wire.cord) == wanted.map(wire => wire.cord)
    if delays_just_its_loops(wanted) { expect after.wires == wanted }
  }
}

test "a splice keeps the timing whenever that leaves the right delays" (pairs: [(Module, Module)]) {
  var wiring = wired(5, [])
  for (from, to) in pairs { wiring.plug(cord_between(from, to)) }

  for (from, to) in pairs {
    for module in 0..5 { expect_timing_is_kept(wiring, from, to, module) }
  }
}
