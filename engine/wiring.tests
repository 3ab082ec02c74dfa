import ./helpers { cord_between, wired }

fn Wiring.delayed(self) -> List<(Size, Size)> {
  @wires.filter(wire => wire.is_delayed).map(wire => (wire.cord.from.module, wire.cord.to.module))
}

test "only the cord that closes a loop is delayed" {
  expect wired(5, [(1, 2), (3, 1), (2, 3), (0, 1), (3, 4)]).delayed() == [(2, 3)]
  expect wired(1, [(0, 0)]).delayed() == [(0, 0)]
}

test "a new loop that already has a delay doesn't get another" {
  expect wired(3, [(0, 1), (1, 2), (2, 0), (0, 2)]).delayed() == [(2, 0)]
}

test "opening a loop takes its delay away" {
  var wiring = wired(2, [(0, 1), (1, 0)])
  wiring.unplug(cord_between(0, 1))
  expect wiring.delayed().is_empty()
}

test "a loop only has two delays while other loops need them both" {
  var wiring = wired(3, [(0, 1), (1, 2), (2, 1), (1, 0), (0, 2)])
  expect wiring.delayed() == [(2, 1), (1, 0)]

  wiring.unplug(cord_between(0, 1))
  wiring.unplug(cord_between(1, 2))
  expect wiring.delayed() == [(2, 1)]
}

type Module = Int where 0 <= it < 5

// Warshall's algorithm, which shares nothing with the searches in the real code.
fn instant_paths(wiring: Wiring) -> [[Bool; 5]; 5] {
  var leads = [[false; 5]; 5]
  for wire in wiring.wires {
    if not wire.is_delayed { leads[wire.cord.from.module][wire.cord.to.module] = true }
  }

  for via in 0..5 {
    for from in 0..5 {
      for to in 0..5 {
        if leads[from][via] and leads[via][to] { leads[from][to] = true }
      }
    }
  }

  leads
}

test "every loop has a delay, and every delay is needed by a loop" (toggles: [(Module, Module)]) {
  var wiring = wired(5, [])
  for (from, to) in toggles + toggles {
    cord = cord_between(from, to)
    wiring.unplug(cord) catch _ { wiring.plug(cord) }

    leads = instant_paths(wiring)
    for module in 0..5 { expect not leads[module][module] }
    for (source, reader) in wiring.delayed() { expect source == reader or leads[reader][source] }
  }
}
