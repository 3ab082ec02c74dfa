import ./helpers { wired }

test "a chain runs from its source, whatever order it was built in" {
  groups = Network(wired(3, [(0, 1), (2, 0)])).groups()
  expect groups == [:single(2), :single(0), :single(1)]
}

test "only a loop's own modules are grouped, starting after its delayed cord" {
  groups = Network(wired(5, [(0, 1), (3, 1), (1, 2), (2, 3), (3, 4)])).groups()

  // Node 6 adds up the two cords that go into module 1.
  expect groups == [:single(0), :feedback([3, 6, 1, 2]), :single(4)]
}

test "a module between two loops belongs to neither" {
  groups = Network(wired(3, [(0, 0), (0, 1), (1, 2), (2, 2)])).groups()
  expect groups == [:feedback([0]), :single(1), :feedback([4, 2])]
}

test "cords from outside a loop are added up outside it" {
  groups = Network(wired(4, [(0, 0), (1, 0), (2, 0), (3, 0)])).groups()
  expect groups.last() == :feedback([7, 0])
}
