import ./helpers { wired }

// Each letter is a module, with f for a filter.
fn scheduled(kinds: Str, cords: [(Int, Int)]) -> List<Batch> {
  network = Network(wired(kinds.size, cords))
  batches(network, network.groups(), kinds.bytes.map(kind => kind == 'f'))
}

test "filters run together unless one feeds another" {
  expect scheduled("ofof", [(0, 1), (2, 3)]) == [:single(2), :single(0), :filters([3, 1])]
  expect scheduled("fof", [(0, 1), (1, 2)]) == [:single(0), :single(1), :single(2)]
}

test "loops that don't feed each other take turns, member by member" {
  expect scheduled("ofof", [(0, 1), (1, 0), (2, 3), (3, 2)]) == [:loops([2, 0, 3, 1])]
}
