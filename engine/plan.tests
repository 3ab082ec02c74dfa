import ./helpers { wired }

// Each count includes the silent buffer.
fn Draft.buffer_count(self) -> Int { (@layout.sample_count - @layout.silent) / buffer_spacing }

fn buffers_for(module_count: Size, cords: [(Int, Int)]) -> Int {
  Draft(Network(wired(module_count, cords)), kinds: []).buffer_count()
}

test "a chain passes one buffer along" {
  expect buffers_for(100, List.filled_by(99, i => (i + 1, i))) == 2
}

test "modules that nobody hears share a buffer" { expect buffers_for(100, []) == 2 }

test "voices on one input are added up as they're made" {
  expect buffers_for(100, List.filled_by(99, i => (i + 1, 0))) == 3
}

test "a ring only needs a buffer for what leaves it" {
  expect buffers_for(100, List.filled_by(100, i => (i, (i + 1) % 100))) == 2
}

test "a chain's side branches wait until they're needed" {
  branches = List.filled_by(50, i => (50 + i, i))
  chain = List.filled_by(49, i => (i + 1, i))
  expect buffers_for(100, each(branches + chain, chain + branches)) == 3
}

test "a balanced tree needs a buffer for each level" {
  expect buffers_for(127, List.filled_by(126, i => (i + 1, i / 2))) == 8
}

test "filtered voices only need buffers for one batch at a time" {
  voices =
    List.filled_by(200, i => (2 * i + 2, 2 * i + 1)) + List.filled_by(200, i => (2 * i + 1, 0))
  kinds = List.filled_by(401, at => if at % 2 == 1 { Kind.filter } else { :oscillator })
  expect Draft(Network(wired(401, voices)), kinds).buffer_count() == 25
}
