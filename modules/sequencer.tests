import ./helpers { expect_blocks_match_steps }

// Inputs are drawn a sample at a time, with # for high.
fn played(clock: Str, reset: Str) -> Text {
  var sequencer = Sequencer([1, 2, 3]), outputs = ""
  for at in 0..clock.size {
    outputs.add_int(sequencer.step(i32(clock[at] == '#'), i32(reset[at] == '#')))
  }

  outputs
}

test "the first tick plays the first step, and each later one moves on" {
  expect played("..#.###.#.#.", "............") == "111122223311"
}

test "a reset lands on the same beat whether it's early, on time or late" {
  expect played("##.##.##.##.", ".....#......") == "111221111222"
  expect played("##.##.##.##.", "......#.....") == "111222111222"
  expect played("##.##.##.##.", ".......#....") == "111222311222"
}

test "a reset that stays high only counts once" {
  expect played("#.#.#.#.", "..######") == "11112233"
}

test "a block is the same as its steps" (steps: Steps, inputs: [(Signal, Signal)]) {
  expect_blocks_match_steps(:sequencer(Sequencer(steps)), inputs, each(1, 2, 100))
}

test "a tick of one sample is seen anywhere in a block" {
  silence = [i16(0); 128]
  var sequencer = Sequencer([1, 2]), clocks = [i16(0); 128], out = [i16(0); 128]
  clocks[each(0..37)] = 1
  for _ in 0..2 { out = sequencer.run(clocks, silence, 37) }
  expect out[36] == 2
}
