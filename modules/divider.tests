import ./helpers { expect_blocks_match_steps }

// Signals are drawn a sample at a time, with # for high.
fn divided(divisor: Length, clock: Str, reset: Str) -> Text {
  var divider = Divider(Knobs { divisor }), drawing = ""
  for at in 0..clock.size {
    output = divider.step(i32(clock[at] == '#'), i32(reset[at] == '#'))
    drawing.add(if output > 0 { "#" } else { "." })
  }

  drawing
}

test divided {
  1, "..##.#...##.#.", ".............." => "..##.#...##.#."
  2, "#.#.#.#.#.#.#.", ".............." => "##..##..##..##"
  3, "#.#.#.#.#.#.#.", ".............." => "###...###...##"
  4, "..#.#.#.#.#.#.", ".............." => "..####....####"
  4, "#.#.#.#.#.#.#.", ".....#........" => "####..####...."
}

test "a block is the same as its steps" (start: Divider, inputs: [(Signal, Signal)]) {
  expect_blocks_match_steps(:divider(start), inputs, each(1, 2, 100))
}
