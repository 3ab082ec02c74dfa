// Signals are drawn a sample at a time, with # for high.
fn divided(divisor: Length, clock: Str, reset: Str) -> Text {
  var divider = Divider(Knobs { divisor }), drawing = ""
  for at in 0..clock.size {
    output = divider.step(i32(clock[at] == '#'), i32(reset[at] == '#'))
    drawing.add(if output > 0 { "#" } else { "." })
  }

  drawing
}

test divided {
  1, "..##.#...##.#.", ".............." => "..##.#...##.#."
  2, "#.#.#.#.#.#.#.", ".............." => "##..##..##..##"
  3, "#.#.#.#.#.#.#.", ".............." => "###...###...##"
  4, "..#.#.#.#.#.#.", ".............." => "..####....####"
  4, "#.#.#.#.#.#.#.", ".....#........" => "####..####...."
}

test "a block is the same as its steps" (start: Divider, inputs: [(Signal, Signal)]) {
  var fast = start, plain = start
  for block in inputs.chunks(each(1, 2, 100)) {
    var out = List.filled(block.size, i32(0))
    fast.run(block.map(input => input.0), block.map(input => input.1), edit out)
    for at, sample in out { expect sample == plain.step(block[at].0, block[at].1) }
    expect fast == plain
  }
}
