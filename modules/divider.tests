import ./helpers { blocks_of }

// Signals are drawn a sample at a time, with # for high.
fn divided(divisor: Length, clock: Str, reset: Str) -> Text {
  var divider = Divider(Knobs { divisor }), drawing = ""
  for at in 0..clock.size {
    output = divider.step(i32(clock[at] == '#'), i32(reset[at] == '#'))
    drawing.add(if output > 0 { "#" } else { "." })
  }

  drawing
}

test divided {
  1, "..##.#...##.#.", ".............." => "..##.#...##.#."
  2, "#.#.#.#.#.#.#.", ".............." => "##..##..##..##"
  3, "#.#.#.#.#.#.#.", ".............." => "###...###...##"
  4, "..#.#.#.#.#.#.", ".............." => "..####....####"
  4, "#.#.#.#.#.#.#.", ".....#........" => "####..####...."
}

test "a block is the same as its steps" (start: Divider, inputs: [(Signal, Signal)]) {
  var fast = start, plain = start
  for chunk in inputs.chunks(each(1, 2, 100)) {
    (first, second) = blocks_of(chunk)
    out = fast.run(first, second, chunk.size)
    for at, input in chunk { expect out[at] == plain.step(input.0, input.1) }
    expect fast == plain
  }
}
