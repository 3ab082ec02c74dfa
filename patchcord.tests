fn Patch.next(edit self, count: Size) -> List<Sample> {
  var out = List.filled(count, i16(-1))
  @render(edit out)
  out
}

// A stopped square wave puts out its level knob plus its level input, which makes delays easy to
// count.
fn Patch.add_offset(edit self, level: Level) -> Oscillator {
  @add_oscillator(OscillatorKnobs { wave: :square, frequency: 0, level })
}

test "a patch with nothing in its speaker is silent" {
  var patch = Patch(8)
  expect patch.next(0).is_empty() and patch.next(2) == [0, 0]
  _ = patch.add_offset(5)
  expect patch.next(2) == [0, 0]
}

test "a tick reaches the speaker through a chain of modules in the same sample" {
  var patch = Patch(8, block_size: each(1, 3, 128))
  voice = patch.add_offset(0)
  steps = patch.add_sequencer([10, 20, 30])
  half = patch.add_divider(DividerKnobs { divisor: 2 })
  clock = patch.add_oscillator(OscillatorKnobs { wave: :square, frequency: 4 })
  patch.plug(voice.out, speaker)
  patch.plug(steps.out, voice.level)
  patch.plug(half.out, steps.clock)
  patch.plug(clock.out, half.clock)
  expect patch.next(13) == [10, 10, 10, 10, 20, 20, 20, 20, 30, 30, 30, 30, 10]
}

test "a signal goes round a ring of any length once in each sample" {
  var patch = Patch(8, block_size: each(1, 3, 128))
  ring = List.filled_by(each(1, 2, 7), i => patch.add_offset(if i == 0 { 1 } else { 0 }))
  for at, member in ring { patch.plug(member.out, ring[(at + 1) % ring.size].level) }
  patch.plug(ring[ring.size - 1].out, speaker)
  expect patch.next(5) == [1, 2, 3, 4, 5]
}

test "cords in one input are added up before they're clipped" {
  var patch = Patch(8)
  for _ in 0..2 { patch.plug(patch.add_sequencer([30_000]).out, speaker) }
  expect patch.next(1) == [32_767]
  patch.plug(patch.add_sequencer([-29_000]).out, speaker)
  expect patch.next(1) == [31_000]
}
