// What a child hears after changing the cords at a reset.

import ../patchcord {
  Cord, DividerKnobs, FilterKnobs, NotPluggedIn, OscillatorKnobs, Patch, speaker,
}
import ./helpers { Toy, add_offset, add_square, held, play }

test "a tune keeps its place when its reset cord moves from a low signal to a high one" {
  var toy = Toy.at_each_block_size()
  tune = toy.add_tune()
  cord = Cord { from: toy.low, to: tune.reset }
  toy.patch.plug(cord.from, cord.to)
  _ = toy.play(350)
  toy.patch.move_cord(cord, Cord { ..cord, from: toy.high })
  expect toy.play(51) == held(400, 50) + [500]
}

test "a sequencer goes on from its place when its reset cord moves to a high signal" {
  var patch = Patch(8)
  tune = patch.add_sequencer([1, 2, 3, 4])
  (low, high) = (add_offset(edit patch, 0), add_offset(edit patch, 1))
  patch.plug(add_square(edit patch, 4), tune.clock)
  patch.plug(low.out, tune.reset)
  patch.plug(tune.out, speaker)
  expect play(edit patch, 5) == [1, 1, 2, 2, 3]

  patch.move_cord(Cord { from: low.out, to: tune.reset }, Cord { from: high.out, to: tune.reset })
  expect patch.position(tune) == 2
  expect play(edit patch, 5) == [3, 4, 4, 1, 1]
}

test "a reset cord that's put back while it's high waits for its next rise" {
  var toy = Toy.at_each_block_size()
  tune = toy.add_tune()
  toy.patch.plug(toy.bar, tune.reset)
  _ = toy.play(250)
  toy.patch.unplug(toy.bar, tune.reset)
  _ = toy.play(100)
  toy.patch.plug(toy.bar, tune.reset)
  rest_of_bar = toy.play(650)
  expect rest_of_bar.first() == 400 and rest_of_bar.last() == 200
  expect toy.play(101) == held(100, 100) + [200]
}

test "a tune keeps its place when the cord that held its reset down is pulled out" {
  var toy = Toy.at_each_block_size()
  tune = toy.add_tune()
  negative = toy.patch.add_sequencer([-1_000]).out
  toy.patch.plug(toy.high, tune.reset)
  toy.patch.plug(negative, tune.reset)
  _ = toy.play(350)
  toy.patch.unplug(negative, tune.reset)
  expect toy.play(2) == [400, 400]
}

test "removing what holds a reset down keeps the tune's place, but setting it to 0 is a rise" {
  var toy = Toy.at_each_block_size()
  (tune, negative) = (toy.add_tune(), toy.patch.add_sequencer([-1_000]))
  toy.patch.plug(toy.high, tune.reset)
  toy.patch.plug(negative.out, tune.reset)
  _ = toy.play(350)

  var edited = copy toy
  toy.patch.remove(negative.out)
  expect toy.patch.cords().size == 3 and toy.play(51) == held(400, 50) + [500]

  edited.patch.set_step(negative, 0, 0)
  expect edited.play(151) == held(100, 150) + [200]
}

test "the clock ticks while a reset is skipped, and asking for no samples doesn't use the skip up" {
  var toy = Toy.at_each_block_size()
  tune = toy.add_tune()
  _ = toy.play(400)
  toy.patch.plug(toy.high, tune.reset)
  _ = toy.play(0)
  expect toy.play(2) == [500, 500]
}

test "a divider keeps its count when a high signal is plugged into its reset" {
  var toy = Toy.at_each_block_size()
  slow = toy.patch.add_divider(DividerKnobs { divisor: 4, level: 1_000 })
  toy.patch.plug(toy.beat, slow.clock)
  toy.patch.plug(slow.out, speaker)
  _ = toy.play(250)
  toy.patch.plug(toy.high, slow.reset)
  expect toy.play(151) == held(0, 150) + [1_000]
}

test "a real rise is only skipped at a reset whose own cords have just changed" {
  var toy = Toy.at_each_block_size()
  (first, second) = (toy.add_tune(), toy.add_unheard_tune())
  toy.patch.plug(toy.bar, first.reset)
  toy.patch.plug(toy.bar, second.reset)
  _ = toy.play(1_000)
  toy.patch.plug(toy.low, first.reset)
  toy.patch.plug(toy.low, second.clock)
  expect toy.patch.unplug(toy.high, second.reset) fails NotPluggedIn {}
  _ = toy.play(1)
  expect toy.patch.position(first) == 2 and toy.patch.position(second) == 0
}

test "a rise that's caused by a change elsewhere resets the tune" {
  var toy = Toy.at_each_block_size()
  tune = toy.add_tune()
  gate = add_offset(edit toy.patch, 0)
  toy.patch.plug(gate.out, tune.reset)
  expect toy.play(350).last() == 400
  toy.patch.plug(toy.high, gate.level)
  expect toy.play(1) == [100]
}

test "moving a clock cord from a low signal to a high one is a tick" {
  var toy = Toy.at_each_block_size()
  tune = toy.add_tune()
  expect toy.play(375).last() == 400
  cord = Cord { from: toy.beat, to: tune.clock }
  toy.patch.move_cord(cord, Cord { ..cord, from: toy.high })
  expect toy.play(200) == held(500, 200)
}

test "a rise that a delayed cord brings just after the skipped samples resets the tune" {
  var toy = Toy.at_each_block_size()
  tune = toy.add_tune()
  bar = toy.patch.add_oscillator(OscillatorKnobs { wave: :square, frequency: 1 })
  toy.patch.plug(tune.out, bar.level)
  _ = toy.play(991)
  toy.patch.plug(bar.out, tune.reset)
  expect toy.play(19) == held(200, 9) + [300] + held(100, 9)
}

test "a tune keeps its place when a high signal is spliced into its reset" {
  var toy = Toy.at_each_block_size()
  tune = toy.add_tune()
  toy.patch.plug(toy.low, tune.reset)
  _ = toy.play(350)
  toy.patch.splice(Cord { from: toy.low, to: tune.reset }, toy.high)
  expect toy.play(51) == held(400, 50) + [500]
}

test "a splice that fails skips no reset, and nor does a module that's spliced in" {
  var toy = Toy.at_each_block_size()
  tune = toy.add_unheard_tune()
  toy.patch.plug(toy.bar, tune.reset)
  toy.patch.plug(toy.low, speaker)
  _ = toy.play(1_000)
  expect toy.patch.splice(Cord { from: toy.low, to: tune.reset }, toy.high) fails NotPluggedIn {}
  toy.patch.splice(Cord { from: toy.low, to: speaker }, tune.out)
  expect toy.play(1) == [100]
}

test "a tune keeps its place when a filter is spliced into a reset that has long been high" {
  var toy = Toy.at_each_block_size(48_000)
  tune = toy.add_tune()
  toy.patch.plug(toy.bar, tune.reset)
  tone = toy.patch.add_filter(FilterKnobs { cutoff: 100 })
  _ = toy.play(16_800)
  toy.patch.splice(Cord { from: toy.bar, to: tune.reset }, tone.out)
  expect toy.play(7_200) == held(400, 2_400) + held(500, 4_800)

  // The next bar still resets it.
  expect toy.play(24_201).last() == 100
}

test "a tune keeps its place when a filter is spliced between its output and its own reset" {
  var toy = Toy.at_each_block_size()
  tune = toy.add_tune()
  toy.patch.plug(tune.out, tune.reset)
  tone = toy.patch.add_filter(FilterKnobs { cutoff: 100 })
  _ = toy.play(350)
  toy.patch.splice(Cord { from: tune.out, to: tune.reset }, tone.out)
  expect toy.play(51) == held(400, 50) + [500]
}

test "a tune keeps its place when a new module reaches its reset by a delayed cord" {
  var toy = Toy.at_each_block_size()
  (tune, is_moved) = (toy.add_tune(), each(false, true))
  if is_moved { toy.patch.plug(toy.high, tune.reset) }
  _ = toy.play(350)
  steady = toy.patch.add_sequencer([1_000])
  toy.patch.plug(tune.out, steady.clock)
  cord = Cord { from: steady.out, to: tune.reset }
  if is_moved {
    toy.patch.move_cord(Cord { ..cord, from: toy.high }, cord)
  } else {
    toy.patch.plug(cord.from, cord.to)
  }

  expect toy.patch.delayed_cords() == [cord]
  expect toy.play(51) == held(400, 50) + [500]
}

test "a rise is skipped for a hundredth of a second after a change, and no longer" {
  var toy = Toy.at_each_block_size()
  tune = toy.add_tune()
  (plugged_at, heard) = each((990, held(100, 100) + [200]), (991, held(300, 100) + [400]))
  _ = toy.play(plugged_at)
  toy.patch.plug(toy.bar, tune.reset)
  _ = toy.play(1_000 - plugged_at)
  expect toy.play(101) == heard
}

test "another change starts the time afresh" {
  var toy = Toy.at_each_block_size()
  tune = toy.add_tune()
  cord = Cord { from: toy.bar, to: tune.reset }
  _ = toy.play(985)
  toy.patch.plug(cord.from, cord.to)
  _ = toy.play(6)
  toy.patch.move_cord(cord, cord)
  _ = toy.play(9)
  expect toy.play(101) == held(300, 100) + [400]
}

test "the time is rounded up to whole samples, and is at least two" {
  (rate, skipped) = each((50, 2), (200, 2), (250, 3), (22_050, 221))
  var toy = Toy.at_each_block_size(u32(rate))
  tune = toy.add_tune()
  (early, note) = each((skipped, 100), (skipped - 1, 300))
  _ = toy.play(rate - early)
  toy.patch.plug(toy.bar, tune.reset)
  expect toy.play(early + 1).last() == i16(note)
}

test "removing a reset's source skips it for just as long" {
  var toy = Toy.at_each_block_size()
  tune = toy.add_tune()
  for from in [toy.bar, toy.low] { toy.patch.plug(from, tune.reset) }
  (removed_at, heard) = each((990, held(100, 100)), (991, held(300, 100)))
  _ = toy.play(removed_at)
  toy.patch.remove(toy.low)
  _ = toy.play(1_000 - removed_at)
  expect toy.play(100) == heard
}

test "a copy has what's left of a skip, and a change to the original doesn't start it afresh" {
  var toy = Toy.at_each_block_size()
  cord = Cord { from: toy.bar, to: toy.add_tune().reset }
  (plugged_at, copied_at, heard) = each((985, 991, held(100, 100)), (991, 995, held(300, 100)))
  _ = toy.play(plugged_at)
  toy.patch.plug(cord.from, cord.to)
  _ = toy.play(copied_at - plugged_at)

  var twin = copy toy
  toy.patch.move_cord(cord, cord)
  _ = (toy.play(1_000 - copied_at), twin.play(1_000 - copied_at))
  expect toy.play(100) == held(300, 100) and twin.play(100) == heard
}
