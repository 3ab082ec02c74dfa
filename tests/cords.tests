// What a child hears after plugging in, unplugging or moving a cord.

import ../patchcord { Cord, NotPluggedIn, OscillatorKnobs, Patch, speaker }
import ./helpers { add_offset, add_square, hum, play }

test "a sequencer goes on from its place when its cord moves to a faster clock" {
  var patch = Patch(8)
  slow = add_square(edit patch, 2)
  fast = add_square(edit patch, 4)
  steps = patch.add_sequencer([1, 2, 3, 4, 5])
  patch.plug(slow, steps.clock)
  patch.plug(steps.out, speaker)
  expect play(edit patch, 5) == [1, 1, 1, 1, 2]

  patch.move_cord(Cord { from: slow, to: steps.clock }, Cord { from: fast, to: steps.clock })
  expect patch.position(steps) == 1
  expect play(edit patch, 5) == [2, 3, 3, 4, 4]

  patch.unplug(fast, steps.clock)
  expect play(edit patch, 3) == [4, 4, 4] and patch.position(steps) == 3
}

test "an unplugged oscillator keeps time" {
  var patch = Patch(8)
  saw = patch.add_oscillator(OscillatorKnobs { wave: :saw, frequency: 1, level: 4 })
  patch.plug(saw.out, speaker)
  expect play(edit patch, 2) == [4, 3]
  patch.unplug(saw.out, speaker)
  expect play(edit patch, 3) == [0, 0, 0]
  patch.plug(saw.out, speaker)
  expect play(edit patch, 2) == [-1, -2]
}

test "a cord that closes a loop carries the sample from just before it was plugged in" {
  var patch = Patch(8)
  offset = add_offset(edit patch, 1)
  patch.plug(offset.out, speaker)
  expect play(edit patch, 2) == [1, 1]
  patch.plug(offset.out, offset.level)
  expect play(edit patch, 2) == [2, 3]
  expect patch.delayed_cords() == [Cord { from: offset.out, to: offset.level }]

  // The sample that's on its way round survives a change elsewhere.
  patch.plug(offset.out, add_offset(edit patch, 0).pitch)
  expect play(edit patch, 2) == [4, 5]
}

test "two cords between the same jacks come out one at a time" {
  var patch = Patch(8)
  offset = add_offset(edit patch, 3)
  for _ in 0..2 { patch.plug(offset.out, speaker) }
  expect play(edit patch, 1) == [6]
  patch.unplug(offset.out, speaker)
  expect play(edit patch, 1) == [3] and patch.is_plugged(offset.out, speaker)
}

test "a cord that isn't there can't be unplugged or moved" {
  var patch = Patch(8)
  cord = Cord { from: add_offset(edit patch, 3).out, to: speaker }
  expect patch.unplug(cord.from, cord.to) fails NotPluggedIn {}
  expect patch.move_cord(cord, cord) fails NotPluggedIn {}
  expect patch.cords().is_empty()
}

test "a ring's cord that's moved to where it is comes last, and takes the delay" {
  var patch = Patch(1_000, block_size: each(1, 128))
  (a, b, c) = (add_offset(edit patch, 1), add_offset(edit patch, 10), add_offset(edit patch, 100))
  for (from, to) in [(a, b), (b, c), (c, a)] { patch.plug(from.out, to.level) }
  patch.plug(c.out, speaker)
  expect play(edit patch, 2) == [111, 222]

  cord = Cord { from: a.out, to: b.level }
  patch.move_cord(cord, cord)
  expect patch.cords().last() == cord and patch.delayed_cords() == [cord]
  expect play(edit patch, 3) == [222, 333, 444]
}

test "a loop that overlaps others can have three delays" {
  var patch = Patch(1_000)
  (a, b) = (patch.add_oscillator(hum), patch.add_oscillator(hum))
  (c, d) = (patch.add_oscillator(hum), patch.add_oscillator(hum))
  pairs = [(a, b), (b, c), (c, d), (a, d), (b, a), (c, b), (d, c)]
  cords = pairs.map(((from, to)) => Cord { from: from.out, to: to.pitch })
  for cord in cords { patch.plug(cord.from, cord.to) }
  expect patch.delayed_cords() == cords[4..]
}
