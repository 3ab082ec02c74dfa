// What happens when a child drops a module onto a cord.

import ../patchcord {
  Cord, DividerKnobs, FilterKnobs, Input, NotInPatch, NotPluggedIn, OscillatorKnobs, Output,
  speaker,
}
import ./helpers { Toy, add_offset, add_ring, held }

fn cord(from: Output, to: Input) -> Cord { Cord { from, to } }

const mellow = FilterKnobs { mode: :low_pass, cutoff: 100 }

test "a tune keeps its place when a divider is spliced into its clock" {
  var toy = Toy.at_each_block_size()
  tune = toy.add_tune()
  _ = toy.play(350)
  half = toy.patch.add_divider(DividerKnobs { divisor: 2 })
  toy.patch.splice(cord(toy.beat, tune.clock), half.out)
  expect toy.patch.position(tune) == 3
  expect toy.play(451) == held(400, 50) + held(500, 200) + held(600, 200) + [700]
}

test "a spliced filter keeps its own cords, and is heard in the next sample" {
  var toy = Toy.at_each_block_size()
  tone = toy.patch.add_filter(FilterKnobs { mode: :high_pass, cutoff: 50, resonance: 0 })
  raise = toy.patch.add_sequencer([512]).out
  toy.patch.plug(toy.high, speaker)
  toy.patch.plug(raise, tone.cutoff)
  _ = toy.play(10)

  toy.patch.splice(cord(toy.high, speaker), tone.out)
  expect toy.patch.cords()
    == [cord(raise, tone.cutoff), cord(toy.high, tone.input), cord(tone.out, speaker)]
  expect toy.patch.delayed_cords().is_empty()
  expect toy.play(90).first() == 790 and toy.play(900) == held(0, 900)
}

test "a spliced oscillator goes on from where it was" {
  var toy = Toy.at_each_block_size()
  toy.patch.plug(toy.low, speaker)
  saw = toy.patch.add_oscillator(OscillatorKnobs { wave: :saw, frequency: 100, level: 1_000 })
  expect toy.play(3) == [0, 0, 0]
  toy.patch.splice(cord(toy.low, speaker), saw.out)
  expect toy.play(3) == [400, 200, 0]
}

test "a splice into a ring's instant cord leaves the delay where it was" {
  var toy = Toy.at_each_block_size()
  (a, b, c) = add_ring(edit toy.patch)
  f = toy.patch.add_filter(mellow)
  toy.patch.splice(cord(a.out, b.pitch), f.out)
  kept: List<Cord> = [cord(b.out, c.pitch), cord(c.out, a.pitch), cord(a.out, speaker)]
  expect toy.patch.cords() == kept + [cord(a.out, f.input), cord(f.out, b.pitch)]
  expect toy.patch.delayed_cords() == [cord(c.out, a.pitch)]
}

test "a splice into a ring's delayed cord gives the delay to the second new one" {
  var toy = Toy.at_each_block_size()
  (a, b, c) = add_ring(edit toy.patch)
  f = toy.patch.add_filter(mellow)
  toy.patch.splice(cord(c.out, a.pitch), f.out)
  kept: List<Cord> = [cord(a.out, b.pitch), cord(b.out, c.pitch), cord(a.out, speaker)]
  expect toy.patch.cords() == kept + [cord(c.out, f.input), cord(f.out, a.pitch)]
  expect toy.patch.delayed_cords() == [cord(f.out, a.pitch)]
}

test "of several cords between the same jacks, only the newest is replaced" {
  var toy = Toy.at_each_block_size()
  (twenty, seven) = (toy.patch.add_sequencer([20]).out, toy.patch.add_sequencer([7]))
  for from in [toy.high, twenty, toy.high] { toy.patch.plug(from, speaker) }
  expect toy.play(1) == [2_020]

  toy.patch.splice(cord(toy.high, speaker), seven.out)
  kept: List<Cord> = [cord(toy.high, speaker), cord(twenty, speaker)]
  expect toy.patch.cords() == kept + [cord(toy.high, seven.clock), cord(seven.out, speaker)]
  expect toy.play(1) == [1_027]
}

test "a splice that fails changes nothing, and a missing module is reported first" {
  var toy = Toy.at_each_block_size(), other = copy toy
  (a, b, c) = add_ring(edit toy.patch)
  f = toy.patch.add_filter(mellow)
  stranger = other.patch.add_divider(DividerKnobs { divisor: 2 })
  var untouched = copy toy

  expect toy.patch.splice(cord(b.out, speaker), f.out) fails NotPluggedIn {}
  expect toy.patch.splice(cord(stranger.out, speaker), f.out) fails NotPluggedIn {}
  expect toy.patch.splice(cord(a.out, stranger.clock), f.out) fails NotPluggedIn {}
  toy.patch.remove(f.out)
  expect toy.patch.splice(cord(a.out, b.pitch), f.out) fails NotInPatch {}
  expect toy.patch.splice(cord(b.out, speaker), f.out) fails NotInPatch {}
  expect toy.patch.splice(cord(a.out, b.pitch), stranger.out) fails NotInPatch {}
  expect toy.patch.splice(cord(a.out, f.input), b.out) fails NotPluggedIn {}

  expect toy.patch.cords()
    == [cord(a.out, b.pitch), cord(b.out, c.pitch), cord(c.out, a.pitch), cord(a.out, speaker)]
  expect toy.play(500) == untouched.play(500)
}

test "a module can be spliced into its own cord, at either end" {
  var toy = Toy.at_each_block_size()
  (a, b, c) = add_ring(edit toy.patch)
  var twin = copy toy
  kept: List<Cord> = [cord(b.out, c.pitch), cord(c.out, a.pitch), cord(a.out, speaker)]

  toy.patch.splice(cord(a.out, b.pitch), a.out)
  expect toy.patch.cords() == kept + [cord(a.out, a.pitch), cord(a.out, b.pitch)]
  expect toy.patch.delayed_cords() == [cord(c.out, a.pitch), cord(a.out, a.pitch)]

  twin.patch.splice(cord(a.out, b.pitch), b.out)
  expect twin.patch.cords() == kept + [cord(a.out, b.pitch), cord(b.out, b.pitch)]
  expect twin.patch.delayed_cords() == [cord(c.out, a.pitch), cord(b.out, b.pitch)]
}

test "after a splice, the delayed cord starts with the module's own last sample, if it has one" {
  var toy = Toy.at_each_block_size()
  offset = add_offset(edit toy.patch, 1)
  toy.patch.plug(offset.out, offset.level)
  toy.patch.plug(offset.out, speaker)
  var late = copy toy

  steady = toy.patch.add_sequencer([50])
  expect toy.play(3) == [1, 2, 3]
  toy.patch.splice(cord(offset.out, offset.level), steady.out)
  expect toy.play(3) == [51, 51, 51]

  expect late.play(3) == [1, 2, 3]
  newest = late.patch.add_sequencer([50])
  late.patch.splice(cord(offset.out, offset.level), newest.out)
  expect late.play(3) == [1, 51, 51]
}

test "a filter that's spliced into a high clock makes a tick as it rises" {
  var toy = Toy.at_each_block_size(48_000)
  (tune, tone) = (toy.add_tune(), toy.patch.add_filter(mellow))
  _ = toy.play(15_000)
  toy.patch.splice(cord(toy.beat, tune.clock), tone.out)
  expect toy.play(3) == [400, 500, 500]
}
