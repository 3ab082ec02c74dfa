// What a child hears after editing a tune.

import ../patchcord { DividerKnobs, Patch, StepError, speaker }
import ./helpers { Toy, held }

test "a tune stays on its note as steps are set, inserted and deleted" {
  var toy = Toy.at_each_block_size()
  tune = toy.add_tune()
  _ = toy.play(350)
  twin = copy toy.patch
  toy.patch.set_step(tune, 3, 450)
  expect toy.patch.step(tune, 3) == 450 and toy.play(10) == held(450, 10)

  toy.patch.insert_step(tune, 3, 50)
  expect toy.patch.position(tune) == 4 and toy.play(10) == held(450, 10)

  toy.patch.delete_step(tune, 0)
  expect toy.patch.position(tune) == 3
  expect toy.patch.steps(tune) == [200, 300, 50, 450, 500, 600, 700, 800]
  expect toy.play(30) == held(450, 30)
  for note in [i16(500), 600, 700, 800, 200, 300, 50] { expect toy.play(100) == held(note, 100) }

  expect twin.steps(tune) == [100, 200, 300, 400, 500, 600, 700, 800]
}

test "deleting the note that's playing moves at once to the one that followed" {
  var toy = Toy.at_each_block_size()
  tune = toy.add_tune()
  _ = toy.play(325)
  toy.patch.delete_step(tune, 3)
  expect toy.patch.position(tune) == 3 and toy.play(76) == held(500, 75) + [600]
}

test "deleting the last note as it plays moves to the first, and its step is then gone" {
  var toy = Toy.at_each_block_size()
  tune = toy.add_tune()
  _ = toy.play(750)
  toy.patch.delete_step(tune, 7)
  expect toy.patch.position(tune) == 0 and toy.play(51) == held(100, 50) + [200]

  expect toy.patch.delete_step(tune, 7) fails StepError.no_such_step
  expect toy.patch.set_step(tune, -1, 0) fails StepError.no_such_step
  expect toy.patch.insert_step(tune, 8, 0) fails StepError.no_such_step
  toy.patch.insert_step(tune, 7, 900)
  expect toy.patch.position(tune) == 1
  expect toy.patch.steps(tune) == [100, 200, 300, 400, 500, 600, 700, 900]
}

test "a new tune starts on whichever note is first" {
  var toy = Toy.at_each_block_size()
  tune = toy.add_tune()
  toy.patch.insert_step(tune, 0, 50)
  expect toy.play(101) == held(50, 100) + [100]
}

// The clock is high at sample 325, so that tick counts as the first.
test "a tune that's been reset stays at position 0 only while it waits for a tick" {
  var toy = Toy.at_each_block_size()
  (tune, gate) = (toy.add_tune(), toy.patch.add_sequencer([0]))
  toy.patch.plug(gate.out, tune.reset)
  (reset_at, heard) = each((375, held(50, 124) + [100]), (325, held(100, 74) + [200]))
  _ = toy.play(reset_at)
  toy.patch.set_step(gate, 0, 1)
  expect toy.play(1) == [100]

  toy.patch.insert_step(tune, 0, 50)
  expect toy.play(heard.size) == heard
}

test "a tick, a reset or a skipped reset just after an edit or a turn works as usual" {
  var toy = Toy.at_each_block_size()
  tune = toy.add_tune()
  slow = toy.patch.add_divider(DividerKnobs { divisor: 4, level: 1 })
  toy.patch.plug(toy.beat, slow.clock)
  toy.patch.plug(slow.out, speaker)
  for reset in [tune.reset, slow.reset] { toy.patch.plug(toy.bar, reset) }
  _ = toy.play(each(225, 300, 650, 1_000))
  if each(false, true) {
    for reset in [tune.reset, slow.reset] { toy.patch.plug(toy.low, reset) }
  }

  var untouched = copy toy
  toy.patch.insert_step(tune, 0, 50)
  toy.patch.set_step(tune, 0, 60)
  toy.patch.delete_step(tune, 0)
  for divisor in [9, 4] {
    toy.patch.turn_divider(slow, DividerKnobs { divisor, level: 1 })
  }

  expect toy.play(300) == untouched.play(300)
}

test "naming a step that isn't there, or deleting the only one, fails and changes nothing" {
  var patch = Patch(8)
  tune = patch.add_sequencer([5])
  missing = each(Int.min_value(), -1, 1, 2, Int.max_value())
  expect patch.step(tune, missing) fails StepError.no_such_step
  expect patch.set_step(tune, missing, 0) fails StepError.no_such_step
  expect patch.delete_step(tune, missing) fails StepError.no_such_step
  if missing != 1 {
    expect patch.insert_step(tune, missing, 0) fails StepError.no_such_step
  }

  expect patch.delete_step(tune, 0) fails StepError.only_step
  expect patch.steps(tune) == [5]
}
