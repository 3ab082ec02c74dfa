// What happens when a child puts a module away.

import sim
import ../patchcord {
  Cord, DividerKnobs, FilterKnobs, NotInPatch, NotPluggedIn, OscillatorKnobs, Patch, speaker,
}
import ./helpers { Toy, add_ring, held, hum }

test "removing what holds a reset down keeps the tune's place, but setting it to 0 is a rise" {
  var toy = Toy.at_each_block_size()
  (tune, negative) = (toy.add_tune(), toy.patch.add_sequencer([-1_000]))
  toy.patch.plug(toy.high, tune.reset)
  toy.patch.plug(negative.out, tune.reset)
  _ = toy.play(350)

  var edited = copy toy
  toy.patch.remove(negative.out)
  expect toy.patch.cords().size == 3 and toy.play(51) == held(400, 50) + [500]

  edited.patch.set_step(negative, 0, 0)
  expect edited.play(151) == held(100, 150) + [200]
}

test "a module that's removed from a ring takes its cords with it, and never comes back" {
  var patch = Patch(1_000)
  (a, b, c) = add_ring(edit patch)

  twin = copy patch
  patch.remove(b.out)
  expect patch.cords() == [Cord { from: c.out, to: a.pitch }, Cord { from: a.out, to: speaker }]
  expect patch.delayed_cords().is_empty()

  d = patch.add_oscillator(hum)
  expect [a, c, d].all(kept => patch.has_output(kept.out) and patch.has_input(kept.pitch))
  expect not patch.has_output(b.out) and not patch.has_input(b.pitch)
  expect patch.turn_oscillator(b, OscillatorKnobs { ..hum, level: 1 }) fails NotInPatch {}
  expect patch.oscillator_knobs(b) fails NotInPatch {}
  expect patch.remove(b.out) fails NotInPatch {}
  expect patch.oscillator_knobs(d) == hum
  expect patch.unplug(a.out, b.pitch) fails NotPluggedIn {}
  expect twin.has_output(b.out) and twin.cords().size == 4
}

test "moving a cord that isn't there fails, even to a removed module or another patch's" {
  var patch = Patch(1_000), other = Patch(8)
  (a, b) = (patch.add_oscillator(hum), patch.add_oscillator(hum))
  dragged = Cord { from: a.out, to: speaker }
  patch.plug(dragged.from, dragged.to)
  patch.remove(a.out)
  expect patch.move_cord(dragged, Cord { ..dragged, to: b.pitch }) fails NotPluggedIn {}

  absent = Cord { from: b.out, to: speaker }
  stranger = other.add_oscillator(hum)
  expect patch.move_cord(absent, Cord { ..absent, from: stranger.out }) fails NotPluggedIn {}
  expect patch.cords().is_empty()
}

test "nothing can be done to a missing cord, with any mix of own, removed and foreign jacks" {
  var patch = Patch(1_000), other = Patch(8)
  modules = [patch.add_oscillator(hum), patch.add_oscillator(hum), other.add_oscillator(hum)]
  for module in modules[..2] { patch.plug(module.out, speaker) }
  patch.remove(modules[1].out)

  cord = Cord { from: modules[each(0..3)].out, to: modules[each(0..3)].level }
  moved = Cord { from: modules[each(0..3)].out, to: modules[each(0..3)].level }
  expect patch.unplug(cord.from, cord.to) fails NotPluggedIn {}
  expect patch.move_cord(cord, moved) fails NotPluggedIn {}
  expect patch.splice(cord, moved.from) fails
  expect patch.cords() == [Cord { from: modules[0].out, to: speaker }]
}

// Each delay is needed by a loop through the hub, and the ring that's left needs only one of them.
test "a removed module's cords come out newest first, which decides the delay that's left" {
  var patch = Patch(1_000)
  hub = patch.add_oscillator(hum)
  ring = List.filled_by(4, _ => patch.add_oscillator(hum))
  sides = List.filled_by(4, at => Cord { from: ring[at].out, to: ring[(at + 1) % 4].pitch })
  (older, newer) = each((0, 2), (2, 0))
  for at in [older, newer] {
    patch.plug(ring[at + 1].out, hub.pitch)
    patch.plug(hub.out, ring[at].pitch)
  }

  for side in sides { patch.plug(side.from, side.to) }
  expect patch.delayed_cords() == [sides[0], sides[2]]

  patch.remove(hub.out)
  expect patch.cords() == sides and patch.delayed_cords() == [sides[older]]
}

test "every kind of module can be removed, and then each call on it fails" {
  var patch = Patch(1_000)
  (mellow, half) = (FilterKnobs { cutoff: 5 }, DividerKnobs { divisor: 2 })
  (tone, slow) = (patch.add_filter(mellow), patch.add_divider(half))
  tune = patch.add_sequencer([1, 2])
  for out in [tone.out, slow.out, tune.out] { patch.remove(out) }
  _ = (patch.add_filter(mellow), patch.add_divider(half), patch.add_sequencer([1, 2]))

  expect patch.filter_knobs(tone) fails NotInPatch {}
  expect patch.turn_filter(tone, mellow) fails NotInPatch {}
  expect patch.divider_knobs(slow) fails NotInPatch {}
  expect patch.turn_divider(slow, half) fails NotInPatch {}
  expect patch.steps(tune) fails NotInPatch {}
  expect patch.step(tune, 0) fails NotInPatch {}
  expect patch.set_step(tune, 0, 0) fails NotInPatch {}
  expect patch.insert_step(tune, 0, 0) fails NotInPatch {}
  expect patch.delete_step(tune, 0) fails NotInPatch {}
}

test "another patch's module can't be removed" {
  var patch = Patch(8), other = Patch(9)
  (own, stranger) = (patch.add_oscillator(hum), other.add_oscillator(hum))
  expect patch.remove(stranger.out) fails NotInPatch {}
  expect patch.has_output(own.out)
}

// test/all_day.stet does this 100,000 times.
test "a patch doesn't grow as modules come and go" {
  var toy = Toy.at_each_block_size()
  tune = toy.add_tune()
  var latest = toy.patch.add_oscillator(hum), costs = List<Int>()
  for _ in 0..100 {
    costs.push(sim.bytes_allocated(() => {
      earlier = replace(edit latest, toy.patch.add_oscillator(hum))
      toy.patch.plug(tune.out, latest.pitch)
      toy.patch.remove(earlier.out)
    }))
  }

  expect costs[10..].all(cost => cost == costs[10])
}
