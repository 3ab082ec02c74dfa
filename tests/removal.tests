// What happens when a child puts a module away.

import sim
import ../patchcord {
  Cord, DividerKnobs, FilterKnobs, NotInPatch, NotPluggedIn, OscillatorKnobs, Patch, speaker,
}
import ./helpers { Toy, add_ring, hum }

test "a module that's removed from a ring takes its cords with it, and never comes back" {
  var patch = Patch(1_000)
  (a, b, c) = add_ring(edit patch)

  twin = copy patch
  patch.remove(b.out)
  expect patch.cords() == [Cord { from: c.out, to: a.pitch }, Cord { from: a.out, to: speaker }]
  expect patch.delayed_cords().is_empty()

  d = patch.add_oscillator(hum)
  expect [a, c, d].all(kept => patch.has_output(kept.out) and patch.has_input(kept.pitch))
  expect not patch.has_output(b.out) and not patch.has_input(b.pitch)
  expect patch.turn_oscillator(b, OscillatorKnobs { ..hum, level: 1 }) fails NotInPatch {}
  expect patch.oscillator_knobs(b) fails NotInPatch {}
  expect patch.remove(b.out) fails NotInPatch {}
  expect patch.oscillator_knobs(d) == hum
  expect patch.unplug(a.out, b.pitch) fails NotPluggedIn {}
  expect twin.has_output(b.out) and twin.cords().size == 4
}

// Each delay is needed by a loop through the hub, and the ring that's left needs only one of them.
test "a removed module's cords come out newest first, which decides the delay that's left" {
  var patch = Patch(1_000)
  hub = patch.add_oscillator(hum)
  ring = List.filled_by(4, _ => patch.add_oscillator(hum))
  sides = List.filled_by(4, at => Cord { from: ring[at].out, to: ring[(at + 1) % 4].pitch })
  (older, newer) = each((0, 2), (2, 0))
  for at in [older, newer] {
    patch.plug(ring[at + 1].out, hub.pitch)
    patch.plug(hub.out, ring[at].pitch)
  }

  for side in sides { patch.plug(side.from, side.to) }
  expect patch.delayed_cords() == [sides[0], sides[2]]

  patch.remove(hub.out)
  expect patch.cords() == sides and patch.delayed_cords() == [sides[older]]
}

test "every kind of module can be removed, and then each call on it fails" {
  var patch = Patch(1_000)
  (mellow, half) = (FilterKnobs { cutoff: 5 }, DividerKnobs { divisor: 2 })
  (tone, slow) = (patch.add_filter(mellow), patch.add_divider(half))
  tune = patch.add_sequencer([1, 2])
  for out in [tone.out, slow.out, tune.out] { patch.remove(out) }
  _ = (patch.add_filter(mellow), patch.add_divider(half), patch.add_sequencer([1, 2]))

  expect patch.filter_knobs(tone) fails NotInPatch {}
  expect patch.turn_filter(tone, mellow) fails NotInPatch {}
  expect patch.divider_knobs(slow) fails NotInPatch {}
  expect patch.turn_divider(slow, half) fails NotInPatch {}
  expect patch.steps(tune) fails NotInPatch {}
  expect patch.step(tune, 0) fails NotInPatch {}
  expect patch.set_step(tune, 0, 0) fails NotInPatch {}
  expect patch.insert_step(tune, 0, 0) fails NotInPatch {}
  expect patch.delete_step(tune, 0) fails NotInPatch {}
}

// test/all_day.stet does this 100,000 times.
test "a patch doesn't grow as modules come and go" {
  var toy = Toy.at_each_block_size()
  tune = toy.add_tune()
  var latest = toy.patch.add_oscillator(hum), costs = List<Int>()
  for _ in 0..100 {
    costs.push(sim.bytes_allocated(() => {
      earlier = replace(edit latest, toy.patch.add_oscillator(hum))
      toy.patch.plug(tune.out, latest.pitch)
      toy.patch.remove(earlier.out)
    }))
  }

  expect costs[10..].all(cost => cost == costs[10])
}
