// Which jacks are a patch's own, and what each call does with another patch's.

import sim
import tasks
import ../patchcord {
  Cord, DividerKnobs, FilterKnobs, NotInPatch, NotPluggedIn, OscillatorKnobs, Patch, speaker,
}
import ./helpers { add_offset, hum, play }

test "a jack from another patch is never taken for one of this patch's" {
  var patch = Patch(8), other = Patch(8), faster = Patch(9)
  own = add_offset(edit patch, 1)
  patch.plug(own.out, speaker)
  patch.plug(own.out, own.level)

  // The first two are at the same position as this patch's module, and the last is past its end.
  stranger =
    [add_offset(edit other, 2), add_offset(edit faster, 1), add_offset(edit other, 1)][each(0..3)]
  expect not patch.has_output(stranger.out) and not patch.has_input(stranger.level)
  expect not patch.is_plugged(stranger.out, speaker)
    and not patch.is_plugged(own.out, stranger.level)
  expect patch.unplug(stranger.out, speaker) fails NotPluggedIn {}

  cord = Cord { from: own.out, to: speaker }
  expect patch.move_cord(Cord { ..cord, from: stranger.out }, cord) fails NotPluggedIn {}
  expect play(edit patch, 2) == [1, 2]
}

test "a copy of a patch has the jacks that the patch had then" {
  var patch = Patch(8)
  before = add_offset(edit patch, 1)
  var twin = copy patch
  after = patch.add_sequencer([1, 2])
  _ = twin.add_sequencer([2, 1])
  expect twin.has_output(before.out) and twin.has_input(before.pitch) and twin.has_input(speaker)
  expect not twin.has_output(after.out) and not twin.has_input(after.clock)
}

test "whether a patch counts as a copy goes by the knobs that its modules were added with" {
  var first = Patch(1_000), second = Patch(1_000), third = Patch(1_000)
  low = OscillatorKnobs { wave: :sine, frequency: 440 }
  high = OscillatorKnobs { ..low, frequency: 880 }
  (turned, twin) = (first.add_oscillator(low), second.add_oscillator(low))
  first.turn_oscillator(turned, high)
  expect first.has_output(twin.out) and second.has_output(turned.out)
  expect first.oscillator_knobs(twin) == high

  stranger = third.add_oscillator(high)
  expect not first.has_output(stranger.out) and not third.has_output(turned.out)
}

test "plugging in a foreign or removed jack, or asking for its sequencer's place, always panics" {
  sim.allow_panics(1)
  var patch = Patch(8), other = Patch(8)
  (own, removed) = (patch.add_sequencer([1]), patch.add_sequencer([1]))
  patch.remove(removed.out)
  _ = patch.add_sequencer([1])
  stranger = [other.add_sequencer([2]), removed][each(0..2)]
  cord = Cord { from: own.out, to: speaker }
  patch.plug(cord.from, cord.to)

  misuse = each(0..4)
  expect tasks.isolated(() => {
    var used = copy patch
    match misuse {
      0 => used.plug(stranger.out, speaker)
      1 => used.plug(own.out, stranger.clock)
      2 => used.move_cord(cord, Cord { ..cord, from: stranger.out })
      else => _ = used.position(stranger)
    }
  }) fails tasks.StopReport { .. }
}

test "moving a cord that isn't there fails, even to a removed module or another patch's" {
  var patch = Patch(1_000), other = Patch(8)
  (a, b) = (patch.add_oscillator(hum), patch.add_oscillator(hum))
  dragged = Cord { from: a.out, to: speaker }
  patch.plug(dragged.from, dragged.to)
  patch.remove(a.out)
  expect patch.move_cord(dragged, Cord { ..dragged, to: b.pitch }) fails NotPluggedIn {}

  absent = Cord { from: b.out, to: speaker }
  stranger = other.add_oscillator(hum)
  expect patch.move_cord(absent, Cord { ..absent, from: stranger.out }) fails NotPluggedIn {}
  expect patch.cords().is_empty()
}

test "nothing can be done to a missing cord, with any mix of own, removed and foreign jacks" {
  var patch = Patch(1_000), other = Patch(8)
  modules = [patch.add_oscillator(hum), patch.add_oscillator(hum), other.add_oscillator(hum)]
  for module in modules[..2] { patch.plug(module.out, speaker) }
  patch.remove(modules[1].out)

  cord = Cord { from: modules[each(0..3)].out, to: modules[each(0..3)].level }
  moved = Cord { from: modules[each(0..3)].out, to: modules[each(0..3)].level }
  expect patch.unplug(cord.from, cord.to) fails NotPluggedIn {}
  expect patch.move_cord(cord, moved) fails NotPluggedIn {}
  expect patch.splice(cord, moved.from) fails
  expect patch.cords() == [Cord { from: modules[0].out, to: speaker }]
}

test "another patch's module can't be removed" {
  var patch = Patch(8), other = Patch(9)
  (own, stranger) = (patch.add_oscillator(hum), other.add_oscillator(hum))
  expect patch.remove(stranger.out) fails NotInPatch {}
  expect patch.has_output(own.out)
}

test "another patch's knobs can't be turned or read" (
  voice_knobs: OscillatorKnobs,
  tone_knobs: FilterKnobs,
  slow_knobs: DividerKnobs,
) {
  var patch = Patch(8), other = Patch(9)
  (_, voice) = (patch.add_oscillator(voice_knobs), other.add_oscillator(voice_knobs))
  (_, tone) = (patch.add_filter(tone_knobs), other.add_filter(tone_knobs))
  (_, slow) = (patch.add_divider(slow_knobs), other.add_divider(slow_knobs))
  expect patch.turn_oscillator(voice, voice_knobs) fails NotInPatch {}
  expect patch.turn_filter(tone, tone_knobs) fails NotInPatch {}
  expect patch.turn_divider(slow, slow_knobs) fails NotInPatch {}
  expect patch.oscillator_knobs(voice) fails NotInPatch {}
  expect patch.filter_knobs(tone) fails NotInPatch {}
  expect patch.divider_knobs(slow) fails NotInPatch {}
}

test "another patch's tune can't be read or edited, whichever step is named" {
  var patch = Patch(8), other = Patch(8)
  (own, stranger, at) = (patch.add_sequencer([1, 2]), other.add_sequencer([3, 4]), each(0, 9))
  expect patch.steps(stranger) fails NotInPatch {}
  expect patch.step(stranger, at) fails NotInPatch {}
  expect patch.set_step(stranger, at, 0) fails NotInPatch {}
  expect patch.insert_step(stranger, at, 0) fails NotInPatch {}
  expect patch.delete_step(stranger, at) fails NotInPatch {}
  expect patch.steps(own) == [1, 2]
}
