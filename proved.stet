// Laws about several calls. This file is only here for their proofs, and users can't import it.

import ./engine/sound { Rack }
import ./modules/counter { Counter, skip_length }
import ./modules/module { steps_its_counter }
import ./patchcord {
  BlockSize, Cord, Divider, DividerKnobs, Filter, FilterKnobs, Input, Oscillator, OscillatorKnobs,
  Output, Patch, Sample, SampleRate, Sequencer, Steps,
}

pub type Change = plug(Cord) | unplug(Cord) | move_cord(Cord, Cord) | splice(Cord, Output)

// Whatever is done to the cords, a sequencer is on the same step afterward.
pub fn keeps_its_place(edit patch: Patch, sequencer: Sequencer, changes: [Change]) -> Bool {
  claim result

  position = patch.position(sequencer)
  for change in changes {
    invariant patch.module_of(sequencer.out.module)?.counter()?.position == position

    apply(edit patch, change)
  }

  patch.position(sequencer) == position
}

// A cord may be gone by the time that a finger lets go of it. The move then fails and changes
// nothing, whichever jacks it names.
pub fn refuses_a_missing_cord(edit patch: Patch, cord: Cord, moved: Cord) {
  require not patch.is_plugged(cord.from, cord.to)

  claim never panics
  claim fails and identical(patch, old patch)

  patch.move_cord(cord, moved)
}

pub type Action = change(Change) | remove(Output) | play(Size)

// Does anything to the cords, with any amount of sound in between, and then plays one more sample.
// If that's within a hundredth of a second of a change at `reset`, its divider or sequencer just
// follows its clock. If not, a rise there sends it back to its start.
pub fn only_a_real_rise_resets(
  edit patch: Patch,
  reset: Input,
  actions: [Action],
) -> ProofOnly<Bool> {
  claim result

  spec var now = 0
  spec var skipped_until = Int(counter_at(patch, reset)?.skips_left else 0)
  for action in actions {
    invariant if counter_at(patch, reset) is some(counter) {
      counter.skips_left == max(skipped_until - now, 0)
    }

    is_changed = match action {
      :change(change) => changed_inputs(patch, change).has(reset)
      :remove(out) => patch.is_plugged(out, reset)
      :play(_) => false
    }

    spec skipped_until = if is_changed {
      now + skip_length(patch.sample_rate)
    } else {
      skipped_until
    }

    match action {
      :change(change) => apply(edit patch, change)
      :remove(out) => patch.remove(out) catch _ {}
      :play(count) => {
        play(edit patch, count)
        spec now += count
      }
    }
  }

  spec was = counter_at(patch, reset)
  proof if patch.module_of(reset.module) is some(unit) { steps_its_counter(unit) }
  play(edit patch, 1)
  proof_only(
    if was is some(before) {
      counter_at(patch, reset) is some(after)
        and if now >= skipped_until and reset_rose(before, after) {
          after.position == 0
        } else {
          follows_its_clock(before, after)
        }
    }
  )
}

fn play(edit patch: Patch, count: Size) {
  claim every reset: Input {
    has_used_skips(counter_at(old patch, reset), counter_at(patch, reset), count)
  }

  prove every at in 0..patch.rack().modules.size {
    has_used_skips(
      patch.rack().modules[at].counter(),
      patch.rack().after(count).modules[at].counter(),
      count,
    )
  } by {
    playing_uses_skips(patch.rack(), count, at)
  }

  var out = List.filled(count, i16(0))
  patch.render(edit out)
}

// Whether a module's counter, if it has one, has used up a skip in each of these samples.
spec fn has_used_skips(before: Counter?, after: Counter?, samples: Int) -> Bool {
  was = before else return after is none
  after is some(now) and now.skips_left == max(was.skips_left - samples, 0)
}

proof fn playing_uses_skips(rack: Rack, samples: Int, at: Int) {
  require 0 <= at < rack.modules.size, samples >= 0
  claim has_used_skips(
    rack.modules[at].counter(),
    rack.after(samples).modules[at].counter(),
    samples,
  )

  if samples > 0 { playing_uses_skips(rack, samples - 1, at) }
}

// The counter whose reset this is, if it's one of the patch's resets at all.
spec fn counter_at(patch: Patch, reset: Input) -> Counter? {
  if not patch.has_input(reset) or reset.side != :second { return none }
  patch.module_of(reset.module)?.counter()
}

spec fn reset_rose(before: Counter, after: Counter) -> Bool {
  after.is_reset_high and not before.is_reset_high
}

spec fn follows_its_clock(before: Counter, after: Counter) -> Bool {
  is_tick = after.is_clock_high and not before.is_clock_high
  after.is_started == (before.is_started or is_tick)
    and after.position == (before.position + Int(before.is_started and is_tick)) % before.length
}

// The inputs whose cords a change would affect, which is none if it would fail.
fn changed_inputs(patch: Patch, change: Change) -> List<Input> {
  match change {
    :plug(cord) => [cord.to]
    :unplug(cord) if patch.is_plugged(cord.from, cord.to) => [cord.to]
    :move_cord(cord, moved) if patch.is_plugged(cord.from, cord.to) => [cord.to, moved.to]
    :splice(cord, out) if patch.has_output(out) and patch.is_plugged(cord.from, cord.to) => [
      cord.to,
    ]
    :unplug(_) | :move_cord(_, _) | :splice(_, _) => []
  }
}

pub type Adjustment =
  | turn_oscillator(Oscillator, OscillatorKnobs)
  | turn_filter(Filter, FilterKnobs)
  | turn_divider(Divider, DividerKnobs)
  | set_step(Sequencer, Int, Sample)
  | insert_step(Sequencer, Int, Sample)
  | delete_step(Sequencer, Int)

// `play` is a number of samples, and then some more.
pub type Event =
  | add_oscillator(OscillatorKnobs)
  | add_filter(FilterKnobs)
  | add_divider(DividerKnobs)
  | add_sequencer(Steps)
  | change(Change)
  | adjust(Adjustment)
  | remove(Output)
  | play(Size, Size)

// Two patches that are given the same modules and changes sound the same, whatever their block
// sizes, and even if one is asked for its sound in two calls wherever the other is asked in one.
pub fn sounds_the_same(
  rate: SampleRate,
  block_sizes: (BlockSize, BlockSize),
  events: [Event],
) -> Bool {
  claim result

  var one = Patch(rate, block_sizes.0), other = Patch(rate, block_sizes.1)
  for event in events {
    invariant one.is_like(other)

    match event {
      :add_oscillator(knobs) => _ = (one.add_oscillator(knobs), other.add_oscillator(knobs))
      :add_filter(knobs) => _ = (one.add_filter(knobs), other.add_filter(knobs))
      :add_divider(knobs) => _ = (one.add_divider(knobs), other.add_divider(knobs))
      :add_sequencer(steps) => _ = (one.add_sequencer(steps), other.add_sequencer(steps))
      :change(change) => change_both(edit one, edit other, change)
      :adjust(adjustment) => adjust_both(edit one, edit other, adjustment)
      :remove(out) => remove_from_both(edit one, edit other, out)
      :play(first, more) => if not plays_alike(edit one, edit other, first, more) { return false }
    }
  }

  true
}

fn change_both(edit one: Patch, edit other: Patch, change: Change) {
  proved require one.is_like(other)
  claim one.is_like(other)

  apply(edit one, change)
  apply(edit other, change)
}

fn adjust_both(edit one: Patch, edit other: Patch, adjustment: Adjustment) {
  proved require one.is_like(other)
  claim one.is_like(other)

  match adjustment {
    :turn_oscillator(which, knobs) => {
      one.turn_oscillator(which, knobs) catch _ {}
      other.turn_oscillator(which, knobs) catch _ {}
    }
    :turn_filter(which, knobs) => {
      one.turn_filter(which, knobs) catch _ {}
      other.turn_filter(which, knobs) catch _ {}
    }
    :turn_divider(which, knobs) => {
      one.turn_divider(which, knobs) catch _ {}
      other.turn_divider(which, knobs) catch _ {}
    }
    :set_step(which, at, value) => {
      one.set_step(which, at, value) catch _ {}
      other.set_step(which, at, value) catch _ {}
    }
    :insert_step(which, at, value) => {
      one.insert_step(which, at, value) catch _ {}
      other.insert_step(which, at, value) catch _ {}
    }
    :delete_step(which, at) => {
      one.delete_step(which, at) catch _ {}
      other.delete_step(which, at) catch _ {}
    }
  }
}

fn remove_from_both(edit one: Patch, edit other: Patch, out: Output) {
  proved require one.is_like(other)
  claim one.is_like(other)

  one.remove(out) catch _ {}
  other.remove(out) catch _ {}
}

fn plays_alike(edit one: Patch, edit other: Patch, first: Size, more: Size) -> Bool {
  proved require one.is_like(other)
  claim result and one.is_like(other)

  spec start = one.rack()
  prove every time in 0..more + 1 {
    identical(start.after(first).after(time), start.after(first + time))
  }

  var whole = List.filled(first + more, i16(0)), pieces = List.filled(first + more, i16(1))
  one.render(edit whole)
  other.render(edit pieces[..first])
  other.render(edit pieces[first..])
  whole == pieces
}

fn apply(edit patch: Patch, change: Change) {
  claim every jack: Input { patch.has_input(jack) == (old patch).has_input(jack) }
  claim patch.keeps_modules(old patch, changed_inputs(old patch, change))

  match change {
    :plug(cord) => patch.plug(cord.from, cord.to)
    :unplug(cord) => patch.unplug(cord.from, cord.to) catch _ {}
    :move_cord(cord, moved) => patch.move_cord(cord, moved) catch _ {}
    :splice(cord, out) => patch.splice(cord, out) catch _ {}
  }
}
