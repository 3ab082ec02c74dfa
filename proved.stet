// Laws about several calls. This file is only here for their proofs, and users can't import it.

import ./engine/sound
import ./patchcord {
  BlockSize, Cord, DividerKnobs, FilterKnobs, OscillatorKnobs, Patch, SampleRate, Sequencer, Steps,
}

pub type Change = plug(Cord) | unplug(Cord) | move_cord(Cord, Cord)

// Whatever is done to the cords, a sequencer is on the same step afterward.
pub fn keeps_its_place(edit patch: Patch, sequencer: Sequencer, changes: [Change]) -> Bool {
  claim result

  position = patch.position(sequencer)
  for change in changes { apply(edit patch, change) }
  patch.position(sequencer) == position
}

// `play` is a number of samples, and then some more.
pub type Event =
  | add_oscillator(OscillatorKnobs)
  | add_filter(FilterKnobs)
  | add_divider(DividerKnobs)
  | add_sequencer(Steps)
  | change(Change)
  | play(Size, Size)

// Two patches that are given the same modules and cords sound the same, whatever their block sizes,
// and even if one is asked for its sound in two calls wherever the other is asked in one.
pub fn sounds_the_same(
  rate: SampleRate,
  block_sizes: (BlockSize, BlockSize),
  events: [Event],
) -> Bool {
  claim result

  var one = Patch(rate, block_sizes.0), other = Patch(rate, block_sizes.1)
  for event in events {
    invariant one.is_like(other)

    match event {
      :add_oscillator(knobs) => _ = (one.add_oscillator(knobs), other.add_oscillator(knobs))
      :add_filter(knobs) => _ = (one.add_filter(knobs), other.add_filter(knobs))
      :add_divider(knobs) => _ = (one.add_divider(knobs), other.add_divider(knobs))
      :add_sequencer(steps) => _ = (one.add_sequencer(steps), other.add_sequencer(steps))
      :change(change) => {
        apply(edit one, change)
        apply(edit other, change)
      }
      :play(first, more) => if not plays_alike(edit one, edit other, first, more) { return false }
    }
  }

  true
}

fn plays_alike(edit one: Patch, edit other: Patch, first: Size, more: Size) -> Bool {
  proved require one.is_like(other)
  claim result and one.is_like(other)

  spec start = one.rack()
  prove every time in 0..more + 1 {
    identical(start.after(first).after(time), start.after(first + time))
  }

  var whole = List.filled(first + more, i16(0)), pieces = List.filled(first + more, i16(1))
  one.render(edit whole)
  other.render(edit pieces[..first])
  other.render(edit pieces[first..])
  whole == pieces
}

fn apply(edit patch: Patch, change: Change) {
  match change {
    :plug(cord) => patch.plug(cord.from, cord.to)
    :unplug(cord) => patch.unplug(cord.from, cord.to) catch _ {}
    :move_cord(cord, moved) => patch.move_cord(cord, moved) catch _ {}
  }
}
