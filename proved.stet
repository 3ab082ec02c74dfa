// A law about several calls. This file is only here for its proof, and users can't import it.

import ./patchcord { Cord, Patch, Sequencer }

pub type Change = plug(Cord) | unplug(Cord) | move_cord(Cord, Cord)

// Whatever is done to the cords, a sequencer is on the same step afterward.
pub fn keeps_its_place(edit patch: Patch, sequencer: Sequencer, changes: [Change]) -> Bool {
  claim result

  position = patch.position(sequencer)
  for change in changes {
    match change {
      :plug(cord) => patch.plug(cord.from, cord.to)
      :unplug(cord) => patch.unplug(cord.from, cord.to) catch _ { continue }
      :move_cord(cord, moved) => patch.move_cord(cord, moved) catch _ { continue }
    }
  }

  patch.position(sequencer) == position
}
