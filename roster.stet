// Knows which modules a patch has, and the position of each. Jacks have ids, which never change,
// and the engine works with positions, which have no gaps.

import ./engine/placed
import ./engine/wiring { without_one }
import ./jacks { Cord, Input, ModuleId, Output, speaker_id }

// The ids are in the order of the modules. `newest` is the last one that was given out.
pub type Roster { ids: Set<ModuleId>, newest: ModuleId }
  claim @ids.position(speaker_id) == 0
  claim every id in @ids { id.number <= @newest.number }

pub fn Roster.new() -> Roster {
  claim result.size() == 1

  Roster { ids: Set.of([speaker_id]), newest: speaker_id }
}

pub fn Roster.size(self) -> Size { @ids.size }

pub fn Roster.position(self, id: ModuleId) -> Size? { @ids.position(id) }

pub fn Roster.has(self, id: ModuleId) -> Bool { @position(id) is not none }

// Whether an id isn't here, and its turn to be given out has passed.
pub spec fn Roster.has_retired(self, id: ModuleId) -> Bool {
  not @has(id) and id.number <= @newest.number
}

// Gives an id to a module that comes after all the others.
pub fn Roster.add(edit self, settings: [Int]) -> ModuleId {
  claim @size() == (old self).size() + 1 and @position(result) == (old self).size()
  claim not (old self).has(result)
  claim every id: ModuleId { id == result or @position(id) == (old self).position(id) }

  @newest.advance(settings)
  @ids.add(@newest)
  @newest
}

// The last module takes the position of the one that's removed.
pub fn Roster.remove(edit self, id: ModuleId) {
  proved require @has(id) and id != speaker_id
  claim @size() == (old self).size() - 1 and @has_retired(id)
  claim every other: ModuleId {
    if other != id {
      @position(other)
        == (old self).position(if (old self).position(other) == @size() { id } else { other })
    }
  }

  @ids.swap_remove(id)
}

// Returns none unless both of the cord's modules are here.
pub fn Roster.place(self, cord: Cord) -> placed.Cord? {
  placed.Cord {
    from: placed.Output { module: try @position(cord.from.module) },
    to: placed.Input { module: try @position(cord.to.module), side: cord.to.side },
  }
}

pub fn Roster.jacks_of(self, cord: placed.Cord) -> Cord {
  require cord.from.module < @size() and cord.to.module < @size()

  Cord {
    from: Output { module: @ids.key_at(cord.from.module) },
    to: Input { module: @ids.key_at(cord.to.module), side: cord.to.side },
  }
}

// A cord can be left out of a list by its jacks or by its positions.
pub proof fn leaves_out_the_same(roster: Roster, cords: [placed.Cord], cord: placed.Cord) {
  require cords.has(cord)
  require every other in cords {
    other.from.module < roster.size() and other.to.module < roster.size()
  }

  claim without_one(cords, cord).map(other => roster.jacks_of(other))
    == without_one(cords.map(other => roster.jacks_of(other)), roster.jacks_of(cord))
}

// So can all of a module's cords.
pub proof fn filters_the_same(roster: Roster, cords: [placed.Cord], out: Output, module: Size) {
  require roster.position(out.module) == module
  require every cord in cords {
    cord.from.module < roster.size() and cord.to.module < roster.size()
  }

  claim cords.filter(cord => not cord.touches(module)).map(cord => roster.jacks_of(cord))
    == cords
      .map(cord => roster.jacks_of(cord))
      .filter(cord => cord.from != out and cord.to.module != out.module)

  if cords.size > 0 {
    filters_the_same(roster, cords[..cords.size - 1], out, module)
  }
}
