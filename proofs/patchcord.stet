// Carries what the engine claims about positions and racks over to a patch and its jacks.

part of patchcord

// A module's cords are the same ones, whether they're found by its jacks or by its position.
proof fn finds_its_cords(patch: Patch, out: Output, module: Size) {
  require patch.roster.position(out.module) == module

  spec cords = patch.wiring.cords()

  claim patch.cords().filter(cord => cord.from != out and cord.to.module != out.module)
    == cords.filter(cord => not cord.touches(module)).map(cord => patch.roster.jacks_of(cord))
  claim every id: ModuleId {
    if patch.roster.position(id) is some(other) {
      patch.is_plugged(out, Input { module: id, side: :second })
        == cords.has(into_reset(module, other))
    }
  }

  filters_the_same(patch.roster, cords, out, module)
}

// A cord can be moved by its jacks or by its positions.
proof fn moves_the_same(patch: Patch, pulled: placed.Cord, plugged: placed.Cord) {
  require patch.wiring.cords().has(pulled), patch.wiring.has_jacks_of(plugged)

  spec (roster, cords) = (patch.roster, patch.wiring.cords())

  claim every moved: Wiring {
    if moved.module_count == roster.size()
        and moved.cords() == without_one(cords, pulled) + [plugged] {
      moved.wires.map(wire => roster.jacks_of(wire.cord))
        == without_one(patch.cords(), roster.jacks_of(pulled)) + [roster.jacks_of(plugged)]
    }
  } by {
    prove moved.wires.map(wire => roster.jacks_of(wire.cord))
      == without_one(cords, pulled).map(cord => roster.jacks_of(cord)) + [roster.jacks_of(plugged)]
  }

  prove patch.cords() == cords.map(cord => roster.jacks_of(cord))
  leaves_out_the_same(roster, cords, pulled)
}

// For this many samples, a patch's rack follows its cords, and keeps its knobs and steps.
proof fn plays_as_wired(patch: Patch, samples: Size) {
  spec (start, wires) = (patch.rack(), patch.wiring.wires)

  claim every time in 0..samples {
    if wires.size <= most_exact_cords {
      is_one_sample(wires, start.after(time).modules, start.after(time + 1).modules)
    }
  } by {
    follows_its_wires(start.after(time), patch.player.turns(), wires)
  }

  claim every module, unit in start.after(samples).modules {
    unit.is_set_like(patch.modules[module]) and unit.obeys_its_knobs(patch.sample_rate)
  } by {
    keeps_its_settings(start, samples, module, patch.sample_rate)
  }
}
