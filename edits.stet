// The private helpers of Patch's calls. Those that run partway through a change take just the
// fields that they need, since the patch's claims don't hold then.

part of patchcord

// The position of the module that has this output.
fn Patch.find(self, out: Output) -> Size { @roster.position(out.module) else fail NotInPatch {} }

// Returns the new module's jacks.
fn Patch.add(edit self, take circuit: Circuit) -> (Input, Input, Output) {
  proved require (Module { circuit }).obeys_its_knobs(@sample_rate)
  claim @adds_to(old self, old circuit)
  claim @are_newest(result.0, result.1, result.2)
  claim every id: ModuleId {
    if (old @roster).has_retired(id) { @roster.has_retired(id) }
  }

  id = @roster.add(circuit.settings(@sample_rate))
  @modules.push(Module { circuit })
  @wiring.add_module()
  replan(edit @player, @wiring, @modules)
  (Input { module: id, side: :first }, Input { module: id, side: :second }, Output { module: id })
}

fn unplug_all(edit wiring: Wiring, edit modules: [Module], module: Size, rate: SampleRate) {
  proved require modules.size == wiring.module_count

  spec cords = (old wiring).cords()

  claim wiring.module_count == old wiring.module_count
  claim every wire in wiring.wires { not wire.cord.touches(module) }
  claim wiring.cords() == cords.filter(cord => not cord.touches(module))
  claim every other, unit in modules {
    other == module
      or unit == after_change((old modules)[other], cords.has(into_reset(module, other)), rate)
  }

  spec var pulled = cords[..0]
  while wiring.newest_cord_at(module) is some(newest) {
    invariant wiring.cords().filter(cord => not cord.touches(module))
      == cords.filter(cord => not cord.touches(module))
    invariant every cord: placed.Cord {
      cords.has(cord) == (pulled.has(cord) or wiring.cords().has(cord))
    }

    invariant every other, unit in modules {
      other == module
        or unit == after_change((old modules)[other], pulled.has(into_reset(module, other)), rate)
    }

    decreases wiring.wires.size

    wiring.unplug(newest) catch _ { panic("the cord was just found") }
    skip_reset_at(edit modules, newest.to, rate)
    spec pulled = pulled + [newest]
  }
}

// The last module takes its position, which changes no cord's jacks.
fn remove_unplugged(edit wiring: Wiring, edit roster: Roster, id: ModuleId, module: Size) {
  proved require roster.size() == wiring.module_count
  proved require roster.position(id) == module and id != speaker_id
  proved require every wire in wiring.wires { not wire.cord.touches(module) }
  claim wiring.cords().map(cord => roster.jacks_of(cord))
    == (old wiring).cords().map(cord => (old roster).jacks_of(cord))

  wiring.remove_module(module)
  roster.remove(id)
}

// Changing an input's cords can make its signal jump, which a reset mustn't take for a rise. A
// reset is always its module's second input.
fn skip_reset_at(edit modules: [Module], changed: placed.Input, rate: SampleRate) {
  proved require changed.module < modules.size
  claim every module, unit in modules {
    unit == after_change(
      (old modules)[module],
      changed == (placed.Input { module, side: :second }),
      rate,
    )
  }

  if changed.side == :second { modules[changed.module].skip_reset(rate) }
}

fn replan(edit player: Player, wiring: Wiring, modules: [Module]) {
  claim player.is_ready(modules)
  claim identical(player.network(), Network(wiring))
    and is_permutation(player.network().wires, wiring.wires)

  player.retire()
  player = Player(Network(wiring), modules, player.block_size)
}
