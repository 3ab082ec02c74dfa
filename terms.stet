// The terms that Patch's claims are written in. None of this is built.

part of patchcord

// All that a patch's sound depends on: how its modules are joined, and the state that they're in.
internal spec fn Patch.rack(self) -> Rack { Rack { network: @player.network(), modules: @modules } }

// Whether two patches are the same in all but their block sizes.
internal spec fn Patch.is_like(self, other: Patch) -> Bool {
  @sample_rate == other.sample_rate
    and identical(@roster, other.roster)
    and identical(@wiring, other.wiring)
    and identical(@rack(), other.rack())
}

internal spec fn Patch.module_of(self, id: ModuleId) -> Module? {
  @modules.get(try @roster.position(id))
}

spec fn Patch.circuit_of(self, out: Output) -> Circuit? { @module_of(out.module)?.circuit }

// Whether this has one more module than `before`, whose modules, cords and jacks are as they were.
spec fn Patch.adds_to(self, before: Patch, circuit: Circuit) -> Bool {
  identical(@modules, before.modules + [Module { circuit }])
    and @wiring.wires == before.wiring.wires
    and every id: ModuleId {
      if before.roster.has(id) { @roster.position(id) == before.roster.position(id) }
    }
}

// Whether these are the jacks of this patch's last module.
spec fn Patch.are_newest(self, first: Input, second: Input, out: Output) -> Bool {
  @has_output(out)
    and @roster.position(out.module) == @modules.size - 1
    and first == (Input { module: out.module, side: :first })
    and second == (Input { ..first, side: :second })
}

// Whether nothing has changed but one module's circuit. That leaves the sample that it last played.
spec fn Patch.only_adjusts(self, before: Patch, out: Output) -> Bool {
  @sample_rate == before.sample_rate
    and identical(@roster, before.roster)
    and identical(@wiring, before.wiring)
    and identical(@player, before.player)
    and every at, module in @modules {
      if @roster.position(out.module) == at {
        module.latest == before.modules[at].latest
      } else {
        identical(module, before.modules[at])
      }
    }
}

// Whether each of this patch's modules has the same jacks as before, and is exactly as it was,
// except that each reset among the changed inputs is skipped afresh.
internal spec fn Patch.keeps_modules(self, before: Patch, changed: [Input]) -> Bool {
  every id: ModuleId {
    if @roster.has(id) {
      before.module_of(id) is some(was)
        and @module_of(id)
          == after_change(was, changed.has(Input { module: id, side: :second }), before.sample_rate)
    }
  }
}

// What a change to the cords should make of one module, given whether it's at that module's reset.
spec fn after_change(module: Module, is_at_reset: Bool, rate: SampleRate) -> Module {
  if is_at_reset { module.with_reset_skipped(rate) } else { module }
}

spec fn Patch.inputs_fed_by(self, out: Output) -> [Input] {
  claim every jack: Input { result.has(jack) == @is_plugged(out, jack) }

  @cords().filter(cord => cord.from == out).map(cord => cord.to)
}

spec fn into_reset(from: Size, to: Size) -> placed.Cord {
  placed.Cord {
    from: placed.Output { module: from },
    to: placed.Input { module: to, side: :second },
  }
}
