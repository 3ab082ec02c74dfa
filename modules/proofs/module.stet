// Ties each kind of circuit's own account of its steps to `Module.step`.

part of module

// What each kind of circuit says of its own steps.
pub spec fn Circuit.after(self, first: Block, second: Block, count: Int) -> Module {
  require 1 <= count <= capacity

  match self {
    :oscillator(unit) => Module {
      circuit: :oscillator(unit.after(first, count)),
      latest: amplify(unit.after(first, count - 1).height(), unit.level, second[count - 1]),
    }
    :filter(unit) => Module {
      circuit: :filter(unit.after(first, second, count).0),
      latest: unit.after(first, second, count).1,
    }
    :divider(unit) => Module {
      circuit: :divider(unit.after(first, second, count)),
      latest: unit.after(first, second, count).sample(),
    }
    :sequencer(unit) => Module {
      circuit: :sequencer(unit.after(first, second, count)),
      latest: unit.after(first, second, count).sample(),
    }
    :speaker => Module { circuit: :speaker, latest: first[count - 1] }
  }
}

pub proof fn steps_as_its_circuit(module: Module, first: Block, second: Block, count: Int) {
  require 1 <= count <= capacity
  claim module.after(first, second, count) == module.circuit.after(first, second, count)

  decreases count

  if count > 1 { steps_as_its_circuit(module, first, second, count - 1) }
}

pub proof fn steps_its_counter(module: Module) {
  claim every clock: Sample, reset: Sample {
    module.stepped(clock, reset).counter() == module.counter()?.stepped(clock, reset)
  }
}

spec fn Module.stepped_by(self, first: Signal, second: Signal) -> Module {
  var next = self
  _ = next.step(first, second)
  next
}

// A module can't tell a sum that's too loud from its clipped sample.
pub proof fn clips_its_inputs(module: Module, first: Signal, second: Signal) {
  claim module.stepped_by(first, second) == module.stepped(clip(first), clip(second))
}

pub proof fn steps_keep_settings(module: Module, sample_rate: SampleRate) {
  require module.obeys_its_knobs(sample_rate)
  claim every first: Sample, second: Sample {
    module.stepped(first, second).is_set_like(module)
      and module.stepped(first, second).obeys_its_knobs(sample_rate)
  }
}
