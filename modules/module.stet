// Any kind of module. Everything that a patch remembers as it plays is in its modules.

part proofs/module

import ./block { Block, Span, capacity }
import ./counter { Counter }
import ./divider { Divider }
import ./filter { Filter }
import ./oscillator { Oscillator, amplify }
import ./pitch { SampleRate }
import ./sequencer { Sequencer }
import ./signal { Sample, Signal, clip }

pub type Circuit =
  | oscillator(Oscillator)
  | filter(Filter)
  | divider(Divider)
  | sequencer(Sequencer)
  | speaker

// Numbers that tell it from any circuit that's set differently: its sample rate, which case it is,
// and then its knobs or its steps.
pub fn Circuit.settings(self, sample_rate: SampleRate) -> List<Int> {
  rate = Int(sample_rate)
  match self {
    :oscillator(unit) => [rate, Int(Tag.oscillator)] + unit.knobs().numbers()
    :filter(unit) => [rate, Int(Tag.filter)] + unit.knobs().numbers()
    :divider(unit) => [rate, Int(Tag.divider)] + unit.knobs().numbers()
    :sequencer(unit) => [rate, Int(Tag.sequencer)] + unit.steps.map(step => Int(step))
    :speaker => [rate, Int(Tag.speaker)]
  }
}

type Tag = oscillator | filter | divider | sequencer | speaker

// `latest` is the last sample that the module put out, which is what a delayed cord carries. It's
// kept outside loops too, since a cord may close one at any time.
pub data Module { circuit: Circuit, latest: Sample = 0 }

// A divider and a sequencer are both counters.
pub type Kind = oscillator | filter | counter | speaker

pub fn Module.kind(self) -> Kind {
  match @circuit {
    :oscillator(_) => :oscillator
    :filter(_) => :filter
    :divider(_) | :sequencer(_) => :counter
    :speaker => :speaker
  }
}

pub inline fn Module.step(edit self, first: Signal, second: Signal) -> Sample {
  claim never panics
  claim result == @latest

  sample = match edit @circuit {
    :oscillator(unit) => unit.step(first, second)
    :filter(unit) => unit.step(first, second)
    :divider(unit) => unit.step(first, second)
    :sequencer(unit) => unit.step(first, second)
    :speaker => clip(first)
  }

  @latest = sample
  sample
}

// Steps a divider or a sequencer.
pub inline fn Module.count(edit self, clock: Sample, reset: Sample) -> Sample {
  match edit @circuit {
    :divider(unit) => unit.step(clock, reset)
    :sequencer(unit) => unit.step(clock, reset)
    else => panic("the module has a counter")
  }
}

// Keeps its reset, if it has one, from firing for a hundredth of a second.
pub fn Module.skip_reset(edit self, sample_rate: SampleRate) {
  match edit @circuit {
    :divider(unit) => unit.skip_reset(sample_rate)
    :sequencer(unit) => unit.skip_reset(sample_rate)
    :oscillator(_) | :filter(_) | :speaker => {}
  }
}

pub inline fn Module.is_skipping_reset(self) -> Bool {
  match @circuit {
    :divider(unit) => unit.counter.skips_left > 0
    :sequencer(unit) => unit.counter.skips_left > 0
    :oscillator(_) | :filter(_) | :speaker => false
  }
}

// The same module, except that its reset, if it has one, has a whole skip ahead of it.
pub spec fn Module.with_reset_skipped(self, sample_rate: SampleRate) -> Module {
  opaque

  claim result.counter() == @counter()?.with_reset_skipped(sample_rate)
  claim every rate: SampleRate { result.obeys_its_knobs(rate) == @obeys_its_knobs(rate) }

  circuit: Circuit = match @circuit {
    :divider(unit) => :divider(unit.with_reset_skipped(sample_rate))
    :sequencer(unit) => :sequencer(unit.with_reset_skipped(sample_rate))
    :oscillator(_) | :filter(_) | :speaker => @circuit
  }

  Module { ..self, circuit }
}

pub inline fn Module.oscillator(self) -> edit Oscillator {
  match edit @circuit {
    :oscillator(unit) => unit
    else => panic("the module is an oscillator")
  }
}

pub inline fn Module.filter(self) -> edit Filter {
  match edit @circuit {
    :filter(unit) => unit
    else => panic("the module is a filter")
  }
}

// Oscillators and filters keep their knobs in two forms, which have to agree.
pub spec fn Module.obeys_its_knobs(self, sample_rate: SampleRate) -> Bool {
  opaque
  match @circuit {
    :oscillator(unit) => unit.obeys_its_knobs(sample_rate)
    :filter(unit) => unit.obeys_its_knobs(sample_rate)
    :divider(_) | :sequencer(_) | :speaker => true
  }
}

// Whether the two have the same knobs, or the same tune.
pub spec fn Module.is_set_like(self, other: Module) -> Bool {
  match (@circuit, other.circuit) {
    (:oscillator(unit), :oscillator(twin)) => unit.knobs() == twin.knobs()
    (:filter(unit), :filter(twin)) => unit.knobs() == twin.knobs()
    (:divider(unit), :divider(twin)) => unit.knobs() == twin.knobs()
    (:sequencer(unit), :sequencer(twin)) => unit.steps == twin.steps
    (:speaker, :speaker) => true
    else => false
  }
}

pub spec fn Module.counter(self) -> Counter? {
  match @circuit {
    :divider(unit) => unit.counter
    :sequencer(unit) => unit.counter
    :oscillator(_) | :filter(_) | :speaker => none
  }
}

pub spec fn Module.stepped(self, first: Sample, second: Sample) -> Module {
  opaque

  claim result.kind() == @kind()

  var next = self
  _ = next.step(first, second)
  next
}

// The module after it has stepped through the first `count` samples of a block.
pub spec fn Module.after(self, first: Block, second: Block, count: Int) -> Module {
  if not 0 < count <= capacity { return self }
  @after(first, second, count - 1).stepped(first[count - 1], second[count - 1])
}

// Whether a block's steps put out these samples, and leave the module as `end`.
pub spec fn Module.steps_to(
  self,
  end: Module,
  first: Block,
  second: Block,
  out: Block,
  size: Span,
) -> Bool {
  end == @after(first, second, size)
    and every at in 0..size { out[at] == @after(first, second, at + 1).latest }
}

pub inline fn Module.run(edit self, first: Block, second: Block, size: Span) -> Block {
  claim never panics
  claim (old self).steps_to(self, first, second, result, size)

  prove every count in 1..size + 1 {
    @after(first, second, count) == @circuit.after(first, second, count)
  } by {
    steps_as_its_circuit(self, first, second, count)
  }

  out = match edit @circuit {
    :oscillator(unit) => unit.run(first, second, size)
    :filter(unit) => unit.run(first, second, size)
    :divider(unit) => unit.run(first, second, size)
    :sequencer(unit) => unit.run(first, second, size)
    :speaker => first
  }

  @latest = out[size - 1]
  out
}
