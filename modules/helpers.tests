import random
import ./block { Block, Span, capacity }
import ./module { Circuit, Module }
import ./pitch { Hertz, SampleRate }
import ./signal { Sample, Signal, clip }

pub fn expect_blocks_match_steps(circuit: Circuit, inputs: [(Signal, Signal)], block_size: Span) {
  var fast = Module { circuit }, plain = Module { circuit }
  for chunk in inputs.chunks(block_size) {
    (first, second) = blocks_of(chunk)
    out = fast.run(first, second, chunk.size)
    for at, input in chunk { expect out[at] == plain.step(input.0, input.1) }
    expect fast == plain
  }
}

// Makes a block of each input. Beyond their size, the inputs are repeated.
fn blocks_of(inputs: [(Signal, Signal)]) -> (Block, Block) {
  var first = [i16(0); capacity], second = [i16(0); capacity]
  for at in 0..capacity {
    input = inputs[at % inputs.size]
    (first[at], second[at]) = (clip(input.0), clip(input.1))
  }

  (first, second)
}

// A knob, and the signal that transposes it.
pub data Note { rate: SampleRate, knob: Hertz, input: Sample }

// The knob is anywhere from far below the sample rate to far above it.
pub fn any_note(seed: Int) -> Note {
  var rng = random.new(seed)
  rate = rng.between(1, 96_000)
  knob = Hertz.units(rng.between(rate, rate << rng.between(1, 17)))
  Note { rate: u32(rate), knob, input: i16(rng.between(-32_768, 32_767)) }
}

// The part of a cycle that should pass in one sample, if there were no limit.
pub fn Note.cycles_in_a_sample(self) -> F64 {
  F64(@knob.units) / 1_000.0 * F64(2).pow(F64(@input) / 6_144.0) / F64(@rate)
}
