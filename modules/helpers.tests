import random
import ./block { Block, capacity }
import ./pitch { Hertz, SampleRate }
import ./signal { Sample, Signal, clip }

// Makes a block of each input. Beyond their size, the inputs are repeated.
pub fn blocks_of(inputs: [(Signal, Signal)]) -> (Block, Block) {
  var first = [i16(0); capacity], second = [i16(0); capacity]
  for at in 0..capacity {
    input = inputs[at % inputs.size]
    (first[at], second[at]) = (clip(input.0), clip(input.1))
  }

  (first, second)
}

// A knob, and the signal that transposes it.
pub data Note { rate: SampleRate, knob: Hertz, input: Sample }

// The knob is anywhere from far below the sample rate to far above it.
pub fn any_note(seed: Int) -> Note {
  var rng = random.new(seed)
  rate = rng.between(1, 96_000)
  knob = Hertz.units(rng.between(rate, rate << rng.between(1, 17)))
  Note { rate: u32(rate), knob, input: i16(rng.between(-32_768, 32_767)) }
}

// The part of a cycle that should pass in one sample, if there were no limit.
pub fn Note.cycles_in_a_sample(self) -> F64 {
  F64(@knob.units) / 1_000.0 * F64(2).pow(F64(@input) / 6_144.0) / F64(@rate)
}
