import ./block { Block, capacity }
import ./signal { Signal, clip }

// Makes a block of each input. Beyond their size, the inputs are repeated.
pub fn blocks_of(inputs: [(Signal, Signal)]) -> (Block, Block) {
  var first = [i16(0); capacity], second = [i16(0); capacity]
  for at in 0..capacity {
    input = inputs[at % inputs.size]
    (first[at], second[at]) = (clip(input.0), clip(input.1))
  }

  (first, second)
}
