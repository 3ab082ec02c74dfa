// Works out a filter's coefficients from its cutoff, and from the bend that transposes it.

part proofs/tuning

import math { pi }
import cpu/simd
import cpu/simd512
import ./block { Block, Span, capacity, each_in_rows }
import ./pitch { KnobSpeed, Speed, higher_is_faster, transpose, transpose_block }
import ./signal { Sample }
import ./window { find_window, window_at, window_size }

pub const coefficient_bits = 24
pub const one = 1 << coefficient_bits

pub type Gain = i32 where 0 <= it <= 7 * one
pub type Damping = i32 where 0 <= it <= 2 * one
pub type Fraction = i32 where 0 <= it <= one

// The usual names for these are g and a1, and `feed` is a2.
pub data Tuning { gain: Gain, keep: Fraction }

pub inline fn Tuning.feed(self) -> Gain { i32((Int(@gain) * @keep) >> coefficient_bits) }

// No bend takes a cutoff below `lowest`, since a filter that's too slow holds its charge for good.
pub data CutoffSpeeds { knob: KnobSpeed, lowest: Speed }

inline fn CutoffSpeeds.transposed_by(self, bend: Sample) -> Speed {
  max(transpose(@knob, bend), @lowest)
}

pub inline fn tune(speeds: CutoffSpeeds, damping: Damping, bend: Sample) -> Tuning {
  gain = tangent(speeds.transposed_by(bend))
  Tuning { gain, keep: i32(u64(one * one) / u64(divisor(gain, damping))) }
}

type Divisor = i32 where one <= it <= 64 * one

inline fn divisor(gain: Gain, damping: Damping) -> Divisor {
  one + i32((u64(u32(gain)) * u32(gain + damping)) >> coefficient_bits)
}

// A tuning for each sample of a block.
pub data Tunings {
  gains: [Gain; capacity] = [0; capacity],
  keeps: [Fraction; capacity] = [0; capacity],
}

pub inline fn Tunings.get(self, at: Int) -> Tuning {
  require 0 <= at < capacity

  Tuning { gain: @gains[at], keep: @keeps[at] }
}

pub inline fn Tunings.hold(edit self, tuning: Tuning) {
  for at in 0..capacity { @gains[at] = tuning.gain }
  for at in 0..capacity { @keeps[at] = tuning.keep }
}

// Does what `tune` would for each sample of a block.
pub simd fn Tunings.sweep(
  edit self,
  speeds: CutoffSpeeds,
  damping: Damping,
  bends: Block,
  size: Span,
) {
  claim every at in 0..size { @get(at) == tune(speeds, damping, bends[at]) }

  simd512.enable()
  simd.enable_gathers()

  // In one loop, a sample's chain of work would be too long for the processor to overlap many.
  var transposed = transpose_block(speeds.knob, bends, size)
  each_in_rows(size, at => { transposed[at] = max(transposed[at], speeds.lowest) })
  prove every at in 0..size { transposed[at] == speeds.transposed_by(bends[at]) }
  if find_window(tangents.size - 1, size, at => tangent_entry(transposed[at])) is some(start) {
    (belows, aboves) = (window_at(tangents, start), window_at(tangents, start + 1))
    each_in_rows(size, at => {
      entry = (tangent_entry(transposed[at]) -% start) % window_size
      @gains[at] = interpolate(belows[entry], aboves[entry], transposed[at])
    })
  } else {
    each_in_rows(size, at => { @gains[at] = tangent(transposed[at]) })
  }

  // Either way, the gains are the table's. Saying so keeps the proof quick.
  prove every at in 0..size { @gains[at] == tangent(transposed[at]) }
  each_in_rows(size, at => { @keeps[at] = reciprocal(divisor(@gains[at], damping)) })
  prove every at in 0..size { @keeps[at] == one * one / Int(divisor(@gains[at], damping)) }
  prove every at in 0..size { @gains[at] == tune(speeds, damping, bends[at]).gain }
}

// Returns `one * one / number`. Vectors can only divide floats, and an F32's quotient may be out by
// up to 2, so this starts below it and counts up by what remains.
inline fn reciprocal(number: Divisor) -> Fraction {
  claim result == one * one / Int(number)

  guess = rough_reciprocal(number) - 2

  // The remainder is under 2^32, and `one * one` is a multiple of that.
  remainder = 0 -% u32(guess) *% u32(number)
  min(
    guess
      + i32(remainder >= u32(number))
      + i32(remainder >= 2 * u32(number))
      + i32(remainder >= 3 * u32(number))
      + i32(remainder / 4 >= u32(number)),
    one,
  )
}

inline fn rough_reciprocal(number: Divisor) -> Fraction {
  claim result >= 2
  claim (result - 2) * number <= one * one < (result + 3) * number
  claim number < 4 * one or one * one < (result + 2) * number

  i32((F32(one * one) / F32(number)).to_int_clamped(2, one))
}

// The tangent grows without limit at half the sample rate, so the table levels off at 45% of it.
const tangents: List<Gain> = List.filled_by(1026, i => {
  scaled = (pi * min(F64(i) / 2048.0, 0.45)).tan() * F64(one)
  i32(scaled.round().to_int() else panic("the tangents are finite"))
})

// Returns tan(pi * frequency / sample rate), by interpolating in the table.
inline fn tangent(speed: Speed) -> Gain {
  interpolate(tangents[tangent_entry(speed)], tangents[tangent_entry(speed) + 1], speed)
}

inline fn tangent_entry(speed: Speed) -> u32 { speed >> 21 }

inline fn interpolate(below: Gain, above: Gain, speed: Speed) -> Gain {
  between = i32(speed & ((1 << 21) - 1))
  below + i32((Int(above - below) * between) >> 21)
}
