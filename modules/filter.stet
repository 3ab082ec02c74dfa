// A resonant two-pole filter. It's a state-variable filter with trapezoidal integrators, a form
// that stays stable at any cutoff, however fast a cord moves it.

import math { pi }
import ./block { Block, Span, capacity }
import ./pitch { Hertz, SampleRate, Speed, speed_of, transpose }
import ./signal { Sample, Signal, clip }

pub type Mode = low_pass | band_pass | high_pass

// At 0 the response has no peak, and at 100 the cutoff frequency is ten times as loud.
pub type Resonance = Int where 0 <= it <= 100

pub data Knobs { mode: Mode = :low_pass, cutoff: Hertz, resonance: Resonance = 0 }

const coefficient_bits = 24
const one = 1 << coefficient_bits

type Coefficient = Int where 0 <= it < 8 * one
type Fraction = Int where 0 <= it <= one

// The integrators keep more bits than a sample, so that a low cutoff doesn't stall them. They
// saturate at 16 times full scale, as a circuit would at its supply voltage.
const extra_bits = 14
const max_charge = 16 << (15 + extra_bits)

type Charge = Int where -max_charge <= it <= max_charge

// The coefficients for one value of the cutoff input. The usual names for the last three are g, a1
// and a2.
type Tuning { input: Sample, gain: Coefficient, keep: Fraction, feed: Fraction }

pub type Filter {
  mode: Mode,
  cutoff: Speed,
  damping: Coefficient,
  tuning: Tuning,
  band: Charge = 0,
  low: Charge = 0,
}

const most_damping = 23_726_566  // The square root of 2.
const least_damping = one / 10

pub fn Filter.new(knobs: Knobs, sample_rate: SampleRate) -> Filter {
  cutoff = speed_of(knobs.cutoff, sample_rate)
  damping = most_damping - (most_damping - least_damping) * knobs.resonance / 100
  Filter { mode: knobs.mode, cutoff, damping, tuning: tune(cutoff, damping, 0) }
}

pub inline fn Filter.step(edit self, signal: Signal, cutoff: Signal) -> Sample {
  claim never panics

  if clip(cutoff) != @tuning.input { @tuning = tune(@cutoff, @damping, clip(cutoff)) }

  input = Int(clip(signal)) * (1 << extra_bits)
  band = drop_fraction(@tuning.keep * @band + @tuning.feed * (input - @low))
  low = @low + drop_fraction(@tuning.gain * band)
  @band = (2 * band - @band).clamp(-max_charge, max_charge)
  @low = (2 * low - @low).clamp(-max_charge, max_charge)

  output = match @mode {
    :low_pass => low
    :band_pass => band
    :high_pass => input - drop_fraction(@damping * band) - low
  }

  i16(((output + (1 << (extra_bits - 1))) >> extra_bits).clamp(-32_768, 32_767))
}

// Does what `step` would for each sample of a block.
pub fn Filter.run(edit self, signals: Block, cutoffs: Block, size: Span) -> Block {
  var filter = self  // A local copy can stay in registers.
  var out = [i16(0); capacity]
  for at in 0..size { out[at] = filter.step(signals[at], cutoffs[at]) }
  self = filter
  out
}

inline fn drop_fraction(product: Int) -> Int { (product + one / 2) >> coefficient_bits }

inline fn tune(cutoff: Speed, damping: Coefficient, input: Sample) -> Tuning {
  gain = tangent(transpose(cutoff, input))
  keep = one * one / (one + ((gain * (gain + damping)) >> coefficient_bits))
  Tuning { input, gain, keep, feed: (gain * keep) >> coefficient_bits }
}

// The tangent grows without limit at half the sample rate, so the table levels off at 45% of it.
const tangents: List<Coefficient> = List.filled_by(1026, i => {
  scaled = (pi * min(F64(i) / 2048.0, 0.45)).tan() * F64(one)
  scaled.round().to_int() else panic("the tangents are finite")
})

// Returns tan(pi * frequency / sample rate), by interpolating in the table.
inline fn tangent(speed: Speed) -> Coefficient {
  entry = speed >> 21
  between = Int(speed & ((1 << 21) - 1))
  (tangents[entry] * ((1 << 21) - between) + tangents[entry + 1] * between) >> 21
}
