// A resonant two-pole filter. It's a state-variable filter with trapezoidal integrators, a form
// that stays stable at any cutoff, however fast a cord moves it.
//
// `cutoff` is its knob, in Hz, and a bend is the signal in its second input, which transposes that.

part proofs/filter

import cpu/simd512
import ./block { Block, Span, capacity, highest, is_steady }
import ./pitch { Hertz, SampleRate, speed_of, speed_of_one_hertz }
import ./signal { Sample, Signal, clip, clip_int }
import ./tuning {
  CutoffSpeeds, Damping, Tuning, Tunings, coefficient_bits, lower_is_gentler, one, tune,
}

pub type Mode = low_pass | band_pass | high_pass

// At 0 the response has no peak, and at 100 the cutoff frequency is ten times as loud.
pub type Resonance = Int where 0 <= it <= 100

pub data Knobs { mode: Mode = :low_pass, cutoff: Hertz, resonance: Resonance = 0 }

internal fn Knobs.numbers(self) -> [Int; 3] { [Int(@mode), @cutoff.units, @resonance] }

// The integrators keep more bits than a sample, so that a low cutoff doesn't stall them. They
// saturate at 16 times full scale, as a circuit would at its supply voltage.
pub const extra_bits = 14
const max_charge = 16 << (15 + extra_bits)

type Charge = Int where -max_charge <= it <= max_charge

pub type Filter {
  internal mode: Mode,
  speeds: CutoffSpeeds,
  internal damping: Damping,
  internal band: Charge = 0,
  internal low: Charge = 0,

  // These are only kept to be read back, since the speeds and the damping are rounded.
  cutoff: Hertz,
  resonance: Resonance,
}

const most_damping = 23_726_566  // The square root of 2.
const least_damping = one / 10

pub fn Filter.new(knobs: Knobs, sample_rate: SampleRate) -> Filter {
  speeds = CutoffSpeeds {
    knob: speed_of(knobs.cutoff, sample_rate),
    lowest: speed_of_one_hertz(sample_rate),
  }

  damping = i32(most_damping - (most_damping - least_damping) * knobs.resonance / 100)
  Filter { mode: knobs.mode, speeds, damping, cutoff: knobs.cutoff, resonance: knobs.resonance }
}

pub fn Filter.knobs(self) -> Knobs {
  Knobs { mode: @mode, cutoff: @cutoff, resonance: @resonance }
}

pub fn Filter.turn(edit self, knobs: Knobs, sample_rate: SampleRate) {
  self = Filter { ..Filter(knobs, sample_rate), band: @band, low: @low }
}

// Whether it plays as a new one with its knobs would, given these charges.
pub spec fn Filter.obeys_its_knobs(self, sample_rate: SampleRate) -> Bool {
  @has_knobs_of(Filter(@knobs(), sample_rate))
}

pub spec fn Filter.is_turned_from(self, before: Filter, knobs: Knobs) -> Bool {
  @knobs() == knobs
    and (@band, @low) == (before.band, before.low)
    and (knobs != before.knobs() or self == before)
}

pub inline fn Filter.step(edit self, signal: Signal, bend: Signal) -> Sample {
  claim never panics

  @pass(clip(signal), @tuning_for(clip(bend)))
}

pub inline fn Filter.tuning_for(self, bend: Sample) -> Tuning { tune(@speeds, @damping, bend) }

pub inline fn Filter.pass(edit self, signal: Sample, tuned: Tuning) -> Sample {
  claim never panics

  input = Int(signal) * (1 << extra_bits)
  band = drop_fraction(tuned.keep * @band + tuned.feed() * (input - @low))
  low = @low + drop_fraction(tuned.gain * band)
  (next_band, next_low) = (2 * band - @band, 2 * low - @low)

  output = match @mode {
    :low_pass => low
    :band_pass => band
    :high_pass => input - drop_fraction(@damping * band) - low
  }

  // The usual case has a branch of its own, so that the next sample needn't wait for any clamps.
  sample = (output + (1 << (extra_bits - 1))) >> extra_bits
  if is_charge(next_band) and is_charge(next_low) and -32_768 <= sample <= 32_767 {
    (@band, @low) = (next_band, next_low)
    return i16(sample)
  }

  @band = next_band.clamp(-max_charge, max_charge)
  @low = next_low.clamp(-max_charge, max_charge)
  clip_int(sample)
}

pub spec fn Filter.passed(self, signal: Sample, tuned: Tuning) -> (Filter, Sample) {
  opaque

  claim result.0.has_knobs_of(self)

  var next = self
  sample = next.pass(signal, tuned)
  (next, sample)
}

// The filter after one step, and what it puts out.
pub spec fn Filter.stepped(self, signal: Sample, bend: Sample) -> (Filter, Sample) {
  @passed(signal, @tuning_for(bend))
}

// The filter after it has stepped through the first `count` samples of a block, and the last
// sample that it put out.
pub spec fn Filter.after(self, signals: Block, bends: Block, count: Int) -> (Filter, Sample) {
  claim result.0.has_knobs_of(self)

  if not 0 < count <= capacity { return (self, 0) }
  @after(signals, bends, count - 1).0.stepped(signals[count - 1], bends[count - 1])
}

pub spec fn Filter.has_knobs_of(self, other: Filter) -> Bool {
  @knobs() == other.knobs() and @speeds == other.speeds and @damping == other.damping
}

pub spec fn Filter.is_tuned_by(self, tunings: Tunings, bends: Block, size: Int) -> Bool {
  every at in 0..min(size, capacity) { tunings.get(at) == @tuning_for(bends[at]) }
}

// Whether a block's first `count` steps put out these samples, and leave the filter as `end`.
pub spec fn Filter.steps_to(
  self,
  end: Filter,
  signals: Block,
  bends: Block,
  out: Block,
  count: Int,
) -> Bool {
  end == @after(signals, bends, count).0
    and every at in 0..min(count, capacity) { out[at] == @after(signals, bends, at + 1).1 }
}

// Does what `step` would for each sample of a block.
pub simd fn Filter.run(edit self, signals: Block, bends: Block, size: Span) -> Block {
  claim (old self).steps_to(self, signals, bends, result, size)

  simd512.enable()

  if @resting_output(signals, bends, size) is some(sample) { return [sample; capacity] }

  var tunings = Tunings {}, out = [i16(0); capacity]
  @tune_block(bends, size, edit tunings)
  @pass_block(signals, tunings, 0, size, edit out)
  out
}

// Returns the one sample that a filter puts out for a whole block, if it has settled on a steady
// signal, as an unplugged one soon does.
pub inline fn Filter.resting_output(self, signals: Block, bends: Block, size: Span) -> Sample? {
  claim never panics
  claim if result is some(sample) { @steps_to(self, signals, bends, [sample; capacity], size) }

  if not is_steady(signals, size) { return none }
  if not is_steady(bends, size) and not @rests_up_to(signals[0], highest(bends, size)) {
    return none
  }

  var next = self
  sample = next.step(signals[0], bends[0])
  prove if next == self {
    every at in 0..size { @after(signals, bends, at + 1) == (self, sample) }
  } by {
    prove every at in 0..size { @stepped(signals[at], bends[at]) == (self, sample) }
  }

  if next == self { sample } else { none }
}

// While a filter has this signal, and no higher a bend than this, its steps change nothing.
pub data Rest { signal: Sample, highest_bend: Sample, output: Sample }

pub spec fn Filter.is_resting(self, rest: Rest) -> Bool {
  every bend: Sample {
    if bend <= rest.highest_bend { @stepped(rest.signal, bend) == (self, rest.output) }
  }
}

pub fn Filter.rest(self) -> Rest? {
  claim never panics
  claim if result is some(rest) { @is_resting(rest) }

  signal = clip_int((@low + (1 << (extra_bits - 1))) >> extra_bits)
  if not @rests_up_to(signal, 0) { return none }

  var bend: Sample = 32_767
  if not @rests_up_to(signal, bend) {
    bend = 0
    for bit in reverse 10..15 {
      invariant @rests_up_to(signal, bend)

      if @rests_up_to(signal, bend | i16(1 << bit)) { bend |= i16(1 << bit) }
    }
  }

  var next = self
  Rest { signal, highest_bend: bend, output: next.step(signal, bend) }
}

// More than rounding can make any coefficient go the wrong way as the cutoff falls.
const rounding_margin = 8

// Rounding leaves a filter a little short of settling. This says whether what's left is sure to be
// rounded away, at this bend and at every lower one.
inline fn Filter.rests_up_to(self, signal: Sample, bend: Sample) -> Bool {
  claim if result {
    @is_resting(Rest { signal, highest_bend: bend, output: @stepped(signal, bend).1 })
  }

  (band, gap) = (@band.abs(), (Int(signal) * (1 << extra_bits) - @low).abs())
  prove every lower: Sample {
    if lower <= bend and @is_rounded_away(signal, bend) {
      @stepped(signal, lower) == (self, @held_output(signal))
    }
  } by {
    stays_put(self, signal, lower, bend)
  }

  if band + gap == 0 { return true }
  if band + gap >= 1 << extra_bits { return false }

  // Up to a gain of 1, all three of these factors grow with the cutoff.
  tuned = @tuning_for(bend)
  change = max(tuned.gain * band, (one - tuned.keep) * band + tuned.feed() * gap)
  tuned.gain <= one and change + rounding_margin * (band + gap) < one / 2
}

// Filters a block's samples from `start` on.
pub fn Filter.pass_block(
  edit self,
  signals: Block,
  tunings: Tunings,
  start: Size,
  size: Span,
  edit out: Block,
) {
  claim never panics
  claim every first: Filter {
    every bends: Block {
      if start <= size
          and first.is_tuned_by(tunings, bends, size)
          and first.steps_to(old self, signals, bends, old out, start) {
        first.steps_to(self, signals, bends, out, size)
      }
    }
  }

  var filter = self  // A local copy can stay in registers.
  for at in start..size {
    invariant every first: Filter {
      every bends: Block {
        if first.is_tuned_by(tunings, bends, size)
            and first.steps_to(self, signals, bends, old out, start) {
          first.steps_to(filter, signals, bends, out, at)
        }
      }
    }

    out[at] = filter.pass(signals[at], tunings.get(at))
  }

  self = filter
}

pub inline fn Filter.tune_block(self, bends: Block, size: Span, edit tunings: Tunings) {
  claim never panics
  claim @is_tuned_by(tunings, bends, size)

  if is_steady(bends, size) {
    tunings.hold(@tuning_for(bends[0]))
  } else {
    tunings.sweep(@speeds, @damping, bends, size)
  }
}

inline fn is_charge(charge: Int) -> Bool { -max_charge <= charge <= max_charge }

inline fn drop_fraction(product: Int) -> Int { (product + one / 2) >> coefficient_bits }
