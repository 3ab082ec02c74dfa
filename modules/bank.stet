// Runs several filters side by side, one in each lane of a vector. A filter's sample depends on its
// last, so that's the only way to give filters vector work.
//
// Vectors are only quick to multiply 32-bit numbers, and a very loud filter needs more. So the
// arithmetic here may wrap, but only after a charge has left the quiet range. That's noticed, and
// the lane's work is thrown away.

part proofs/bank

import cpu/simd512
import ./block { Block, Span, capacity, row_count, row_size }
import ./filter { Filter, extra_bits }
import ./signal { Sample, clip, clip_int }
import ./tuning { Tuning, Tunings, coefficient_bits, one }

pub const lane_count = 8

type Lanes = [Int; lane_count]

// A lane has room for four samples or two coefficients.
type Fours = [Sample; 4 * lane_count]
type Twos = [u32; 2 * lane_count]

// Twice full scale. While both charges are within this, every factor of a step fits in 32 bits.
const quiet_charge = 1 << 30

const output_bits = coefficient_bits + extra_bits

pub type Bank {
  band: Lanes = [0; lane_count],
  low: Lanes = [0; lane_count],

  // Every mode's output is a weighted sum, so that no lane needs a branch.
  band_weight: Lanes = [0; lane_count],
  low_weight: Lanes = [0; lane_count],
  input_weight: Lanes = [0; lane_count],
  rounding: Lanes = [0; lane_count],

  // The bits of every charge that a step has started from, after adding `quiet_charge` to each.
  reach: Lanes = [0; lane_count],
}

pub inline fn Bank.new() -> Bank { Bank {} }

pub inline fn Bank.load(edit self, lane: Size, unit: Filter) {
  require lane < lane_count

  claim never panics
  claim @holds(lane, unit)
  claim every other in 0..lane_count {
    every held: Filter {
      if other != lane and (old self).holds(other, held) { @holds(other, held) }
    }
  }

  (@band[lane], @low[lane]) = (unit.band, unit.low)
  @reach[lane] = 0
  (@band_weight[lane], @low_weight[lane], @input_weight[lane]) = match unit.mode {
    :low_pass => (0, one, 0)
    :band_pass => (one, 0, 0)
    :high_pass => (-Int(unit.damping), -one, one)
  }

  // A high pass rounds the band's share before it takes that away.
  @rounding[lane] =
    (1 << (output_bits - 1)) + (if unit.mode is :high_pass { one / 2 - 1 } else { 0 })
}

// Gives a filter its new charges. If they grew too large, this returns false and leaves it alone.
pub inline fn Bank.unload(self, lane: Size, edit unit: Filter) -> Bool {
  require lane < lane_count

  claim never panics
  claim result == @stayed_quiet(lane)
  claim if result {
    unit.has_knobs_of(old unit) and unit.band == @band[lane] and unit.low == @low[lane]
  } else {
    unit == old unit
  }

  if not 0 <= @reach[lane] < 2 * quiet_charge { return false }
  if not is_quiet(@band[lane]) or not is_quiet(@low[lane]) { return false }
  (unit.band, unit.low) = (@band[lane], @low[lane])
  true
}

inline fn is_quiet(charge: Int) -> Bool { -quiet_charge <= charge < quiet_charge }

// How many of a block's samples `run` does. It works in fours, and leaves any others to its caller.
pub inline fn steps_run(size: Span) -> Size { size.round_down(4) }

pub simd fn Bank.run(
  edit self,
  signals: [Block; lane_count],
  tunings: [Tunings],
  size: Span,
  edit outs: [Block; lane_count],
) {
  require tunings.size == lane_count

  claim never panics
  claim self == (old self).after(signals, tunings, steps_run(size)).0
  claim every lane in 0..lane_count {
    every at in 0..steps_run(size) {
      outs[lane][at] == (old self).sample(signals, tunings, lane, at)
    }
  }

  simd512.enable()
  var bank = self
  for row in 0..row_count(size) {
    invariant bank == @after(signals, tunings, min(row * row_size, steps_run(size))).0
    invariant every lane in 0..lane_count {
      every at in 0..min(row * row_size, steps_run(size)) {
        outs[lane][at] == @sample(signals, tunings, lane, at)
      }
    }

    start = row * row_size
    inputs = transposed<Sample, 32>(0, (lane, at) => signals[lane][start + at])
    var outputs = [[i16(0); 32]; 8]
    for half in 0..2 {
      invariant bank == @after(signals, tunings, min(start + 16 * half, steps_run(size))).0
      invariant every done in 0..4 * half {
        start + 4 * done >= steps_run(size)
          or @puts_out(signals, tunings, start + 4 * done, outputs[done])
      }

      gains = transposed<u32, 16>(0, (lane, at) => u32(tunings[lane].gains[start + 16 * half + at]))
      keeps = transposed<u32, 16>(0, (lane, at) => u32(tunings[lane].keeps[start + 16 * half + at]))
      for four in 0..4 {
        invariant bank
          == @after(signals, tunings, min(start + 16 * half + 4 * four, steps_run(size))).0
        invariant every done in 0..4 * half + four {
          start + 4 * done >= steps_run(size)
            or @puts_out(signals, tunings, start + 4 * done, outputs[done])
        }

        spec first = start + 16 * half + 4 * four
        if start + 16 * half + 4 * four >= steps_run(size) { continue }
        var sums = [[0; lane_count]; 4]
        for at in 0..4 {
          invariant bank == @after(signals, tunings, first + at).0
          invariant every done in 0..at {
            sums[done] == @after(signals, tunings, first + done + 1).1
          }

          two = 2 * four + at / 2
          prove charges(inputs[4 * half + four], at) == inputs_at(signals, first + at)
          prove one_of(gains[two], at % 2) == gains_at(tunings, first + at)
          prove one_of(keeps[two], at % 2) == keeps_at(tunings, first + at)
          sums[at] = bank.step(
            charges(inputs[4 * half + four], at),
            one_of(gains[two], at % 2),
            one_of(keeps[two], at % 2),
          )
        }

        outputs[4 * half + four] = samples_of(sums)
      }
    }

    by_filter = transposed<Sample, 32>(0, (four, at) => outputs[four][at])
    prove every lane in 0..lane_count {
      every at in 0..min(row_size, steps_run(size) - start) {
        by_filter[lane][at] == @sample(signals, tunings, lane, start + at)
      }
    }

    spec earlier = outs
    for lane in 0..lane_count {
      invariant every other in 0..lane_count {
        every at in 0..start { outs[other][at] == earlier[other][at] }
      }

      invariant every other in 0..lane {
        every at in start..start + row_size { outs[other][at] == by_filter[other][at - start] }
      }

      for at in 0..row_size { outs[lane][start + at] = by_filter[lane][at] }
    }
  }

  self = bank
}

// Does what `Filter.pass` does in each lane. The outputs still have `output_bits` of fraction.
inline fn Bank.step(edit self, input: Lanes, gain: Lanes, keep: Lanes) -> Lanes {
  claim @band_weight == old @band_weight and @low_weight == old @low_weight
  claim @input_weight == old @input_weight and @rounding == old @rounding
  claim every lane in 0..lane_count {
    @reach[lane]
      == old @reach[lane] | (old @band[lane] +% quiet_charge) | (old @low[lane] +% quiet_charge)
  }

  claim every lane in 0..lane_count {
    (old self).lane_step(lane, input[lane], gain[lane], keep[lane])
      == (@band[lane], @low[lane], result[lane])
  }

  for lane in 0..lane_count {
    @reach[lane] = @reach[lane] | (@band[lane] +% quiet_charge) | (@low[lane] +% quiet_charge)
  }

  feed = shifted(times(gain, keep))
  band =
    shifted(plus(plus(times(keep, @band), [one / 2; lane_count]), times(feed, minus(input, @low))))
  rise = shifted(plus(times(gain, band), [one / 2; lane_count]))
  low = plus(@low, rise)
  @band = plus(band, minus(band, @band))
  @low = plus(low, rise)

  plus(
    plus(times(@band_weight, band), times(@low_weight, low)),
    plus(times(@input_weight, input), @rounding),
  )
}

// Each of these is one instruction. Written as a single loop, a step is compiled with many more.
inline fn plus(a: Lanes, b: Lanes) -> Lanes { each_lane(lane => a[lane] +% b[lane]) }
inline fn minus(a: Lanes, b: Lanes) -> Lanes { each_lane(lane => a[lane] -% b[lane]) }
inline fn shifted(a: Lanes) -> Lanes { each_lane(lane => a[lane] >> coefficient_bits) }

inline fn times(a: Lanes, b: Lanes) -> Lanes { each_lane(lane => product(a[lane], b[lane])) }

inline fn product(a: Int, b: Int) -> Int {
  claim if a == i32.wrap(a) and b == i32.wrap(b) { result == a * b }

  Int(i32.wrap(a)) * i32.wrap(b)
}

inline fn each_lane(item: fn(Int) -> Int) -> Lanes {
  var lanes = [0; lane_count]
  for lane in 0..lane_count { lanes[lane] = item(lane) }
  lanes
}

// Takes one of each lane's four samples, at the scale of a charge.
inline fn charges(samples: Fours, at: Size) -> Lanes {
  each_lane(lane => Int(samples[4 * lane + at]) * (1 << extra_bits))
}

inline fn one_of(coefficients: Twos, at: Size) -> Lanes {
  each_lane(lane => Int(coefficients[2 * lane + at]))
}

// Drops the fractions of four steps' outputs, clips them, and puts each lane's four side by side.
inline fn samples_of(sums: [Lanes; 4]) -> Fours {
  claim every at in 0..32 { result[at] == clip_int(sums[at % 4][at / 4] >> output_bits) }

  var wide = [[i32(0); 16]; 2], clipped = [i16(0); 32], samples = [i16(0); 32]
  for half in 0..2 {
    for at in 0..16 { wide[half][at] = i32(sums[2 * half + at % 2][at / 2] >> 32) }
    for at in 0..16 { wide[half][at] >>= output_bits - 32 }
  }

  for at in 0..32 { clipped[at] = clip(wide[at / 16][at % 16]) }
  for at in 0..32 { samples[at] = clipped[at / 2 % 2 * 16 + at / 4 * 2 + at % 2] }
  samples
}

// Takes eight rows of n items, each cut into eight lanes, and swaps the rows with the lanes.
inline fn transposed<T: Plain + Copy, n>(zero: T, item: fn(Int, Int) -> T) -> [[T; n]; lane_count] {
  claim every lane in 0..lane_count {
    every at in 0..n {
      identical(
        result[lane][at],
        item(at / (n / lane_count), lane * (n / lane_count) + at % (n / lane_count)),
      )
    }
  }

  var rows = [[zero; n]; lane_count], swapped = [[zero; n]; lane_count]
  for row in 0..lane_count {
    for at in 0..n { rows[row][at] = item(row, at) }
  }

  width = n / lane_count
  for lane in 0..lane_count {
    for at in 0..n {
      swapped[lane][at] = rows[at / width][lane * width + at % width]
    }
  }

  swapped
}

// Whether a lane has this filter's charges, and the weights of its mode.
pub spec fn Bank.holds(self, lane: Size, unit: Filter) -> Bool {
  require lane < lane_count

  weights = (
    @band_weight[lane],
    @low_weight[lane],
    @input_weight[lane],
    @rounding[lane] - (1 << (output_bits - 1)),
  )
  @band[lane] == unit.band and @low[lane] == unit.low and match unit.mode {
    :low_pass => weights == (0, one, 0, 0)
    :band_pass => weights == (one, 0, 0, 0)
    :high_pass => weights == (-Int(unit.damping), -one, one, one / 2 - 1)
  }
}

pub spec fn Bank.stayed_quiet(self, lane: Size) -> Bool {
  require lane < lane_count

  0 <= @reach[lane] < 2 * quiet_charge and is_quiet(@band[lane]) and is_quiet(@low[lane])
}
