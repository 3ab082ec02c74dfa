// Frequencies in fixed point, and how a signal transposes them.

part proofs/pitch

import cpu/simd
import cpu/simd512
import ./block { Block, Span, capacity, each_in_rows }
import ./signal { Sample }
import ./window { find_window, window_at, window_size }

pub type Hertz = Decimal(3) where it >= 0
pub type SampleRate = u32 where it >= 1

// A whole cycle is 2^32, so a u32 phase wraps around by itself.
const cycle = 1 << 32

// The part of a cycle that passes in one sample. Sampled sound can't go faster than half a cycle.
pub type Speed = u32 where it <= 1 << 31

// The speed that a knob is set to, which is `speed` raised by `octaves`. It may be too fast to
// play, and still be in range once it's transposed. From six octaves up, no pitch brings it back.
pub data KnobSpeed { speed: Speed, octaves: Octaves = 0 }
pub type Octaves = u8 where it <= most_octaves

const most_octaves = 6

// The signal that raises a pitch by one semitone. Full scale is 64 semitones either way.
pub const semitone = 512

const coarse_bits = 26
const fine_bits = 31

// The frequency ratio of each whole number of semitones from -64, and of each part of a semitone.
const coarse_ratios: List<u32> = List.filled_by(128, i => ratio(F64(i - 64), coarse_bits))

const fine_ratios: List<u32> =
  List.filled_by(semitone, i => ratio(F64(i) / F64(semitone), fine_bits))

fn ratio(semitones: F64, fraction_bits: Int) -> u32 {
  scaled = F64(2).pow(semitones / 12.0 + F64(fraction_bits))
  u32(scaled.round().to_int(0, u32.max_value()) else panic("the ratios fit in 32 bits"))
}

// Rounds up, so that a cycle of a whole number of samples doesn't end one sample late.
pub fn speed_of(frequency: Hertz, sample_rate: SampleRate) -> KnobSpeed {
  claim never panics

  rate_in_millihertz = i128(sample_rate) * 1000
  speed = (i128(frequency.units) * cycle + rate_in_millihertz - 1) / rate_in_millihertz
  for octaves in 0..=most_octaves {
    lowered = (speed + (1 << octaves) - 1) >> octaves
    if lowered <= cycle / 2 {
      return KnobSpeed { speed: u32(lowered), octaves: u8(octaves) }
    }
  }

  KnobSpeed { speed: cycle / 2, octaves: most_octaves }
}

// Rounds down, as transposing does, so that a knob that's brought to just 1 Hz isn't below it.
pub fn speed_of_one_hertz(sample_rate: SampleRate) -> Speed {
  u32(cycle / max(Int(sample_rate), 2))
}

pub inline fn transpose(knob: KnobSpeed, pitch: Sample) -> Speed {
  transpose_by(knob, pitch, coarse_ratios[coarse_entry(pitch)])
}

pub type Speeds = [Speed; capacity]

// Does what `transpose` would for each pitch of a block.
pub simd fn transpose_block(knob: KnobSpeed, pitches: Block, size: Span) -> Speeds {
  claim every at in 0..size { result[at] == transpose(knob, pitches[at]) }

  simd512.enable()
  simd.enable_gathers()

  var speeds: Speeds = [0; capacity]
  if find_window(coarse_ratios.size, size, at => coarse_entry(pitches[at])) is some(start) {
    nearby = window_at(coarse_ratios, start)
    each_in_rows(size, at => {
      coarse = nearby[(coarse_entry(pitches[at]) -% start) % window_size]
      speeds[at] = transpose_by(knob, pitches[at], coarse)
    })
  } else {
    each_in_rows(size, at => { speeds[at] = transpose(knob, pitches[at]) })
  }

  speeds
}

inline fn coarse_entry(pitch: Sample) -> u32 { u32(i32(pitch) + 64 * semitone) / semitone }

inline fn transpose_by(knob: KnobSpeed, pitch: Sample, coarse: u32) -> Speed {
  fine = fine_ratios[Int(pitch).floor_mod(semitone)]
  nudged = u32((u64(knob.speed) * fine) >> fine_bits)
  u32(min((u64(nudged) * coarse) >> (coarse_bits - knob.octaves), cycle / 2))
}
