// An oscillator. A slow one serves as a clock, an envelope or a vibrato.

import ./pitch { Hertz, SampleRate, Speed, speed_of, transpose }
import ./signal { Level, Sample, Signal, clip, default_level, max_level }

// Every wave is above zero for the first half of its cycle, so any of them can be a clock. The saw
// falls, which makes it the envelope of a plucked note.
pub type Wave = sine | triangle | saw | square

pub data Knobs { wave: Wave, frequency: Hertz, level: Level = default_level }

pub type Oscillator { wave: Wave, speed: Speed, level: Level, phase: u32 = 0 }

pub fn Oscillator.new(knobs: Knobs, sample_rate: SampleRate) -> Oscillator {
  Oscillator { wave: knobs.wave, speed: speed_of(knobs.frequency, sample_rate), level: knobs.level }
}

pub inline fn Oscillator.step(edit self, pitch: Signal, level: Signal) -> Sample {
  claim never panics

  sample = amplify(shape(@wave, @phase), @level, level)
  @phase +%= transpose(@speed, clip(pitch))
  sample
}

// Does what `step` would for each sample of a block.
pub simd fn Oscillator.run(edit self, pitches: [Signal], levels: [Signal], edit out: [Signal]) {
  require pitches.size == out.size, levels.size == out.size

  // Only the phases depend on each other. Once `out` holds them, the rest is vector work.
  @write_phases(pitches, edit out)
  match @wave {
    :sine => shape_phases(:sine, @level, levels, edit out)
    :triangle => shape_phases(:triangle, @level, levels, edit out)
    :saw => shape_phases(:saw, @level, levels, edit out)
    :square => shape_phases(:square, @level, levels, edit out)
  }
}

inline fn Oscillator.write_phases(edit self, pitches: [Signal], edit out: [Signal]) {
  require pitches.size == out.size

  first = pitches.first() else return
  var differences: Signal = 0, phase = @phase
  for pitch in pitches { differences |= pitch ^ first }

  if differences == 0 {
    speed = transpose(@speed, clip(first))
    for at in 0..out.size { out[at] = i32.wrap(phase +% u32.wrap(at) *% speed) }
    phase +%= u32.wrap(out.size) *% speed
  } else {
    for at, pitch in pitches {
      out[at] = i32.wrap(phase)
      phase +%= transpose(@speed, clip(pitch))
    }
  }

  @phase = phase
}

// This is inlined so that each wave gets a loop of its own.
inline fn shape_phases(wave: Wave, knob: Level, levels: [Signal], edit out: [Signal]) {
  require levels.size == out.size

  for at in 0..out.size {
    out[at] = amplify(shape(wave, u32.wrap(out[at])), knob, levels[at])
  }
}

// A point on a wave, from -1 to 1.
type Height = i32 where -32_768 <= it <= 32_768

inline fn shape(wave: Wave, phase: u32) -> Height {
  match wave {
    :sine => round_to_sine(triangle(phase))
    :triangle => triangle(phase)
    :saw => 32_768 - i32(phase >> 16)
    :square => if phase < 1 << 31 { 32_768 } else { -32_768 }
  }
}

inline fn triangle(phase: u32) -> Height {
  past_peak = i32((phase +% (1 << 30)) >> 15) - 65_536
  32_768 - max(past_peak, -past_peak)
}

// A fifth-order polynomial for sin(x * pi / 2).
inline fn round_to_sine(x: Height) -> Height {
  square = (x * x) >> 15
  slope = 51_454 - ((square * (21_027 - ((square * 2_341) >> 15))) >> 15)

  // Rounding can overshoot at the very peak.
  ((x * slope) >> 15).clamp(-32_768, 32_768)
}

inline fn amplify(height: Height, knob: Level, input: Signal) -> Sample {
  level = (knob + clip(input)).clamp(0, max_level)
  i16((height * level + (1 << 14)) >> 15)
}
