// An oscillator. A slow one serves as a clock, an envelope or a vibrato.

part proofs/oscillator

import cpu/simd512
import ./block { Block, Span, capacity, is_steady, row_count, row_size }
import ./pitch { Hertz, KnobSpeed, SampleRate, speed_of, transpose, transpose_block }
import ./signal { Level, Sample, Signal, clip, default_level, max_level }

// Every wave is above zero for the first half of its cycle, so any of them can be a clock. The saw
// falls, which makes it the envelope of a plucked note.
pub type Wave = sine | triangle | saw | square

pub data Knobs { wave: Wave, frequency: Hertz, level: Level = default_level }

internal fn Knobs.numbers(self) -> [Int; 3] { [Int(@wave), @frequency.units, @level] }

pub type Oscillator {
  pub readonly wave: Wave,
  speed: KnobSpeed,
  pub readonly level: Level,
  phase: u32 = 0,

  // This is only kept to be read back, since the speed is rounded.
  frequency: Hertz,
}

pub fn Oscillator.new(knobs: Knobs, sample_rate: SampleRate) -> Oscillator {
  Knobs { wave, frequency, level } = knobs
  Oscillator { wave, speed: speed_of(frequency, sample_rate), level, frequency }
}

pub fn Oscillator.knobs(self) -> Knobs {
  Knobs { wave: @wave, frequency: @frequency, level: @level }
}

pub fn Oscillator.turn(edit self, knobs: Knobs, sample_rate: SampleRate) {
  self = Oscillator { ..Oscillator(knobs, sample_rate), phase: @phase }
}

// Whether it plays as a new one with its knobs would, from this point in its cycle.
pub spec fn Oscillator.obeys_its_knobs(self, sample_rate: SampleRate) -> Bool {
  self == (Oscillator { ..Oscillator(@knobs(), sample_rate), phase: @phase })
}

pub spec fn Oscillator.is_turned_from(self, before: Oscillator, knobs: Knobs) -> Bool {
  @knobs() == knobs and @phase == before.phase and (knobs != before.knobs() or self == before)
}

pub inline fn Oscillator.step(edit self, pitch: Signal, level: Signal) -> Sample {
  claim never panics

  @step_as(@wave, pitch, level)
}

// A caller that already knows the wave can pass it as a constant, to save a branch.
pub inline fn Oscillator.step_as(edit self, wave: Wave, pitch: Signal, level: Signal) -> Sample {
  claim never panics

  sample = amplify(shape(wave, @phase), @level, level)
  @phase +%= transpose(@speed, clip(pitch))
  sample
}

// The oscillator after it has stepped through the first `count` samples of a block.
pub spec fn Oscillator.after(self, pitches: Block, count: Int) -> Oscillator {
  Oscillator { ..self, phase: @phase_after(pitches, count) }
}

spec fn Oscillator.phase_after(self, pitches: Block, count: Int) -> u32 {
  if not 0 < count <= capacity { return @phase }
  @phase_after(pitches, count - 1) +% transpose(@speed, pitches[count - 1])
}

pub spec fn Oscillator.height(self) -> Height { shape(@wave, @phase) }

// Does what `step` would for each sample of a block.
pub simd fn Oscillator.run(edit self, pitches: Block, levels: Block, size: Span) -> Block {
  claim self == (old self).after(pitches, size)
  claim every at in 0..size {
    result[at] == amplify((old self).after(pitches, at).height(), @level, levels[at])
  }

  simd512.enable()

  match @wave {
    :sine => @run_wave(:sine, pitches, levels, size)
    :triangle => @run_wave(:triangle, pitches, levels, size)
    :saw => @run_wave(:saw, pitches, levels, size)
    :square => @run_wave(:square, pitches, levels, size)
  }
}

// This is inlined so that each wave gets loops of its own.
inline fn Oscillator.run_wave(
  edit self,
  wave: Wave,
  pitches: Block,
  levels: Block,
  size: Span,
) -> Block {
  claim self == (old self).after(pitches, size)
  claim every at in 0..size {
    result[at] == amplify(shape(wave, (old self).phase_after(pitches, at)), @level, levels[at])
  }

  spec start = self
  var out = [i16(0); capacity]
  knob = i16(@level)
  @advance(pitches, size, (row, phases) => {
    invariant every at in 0..min(row * row_size, size) {
      out[at] == amplify(shape(wave, start.phase_after(pitches, at)), start.level, levels[at])
    }

    var turns = [i16(0); row_size], half_turns = [i16(0); row_size]
    for lane in 0..row_size { turns[lane] = i16.wrap(phases[lane] >> 16) }
    for lane in 0..row_size { half_turns[lane] = i16.wrap(phases[lane] >> 15) }
    for lane in 0..row_size {
      level = max(knob.saturating_add(levels[row * row_size + lane]), 0)
      out[row * row_size + lane] = narrow_sample(wave, turns[lane], half_turns[lane], level)
    }
  })

  out
}

pub type Heights = [Height; capacity]

// Runs a block whose levels aren't known yet, and leaves it to the caller to `amplify` each height.
pub simd fn Oscillator.run_heights(edit self, pitches: Block, size: Span, edit heights: Heights) {
  claim never panics
  claim self == (old self).after(pitches, size)
  claim every at in 0..size { heights[at] == (old self).after(pitches, at).height() }

  simd512.enable()

  wave = @wave
  @advance(pitches, size, (row, phases) => {
    edit out = heights[row * row_size..(row + 1) * row_size]
    match wave {
      :sine => for lane in 0..row_size { out[lane] = shape(:sine, phases[lane]) }
      :triangle => for lane in 0..row_size { out[lane] = shape(:triangle, phases[lane]) }
      :saw => for lane in 0..row_size { out[lane] = shape(:saw, phases[lane]) }
      :square => for lane in 0..row_size { out[lane] = shape(:square, phases[lane]) }
    }
  })
}

type Phases = [u32; row_size]

// Moves the phase on by a block, and passes each row of the phases on the way to `visit`.
inline fn Oscillator.advance(edit self, pitches: Block, size: Span, visit: fn(Int, Phases)) {
  spec before = old self

  claim self == before.after(pitches, size)

  var phases = [u32(0); row_size]
  if is_steady(pitches, size) {
    speed = transpose(@speed, pitches[0])
    proof steady_phases(before, pitches, size)
    for lane in 0..row_size { phases[lane] = @phase +% u32(lane) *% speed }
    for row in 0..row_count(size) {
      invariant every lane in 0..row_size {
        phases[lane] == @phase +% u32(row * row_size + lane) *% speed
      }

      visit(row, phases)
      for lane in 0..row_size { phases[lane] +%= row_size *% speed }
    }

    @phase +%= u32(size) *% speed
  } else {
    all_speeds = transpose_block(@speed, pitches, size)
    var speeds = [u32(0); row_size], ends = [@phase; row_size]
    for row in 0..row_count(size) {
      invariant row * row_size > size
        or ends[row_size - 1] == before.phase_after(pitches, row * row_size)
      invariant row == 0 or every lane in 0..row_size {
        (row - 1) * row_size + lane >= size
          or ends[lane] == before.phase_after(pitches, (row - 1) * row_size + lane + 1)
      }

      for lane in 0..row_size { speeds[lane] = all_speeds[row * row_size + lane] }

      totals = running_totals(speeds)
      start = ends[row_size - 1]
      for lane in 0..row_size { ends[lane] = start +% totals[lane] }
      for lane in 0..row_size { phases[lane] = ends[lane] -% speeds[lane] }
      prove every lane in 0..min(row_size, size - row * row_size) {
        ends[lane] == before.phase_after(pitches, row * row_size + lane + 1)
      }

      prove every lane in 0..min(row_size, size - row * row_size) {
        phases[lane] == before.phase_after(pitches, row * row_size + lane)
      }

      visit(row, phases)
    }

    last = copy ends
    @phase = last[(size - 1) % row_size]
  }
}

inline fn running_totals(speeds: Phases) -> Phases {
  claim result[0] == speeds[0]
  claim every lane in 1..row_size { result[lane] == result[lane - 1] +% speeds[lane] }

  add_earlier(add_earlier(add_earlier(add_earlier(add_earlier(speeds, 1), 2), 4), 8), 16)
}

inline fn add_earlier(row: Phases, distance: Int) -> Phases {
  claim every lane in 0..row_size {
    result[lane] == row[lane] +% (if lane >= distance { row[lane - distance] } else { 0 })
  }

  var sums = [u32(0); row_size]
  for lane in 0..row_size {
    sums[lane] = row[lane] +% (if lane >= distance { row[lane - distance] } else { 0 })
  }

  sums
}

// Does what `shape` and `amplify` do, in 16 bits, so that a vector holds twice as many samples.
// `turn` is the position in the cycle, and `half_turn` is the position in this half of it.
inline fn narrow_sample(wave: Wave, turn: i16, half_turn: i16, level: Sample) -> Sample {
  require level >= 0

  claim every phase: u32 {
    if turn == i16.wrap(phase >> 16) and half_turn == i16.wrap(phase >> 15) {
      result == amplify(shape(wave, phase), level, 0)
    }
  }

  // A height of 32,768 doesn't fit, so above zero both the height and the level are negated.
  is_above_zero = turn >= 0
  depth = match wave {
    :sine => negated(narrow_sine(half_turn.abs(), is_above_zero))
    :triangle => negated(half_turn.abs())
    :saw => turn ^ -32_768
    :square => -32_768
  }

  signed_level = if wave is :saw or is_above_zero { -level } else { level }
  prove every phase: u32 {
    if turn == i16.wrap(phase >> 16) and half_turn == i16.wrap(phase >> 15) {
      shape(wave, phase) == if wave is :saw or is_above_zero { -Int(depth) } else { Int(depth) }
    }
  } by {
    narrow_sine_is_exact(half_turn.abs())
  }

  i16((i32(depth) * signed_level + (1 << 14)) >> 15)
}

// How far a Height is from zero.
type Distance = u16 where it <= 32_768

inline fn negated(distance: Distance) -> i16 { i16(-i32(distance)) }

inline fn narrow_sine(x: Distance, is_above_zero: Bool) -> Distance {
  square = high_half(x.saturating_add(x), x) + (x >> 15)
  curve = 21_027 - high_half(square, 2 * 2_341)
  slope = 51_454 - high_half(square, curve + curve)
  (high, low) = (high_half(x, slope), x *% slope)
  rounded_down = high + high + (low >> 15)
  min(if is_above_zero or (low & 0x7fff) == 0 { rounded_down } else { rounded_down + 1 }, 32_768)
}

inline fn high_half(a: u16, b: u16) -> u16 { u16((u32(a) * b) >> 16) }

// A point on a wave, from -1 to 1.
pub type Height = i32 where -32_768 <= it <= 32_768

inline fn shape(wave: Wave, phase: u32) -> Height {
  match wave {
    :sine => round_to_sine(triangle(phase))
    :triangle => triangle(phase)
    :saw => 32_768 - i32(phase >> 16)
    :square => if phase < 1 << 31 { 32_768 } else { -32_768 }
  }
}

inline fn triangle(phase: u32) -> Height {
  past_peak = i32((phase +% (1 << 30)) >> 15) - 65_536
  32_768 - max(past_peak, -past_peak)
}

// A fifth-order polynomial for sin(x * pi / 2).
inline fn round_to_sine(x: Height) -> Height {
  square = (x * x) >> 15
  slope = 51_454 - ((square * (21_027 - ((square * 2_341) >> 15))) >> 15)

  // Rounding can overshoot at the very peak.
  ((x * slope) >> 15).clamp(-32_768, 32_768)
}

pub inline fn amplify(height: Height, knob: Level, input: Signal) -> Sample {
  claim never panics

  level = (knob + clip(input)).clamp(0, max_level)
  i16((height * level + (1 << 14)) >> 15)
}
