import math { tau }
import ./helpers { any_note, expect_blocks_match_steps }
import ./pitch { semitone }

fn one_second(
  knobs: Knobs,
  rate: SampleRate,
  pitch: Signal = 0,
  level: Signal = 0,
) -> List<Sample> {
  var oscillator = Oscillator(knobs, rate)
  List.filled_by(rate, _ => oscillator.step(pitch, level))
}

fn eighths(wave: Wave) -> List<Sample> { one_second(Knobs { wave, frequency: 1, level: 100 }, 8) }

test eighths {
  :sine     => [0, 71, 100, 71, 0, -71, -100, -71]
  :triangle => [0, 50, 100, 50, 0, -50, -100, -50]
  :saw      => [100, 75, 50, 25, 0, -25, -50, -75]
  :square   => [100, 100, 100, 100, -100, -100, -100, -100]
}

test "a full-scale sine is within 8 of the real one" {
  for at, sample in one_second(Knobs { wave: :sine, frequency: 1, level: max_level }, 65_536) {
    expect (F64(sample) - 32_767.0 * (tau * F64(at) / 65_536.0).sin()).abs() < 8.0
  }
}

fn cycles_in_a_second(semitones: i32) -> Int {
  samples = one_second(Knobs { wave: :square, frequency: 440 }, 8_000, semitones * semitone)
  samples.chunks_by(sample => sample > 0).size / 2
}

test cycles_in_a_second {
  0   => 440
  12  => 880
  7   => 659
  -24 => 110
}

test "any knob is transposed in tune, and only then held to half the sample rate" {
  for seed in 0..5_000 {
    note = any_note(seed)
    var oscillator = Oscillator(Knobs { wave: :saw, frequency: note.knob }, note.rate)
    _ = oscillator.step(note.input, 0)
    exact = min(note.cycles_in_a_sample(), 0.5) * F64(1 << 32)
    expect (F64(oscillator.phase) / exact - 1.0).abs() < 1.0e-5
  }
}

fn peak(input: Signal) -> Sample {
  one_second(Knobs { wave: :square, frequency: 1, level: 100 }, 8, level: input)[0]
}

test peak {
  50          => 150
  -500        => 0
  0x7fff_ffff => 32_767
}

test "a block is the same as its steps" (
  start: Oscillator,
  inputs: [(Signal, Signal)],
  holds_pitch: Bool,
) {
  played = inputs.map(input => (if holds_pitch { inputs[0].0 } else { input.0 }, input.1))
  expect_blocks_match_steps(:oscillator(start), played, 128)
}

test "16-bit arithmetic gives the same sample at every point of every wave" {
  wave = each(Wave.all)
  level = each(i16(0), 1, 16_384, 16_385, 32_767)
  for point in 0..1 << 17 {
    phase = u32(point << 15)
    sample = narrow_sample(wave, i16.wrap(point >> 1), i16.wrap(point), level)
    expect sample == amplify(shape(wave, phase), level, 0)
  }
}
