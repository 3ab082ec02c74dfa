import math { pi, tau }
import ./helpers { any_note, expect_blocks_match_steps }
import ./pitch { KnobSpeed, Speed }

// How loud a sine comes out of a filter at 1 kHz, as a percentage, once it has settled.
fn percent_passed(mode: Mode, resonance: Resonance, bend: Signal, frequency: Int) -> Int {
  var filter = Filter(Knobs { mode, cutoff: 1_000, resonance }, 48_000), energy = 0
  for at in 0..4_800 {
    input = 2_000.0 * (tau * F64(at * frequency) / 48_000.0).sin()
    output = Int(filter.step(i32(input.round().to_int() else panic("a sine")), bend))
    if at >= 2_400 { energy += output * output }
  }

  ((energy / 1_200).isqrt() + 10) / 20
}

// These are the textbook responses of two-pole filters.
test percent_passed {
  :low_pass, 0, 0, 100         => 100
  :low_pass, 0, 0, 1_000       => 71
  :low_pass, 0, 0, 10_000      => 1
  :high_pass, 0, 0, 100        => 1
  :high_pass, 0, 0, 1_000      => 71
  :high_pass, 0, 0, 10_000     => 100
  :band_pass, 0, 0, 100        => 10
  :band_pass, 100, 0, 1_000    => 1_000
  :low_pass, 100, 0, 1_000     => 1_000
  :low_pass, 0, 6_144, 2_000   => 71
  :low_pass, 0, 24_576, 16_000 => 71
}

test "any cutoff is transposed in tune, and only then held between 1 Hz and 45% of the rate" {
  for seed in 0..5_000 {
    note = any_note(seed)
    tuned = Filter(Knobs { cutoff: note.knob }, note.rate).tuning_for(note.input)
    cutoff = (F64(tuned.gain) / F64(one)).atan() / pi
    expected = min(max(note.cycles_in_a_sample(), 1.0 / F64(note.rate)), 0.45)
    expect (cutoff / expected - 1.0).abs() < 1.0e-3
  }
}

// At 44,292, rounding 1 Hz up would give one more unit of gain.
test "a knob that's at 1 Hz, or is transposed to it, is tuned as if there were no lower limit" {
  rate = each(u32(1), 2, 3, 1_000, 44_100, 48_000, 44_292)
  octaves = each(-3..=5)
  filter = Filter(Knobs { cutoff: Hertz.units(125 << (octaves + 3)) }, rate)
  bend = i16(-6_144 * octaves)
  expect filter.tuning_for(bend)
    == tune(CutoffSpeeds { ..filter.speeds, lowest: 0 }, filter.damping, bend)
}

test "a filter settles on a steady input, and then falls silent" {
  knobs = Knobs { cutoff: each(20, 500, 1_000_000), resonance: each(0, 100) }
  var filter = Filter(knobs, 8_000)
  for target in [i32(12_345), 0] {
    for _ in 0..16_000 { _ = filter.step(target, 0) }
    expect filter.step(target, 0) == target
  }
}

// How far a filter is from its steady signal in the last of these seconds. Only a low pass should
// let any of that through.
fn Filter.worst_error(edit self, signal: Sample, bend: Sample, rate: Int, seconds: Int) -> Int {
  for _ in rate..seconds * rate { _ = @step(signal, bend) }
  target = if @mode is :low_pass { Int(signal) } else { 0 }
  var worst = 0
  for _ in 0..rate { worst = max(worst, (@step(signal, bend) - target).abs()) }
  worst
}

test "whatever is ringing in a filter dies away, however it's set and transposed" (
  knobs: Knobs,
  band: Charge,
  low: Charge,
  signal: Sample,
  bend: Sample,
) {
  var filter = Filter { ..Filter(knobs, 500), band, low }
  expect filter.worst_error(signal, bend, 500, seconds: 60) == 0
}

test "the slowest filter settles within one unit for each 40,000 of its sample rate" {
  (rate, most) = each((8_000, 0), (48_000, 1), (96_000, 2), (192_000, 5))
  var filter = Filter(Knobs { mode: each(Mode.all), cutoff: 0 }, u32(rate))
  filter.low = each(-max_charge, 1 << 20)
  expect filter.worst_error(1_000, 0, rate, seconds: 6) <= most
}

test "a filter recovers from being driven by its own output" {
  var filter = Filter(Knobs { mode: :band_pass, cutoff: 3_000, resonance: 100 }, 48_000)
  var output: Signal = 1
  for _ in 0..5_000 { output = filter.step(output * 1_000, output) }
  for _ in 0..5_000 { output = filter.step(0, 0) }
  expect output == 0
}

test "a block is the same as its steps" (start: Filter, inputs: [(Signal, Signal)]) {
  expect_blocks_match_steps(:filter(start), inputs, 128)
}

test "a filter at rest stays as it is at every bend up to its highest" (
  speed: Speed,
  lowest: Speed,
  band: i8,
  low: i8,
) {
  damping = each(i32(least_damping), most_damping)
  knob = KnobSpeed { speed: speed / 64 }
  start = Filter {
    mode: :high_pass,
    speeds: CutoffSpeeds { knob, lowest: each(u32(0), lowest / 64) },
    damping,
    band: band % 16,
    low: low % 16,
    cutoff: 0,
    resonance: 0,
  }

  rest = start.rest() else return
  for below in 0..=Int(rest.highest_bend) + 32_768 by 511 {
    var filter = copy start
    expect filter.step(rest.signal, i32(rest.highest_bend - below)) == rest.output
    expect filter == start
  }
}

// Past a quarter of the sample rate, a higher cutoff feeds less of the signal in.
test "a filter that only holds still at a very high cutoff isn't at rest" {
  start = Filter {
    mode: :low_pass,
    speeds: CutoffSpeeds { knob: KnobSpeed { speed: 1 << 31 }, lowest: 0 },
    damping: most_damping,
    low: 3,
    cutoff: 0,
    resonance: 0,
  }

  var filter = copy start
  _ = filter.step(0, 0)
  expect filter == start

  _ = filter.step(0, -6_144)
  expect filter != start and start.rest() is none
}

test "a filter whose signal holds still comes to rest" {
  var filter = Filter(Knobs { cutoff: 1_000 }, 48_000)
  for at in 0..2_000 { _ = filter.step(1_234, i32(at % 50 * 100)) }
  expect filter.rest() is some(Rest { signal: 1_234, output: 1_234, .. })
}

// A step as it's defined, with a clamp wherever the real one has a branch.
fn Filter.plain_step(edit self, signal: Sample, bend: Sample) -> Sample {
  tuned = tune(@speeds, @damping, bend)
  (gain, keep) = (Int(tuned.gain), Int(tuned.keep))
  input = Int(signal) * (1 << extra_bits)
  band = drop_fraction(keep * @band + gain * keep / one * (input - @low))
  low = @low + drop_fraction(gain * band)
  @band = (2 * band - @band).clamp(-max_charge, max_charge)
  @low = (2 * low - @low).clamp(-max_charge, max_charge)

  output = match @mode {
    :low_pass => low
    :band_pass => band
    :high_pass => input - drop_fraction(@damping * band) - low
  }

  i16(((output + (1 << (extra_bits - 1))) >> extra_bits).clamp(-32_768, 32_767))
}

test "a step is the same as a plain one" (start: Filter, inputs: [(Sample, Sample)]) {
  var fast = start, plain = start
  for (signal, bend) in inputs {
    expect fast.step(signal, bend) == plain.plain_step(signal, bend)
    expect fast == plain
  }
}
