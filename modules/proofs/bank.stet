// Why a lane of the bank does what its filter would.

part of bank

fn inputs_at(signals: [Block; lane_count], at: Size) -> Lanes {
  require at < capacity
  claim every lane in 0..lane_count { result[lane] == Int(signals[lane][at]) * (1 << extra_bits) }

  each_lane(lane => Int(signals[lane][at]) * (1 << extra_bits))
}

fn gains_at(tunings: [Tunings], at: Size) -> Lanes {
  require at < capacity, tunings.size == lane_count
  claim every lane in 0..lane_count { result[lane] == tunings[lane].gains[at] }

  each_lane(lane => Int(tunings[lane].gains[at]))
}

fn keeps_at(tunings: [Tunings], at: Size) -> Lanes {
  require at < capacity, tunings.size == lane_count
  claim every lane in 0..lane_count { result[lane] == tunings[lane].keeps[at] }

  each_lane(lane => Int(tunings[lane].keeps[at]))
}

// One lane of a step, with the same wrapping: its new charges, and its sum.
fn Bank.lane_step(self, lane: Size, input: Int, gain: Int, keep: Int) -> (Int, Int, Int) {
  require lane < lane_count

  feed = product(gain, keep) >> coefficient_bits
  band = (product(keep, @band[lane]) +% one / 2 +% product(feed, input -% @low[lane]))
    >> coefficient_bits
  rise = (product(gain, band) +% one / 2) >> coefficient_bits
  low = @low[lane] +% rise
  sum = (product(@band_weight[lane], band) +% product(@low_weight[lane], low))
    +% (product(@input_weight[lane], input) +% @rounding[lane])
  (band +% (band -% @band[lane]), low +% rise, sum)
}

spec fn Bank.stepped(self, input: Lanes, gain: Lanes, keep: Lanes) -> (Bank, Lanes) {
  var next = self
  sums = next.step(input, gain, keep)
  (next, sums)
}

// The bank after `count` steps, with nothing transposed, and the last step's sums.
pub spec fn Bank.after(
  self,
  signals: [Block; lane_count],
  tunings: [Tunings],
  count: Int,
) -> (Bank, Lanes) {
  if not 0 < count <= capacity or tunings.size != lane_count { return (self, [0; lane_count]) }
  at = count - 1
  @after(signals, tunings, at).0
    .stepped(inputs_at(signals, at), gains_at(tunings, at), keeps_at(tunings, at))
}

pub spec fn Bank.sample(
  self,
  signals: [Block; lane_count],
  tunings: [Tunings],
  lane: Size,
  at: Int,
) -> Sample {
  require lane < lane_count

  clip_int(@after(signals, tunings, at + 1).1[lane] >> output_bits)
}

spec fn Bank.puts_out(
  self,
  signals: [Block; lane_count],
  tunings: [Tunings],
  first: Int,
  samples: Fours,
) -> Bool {
  every at in 0..32 {
    samples[at] == @sample(signals, tunings, at / 4, first + at % 4)
  }
}

// A lane that stays quiet does just what its filter would.
pub proof fn lane_is_its_filter(
  bank: Bank,
  signals: [Block; lane_count],
  tunings: [Tunings],
  lane: Size,
  unit: Filter,
  bends: Block,
  count: Int,
) {
  require lane < lane_count, tunings.size == lane_count, 0 <= count <= capacity
  require bank.holds(lane, unit), unit.is_tuned_by(tunings[lane], bends, count)
  require bank.after(signals, tunings, count).0.stayed_quiet(lane)
  claim bank.after(signals, tunings, count).0.holds(lane, unit.after(signals[lane], bends, count).0)
  claim every at in 0..count {
    bank.sample(signals, tunings, lane, at) == unit.after(signals[lane], bends, at + 1).1
  }

  decreases count

  if count > 0 {
    spec at = count - 1
    spec before = bank.after(signals, tunings, at).0
    spec (input, gain, keep) =
      (inputs_at(signals, at), gains_at(tunings, at), keeps_at(tunings, at))
    was_quiet(before, input, gain, keep, lane)
    lane_is_its_filter(bank, signals, tunings, lane, unit, bends, at)
    steps_alike(
      before,
      input,
      gain,
      keep,
      lane,
      unit.after(signals[lane], bends, at).0,
      signals[lane][at],
      tunings[lane].get(at),
    )
  }
}

proof fn was_quiet(bank: Bank, input: Lanes, gain: Lanes, keep: Lanes, lane: Size) {
  require lane < lane_count, bank.stepped(input, gain, keep).0.stayed_quiet(lane)
  claim bank.stayed_quiet(lane)
}

proof fn steps_alike(
  bank: Bank,
  input: Lanes,
  gain: Lanes,
  keep: Lanes,
  lane: Size,
  unit: Filter,
  signal: Sample,
  tuned: Tuning,
) {
  require lane < lane_count, bank.holds(lane, unit), bank.stayed_quiet(lane)
  require bank.stepped(input, gain, keep).0.stayed_quiet(lane)
  require input[lane] == Int(signal) * (1 << extra_bits),
    gain[lane] == tuned.gain,
    keep[lane] == tuned.keep
  claim bank.stepped(input, gain, keep).0.holds(lane, unit.passed(signal, tuned).0)
  claim clip_int(bank.stepped(input, gain, keep).1[lane] >> output_bits)
    == unit.passed(signal, tuned).1

  lane_step_is_a_pass(bank, lane, unit, signal, tuned)
}

proof fn lane_step_is_a_pass(bank: Bank, lane: Size, unit: Filter, signal: Sample, tuned: Tuning) {
  require lane < lane_count, bank.holds(lane, unit), is_quiet(unit.band), is_quiet(unit.low)

  spec input = Int(signal) * (1 << extra_bits)
  spec step = bank.lane_step(lane, input, tuned.gain, tuned.keep)
  spec pass = unit.passed(signal, tuned)

  require is_quiet(step.0), is_quiet(step.1)

  claim step.0 == pass.0.band and step.1 == pass.0.low
  claim clip_int(step.2 >> output_bits) == pass.1

  spec band =
    (tuned.keep * unit.band + tuned.feed() * (input - unit.low) + one / 2) >> coefficient_bits
  prove step.0 == 2 * band - unit.band

  // It's halfway between two quiet charges, so it's quiet too.
  prove is_quiet(band)
  spec low = unit.low + ((tuned.gain * band + one / 2) >> coefficient_bits)
  prove step.1 == 2 * low - unit.low
  prove product(-Int(unit.damping), band) == -(unit.damping * band)
  prove (unit.damping * band).abs() <= 1 << 55
}
