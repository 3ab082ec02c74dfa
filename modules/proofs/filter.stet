// Why a filter's shortcuts give the same samples as its steps.

part of filter

spec fn Filter.gap(self, signal: Sample) -> Int { Int(signal) * (1 << extra_bits) - @low }

spec fn Filter.is_rounded_away(self, signal: Sample, bend: Sample) -> Bool {
  (band, gap, tuned) = (@band.abs(), @gap(signal).abs(), @tuning_for(bend))
  band + gap == 0
    or (tuned.gain <= one
      and tuned.gain * band < one / 2
      and (one - tuned.keep) * band + (tuned.feed() + 2) * gap < one / 2)
}

// What a filter puts out if a step changes nothing.
spec fn Filter.held_output(self, signal: Sample) -> Sample {
  @passed(signal, Tuning { gain: 0, keep: one }).1
}

proof fn stays_put(filter: Filter, signal: Sample, lower: Sample, bend: Sample) {
  require lower <= bend, filter.is_rounded_away(signal, bend)
  claim filter.stepped(signal, lower) == (filter, filter.held_output(signal))

  spec (tuned, top) = (filter.tuning_for(lower), filter.tuning_for(bend))
  spec (band, gap) = (filter.band.abs(), filter.gap(signal).abs())
  if band + gap > 0 { lower_is_gentler(filter.speeds, filter.damping, lower, bend) }

  small_changes_vanish(filter, signal, tuned)
}

proof fn small_changes_vanish(filter: Filter, signal: Sample, tuned: Tuning) {
  require tuned.gain * filter.band.abs() < one / 2
  require (one - tuned.keep) * filter.band.abs() + tuned.feed() * filter.gap(signal).abs() < one / 2
  claim filter.passed(signal, tuned) == (filter, filter.held_output(signal))

  prove drop_fraction(tuned.keep * filter.band + tuned.feed() * filter.gap(signal)) == filter.band
}
