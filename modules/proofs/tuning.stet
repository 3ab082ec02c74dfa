// How a filter's coefficients change as its cutoff falls.

part of tuning

const tangents_grow: Bool = tangents.is_sorted()

// A lower cutoff has less gain and keeps more. Up to a gain of 1, it also feeds in less, give or
// take some rounding.
pub proof fn lower_is_gentler(speeds: CutoffSpeeds, damping: Damping, low: Sample, high: Sample) {
  require low <= high

  spec lower = tune(speeds, damping, low)
  spec higher = tune(speeds, damping, high)

  claim lower.gain <= higher.gain and lower.keep >= higher.keep
  claim if higher.gain <= one { lower.feed() <= higher.feed() + 2 }

  higher_is_faster(speeds.knob, low, high)
  tangent_grows(speeds.transposed_by(low), speeds.transposed_by(high))
  if higher.gain <= one { feed_grows(damping, lower, higher) }
}

proof fn tangent_grows(slow: Speed, fast: Speed) {
  require slow <= fast
  claim tangent(slow) <= tangent(fast)

  prove tangents_grow

  spec (first, second) = (Int(tangent_entry(slow)), Int(tangent_entry(fast)))
  if first == second {
    mul_monotonic(slow % (1 << 21), fast % (1 << 21), tangents[first + 1] - tangents[first])
  } else {
    in_order(tangents, first + 1, second)
  }
}

proof fn in_order(gains: [Gain], first: Int, second: Int) {
  require gains.is_sorted(), 0 <= first <= second < gains.size
  claim gains[first] <= gains[second]
}

spec fn keep_of(gain: Gain, damping: Damping) -> Int { one * one / Int(divisor(gain, damping)) }

proof fn feed_grows(damping: Damping, lower: Tuning, higher: Tuning) {
  require lower.gain <= higher.gain <= one
  require lower.keep == keep_of(lower.gain, damping), higher.keep == keep_of(higher.gain, damping)
  claim lower.feed() <= higher.feed() + 2

  spec (low, high) = (Int(lower.gain), Int(higher.gain))
  spec (small, large) = (Int(divisor(lower.gain, damping)), Int(divisor(higher.gain, damping)))

  // Without rounding, the feed is g / (1 + g * (g + damping)), which grows until g is 1.
  mul_monotonic(low * high, one * one, high - low)
  mul_monotonic(one * large, one * one + high * (high + damping), low)
  prove low * large <= high * small + high

  mul_monotonic(lower.keep * small, (higher.keep + 1) * large, high)
  prove low * lower.keep <= high * higher.keep + high + one
}
