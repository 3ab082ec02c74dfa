// How a filter's coefficients change as its cutoff falls.

part of tuning

const tangents_grow: Bool = tangents.is_sorted()

// A lower cutoff has less gain and keeps more. Up to a gain of 1, it also feeds in less, give or
// take some rounding.
pub proof fn lower_is_gentler(cutoff: Speed, damping: Damping, low: Sample, high: Sample) {
  require low <= high

  spec lower = tune(cutoff, damping, low)
  spec higher = tune(cutoff, damping, high)

  claim lower.gain <= higher.gain and lower.keep >= higher.keep
  claim if higher.gain <= one { lower.feed() <= higher.feed() + 2 }

  higher_is_faster(cutoff, low, high)
  tangent_grows(transpose(cutoff, low), transpose(cutoff, high))
  keep_shrinks(damping, lower.gain, higher.gain)
  if higher.gain <= one { feed_grows(damping, lower, higher) }
}

proof fn tangent_grows(slow: Speed, fast: Speed) {
  require slow <= fast
  claim tangent(slow) <= tangent(fast)

  prove tangents_grow

  spec (first, second) = (Int(tangent_entry(slow)), Int(tangent_entry(fast)))
  prove tangents[first] <= tangents[first + 1] and tangents[second] <= tangents[second + 1]
  if first == second {
    mul_monotonic(slow % (1 << 21), fast % (1 << 21), tangents[first + 1] - tangents[first])
  } else {
    in_order(tangents, first + 1, second)
    prove tangent(slow) <= tangents[first + 1] <= tangents[second] <= tangent(fast)
  }
}

proof fn in_order(gains: [Gain], first: Int, second: Int) {
  require gains.is_sorted(), 0 <= first <= second < gains.size
  claim gains[first] <= gains[second]
}

spec fn keep_of(gain: Gain, damping: Damping) -> Int { one * one / Int(divisor(gain, damping)) }

proof fn keep_shrinks(damping: Damping, low: Gain, high: Gain) {
  require low <= high
  claim keep_of(low, damping) >= keep_of(high, damping)

  prove Int(low) * (low + damping) <= Int(high) * (high + damping)

  mul_monotonic(divisor(low, damping), divisor(high, damping), keep_of(high, damping))
  quotient_bound(one * one, divisor(low, damping), keep_of(high, damping))
}

proof fn feed_grows(damping: Damping, lower: Tuning, higher: Tuning) {
  require lower.gain <= higher.gain <= one
  require lower.keep == keep_of(lower.gain, damping), higher.keep == keep_of(higher.gain, damping)
  claim lower.feed() <= higher.feed() + 2

  spec (low, high) = (Int(lower.gain), Int(higher.gain))
  spec (small, large) = (Int(divisor(lower.gain, damping)), Int(divisor(higher.gain, damping)))

  // Without rounding, the feed is g / (1 + g * (g + damping)), which grows until g is 1.
  mul_monotonic(low * high, one * one, high - low)
  mul_monotonic(one * large, one * one + high * (high + damping), low)
  mul_monotonic(one * one + low * (low + damping), one * small + one, high)
  prove low * large <= high * small + high

  mul_monotonic(low * large, high * small + high, lower.keep)
  mul_monotonic(lower.keep * small, (higher.keep + 1) * large, high)
  prove lower.keep * high <= one * large
  prove low * lower.keep * large <= (high * higher.keep + high + one) * large
  prove low * lower.keep <= high * higher.keep + high + one
}
