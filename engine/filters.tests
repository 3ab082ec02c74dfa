import random
import ../modules/filter { Filter, Knobs, Mode }

test "filters that run together put out what they would alone, however loud they are" (seed: Int) {
  var rng = random.new(seed), tunings = List.filled(lane_count, Tunings {})
  var modules = List.filled_by(rng.between(1, 20), _ => {
    knobs = Knobs { mode: Mode.all[rng.below(3)], cutoff: 125, resonance: rng.between(80, 100) }
    Module { circuit: :filter(Filter(knobs, 1_000)) }
  })

  jobs = List.filled_by(modules.size, at => {
    first = u32(2 * at * capacity)
    Job { module: u32(at), first, second: first + capacity, out: first }
  })

  var plain = copy modules
  for _ in 0..4 {
    // Each signal is silent, steady, or a square wave at the filters' resonant frequency.
    var inputs = List<i16>()
    for _ in 0..2 * jobs.size {
      level = i16([0, 100, 8_000, 32_767][rng.below(4)])
      other = if rng.chance(0.3) { level } else { -level }
      inputs.append(List.filled_by(capacity, at => if at % 8 < 4 { level } else { other }))
    }

    size = rng.between(1, capacity)
    var buffers = Buffers { samples: inputs }
    play_filters(jobs, edit modules, edit buffers, edit tunings, size)
    for job in jobs {
      for at in 0..size {
        expected = plain[job.module].step(inputs[job.first + at], inputs[job.second + at])
        expect buffers.samples[job.out + at] == expected
      }
    }

    expect modules == plain
  }
}
