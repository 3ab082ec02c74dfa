// Steps feedback loops one sample at a time. Whatever a module does with an input from outside its
// loop is worked out beforehand for the whole block, which leaves a short operation for each
// sample.

import cpu/simd512
import ../modules/block { Span, WideBlock, capacity }
import ../modules/filter { Filter, Rest }
import ../modules/module { Module }
import ../modules/oscillator { Heights, Oscillator, Wave, amplify }
import ../modules/signal { Level, Sample, add, clip_int }
import ../modules/tuning { Tunings }
import ./buffers { Adder, Buffer, Buffers, Job, Sum }

// Which of a module's inputs are fed from within its loop.
pub data Looped { first: Bool, second: Bool }

// Each member comes after its instant sources. A delayed cord's buffer starts one sample before its
// source's, so it needs no code of its own.
pub type Member = module(Job, Looped) | add(Adder)

// These cases are all on one level, so that choosing among them takes one jump. A u32 says which
// of the heights or tunings were worked out for the operation.
type Operation =
  | pair(Buffer, Buffer, Buffer)
  | start(Buffer, Buffer, Sum)
  | extend(Sum, Buffer)
  | finish(Sum, Buffer, Buffer)
  | sine(Job, Oscillator)
  | triangle(Job, Oscillator)
  | saw(Job, Oscillator)
  | square(Job, Oscillator)
  | amplify(Job, Level, u32)
  | filter(Job, Filter)
  | resting_filter(Job, Rest)
  | tuned_filter(Job, Filter, u32)
  | count(Job, Watch)

// A divider or a sequencer repeats its output until an input crosses zero. `highs` has a bit for
// each input that's above zero, and is -1 before the first step.
data Watch { highs: i32 = -1, output: Sample = 0 }

// How much scratch space a stage takes.
pub data Needs { operations: Size = 0, heights: Size = 0, tunings: Size = 0 }

pub fn Needs.of(members: [Member], modules: [Module]) -> Needs {
  var needs = Needs { operations: members.size }
  for member in members {
    :module(job, looped) = member else continue
    if modules[job.module].circuit is :oscillator(_) and not looped.first { needs.heights += 1 }
    if modules[job.module].circuit is :filter(_) and not looped.second { needs.tunings += 1 }
  }

  needs
}

pub fn Needs.include(edit self, other: Needs) {
  @operations = max(@operations, other.operations)
  @heights = max(@heights, other.heights)
  @tunings = max(@tunings, other.tunings)
}

pub type Looper { operations: List<Operation>, heights: List<Heights> }

pub fn Looper.new(needs: Needs) -> Looper {
  Looper {
    operations: List.filled(needs.operations, :extend(0, 0)),
    heights: List.filled(needs.heights, [0; capacity]),
  }
}

pub fn Looper.play(
  edit self,
  members: [Member],
  edit modules: [Module],
  edit buffers: Buffers,
  edit tunings: [Tunings],
  size: Span,
) {
  @prepare(members, edit modules, edit buffers, edit tunings, size)
  step_through(
    edit @operations[..members.size],
    edit modules,
    edit buffers.samples,
    edit buffers.sums,
    @heights,
    tunings,
    size,
  )
  @write_back(members, edit modules, buffers, size)
}

// Chooses each member's operation for this block, and gives it a copy of the state that it changes.
simd fn Looper.prepare(
  edit self,
  members: [Member],
  edit modules: [Module],
  edit buffers: Buffers,
  edit tunings: [Tunings],
  size: Span,
) {
  simd512.enable()
  var heights_used: u32 = 0, tunings_used: u32 = 0
  for at, member in members {
    @operations[at] = match member {
      :add(:pair(first, second, out)) => :pair(first, second, out)
      :add(:start(first, second, sum)) => :start(first, second, sum)
      :add(:extend(sum, second)) => :extend(sum, second)
      :add(:finish(sum, second, out)) => :finish(sum, second, out)
      :module(job, looped) => {
        buffers.samples[job.out - 1] = modules[job.module].latest
        match edit modules[job.module].circuit {
          :oscillator(unit) if looped.first => match unit.wave {
            :sine => :sine(job, unit)
            :triangle => :triangle(job, unit)
            :saw => :saw(job, unit)
            :square => :square(job, unit)
          }
          :oscillator(unit) => {
            unit.run_heights(buffers.read(job.first), size, edit @heights[heights_used])
            heights_used += 1
            :amplify(job, unit.level, heights_used - 1)
          }
          :filter(unit) if unit.rest() is some(rest) => :resting_filter(job, rest)
          :filter(unit) if looped.second => :filter(job, unit)
          :filter(unit) => {
            unit.tune_block(buffers.read(job.second), size, edit tunings[tunings_used])
            tunings_used += 1
            :tuned_filter(job, unit, tunings_used - 1)
          }
          :divider(_) | :sequencer(_) | :speaker => :count(job, Watch {})
        }
      }
    }
  }
}

inline fn Looper.write_back(
  self,
  members: [Member],
  edit modules: [Module],
  buffers: Buffers,
  size: Span,
) {
  for operation in @operations[..members.size] {
    match operation {
      :sine(job, unit) | :triangle(job, unit) | :saw(job, unit) | :square(job, unit) =>
        modules[job.module].oscillator() = unit
      :filter(job, unit) | :tuned_filter(job, unit, _) => modules[job.module].filter() = unit
      else => {}
    }
  }

  for member in members {
    if member is :module(job, _) {
      modules[job.module].latest = buffers.samples[job.out + size - 1]
    }
  }
}

fn step_through(
  edit operations: [Operation],
  edit modules: [Module],
  edit samples: [Sample],
  edit sums: [WideBlock],
  heights: [Heights],
  tunings: [Tunings],
  size: Span,
) {
  for at in 0..size {
    // Each buffer's sample for this moment is at the buffer's own position in this slice.
    edit now = samples[at..][..samples.size - (capacity - 1)]
    for edit operation in operations {
      match edit operation {
        :pair(first, second, out) => now[out] = clip_int(Int(now[first]) + now[second])
        :start(first, second, sum) => sums[sum][at] = i32(now[first]) + now[second]
        :extend(sum, second) => sums[sum][at] = add(sums[sum][at], now[second])
        :finish(sum, second, out) => now[out] = clip_int(Int(sums[sum][at]) + now[second])
        :sine(job, unit) => oscillate(:sine, job, edit unit, edit now)
        :triangle(job, unit) => oscillate(:triangle, job, edit unit, edit now)
        :saw(job, unit) => oscillate(:saw, job, edit unit, edit now)
        :square(job, unit) => oscillate(:square, job, edit unit, edit now)
        :amplify(job, knob, wave) =>
          now[job.out] = amplify(heights[wave][at], knob, now[job.second])
        :filter(job, unit) => now[job.out] = unit.step(now[job.first], now[job.second])
        :resting_filter(job, rest) => {
          (signal, cutoff) = (now[job.first], now[job.second])
          if signal == rest.signal and cutoff <= rest.highest_cutoff {
            now[job.out] = rest.output
          } else {
            var unit = modules[job.module].filter()
            now[job.out] = unit.step(signal, cutoff)
            operation = :filter(job, unit)
          }
        }
        :tuned_filter(job, unit, tuned) => {
          now[job.out] = unit.pass(now[job.first], tunings[tuned].get(at))
        }
        :count(job, watch) => {
          (clock, reset) = (now[job.first], now[job.second])
          highs = i32(clock > 0) + 2 * i32(reset > 0)
          if highs != watch.highs {
            watch = Watch { highs, output: modules[job.module].count(clock, reset) }
          }

          now[job.out] = watch.output
        }
      }
    }
  }
}

inline fn oscillate(wave: Wave, job: Job, edit unit: Oscillator, edit now: [Sample]) {
  now[job.out] = unit.step_as(wave, now[job.first], now[job.second])
}
