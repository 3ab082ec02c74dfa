// Steps feedback loops one sample at a time. Whatever a module does with an input from outside its
// loop is worked out beforehand for the whole block, which leaves a short operation for each
// sample.

part proofs/loops

import cpu/simd512
import ../modules/block { Block, Span, WideBlock, capacity }
import ../modules/filter { Filter, Rest }
import ../modules/module { Kind, Module }
import ../modules/oscillator { Heights, Oscillator, Wave, amplify }
import ../modules/signal { Level, Sample, add, clip, clip_int }
import ../modules/tuning { Tunings }
import ./buffers { Adder, Buffer, Buffers, Job, Sum }
import ./ledger { Turns }
import ./score { Score, is_a_sample, keeps_its_kind, reads_a_block, steps_once }

// Which of a module's inputs are fed from within its loop.
pub data Looped { first: Bool, second: Bool }

// Each member comes after its instant sources. A delayed cord's buffer starts one sample before its
// source's, so it needs no code of its own.
pub type Member = module(Job, Looped) | add(Adder)

// These cases are all on one level, so that choosing among them takes one jump. A u32 says which
// of the heights or tunings were worked out for the operation.
type Operation =
  | pair(Buffer, Buffer, Buffer)
  | start(Buffer, Buffer, Sum)
  | extend(Sum, Buffer)
  | finish(Sum, Buffer, Buffer)
  | sine(Job, Oscillator)
  | triangle(Job, Oscillator)
  | saw(Job, Oscillator)
  | square(Job, Oscillator)
  | amplify(Job, Level, u32)
  | filter(Job, Filter)
  | resting_filter(Job, Rest)
  | tuned_filter(Job, Filter, u32)
  | count(Job, Watch)

// A divider or a sequencer repeats its output until an input crosses zero. `highs` has a bit for
// each input that's above zero. It's -1 while the next step can't be left out: before the first,
// and while the reset is being skipped, since each step uses up some of that time.
data Watch { highs: i32 = -1, output: Sample = 0 }

// Working ahead takes a block of scratch space for each module. So it's only done for this many of
// a stage's oscillators, and as many filters. Any others do all their work sample by sample.
pub const most_ahead = 24

// How much scratch space a stage takes.
pub data Needs { operations: Size = 0, heights: Size = 0, tunings: Size = 0 }

pub fn Needs.of(members: [Member], kinds: [Kind]) -> Needs {
  Needs {
    operations: members.size,
    heights: min(members.count(member => member.takes_heights(kinds)), most_ahead),
    tunings: min(members.count(member => member.takes_tunings(kinds)), most_ahead),
  }
}

fn Member.takes_heights(self, kinds: [Kind]) -> Bool {
  self is :module(job, looped) and kinds.get(job.module) == :oscillator and not looped.first
}

fn Member.takes_tunings(self, kinds: [Kind]) -> Bool {
  self is :module(job, looped) and kinds.get(job.module) == :filter and not looped.second
}

pub fn Needs.include(edit self, other: Needs) {
  @operations = max(@operations, other.operations)
  @heights = max(@heights, other.heights)
  @tunings = max(@tunings, other.tunings)
}

pub spec fn Needs.covers(self, other: Needs) -> Bool {
  @operations >= other.operations and @heights >= other.heights and @tunings >= other.tunings
}

pub type Looper { operations: List<Operation>, pub readonly heights: List<Heights> }

pub spec fn Looper.has_room(self, needs: Needs) -> Bool {
  needs.operations <= @operations.size and needs.heights <= @heights.size
}

// One block of one stage, whose first member has the turn `start`.
pub spec data Lap { score: Score, members: List<Member>, start: Size }

pub spec fn Lap.is_allowed(self) -> Bool {
  @score.is_valid()
    and 1 <= @start
    and @start + @members.size <= @score.ledger.homes.size
    and every at, member in @members { @score.ledger.allows_member(member, @start + at, @turns()) }
}

spec fn Lap.turns(self) -> Turns {
  require @start + @members.size <= @score.ledger.homes.size

  Turns { start: @start, end: @start + @members.size }
}

pub fn Looper.new(needs: Needs) -> Looper {
  claim result.has_room(needs) and result.heights.size == needs.heights

  Looper {
    operations: List.filled(needs.operations, :extend(0, 0)),
    heights: List.filled(needs.heights, [0; capacity]),
  }
}

pub fn Looper.play(
  edit self,
  members: [Member],
  edit modules: [Module],
  edit buffers: Buffers,
  edit tunings: [Tunings],
  size: Span,
  lap: ProofOnly<Lap>,
) {
  proved require lap.is_allowed() and lap.members == members and lap.score.size == size
  proved require lap.score.is_at(lap.start, modules, buffers)
  proved require @has_room(Needs.of(members, lap.score.ledger.kinds))
  proved require Needs.of(members, lap.score.ledger.kinds).tunings <= tunings.size
  claim lap.score.is_at(lap.start + members.size, modules, buffers)
  claim @operations.size == old @operations.size and @heights.size == old @heights.size
  claim never panics

  @prepare(members, edit modules, edit buffers, edit tunings, size, lap)
  step_through(
    edit @operations[..members.size],
    edit modules,
    edit buffers.samples,
    edit buffers.sums,
    @heights,
    tunings,
    size,
    lap,
  )
  @write_back(members, edit modules, buffers, size, lap)
}

// Chooses each member's operation for this block, and gives it a copy of the state that it changes.
simd fn Looper.prepare(
  edit self,
  members: [Member],
  edit modules: [Module],
  edit buffers: Buffers,
  edit tunings: [Tunings],
  size: Span,
  lap: ProofOnly<Lap>,
) {
  spec kinds = lap.score.ledger.kinds

  proved require lap.is_allowed() and lap.members == members and lap.score.size == size
  proved require lap.score.is_at(lap.start, modules, buffers)
  proved require @has_room(Needs.of(members, kinds))
    and Needs.of(members, kinds).tunings <= tunings.size
  claim @operations.size == old @operations.size and @heights.size == old @heights.size
  claim lap.has_operations(@operations[..members.size], modules, @heights, tunings, 0, 0)
  claim lap.has_signals(buffers.samples, buffers.sums, 0, 0)
  claim never panics

  simd512.enable()
  var heights_used: u32 = 0, tunings_used: u32 = 0
  for at, member in members {
    invariant @operations.size == old @operations.size and @heights.size == old @heights.size
    invariant heights_used
      <= min(members[..at].count(done => done.takes_heights(kinds)), most_ahead)
    invariant tunings_used
      <= min(members[..at].count(done => done.takes_tunings(kinds)), most_ahead)
    invariant lap.score.has_buffers(buffers, lap.start) and lap.remembers(buffers.samples, 0, at)
    invariant modules.size == old modules.size
    invariant every node in 0..modules.size {
      lap.has_member(node, at) or modules[node] == (old modules)[node]
    }

    invariant every done in 0..at {
      @operations[done].plays(lap, done, 0, modules.get(lap.node(done)))
        and @operations[done].is_prepared(lap, done, @heights, tunings)
        and @operations[done].uses_only(heights_used, tunings_used)
    }

    spec node = lap.node(at)
    prove min(members[..at + 1].count(done => done.takes_heights(kinds)), most_ahead)
      <= @heights.size
    prove min(members[..at + 1].count(done => done.takes_tunings(kinds)), most_ahead)
      <= tunings.size
    @operations[at] = match member {
      :add(:pair(first, second, out)) => :pair(first, second, out)
      :add(:start(first, second, sum)) => :start(first, second, sum)
      :add(:extend(sum, second)) => :extend(sum, second)
      :add(:finish(sum, second, out)) => :finish(sum, second, out)
      :module(job, looped) => {
        prove job.module == node and modules[node] == lap.score.state(node, 0)
        spec before = buffers
        buffers.samples[job.out - 1] = modules[job.module].latest
        proof remembers_one_more(lap, before, buffers, at)
        proof if not looped.first {
          reads_a_block(lap.score, buffers, lap.turns(), node, 0, job.first)
        }

        proof if not looped.second {
          reads_a_block(lap.score, buffers, lap.turns(), node, 1, job.second)
        }

        match edit modules[job.module].circuit {
          :oscillator(unit) if looped.first or heights_used == most_ahead => match unit.wave {
            :sine => :sine(job, unit)
            :triangle => :triangle(job, unit)
            :saw => :saw(job, unit)
            :square => :square(job, unit)
          }
          :oscillator(unit) => {
            proof runs_ahead(lap.score, node, unit, buffers.block(job.first))
            unit.run_heights(buffers.read(job.first), size, edit @heights[heights_used])
            heights_used += 1
            :amplify(job, unit.level, heights_used - 1)
          }
          :filter(unit) if unit.rest() is some(rest) => :resting_filter(job, rest)
          :filter(unit) if looped.second or tunings_used == most_ahead => :filter(job, unit)
          :filter(unit) => {
            unit.tune_block(buffers.read(job.second), size, edit tunings[tunings_used])
            tunings_used += 1
            :tuned_filter(job, unit, tunings_used - 1)
          }
          :divider(_) | :sequencer(_) | :speaker => :count(job, Watch {})
        }
      }
    }
  }
}

inline fn Looper.write_back(
  self,
  members: [Member],
  edit modules: [Module],
  buffers: Buffers,
  size: Span,
  lap: ProofOnly<Lap>,
) {
  proved require lap.is_allowed() and lap.members == members and lap.score.size == size
  proved require members.size <= @operations.size and lap.has_others(modules)
  proved require every at in 0..members.size {
    @operations[at].plays(lap, at, size, modules.get(lap.node(at)))
  }

  proved require lap.has_signals(buffers.samples, buffers.sums, size, 0)
  claim lap.score.is_at(lap.start + members.size, modules, buffers)
  claim never panics

  for at, operation in @operations[..members.size] {
    invariant lap.has_others(modules)
    invariant every node in 0..modules.size {
      if lap.has_member(node, at) {
        modules[node].circuit == lap.score.state(node, size).circuit
      } else {
        modules[node] == (old modules)[node]
      }
    }

    prove operation.plays(lap, at, size, modules.get(lap.node(at)))
    match operation {
      :sine(job, unit) | :triangle(job, unit) | :saw(job, unit) | :square(job, unit) =>
        modules[job.module].oscillator() = unit
      :filter(job, unit) | :tuned_filter(job, unit, _) => modules[job.module].filter() = unit
      else => {}
    }
  }

  for at, member in members {
    invariant lap.has_others(modules)
    invariant every node in 0..modules.size {
      if lap.has_member(node, members.size) {
        modules[node].circuit == lap.score.state(node, size).circuit
      }
    }

    invariant every node in 0..modules.size {
      if lap.has_member(node, at) { modules[node].latest == lap.score.state(node, size).latest }
    }

    if member is :module(job, _) {
      modules[job.module].latest = buffers.samples[job.out + size - 1]
    }
  }
}

fn step_through(
  edit operations: [Operation],
  edit modules: [Module],
  edit samples: [Sample],
  edit sums: [WideBlock],
  heights: [Heights],
  tunings: [Tunings],
  size: Span,
  lap: ProofOnly<Lap>,
) {
  proved require lap.is_allowed() and lap.score.size == size
  proved require lap.has_operations(operations, modules, heights, tunings, 0, 0)
  proved require lap.has_signals(samples, sums, 0, 0)
  claim lap.has_operations(operations, modules, heights, tunings, size, 0)
  claim lap.has_signals(samples, sums, size, 0)
  claim never panics

  for at in 0..size {
    invariant lap.has_operations(operations, modules, heights, tunings, at, 0)
    invariant lap.has_signals(samples, sums, at, 0)

    // Each buffer's sample for this moment is at the buffer's own position in this slice.
    edit now = samples[at..][..samples.size - (capacity - 1)]
    for member, edit operation in operations {
      invariant lap.has_operations(operations, modules, heights, tunings, at, member)
      invariant lap.has_signals(samples, sums, at, member)

      spec (samples_before, sums_before) = (samples, sums)
      proof has_its_inputs(lap, samples, sums, at, member)
      operation.perform(
        edit modules,
        edit now,
        edit sums,
        heights,
        tunings,
        at,
        lap,
        proof_only(member),
      )
      proof takes_a_turn(lap, samples_before, sums_before, samples, sums, at, member)
    }

    proof ends_a_sample(lap, samples, sums, at)
  }
}

inline fn Operation.perform(
  edit self,
  edit modules: [Module],
  edit now: [Sample],
  edit sums: [WideBlock],
  heights: [Heights],
  tunings: [Tunings],
  at: Size,
  lap: ProofOnly<Lap>,
  member: ProofOnly<Size>,
) {
  spec node = lap.node(member)

  proved require lap.is_allowed() and member < lap.members.size and at < lap.score.size
  proved require modules.size == lap.score.modules.size and lap.is_fed(member, at, now, sums)
  proved require @plays(lap, member, at, modules.get(node))
    and @is_prepared(lap, member, heights, tunings)
  claim @plays(lap, member, at + 1, modules.get(node))
    and @is_prepared(lap, member, heights, tunings)
  claim every other in 0..modules.size { other == node or modules[other] == (old modules)[other] }
  claim lap.has_written(member, at, old now, now, old sums, sums)
  claim never panics

  proof steps_once(lap.score, node, at)
  proof if node < modules.size { keeps_its_kind(lap.score, node, at) }
  proof if self is :count(_, watch) and watch.highs != -1 { counts_again(lap.score, node, at) }
  match edit self {
    :pair(first, second, out) => now[out] = clip_int(Int(now[first]) + now[second])
    :start(first, second, sum) => sums[sum][at] = i32(now[first]) + now[second]
    :extend(sum, second) => sums[sum][at] = add(sums[sum][at], now[second])
    :finish(sum, second, out) => now[out] = clip_int(Int(sums[sum][at]) + now[second])
    :sine(job, unit) => oscillate(:sine, job, edit unit, edit now)
    :triangle(job, unit) => oscillate(:triangle, job, edit unit, edit now)
    :saw(job, unit) => oscillate(:saw, job, edit unit, edit now)
    :square(job, unit) => oscillate(:square, job, edit unit, edit now)
    :amplify(job, knob, wave) => now[job.out] = amplify(heights[wave][at], knob, now[job.second])
    :filter(job, unit) => now[job.out] = unit.step(now[job.first], now[job.second])
    :resting_filter(job, rest) => {
      (signal, bend) = (now[job.first], now[job.second])
      if signal == rest.signal and bend <= rest.highest_bend {
        prove modules[node].circuit is :filter(unit)
          and unit.stepped(signal, bend) == (unit, rest.output)
        now[job.out] = rest.output
      } else {
        var unit = modules[job.module].filter()
        now[job.out] = unit.step(signal, bend)
        self = :filter(job, unit)
      }
    }
    :tuned_filter(job, unit, tuned) => {
      now[job.out] = unit.pass(now[job.first], tunings[tuned].get(at))
    }
    :count(job, watch) => {
      (clock, reset) = (now[job.first], now[job.second])
      highs = highs_of(clock, reset)
      if highs != watch.highs {
        watch.output = modules[job.module].count(clock, reset)
        watch.highs = if modules[job.module].is_skipping_reset() { -1 } else { highs }
      }

      now[job.out] = watch.output
    }
  }
}

inline fn highs_of(clock: Sample, reset: Sample) -> i32 { i32(clock > 0) + 2 * i32(reset > 0) }

inline fn oscillate(wave: Wave, job: Job, edit unit: Oscillator, edit now: [Sample]) {
  now[job.out] = unit.step_as(wave, now[job.first], now[job.second])
}
