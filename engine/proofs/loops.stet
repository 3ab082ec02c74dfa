// Why stepping a stage's operations plays its members' part of the score.

part of loops

spec fn Lap.node(self, member: Int) -> Size {
  @score.ledger.order.nodes.get(@start + member) else 0
}

// Whether a node is one of the first `count` members.
spec fn Lap.has_member(self, node: Int, count: Int) -> Bool {
  @score.ledger.order.turns.get(node) is some(turn) and @start <= turn < @start + count
}

spec fn Lap.input(self, member: Int, side: Int, time: Int) -> Sample {
  clip(@score.input(@node(member), side, time))
}

// Whether the modules that aren't members are as the stage found them.
spec fn Lap.has_others(self, modules: [Module]) -> Bool {
  modules.size == @score.ledger.kinds.size and every node, module in modules {
    @has_member(node, @members.size)
      or module == @score.state(
        node,
        if @score.ledger.order.turns[node] < @start { @score.size } else { 0 },
      )
  }
}

// Whether the first `done` operations have played the sample at this time, and the rest are about
// to.
spec fn Lap.has_operations(
  self,
  operations: [Operation],
  modules: [Module],
  heights: [Heights],
  tunings: [Tunings],
  time: Int,
  done: Int,
) -> Bool {
  operations.size == @members.size
    and @has_others(modules)
    and every member, operation in operations {
      operation.plays(
        self,
        member,
        if member < done { time + 1 } else { time },
        modules.get(@node(member)),
      ) and operation.is_prepared(self, member, heights, tunings)
    }
}

// Whether an operation is a member's, and between it and the module, has the state for this time.
spec fn Operation.plays(self, lap: Lap, member: Int, time: Int, module: Module?) -> Bool {
  opaque

  planned = lap.members.get(member) else return false
  state = lap.score.state(lap.node(member), time)
  match self {
    :pair(first, second, out) => planned == :add(:pair(first, second, out))
    :start(first, second, sum) => planned == :add(:start(first, second, sum))
    :extend(sum, second) => planned == :add(:extend(sum, second))
    :finish(sum, second, out) => planned == :add(:finish(sum, second, out))
    :sine(job, unit) => planned.has_job(job) and oscillates(:sine, unit, state, module)
    :triangle(job, unit) => planned.has_job(job) and oscillates(:triangle, unit, state, module)
    :saw(job, unit) => planned.has_job(job) and oscillates(:saw, unit, state, module)
    :square(job, unit) => planned.has_job(job) and oscillates(:square, unit, state, module)
    :amplify(job, _, _) => planned.has_job(job)
      and module?.circuit == lap.score.state(lap.node(member), lap.score.size).circuit
    :filter(job, unit) | :tuned_filter(job, unit, _) => planned.has_job(job)
      and state.circuit == :filter(unit)
      and module?.circuit is some(:filter(_))
    :resting_filter(job, rest) => planned.has_job(job)
      and module?.circuit == state.circuit
      and state.circuit is :filter(unit)
      and unit.is_resting(rest)
    :count(job, watch) => planned.has_job(job)
      and module?.circuit == state.circuit
      and state.kind() == :counter
      and (watch.highs == -1
        or (time > 0
          and not state.is_skipping_reset()
          and watch.highs
            == highs_of(lap.input(member, 0, time - 1), lap.input(member, 1, time - 1))
          and watch.output == state.latest))
  }
}

spec fn Member.has_job(self, job: Job) -> Bool { self is :module(own, _) and own == job }

spec fn oscillates(wave: Wave, unit: Oscillator, state: Module, module: Module?) -> Bool {
  unit.wave == wave
    and state.circuit == :oscillator(unit)
    and module?.circuit is some(:oscillator(_))
}

// Whether what was worked out ahead for an operation is right.
spec fn Operation.is_prepared(
  self,
  lap: Lap,
  member: Int,
  heights: [Heights],
  tunings: [Tunings],
) -> Bool {
  match self {
    :amplify(_, knob, wave) => wave < heights.size and lap.has_heights(member, knob, heights[wave])
    :tuned_filter(_, unit, tuned) =>
      tuned < tunings.size and lap.has_tunings(member, unit, tunings[tuned])
    else => true
  }
}

spec fn Lap.has_heights(self, member: Int, knob: Level, heights: Heights) -> Bool {
  every time in 0..@score.size {
    @score.signal(@node(member), time) == amplify(heights[time], knob, @input(member, 1, time))
  }
}

spec fn Lap.has_tunings(self, member: Int, unit: Filter, tunings: Tunings) -> Bool {
  every time in 0..@score.size {
    tunings.get(time) == unit.tuning_for(@input(member, 1, time))
  }
}

spec fn Operation.uses_only(self, heights: Int, tunings: Int) -> Bool {
  match self {
    :amplify(_, _, wave) => wave < heights
    :tuned_filter(_, _, tuned) => tuned < tunings
    else => true
  }
}

// Whether the buffers, sums and cells are right when `done` members have played the sample at this
// time. Earlier samples have been through the whole stage, and later ones through none of it.
spec fn Lap.has_signals(self, samples: [Sample], sums: [WideBlock], time: Int, done: Int) -> Bool {
  @score.ledger.layout.fits(samples, sums)
    and (every at in 0..@score.size {
      @score.has_column(
        samples,
        sums,
        at,
        @start + if at < time { @members.size } else if at == time { done } else { 0 },
      )
    })
    and @remembers(samples, time, @members.size)
    and every node, home in @score.ledger.homes {
      if @has_member(node, done) and home.store != :sum {
        samples.get(home.place + time) == clip(@score.signal(node, time))
      }
    }
}

// Whether the first `count` members have their sample before where a delayed cord reads it.
spec fn Lap.remembers(self, samples: [Sample], time: Int, count: Int) -> Bool {
  every node in 0..@score.ledger.kinds.size {
    if @has_member(node, count) {
      samples.get(@score.ledger.homes[node].place + time - 1) == @score.state(node, time).latest
    }
  }
}

// Whether a member finds its inputs where it looks, and has somewhere to write.
spec fn Lap.is_fed(self, member: Int, time: Int, now: [Sample], sums: [WideBlock]) -> Bool {
  planned = @members.get(member) else return false
  (one, other) = (@score.input(@node(member), 0, time), @score.input(@node(member), 1, time))
  match planned {
    :module(job, _) =>
      now.get(job.first) == clip(one) and now.get(job.second) == clip(other) and job.out < now.size
    :add(:pair(first, second, out)) =>
      has_sample(now, first, one) and has_sample(now, second, other) and out < now.size
    :add(:start(first, second, sum)) =>
      has_sample(now, first, one) and has_sample(now, second, other) and sum < sums.size
    :add(:extend(sum, second)) => sums.get(sum)?.get(time) == one and has_sample(now, second, other)
    :add(:finish(sum, second, out)) =>
      sums.get(sum)?.get(time) == one and has_sample(now, second, other) and out < now.size
  }
}

spec fn has_sample(now: [Sample], place: Buffer, signal: Int) -> Bool {
  place < now.size and now[place] == signal
}

// Whether a member has written its signal, and nothing else.
spec fn Lap.has_written(
  self,
  member: Int,
  time: Int,
  before: [Sample],
  now: [Sample],
  old_sums: [WideBlock],
  sums: [WideBlock],
) -> Bool {
  home = @score.ledger.homes.get(@node(member)) else return false
  signal = @score.signal(@node(member), time)
  now.size == before.size
    and (every at in 0..now.size {
      now[at] == if home.store != :sum and at == home.place { clip(signal) } else { before[at] }
    })
    and @has_summed(member, time, old_sums, sums)
}

spec fn Lap.has_summed(
  self,
  member: Int,
  time: Int,
  before: [WideBlock],
  sums: [WideBlock],
) -> Bool {
  home = @score.ledger.homes.get(@node(member)) else return false
  sums.size == before.size and every sum in 0..sums.size {
    every at in 0..capacity {
      sums[sum][at]
        == if home.store == :sum and sum == home.place and at == time {
          @score.signal(@node(member), time)
        } else {
          before[sum][at]
        }
    }
  }
}

// A member that isn't a sum has a cell or a buffer of its own.
proof fn has_its_own_place(lap: Lap, member: Int) {
  require lap.is_allowed(), 0 <= member < lap.members.size

  spec ledger = lap.score.ledger
  spec node = lap.node(member)

  claim ledger.homes[node].store == :sum
    or ledger.can_write(node, ledger.homes[node].place, lap.turns(), true)
  claim node != ledger.kinds.size and ledger.order.turns[node] == lap.start + member
  claim node > ledger.kinds.size or ledger.homes[node].store != :sum
}

proof fn members_are_apart(lap: Lap, node: Int, other: Int) {
  require lap.is_allowed(),
    lap.has_member(node, lap.members.size),
    lap.has_member(other, lap.members.size),
    node != other

  spec ledger = lap.score.ledger
  spec (home, neighbor) = (ledger.homes[node], ledger.homes[other])

  claim other > ledger.kinds.size or neighbor.store != :sum
  claim home.store == :sum
    or neighbor.store == :sum
    or (Int(home.place) - neighbor.place).abs() >= 2
}

proof fn remembers_one_more(lap: Lap, before: Buffers, after: Buffers, member: Int) {
  require lap.is_allowed(), 0 <= member < lap.members.size, lap.members[member] is :module(_, _)
  require lap.score.has_buffers(before, lap.start), lap.remembers(before.samples, 0, member)

  spec ledger = lap.score.ledger
  spec node = lap.node(member)

  require after.sums == before.sums
  require after.samples == before.samples.with_item_at(
    Int(ledger.homes[node].place) - 1,
    lap.score.state(node, 0).latest,
  )

  claim lap.score.has_buffers(after, lap.start) and lap.remembers(after.samples, 0, member + 1)
}

// An oscillator's heights don't depend on its level input.
proof fn runs_ahead(score: Score, node: Size, unit: Oscillator, pitches: Block) {
  require score.is_valid(),
    node < score.modules.size,
    score.modules[node].circuit == :oscillator(unit)
  require score.feeds(node, 0, pitches)
  claim score.state(node, score.size).circuit == :oscillator(unit.after(pitches, score.size))
  claim every time in 0..score.size {
    score.signal(node, time)
      == amplify(unit.after(pitches, time).height(), unit.level, clip(score.input(node, 1, time)))
  } by {
    keeps_time(score, node, unit, pitches, time)
    steps_once(score, node, time)
  }

  keeps_time(score, node, unit, pitches, score.size)
}

proof fn keeps_time(score: Score, node: Size, unit: Oscillator, pitches: Block, time: Int) {
  require score.is_valid(),
    node < score.modules.size,
    score.modules[node].circuit == :oscillator(unit)
  require score.feeds(node, 0, pitches), 0 <= time <= score.size
  claim score.state(node, time).circuit == :oscillator(unit.after(pitches, time))
  decreases time

  if time > 0 {
    keeps_time(score, node, unit, pitches, time - 1)
    steps_once(score, node, time - 1)
  }
}

proof fn counts_again(score: Score, node: Size, time: Int) {
  require score.is_valid(),
    node < score.modules.size,
    time > 0,
    score.ledger.kinds[node] == :counter

  spec before = (clip(score.input(node, 0, time - 1)), clip(score.input(node, 1, time - 1)))
  spec now = (clip(score.input(node, 0, time)), clip(score.input(node, 1, time)))

  claim if highs_of(before.0, before.1) == highs_of(now.0, now.1)
      and not score.state(node, time).is_skipping_reset() {
    score.state(node, time + 1) == score.state(node, time)
  } by {
    steps_once(score, node, time - 1)
    steps_once(score, node, time)
    keeps_its_kind(score, node, time - 1)
  }
}

proof fn reads_a_sample(
  lap: Lap,
  samples: [Sample],
  sums: [WideBlock],
  time: Int,
  member: Int,
  side: Size,
  place: Buffer,
) {
  require lap.is_allowed(), 0 <= member < lap.members.size, 0 <= time < lap.score.size, side < 2
  require lap.has_signals(samples, sums, time, member),
    lap.node(member) != lap.score.ledger.kinds.size
  require lap.score.ledger.can_read(lap.node(member), side, place, lap.turns(), true)
  claim place + capacity <= samples.size and samples[place + time] == lap.input(member, side, time)
}

proof fn has_its_inputs(lap: Lap, samples: [Sample], sums: [WideBlock], time: Int, member: Int) {
  require lap.is_allowed(), 0 <= member < lap.members.size, 0 <= time < lap.score.size
  require lap.has_signals(samples, sums, time, member)
  claim lap.is_fed(member, time, samples[time..][..samples.size - (capacity - 1)], sums)

  spec node = lap.node(member)
  has_its_own_place(lap, member)
  prove lap.score.ledger.layout.has(lap.score.ledger.homes[node])
  match lap.members[member] {
    :module(job, _) => {
      reads_a_sample(lap, samples, sums, time, member, 0, job.first)
      reads_a_sample(lap, samples, sums, time, member, 1, job.second)
    }
    :add(:pair(first, second, _) | :start(first, second, _)) => {
      reads_a_sample(lap, samples, sums, time, member, 0, first)
      reads_a_sample(lap, samples, sums, time, member, 1, second)
      is_a_sample(lap.score, node, 0, time)
      is_a_sample(lap.score, node, 1, time)
    }
    :add(:extend(_, second) | :finish(_, second, _)) => {
      prove lap.score.has_column(samples, sums, time, lap.start + member)
      prove lap.score.is_stored(samples, sums, lap.score.ledger.source(node, 0).node, time)
      reads_a_sample(lap, samples, sums, time, member, 1, second)
      is_a_sample(lap.score, node, 1, time)
    }
  }
}

proof fn takes_a_turn(
  lap: Lap,
  before: [Sample],
  old_sums: [WideBlock],
  samples: [Sample],
  sums: [WideBlock],
  time: Int,
  member: Int,
) {
  require lap.is_allowed(), 0 <= member < lap.members.size, 0 <= time < lap.score.size
  require lap.has_signals(before, old_sums, time, member),
    lap.has_summed(member, time, old_sums, sums)

  spec ledger = lap.score.ledger
  spec node = lap.node(member)
  spec home = ledger.homes[node]

  require samples.size == before.size
  require every at in 0..samples.size {
    samples[at]
      == if home.store != :sum and at == home.place + time {
        clip(lap.score.signal(node, time))
      } else {
        before[at]
      }
  }

  claim lap.has_signals(samples, sums, time, member + 1)

  prove ledger.layout.has(home)
  prove every other, neighbor in ledger.homes {
    if lap.has_member(other, lap.members.size) and other != node {
      (other > ledger.kinds.size or neighbor.store != :sum)
        and (home.store == :sum
          or neighbor.store == :sum
          or (Int(home.place) - neighbor.place).abs() >= 2)
    }
  } by {
    members_are_apart(lap, node, other)
  }

  prove every other, neighbor in ledger.homes {
    every at in 0..lap.score.size {
      if (neighbor != home or at != time) and lap.score.is_stored(before, old_sums, other, at) {
        lap.score.is_stored(samples, sums, other, at)
      }
    }
  }
}

proof fn ends_a_sample(lap: Lap, samples: [Sample], sums: [WideBlock], time: Int) {
  require lap.is_allowed(),
    0 <= time < lap.score.size,
    lap.has_signals(samples, sums, time, lap.members.size)
  claim lap.has_signals(samples, sums, time + 1, 0)

  prove every node in 0..lap.score.ledger.kinds.size {
    if lap.has_member(node, lap.members.size) {
      samples.get(lap.score.ledger.homes[node].place + time)
        == lap.score.state(node, time + 1).latest
    }
  } by {
    steps_once(lap.score, node, time)
  }
}
