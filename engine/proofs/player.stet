// Why each stage that a ledger allows plays its part of the score.

part of player

proof fn begins_in_silence(score: Score, buffers: Buffers) {
  require score.is_valid(), score.ledger.layout.fits(buffers.samples, buffers.sums)
  require buffers.block(score.ledger.layout.silent) == [0; capacity]
  claim score.is_at(1, score.modules, buffers)
}

proof fn ends_at_the_speaker(score: Score, modules: [Module], buffers: Buffers, heard: Buffer) {
  spec ledger = score.ledger

  require score.is_at(ledger.homes.size, modules, buffers), speaker < modules.size
  require ledger.homes[speaker].store == :buffer, ledger.homes[speaker].place == heard
  require ledger.ends[speaker] >= ledger.homes.size

  claim modules == score.rack(score.size).modules and buffers.has(heard)
  claim every time in 0..score.size {
    buffers.samples[heard + time] == score.rack(time + 1).latest(speaker)
  } by {
    steps_once(score, speaker, time)
  }
}

// Whether nothing has changed but the homes of the nodes that have these turns.
spec fn changes_only(score: Score, start: Int, end: Int, before: Buffers, after: Buffers) -> Bool {
  ledger = score.ledger
  after.samples.size == before.samples.size
    and after.sums.size == before.sums.size
    and (every at in 0..after.samples.size {
      after.samples[at] == before.samples[at] or any node, home in ledger.homes {
        start <= ledger.order.turns[node] < end
          and home.store == :buffer
          and home.place <= at < home.place + capacity
      }
    })
    and every sum in 0..after.sums.size {
      after.sums[sum] == before.sums[sum] or any node, home in ledger.homes {
        start <= ledger.order.turns[node] < end and home.store == :sum and home.place == sum
      }
    }
}

// A stage that only writes its own nodes' homes can't spoil a signal that's still needed.
proof fn spoils_nothing(score: Score, start: Int, end: Int, before: Buffers, after: Buffers) {
  spec ledger = score.ledger

  require score.has_buffers(before, start),
    start <= end,
    changes_only(score, start, end, before, after)
  require every node in 0..ledger.homes.size {
    every time in 0..score.size {
      if start <= ledger.order.turns[node] < end {
        score.is_stored(after.samples, after.sums, node, time)
      }
    }
  }

  claim score.has_buffers(after, end)

  prove every node, home in ledger.homes {
    every time in 0..score.size {
      if ledger.order.turns[node] < start and end <= ledger.ends[node] {
        score.is_stored(after.samples, after.sums, node, time)
      }
    }
  } by {
    prove ledger.layout.has(home)
  }
}

// Whether a job has its inputs in the buffers, and a buffer to write.
spec fn is_fed(score: Score, job: Job, buffers: Buffers) -> Bool {
  buffers.has(job.first)
    and buffers.has(job.second)
    and buffers.has(job.out)
    and score.feeds(job.module, 0, buffers.block(job.first))
    and score.feeds(job.module, 1, buffers.block(job.second))
}

proof fn has_its_inputs(score: Score, turns: Turns, buffers: Buffers, job: Job, turn: Size) {
  require score.has_buffers(buffers, turns.start),
    turns.start <= turn,
    score.ledger.allows_job(job, turn, turns)
  claim is_fed(score, job, buffers)
}

proof fn plays_its_part(score: Score, job: Job, before: Buffers, end: Module, after: Buffers) {
  require score.is_valid(),
    job.module < score.modules.size,
    is_fed(score, job, before),
    after.has(job.out)
  require score.ledger.homes[job.module].store == :buffer,
    score.ledger.homes[job.module].place == job.out

  spec (first, second) = (before.block(job.first), before.block(job.second))

  require score.modules[job.module].steps_to(end, first, second, after.block(job.out), score.size)

  claim end == score.state(job.module, score.size)
  claim every time in 0..score.size {
    score.is_stored(after.samples, after.sums, job.module, time)
  } by {
    steps_through_a_block(score, job.module, first, second, time + 1)
  }

  steps_through_a_block(score, job.module, first, second, score.size)
}

proof fn can_run(score: Score, start: Size, modules: [Module], buffers: Buffers, job: Job) {
  require score.is_at(start, modules, buffers), score.ledger.allows_stage(:block(job), start)
  claim is_fed(score, job, buffers) and job.module < modules.size
  claim modules[job.module] == score.modules[job.module]

  has_its_inputs(score, Turns { start, end: start + 1 }, buffers, job, start)
}

proof fn has_run(
  score: Score,
  start: Size,
  modules: [Module],
  buffers: Buffers,
  job: Job,
  new_modules: [Module],
  new_buffers: Buffers,
) {
  require score.is_at(start, modules, buffers), score.ledger.allows_stage(:block(job), start)
  require is_fed(score, job, buffers), buffers.differs_only_in(new_buffers, job.out)
  require new_modules.size == modules.size
  require every other in 0..modules.size {
    other == job.module or new_modules[other] == modules[other]
  }

  require score.modules[job.module].steps_to(
    new_modules[job.module],
    buffers.block(job.first),
    buffers.block(job.second),
    new_buffers.block(job.out),
    score.size,
  )
  claim score.is_at(start + 1, new_modules, new_buffers)

  plays_its_part(score, job, buffers, new_modules[job.module], new_buffers)
}

proof fn can_add(score: Score, start: Size, buffers: Buffers, adder: Adder) {
  require score.is_valid(),
    score.has_buffers(buffers, start),
    score.ledger.allows_stage(:add(adder), start)

  spec node = score.ledger.order.nodes[start]

  claim buffers.has_all_of(adder)
  claim every time in 0..score.size { buffers.total(adder, time) == score.signal(node, time) } by {
    steps_once(score, node, time)
    is_a_sample(score, node, 1, time)
    if adder is :pair(_, _, _) | :start(_, _, _) {
      is_a_sample(score, node, 0, time)
    } else {
      prove score.is_stored(buffers.samples, buffers.sums, score.ledger.source(node, 0).node, time)
    }
  }

  spec turns = Turns { start, end: start + 1 }
  prove score.ledger.order.turns[node] == start
    and score.ledger.layout.has(score.ledger.homes[node])
  match adder {
    :pair(first, second, _) | :start(first, second, _) => {
      reads_a_block(score, buffers, turns, node, 0, first)
      reads_a_block(score, buffers, turns, node, 1, second)
    }
    :extend(_, second) | :finish(_, second, _) => {
      prove score.ledger.layout.has(score.ledger.homes[score.ledger.source(node, 0).node])
      reads_a_block(score, buffers, turns, node, 1, second)
    }
  }
}

spec fn allows_filters(score: Score, start: Size, jobs: [Job]) -> Bool {
  start + jobs.size <= score.ledger.homes.size and every at, job in jobs {
    score.ledger.allows_job(job, start + at, Turns { start, end: start + jobs.size })
      and score.ledger.kinds[job.module] == :filter
  }
}

proof fn can_filter(score: Score, start: Size, modules: [Module], buffers: Buffers, jobs: [Job]) {
  require score.is_at(start, modules, buffers), allows_filters(score, start, jobs)
  claim can_batch(jobs, modules, buffers)
  claim every job in jobs {
    is_fed(score, job, buffers) and modules[job.module] == score.modules[job.module]
  }

  spec turns = Turns { start, end: start + jobs.size }
  prove every at, job in jobs {
    is_fed(score, job, buffers) and score.ledger.order.turns[job.module] == start + at
  } by {
    has_its_inputs(score, turns, buffers, job, start + at)
  }
}

proof fn has_filtered(
  score: Score,
  start: Size,
  modules: [Module],
  buffers: Buffers,
  jobs: [Job],
  new_modules: [Module],
  new_buffers: Buffers,
) {
  require score.is_at(start, modules, buffers), allows_filters(score, start, jobs)
  require (FilterJobs { jobs, modules, buffers, size: score.size }).has_played(
    jobs.map(_ => true),
    new_modules,
    new_buffers,
  )
  claim score.is_at(start + jobs.size, new_modules, new_buffers)

  spec turns = score.ledger.order.turns
  can_filter(score, start, modules, buffers, jobs)
  prove every node in 0..turns.size {
    if start <= turns[node] < start + jobs.size {
      node < modules.size
        and new_modules[node] == score.state(node, score.size)
        and every time in 0..score.size {
          score.is_stored(new_buffers.samples, new_buffers.sums, node, time)
        }
    }
  } by {
    plays_its_part(score, jobs[turns[node] - start], buffers, new_modules[node], new_buffers)
  }

  spoils_nothing(score, start, start + jobs.size, buffers, new_buffers)
}
