// Why a batch's jobs can finish in any order.

part of filters

spec fn FilterJobs.filter(self, at: Int) -> Filter {
  require 0 <= at < @jobs.size,
    @jobs[at].module < @modules.size,
    @modules[@jobs[at].module].circuit is :filter(_)

  @modules[@jobs[at].module].filter()
}

spec fn FilterJobs.is_loaded(
  self,
  at: Int,
  bank: Bank,
  lane: Size,
  signal: Block,
  tunings: Tunings,
) -> Bool {
  job = @jobs.get(at) else return false
  :filter(unit) = @modules.get(job.module)?.circuit else return false
  lane < lane_count
    and bank.holds(lane, unit)
    and signal == @buffers.block(job.first)
    and unit.is_tuned_by(tunings, @buffers.block(job.second), @size)
}

// Whether the jobs that aren't done are just those in these lanes, and those from `next` on.
spec fn are_waiting(
  is_done: [Bool],
  next: Int,
  loaded: [Size; lane_count],
  from: Size,
  to: Size,
) -> Bool {
  to <= lane_count
    and next <= is_done.size
    and (every lane in from..to {
      loaded[lane] < next
        and not is_done[loaded[lane]]
        and every earlier in from..lane { loaded[earlier] < loaded[lane] }
    })
    and every at in 0..is_done.size {
      if at >= next {
        not is_done[at]
      } else {
        is_done[at] or any lane in from..to { loaded[lane] == at }
      }
    }
}

proof fn has_its_inputs(
  batch: FilterJobs,
  is_done: [Bool],
  modules: [Module],
  buffers: Buffers,
  at: Int,
) {
  require can_batch(batch.jobs, batch.modules, batch.buffers),
    batch.has_played(is_done, modules, buffers)
  require 0 <= at < is_done.size, every later in at..is_done.size { not is_done[later] }

  spec job = batch.jobs[at]

  claim buffers.block(job.first) == batch.buffers.block(job.first)
  claim buffers.block(job.second) == batch.buffers.block(job.second)
}

proof fn finishing(
  batch: FilterJobs,
  is_done: [Bool],
  at: Int,
  modules: [Module],
  buffers: Buffers,
  new_modules: [Module],
  new_buffers: Buffers,
) {
  require can_batch(batch.jobs, batch.modules, batch.buffers),
    batch.has_played(is_done, modules, buffers)
  require 0 <= at < is_done.size, not is_done[at], new_modules.size == modules.size

  spec job = batch.jobs[at]
  spec (signals, bends) = (batch.buffers.block(job.first), batch.buffers.block(job.second))
  spec out = new_buffers.block(job.out)

  require buffers.differs_only_in(new_buffers, job.out)
  require every module in 0..modules.size {
    module == job.module or new_modules[module] == modules[module]
  }

  require new_modules[job.module].latest == out[batch.size - 1]
  require new_modules[job.module].circuit is :filter(unit)
    and batch.filter(at).steps_to(unit, signals, bends, out, batch.size)

  claim batch.has_played(is_done.with_item_at(at, true), new_modules, new_buffers)

  spec module = batch.modules[job.module]
  prove every count in 1..batch.size + 1 {
    module.after(signals, bends, count) == module.circuit.after(signals, bends, count)
  } by {
    steps_as_its_circuit(module, signals, bends, count)
  }

  prove module.steps_to(new_modules[job.module], signals, bends, out, batch.size)
}
