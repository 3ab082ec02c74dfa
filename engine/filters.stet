// Plays a batch of filters, none of which depends on another.

part proofs/filters

import cpu/simd512
import ../modules/bank { Bank, lane_count, lane_is_its_filter, steps_run }
import ../modules/block { Block, Span, capacity }
import ../modules/filter { Filter }
import ../modules/module { Module, steps_as_its_circuit }
import ../modules/tuning { Tunings }
import ./buffers { Buffers, Job, are_apart }

// A job's output may take over an earlier job's input, so each one's input is read in its turn.
pub simd fn play_filters(
  jobs: [Job],
  edit modules: [Module],
  edit buffers: Buffers,
  edit tunings: [Tunings],
  size: Span,
) {
  require tunings.size == lane_count
  proved require can_batch(jobs, modules, buffers)

  spec batch = FilterJobs { jobs, modules: old modules, buffers: old buffers, size }

  claim batch.has_played(jobs.map(_ => true), modules, buffers)
  claim never panics

  spec var is_done = jobs.map(_ => false)
  simd512.enable()
  var bank = Bank(), loaded: [Size; lane_count] = [0; lane_count], count: Size = 0
  var signals = [[i16(0); capacity]; lane_count], outs = [[i16(0); capacity]; lane_count]
  for at, job in jobs {
    invariant count < lane_count and (at < jobs.size or count == 0)
    invariant batch.has_played(is_done, modules, buffers)
    invariant are_waiting(is_done, at, loaded, 0, count)
    invariant every lane in 0..count {
      batch.is_loaded(loaded[lane], bank, lane, signals[lane], tunings[lane])
    }

    proof has_its_inputs(batch, is_done, modules, buffers, at)
    spec (modules_before, buffers_before) = (modules, buffers)
    signals[count] = buffers.read(job.first)
    bends = buffers.read(job.second)
    unit = modules[job.module].filter()
    if unit.resting_output(signals[count], bends, size) is some(sample) {
      finish(job, [sample; capacity], edit modules, edit buffers, size)
      proof finishing(batch, is_done, at, modules_before, buffers_before, modules, buffers)
      spec is_done = is_done.with_item_at(at, true)
    } else {
      unit.tune_block(bends, size, edit tunings[count])
      bank.load(count, unit)
      loaded[count] = at
      count += 1
    }

    if count < lane_count and at + 1 < jobs.size { continue }
    spec full = bank
    if count > 1 { bank.run(signals, tunings, size, edit outs) }
    spec banked = outs
    for lane in 0..count {
      invariant batch.has_played(is_done, modules, buffers)
      invariant are_waiting(is_done, at + 1, loaded, lane, count)
      invariant every other in lane..count { outs[other] == banked[other] }

      spec (earlier_modules, earlier_buffers) = (modules, buffers)
      spec first = batch.filter(loaded[lane])
      spec controls = batch.buffers.block(jobs[loaded[lane]].second)
      proof if count > 1 and bank.stayed_quiet(lane) {
        lane_is_its_filter(full, signals, tunings, lane, first, controls, steps_run(size))
      }

      edit played = modules[jobs[loaded[lane]].module].filter()
      done = if count > 1 and bank.unload(lane, edit played) { steps_run(size) } else { 0 }
      prove first.steps_to(played, signals[lane], controls, outs[lane], done)
      if done < size {
        played.pass_block(signals[lane], tunings[lane], done, size, edit outs[lane])
      }

      prove first.steps_to(played, signals[lane], controls, outs[lane], size)
      finish(jobs[loaded[lane]], outs[lane], edit modules, edit buffers, size)
      proof finishing(
        batch,
        is_done,
        loaded[lane],
        earlier_modules,
        earlier_buffers,
        modules,
        buffers,
      )
      spec is_done = is_done.with_item_at(loaded[lane], true)
    }

    (bank, count) = (Bank(), 0)
  }
}

inline fn finish(job: Job, out: Block, edit modules: [Module], edit buffers: Buffers, size: Span) {
  modules[job.module].latest = out[size - 1]
  buffers.write(job.out, out)
}

// Whether each job has a filter of its own, and none overwrites a later one's buffers.
pub spec fn can_batch(jobs: [Job], modules: [Module], buffers: Buffers) -> Bool {
  every at, job in jobs {
    job.module < modules.size
      and modules[job.module].circuit is :filter(_)
      and buffers.has(job.first)
      and buffers.has(job.second)
      and buffers.has(job.out)
      and every earlier in 0..at {
        jobs[earlier].module != job.module
          and are_apart(jobs[earlier].out, job.first)
          and are_apart(jobs[earlier].out, job.second)
          and are_apart(jobs[earlier].out, job.out)
      }
  }
}

// Some jobs, and how things stood before any of them was played.
pub spec data FilterJobs { jobs: List<Job>, modules: List<Module>, buffers: Buffers, size: Span }

// Whether the jobs that are done have done what their steps would, and nothing else has changed.
pub spec fn FilterJobs.has_played(
  self,
  is_done: [Bool],
  modules: [Module],
  buffers: Buffers,
) -> Bool {
  is_done.size == @jobs.size
    and modules.size == @modules.size
    and buffers.samples.size == @buffers.samples.size
    and buffers.sums == @buffers.sums
    and (every at, job in @jobs {
      job.module < modules.size
        and if is_done[at] {
          @modules[job.module].steps_to(
            modules[job.module],
            @buffers.block(job.first),
            @buffers.block(job.second),
            buffers.block(job.out),
            @size,
          )
        } else {
          modules[job.module] == @modules[job.module]
        }
    })
    and (every module in 0..modules.size {
      modules[module] == @modules[module] or any job in @jobs { job.module == module }
    })
    and every place in 0..buffers.samples.size {
      buffers.samples[place] == @buffers.samples[place]
        or any at, job in @jobs { is_done[at] and job.out <= place < job.out + capacity }
    }
}
