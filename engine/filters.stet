// Plays a batch of filters, none of which depends on another.

import cpu/simd512
import ../modules/bank { Bank, lane_count, steps_run }
import ../modules/block { Block, Span, capacity }
import ../modules/module { Module }
import ../modules/tuning { Tunings }
import ./buffers { Buffers, Job }

// A job's output may take over an earlier job's input, so each one's input is read in its turn.
pub simd fn play_filters(
  jobs: [Job],
  edit modules: [Module],
  edit buffers: Buffers,
  edit tunings: [Tunings],
  size: Span,
) {
  require tunings.size == lane_count

  simd512.enable()
  var bank = Bank(), loaded: [Size; lane_count] = [0; lane_count], count: Size = 0
  var signals = [[i16(0); capacity]; lane_count], outs = [[i16(0); capacity]; lane_count]
  for at, job in jobs {
    signals[count] = buffers.read(job.first)
    cutoffs = buffers.read(job.second)
    unit = modules[job.module].filter()
    if unit.resting_output(signals[count], cutoffs, size) is some(sample) {
      finish(job, [sample; capacity], edit modules, edit buffers, size)
    } else {
      unit.tune_block(cutoffs, size, edit tunings[count])
      bank.load(count, unit)
      loaded[count] = at
      count += 1
    }

    if count < lane_count and at + 1 < jobs.size { continue }
    if count > 1 { bank.run(signals, tunings, size, edit outs) }
    for lane in 0..count {
      edit played = modules[jobs[loaded[lane]].module].filter()
      done = if count > 1 and bank.unload(lane, edit played) { steps_run(size) } else { 0 }
      if done < size {
        played.pass_block(signals[lane], tunings[lane], done, size, edit outs[lane])
      }

      finish(jobs[loaded[lane]], outs[lane], edit modules, edit buffers, size)
    }

    (bank, count) = (Bank(), 0)
  }
}

inline fn finish(job: Job, out: Block, edit modules: [Module], edit buffers: Buffers, size: Span) {
  modules[job.module].latest = out[size - 1]
  buffers.write(job.out, out)
}
