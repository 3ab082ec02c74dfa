// Plays a plan. A Player only has scratch space, and carries nothing from one block to the next,
// so replacing it when a cord moves can't be heard.

import cpu/simd512
import ../modules/bank { lane_count }
import ../modules/block { Span, capacity }
import ../modules/module { Module }
import ../modules/signal { Sample, Signal, add, clip }
import ../modules/tuning { Tunings }
import ./buffers { Buffers }
import ./filters { play_filters }
import ./plan { LoopStage, Plan }

pub type BlockSize = Size where it >= 1

// Fewer samples than this don't repay the work of starting each stage.
const smallest_block = 5

pub type Player { pub readonly plan: Plan, pub readonly block_size: BlockSize, scratch: Scratch }

type Scratch {
  buffers: Buffers,
  tunings: List<Tunings>,

  // The latest sample of each node that the running loop reads.
  cells: List<Signal>,
}

pub fn Player.new(take plan: Plan, block_size: BlockSize) -> Player {
  scratch = Scratch {
    buffers: Buffers {
      samples: List.filled(plan.buffer_count * capacity, i16(0)),
      sums: List.filled(plan.sum_count, [i32(0); capacity]),
    },
    tunings: List.filled(
      if plan.stages.any(stage => stage is :filters(_)) { lane_count } else { 0 },
      Tunings {},
    ),
    cells: List.filled(plan.node_count, i32(0)),
  }

  Player { plan, block_size, scratch }
}

pub fn Player.play(edit self, edit modules: [Module], edit out: [Sample]) {
  block_size = min(@block_size, capacity)
  for start in 0..out.size by block_size {
    edit samples = out[start..min(start + block_size, out.size)]
    if samples.size < smallest_block {
      @plan.stepper.play(edit modules, edit samples)
    } else {
      @play_block(edit modules, edit samples)
    }
  }
}

simd fn Player.play_block(edit self, edit modules: [Module], edit out: [Sample]) {
  require 1 <= out.size <= capacity

  simd512.enable()
  for stage in @plan.stages {
    match stage {
      :block(run) => {
        (first, second) = (@scratch.buffers.read(run.first), @scratch.buffers.read(run.second))
        @scratch.buffers.write(run.out, modules[run.module].run(first, second, out.size))
      }
      :add(adder) => @scratch.buffers.add_block(adder)
      :filters(jobs) => play_filters(
        jobs,
        edit modules,
        edit @scratch.buffers,
        edit @scratch.tunings[..lane_count],
        out.size,
      )
      :feedback(feedback) => @scratch.run_loop(feedback, edit modules, out.size)
    }
  }

  out.copy_from(@scratch.buffers.samples[@plan.heard..@plan.heard + out.size])
}

// A delayed cord needs no code of its own. Instant cords lead from its reader round to its source,
// so the reader runs first, while the source's cell still has the sample before.
fn Scratch.run_loop(edit self, stage: LoopStage, edit modules: [Module], size: Span) {
  edit cells = @cells[..]
  for member in stage.members {
    if member.node < modules.size { cells[member.node] = modules[member.node].latest }
  }

  for at in 0..size {
    for crossing in stage.imports {
      cells[crossing.node] = if crossing.is_sum {
        @buffers.sums[crossing.buffer][at]
      } else {
        @buffers.samples[crossing.buffer + at]
      }
    }

    for member in stage.members {
      (first, second) = (cells[member.first], cells[member.second])
      cells[member.node] = if member.node < modules.size {
        modules[member.node].step(first, second)
      } else {
        add(first, second)
      }
    }

    for crossing in stage.exports {
      @buffers.samples[crossing.buffer + at] = clip(cells[crossing.node])
    }
  }
}
