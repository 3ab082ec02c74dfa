// Plays a plan. A Player only has scratch space, and carries nothing from one block to the next,
// so replacing it when a cord moves can't be heard.

import ../modules/module { Module }
import ../modules/signal { Sample, Signal, add, clip }
import ./plan { BlockStage, LoopStage, Plan }

pub type BlockSize = Size where it >= 1

// Fewer samples than this don't repay the work of starting each stage.
const smallest_block = 5

pub type Player { pub readonly plan: Plan, pub readonly block_size: BlockSize, scratch: Scratch }

type Scratch {
  buffers: List<List<Signal>>,

  // A block stage writes here, and then swaps this with its output's buffer. That lets the output
  // take over an input's buffer.
  spare: List<Signal>,

  // The latest sample of each node that the running loop reads.
  cells: List<Signal>,
}

pub fn Player.new(take plan: Plan, block_size: BlockSize) -> Player {
  silence = List.filled(block_size, i32(0))
  scratch = Scratch {
    buffers: List.filled(plan.buffer_count, silence),
    spare: silence,
    cells: List.filled(plan.node_count, i32(0)),
  }

  Player { plan, block_size, scratch }
}

pub simd fn Player.play(edit self, edit modules: [Module], edit out: [Sample]) {
  for start in 0..out.size by @block_size {
    size = min(@block_size, out.size - start)
    if size < smallest_block {
      @plan.stepper.play(edit modules, edit out[start..start + size])
      continue
    }

    for stage in @plan.stages {
      match stage {
        :block(block) => @scratch.run_block(block, edit modules, size)
        :feedback(feedback) => @scratch.run_loop(feedback, edit modules, size)
      }
    }

    narrow(@scratch.buffers[@plan.heard][..size], edit out[start..start + size])
  }
}

inline fn narrow(signals: [Signal], edit out: [Sample]) {
  require signals.size == out.size

  for at in 0..out.size { out[at] = clip(signals[at]) }
}

inline fn Scratch.run_block(edit self, stage: BlockStage, edit modules: [Module], size: Size) {
  first = @buffers[stage.first][..size]
  second = @buffers[stage.second][..size]
  edit out = @spare[..size]
  if stage.node < modules.size {
    modules[stage.node].run(first, second, edit out)
  } else {
    for at in 0..size { out[at] = add(first[at], second[at]) }
  }

  swap(edit @spare, edit @buffers[stage.out])
}

// A delayed cord needs no code of its own. Instant cords lead from its reader round to its source,
// so the reader runs first, while the source's cell still has the sample before.
fn Scratch.run_loop(edit self, stage: LoopStage, edit modules: [Module], size: Size) {
  edit cells = @cells[..]
  for member in stage.members {
    if member.node < modules.size { cells[member.node] = modules[member.node].latest }
  }

  for at in 0..size {
    for crossing in stage.imports { cells[crossing.node] = @buffers[crossing.buffer][at] }
    for member in stage.members {
      (first, second) = (cells[member.first], cells[member.second])
      cells[member.node] = if member.node < modules.size {
        modules[member.node].step(first, second)
      } else {
        add(first, second)
      }
    }

    for crossing in stage.exports { @buffers[crossing.buffer][at] = cells[crossing.node] }
  }
}
