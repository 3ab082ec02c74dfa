// Plays a plan. A Player only has scratch space, and carries nothing from one block to the next,
// so replacing it when a cord moves can't be heard.

import cpu/simd512
import ../modules/bank { lane_count }
import ../modules/block { capacity }
import ../modules/module { Module }
import ../modules/signal { Sample }
import ../modules/tuning { Tunings }
import ./buffers { Buffers }
import ./filters { play_filters }
import ./loops { Lap, Looper, Needs }
import ./network { Network }
import ./plan { Draft, Plan }
import ./score { Score }
import ./stepper { Stepper }

pub type BlockSize = Size where it >= 1

// Fewer samples than this don't repay the work of starting each stage.
const smallest_block = 4

pub type Player {
  pub readonly plan: Plan,
  pub readonly block_size: BlockSize,
  pub readonly stepper: Stepper,
  scratch: Scratch,
}

type Scratch { buffers: Buffers, tunings: List<Tunings>, looper: Looper }

pub fn Player.new(take network: Network, modules: [Module], block_size: BlockSize) -> Player {
  claim identical(result.stepper.order.network, old network)

  kinds = modules.map(module => module.kind())
  draft = Draft(network, kinds)
  (plan, stepper) = Plan.check(network, kinds, draft) else panic("the planner's drafts are right")

  var needs = Needs {}
  for stage in plan.stages {
    match stage {
      :block(_) | :add(_) => {}
      :filters(_) => needs.include(Needs { tunings: lane_count })
      :loops(members) => needs.include(Needs.of(members, kinds))
    }
  }

  scratch = Scratch {
    buffers: Buffers {
      samples: List.filled(plan.layout.sample_count, i16(0)),
      sums: List.filled(plan.layout.sum_count, [i32(0); capacity]),
    },
    tunings: List.filled(needs.tunings, Tunings {}),
    looper: Looper(needs),
  }

  Player { plan, block_size, stepper, scratch }
}

// Frees the scratch space, so that the Player which replaces this one can have the same memory.
pub fn Player.retire(edit self) {
  @scratch = Scratch { buffers: Buffers {}, tunings: [], looper: Looper(Needs {}) }
}

pub fn Player.play(edit self, edit modules: [Module], edit out: [Sample]) {
  proved require modules.size == @stepper.order.network.silence
  claim identical(@stepper.order, old @stepper.order)

  block_size = min(@block_size, capacity)
  for start in 0..out.size by block_size {
    edit samples = out[start..min(start + block_size, out.size)]
    if samples.size < smallest_block {
      @stepper.play(edit modules, edit samples)
    } else {
      @play_block(edit modules, edit samples)
    }
  }
}

simd fn Player.play_block(edit self, edit modules: [Module], edit out: [Sample]) {
  require 1 <= out.size <= capacity

  spec score = Score { ledger: @plan.ledger, modules, size: out.size }
  simd512.enable()
  for stage in @plan.stages {
    match stage {
      :block(run) => {
        (first, second) = (@scratch.buffers.read(run.first), @scratch.buffers.read(run.second))
        @scratch.buffers.write(run.out, modules[run.module].run(first, second, out.size))
      }
      :add(adder) => @scratch.buffers.add_block(adder)
      :filters(jobs) => play_filters(
        jobs,
        edit modules,
        edit @scratch.buffers,
        edit @scratch.tunings[..lane_count],
        out.size,
      )
      :loops(members) => @scratch.looper.play(
        members,
        edit modules,
        edit @scratch.buffers,
        edit @scratch.tunings,
        out.size,
        proof_only(Lap { score, members, start: 1 }),
      )
    }
  }

  out.copy_from(@scratch.buffers.samples[@plan.heard..@plan.heard + out.size])
}
