// Plays a plan. A Player only has scratch space, and carries nothing from one block to the next,
// so replacing it when a cord moves can't be heard.

part proofs/player

import cpu/simd512
import ../modules/bank { lane_count }
import ../modules/block { Span, capacity }
import ../modules/module { Kind, Module }
import ../modules/signal { Sample }
import ../modules/tuning { Tunings }
import ./buffers { Adder, Buffer, Buffers, Job }
import ./filters { FilterJobs, can_batch, play_filters }
import ./ledger { Turns, first_turn }
import ./loops { Lap, Looper, Needs, most_ahead }
import ./network { Network }
import ./plan { Draft, Plan, Stage, speaker }
import ./score { Score, is_a_sample, reads_a_block, steps_once, steps_through_a_block }
import ./sound { Rack, keeps_its_kinds }
import ./stepper { Stepper }

pub type BlockSize = Size where it >= 1

// Fewer samples than this don't repay the work of starting each stage.
const smallest_block = 4

pub type Player {
  plan: Plan,
  pub readonly block_size: BlockSize,
  stepper: Stepper,
  scratch: Scratch,
}

type Scratch { buffers: Buffers, tunings: List<Tunings>, looper: Looper }

pub spec fn Player.network(self) -> Network { @plan.ledger.order.network }

pub spec fn Player.turns(self) -> [Size] { @plan.ledger.order.turns }

// Whether it was made for modules of these kinds, and hasn't been retired.
pub spec fn Player.is_ready(self, modules: [Module]) -> Bool {
  modules.size == @plan.ledger.kinds.size
    and (every at, module in modules { module.kind() == @plan.ledger.kinds[at] })
    and identical(@stepper.order, @plan.ledger.order)
    and @stepper.heard == speaker
    and @scratch.has_room(@plan)
}

// However large a patch is, only a few blocks of tunings and heights are kept for it.
pub spec fn Player.works_little_ahead(self) -> Bool {
  @scratch.tunings.size <= 24 and @scratch.looper.heights.size <= 24
}

spec fn Scratch.has_room(self, plan: Plan) -> Bool {
  plan.layout.fits(@buffers.samples, @buffers.sums)
    and every stage in plan.stages { @has_room_for(stage, plan.ledger.kinds) }
}

spec fn Scratch.has_room_for(self, stage: Stage, kinds: [Kind]) -> Bool {
  @looper.has_room(needs_of(stage, kinds)) and needs_of(stage, kinds).tunings <= @tunings.size
}

fn needs_of(stage: Stage, kinds: [Kind]) -> Needs {
  match stage {
    :block(_) | :add(_) => Needs {}
    :filters(_) => Needs { tunings: lane_count }
    :loops(members) => Needs.of(members, kinds)
  }
}

pub fn Player.new(take network: Network, modules: [Module], block_size: BlockSize) -> Player {
  claim result.is_ready(modules) and identical(result.network(), old network)
  claim result.works_little_ahead()

  kinds = modules.map(module => module.kind())
  draft = Draft(network, kinds)
  (plan, stepper) = Plan.check(network, kinds, draft) else panic("the planner's drafts are right")

  var needs = Needs {}
  for at, stage in plan.stages {
    invariant every done in 0..at { needs.covers(needs_of(plan.stages[done], kinds)) }
    invariant needs.heights <= most_ahead and needs.tunings <= most_ahead

    needs.include(needs_of(stage, kinds))
  }

  scratch = Scratch {
    buffers: Buffers {
      samples: List.filled(plan.layout.sample_count, i16(0)),
      sums: List.filled(plan.layout.sum_count, [i32(0); capacity]),
    },
    tunings: List.filled(needs.tunings, Tunings {}),
    looper: Looper(needs),
  }

  Player { plan, block_size, stepper, scratch }
}

// Frees the scratch space, so that the Player which replaces this one can have the same memory.
pub fn Player.retire(edit self) {
  @scratch = Scratch { buffers: Buffers {}, tunings: [], looper: Looper(Needs {}) }
}

// Fills `out` with the rack's sound, which doesn't depend on the block size.
pub fn Player.play(edit self, edit modules: [Module], edit out: [Sample]) {
  spec rack = Rack { network: old @network(), modules: old modules }

  proved require @is_ready(modules)
  claim @is_ready(modules) and identical(@network(), old @network())
  claim modules == rack.after(out.size).modules
  claim every at, sample in out { sample == rack.after(at + 1).latest(speaker) }
  claim never panics

  block_size = min(@block_size, capacity)
  for start in 0..out.size by block_size {
    // Each block takes up the rack where the last one left it.
    invariant modules == rack.after(min(start, out.size)).modules
    invariant @is_ready(modules) and identical(@network(), rack.network)
    invariant every at in 0..min(start, out.size) { out[at] == rack.after(at + 1).latest(speaker) }

    spec end = min(start + block_size, out.size)
    prove identical(Rack { network: @network(), modules }, rack.after(start))
    prove every time in start..end + 1 {
      identical(rack.after(start).after(time - start), rack.after(time))
    }

    proof keeps_its_kinds(rack.after(start), end - start)
    edit samples = out[start..min(start + block_size, out.size)]
    if samples.size < smallest_block {
      @stepper.play(edit modules, edit samples)
    } else {
      @play_block(edit modules, edit samples)
    }
  }
}

simd fn Player.play_block(edit self, edit modules: [Module], edit out: [Sample]) {
  require 1 <= out.size <= capacity

  spec score = Score { ledger: old @plan.ledger, modules: old modules, size: out.size }

  proved require @is_ready(modules)
  claim identical(@plan, old @plan)
    and identical(@stepper, old @stepper)
    and @scratch.has_room(@plan)
  claim modules == score.rack(out.size).modules
  claim every at, sample in out { sample == score.rack(at + 1).latest(speaker) }
  claim never panics

  simd512.enable()
  @scratch.buffers.write(@plan.layout.silent, [0; capacity])
  proof begins_in_silence(score, @scratch.buffers)
  for at, stage in @plan.stages {
    // Every signal that's been made, and is still needed, is in its buffer.
    invariant score.is_at(first_turn(@plan.stages, at), modules, @scratch.buffers)

    @scratch.play(
      stage,
      edit modules,
      out.size,
      proof_only(score),
      proof_only(first_turn(@plan.stages, at)),
    )
  }

  proof ends_at_the_speaker(score, modules, @scratch.buffers, @plan.heard)
  out.copy_from(@scratch.buffers.samples[@plan.heard..Int(@plan.heard) + out.size])
}

// Plays one stage, whose first turn is `start`.
inline fn Scratch.play(
  edit self,
  stage: Stage,
  edit modules: [Module],
  size: Span,
  score: ProofOnly<Score>,
  start: ProofOnly<Size>,
) {
  proved require score.size == size and score.ledger.allows_stage(stage, start)
  proved require score.is_at(start, modules, @buffers) and @has_room_for(stage, score.ledger.kinds)
  claim score.is_at(start + stage.size(), modules, @buffers)
  claim @tunings.size == old @tunings.size
  claim every needs: Needs { @looper.has_room(needs) == (old @looper).has_room(needs) }
  claim never panics

  spec (before, buffers) = (modules, @buffers)
  match stage {
    :block(run) => {
      proof can_run(score, start, before, buffers, run)
      (first, second) = (@buffers.read(run.first), @buffers.read(run.second))
      @buffers.write(run.out, modules[run.module].run(first, second, size))
      proof has_run(score, start, before, buffers, run, modules, @buffers)
    }
    :add(adder) => {
      proof can_add(score, start, buffers, adder)
      @buffers.add_block(adder)
    }
    :filters(jobs) => {
      proof can_filter(score, start, before, buffers, jobs)
      play_filters(jobs, edit modules, edit @buffers, edit @tunings[..lane_count], size)
      proof has_filtered(score, start, before, buffers, jobs, modules, @buffers)
    }
    :loops(members) => {
      spec lap = Lap { score, members, start }
      @looper.play(members, edit modules, edit @buffers, edit @tunings, size, proof_only(lap))
    }
  }
}
