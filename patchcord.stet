// A miniature modular synthesizer. Add modules to a Patch, plug cords between them, and ask it for
// audio. Its cords and its modules can be changed between any two samples.
//
// This file has all of the calls. Each begins with its claims, whose terms are in terms.stet.

pub module

// No index, sum or conversion in the package can fail.
must only panic explicitly

part edits, terms, proofs/patchcord

import ./engine/network { Network }
import ./engine/placed
import ./engine/plan
import ./engine/player as engine_player { Player }
import ./engine/routes { closes_loop }
import ./engine/sound {
  Rack, follows_its_wires, is_one_sample, keeps_its_settings, most_exact_cords,
}
import ./engine/wiring as engine_wiring { Wiring, keeps_timing, without_one }
import ./jacks { ModuleId, speaker_id }
import ./modules/counter
import ./modules/divider
import ./modules/filter
import ./modules/module { Circuit, Module }
import ./modules/oscillator
import ./modules/pitch
import ./modules/sequencer
import ./modules/signal
import ./roster { Roster, filters_the_same, leaves_out_the_same }

pub type Sample = signal.Sample
pub type Level = signal.Level
pub type Hertz = pitch.Hertz
pub type SampleRate = pitch.SampleRate
pub type BlockSize = engine_player.BlockSize

pub type Output = jacks.Output
pub type Input = jacks.Input
pub type Cord = jacks.Cord
pub type NotPluggedIn = engine_wiring.NotPluggedIn

pub type Wave = oscillator.Wave
pub type OscillatorKnobs = oscillator.Knobs
pub type FilterMode = filter.Mode
pub type Resonance = filter.Resonance
pub type FilterKnobs = filter.Knobs
pub type Divisor = counter.Length
pub type DividerKnobs = divider.Knobs
pub type Steps = sequencer.Steps
pub type StepError = sequencer.StepError

// The module has been removed, or is another patch's.
pub data NotInPatch {}

NotInPatch is Shown {
  fn text(self) -> Text { "that module isn't in this patch" }
}

// The signal that raises a pitch or a cutoff by one semitone.
pub const semitone = pitch.semitone

// These four are a module's jacks. They belong to the patch that returned them, and to its copies.
pub type Oscillator {
  pub readonly pitch: Input,
  pub readonly level: Input,
  pub readonly out: Output,
}

pub type Filter { pub readonly input: Input, pub readonly cutoff: Input, pub readonly out: Output }
pub type Divider { pub readonly clock: Input, pub readonly reset: Input, pub readonly out: Output }

pub type Sequencer {
  pub readonly clock: Input,
  pub readonly reset: Input,
  pub readonly out: Output,
}

// What's plugged in here is what `render` returns. Every patch has a speaker as its first module.
pub const speaker: Input = Input { module: speaker_id, side: :first }

pub type Patch {
  pub readonly sample_rate: SampleRate,
  modules: List<Module>,
  roster: Roster,
  wiring: Wiring,
  player: Player,
}
  claim @modules.size == @wiring.module_count and @roster.size() == @wiring.module_count
  claim @player.is_ready(@modules)
  claim is_permutation(@player.network().wires, @wiring.wires)
  claim every module in @modules { module.obeys_its_knobs(@sample_rate) }

  // A removed module's jacks are never this patch's again.
  claim every pub method {
    every id: ModuleId {
      if (old @roster).has_retired(id) { @roster.has_retired(id) }
    }
  }

// The block size is the most samples that are worked on at once. It only affects speed, and
// anything over 128 works as 128 does.
pub fn Patch.new(sample_rate: SampleRate, block_size: BlockSize = 128) -> Patch {
  var wiring = Wiring()
  wiring.add_module()
  modules: List<Module> = [Module { circuit: :speaker }]
  Patch {
    sample_rate,
    player: Player(Network(wiring), modules, block_size),
    modules,
    roster: Roster(),
    wiring,
  }
}

pub fn Patch.add_oscillator(edit self, knobs: OscillatorKnobs) -> Oscillator {
  claim @adds_to(old self, :oscillator(oscillator.Oscillator(knobs, @sample_rate)))
  claim @are_newest(result.pitch, result.level, result.out)

  (first, second, out) = @add(:oscillator(oscillator.Oscillator(knobs, @sample_rate)))
  Oscillator { pitch: first, level: second, out }
}

pub fn Patch.add_filter(edit self, knobs: FilterKnobs) -> Filter {
  claim @adds_to(old self, :filter(filter.Filter(knobs, @sample_rate)))
  claim @are_newest(result.input, result.cutoff, result.out)

  (input, cutoff, out) = @add(:filter(filter.Filter(knobs, @sample_rate)))
  Filter { input, cutoff, out }
}

pub fn Patch.add_divider(edit self, knobs: DividerKnobs) -> Divider {
  claim @adds_to(old self, :divider(divider.Divider(knobs)))
  claim @are_newest(result.clock, result.reset, result.out)

  (clock, reset, out) = @add(:divider(divider.Divider(knobs)))
  Divider { clock, reset, out }
}

pub fn Patch.add_sequencer(edit self, take steps: Steps) -> Sequencer {
  claim @adds_to(old self, :sequencer(sequencer.Sequencer(old steps)))
  claim @are_newest(result.clock, result.reset, result.out)

  (clock, reset, out) = @add(:sequencer(sequencer.Sequencer(steps)))
  Sequencer { clock, reset, out }
}

// Removes the module that has this output, after unplugging its cords from the newest to the
// oldest. From then on, its jacks count as another patch's.
pub fn Patch.remove(edit self, out: Output) fails NotInPatch {
  claim succeeds == (old self).has_output(out)
  claim if succeeds {
    @roster.has_retired(out.module) and @modules.size == old @modules.size - 1
  } else {
    identical(self, old self)
  }

  claim if succeeds {
    @cords() == (old self).cords().filter(cord => cord.from != out and cord.to.module != out.module)
  }

  // Every other jack means the module that it did.
  claim every id: ModuleId { id == out.module or @roster.has(id) == (old @roster).has(id) }
  claim if succeeds { @keeps_modules(old self, (old self).inputs_fed_by(out)) }

  module = @find(out)
  if out.module == speaker_id { panic("the speaker has no output") }
  proof finds_its_cords(self, out, module)
  unplug_all(edit @wiring, edit @modules, module, @sample_rate)
  remove_unplugged(edit @wiring, edit @roster, out.module, module)
  @modules.swap_remove(module)
  replan(edit @player, @wiring, @modules)
}

// Plugs any output into any input. A jack takes any number of cords, and an input adds them up.
// A reset doesn't fire for a hundredth of a second after one of its cords is changed.
pub fn Patch.plug(edit self, from: Output, to: Input) {
  require @has_output(from) and @has_input(to)

  claim @keeps_modules(old self, [to])
  claim identical(@roster, old @roster)
  claim @cords() == (old self).cords() + [Cord { from, to }]

  cord = @roster.place(Cord { from, to }) else panic("the jacks are this patch's")
  @wiring.plug(cord)
  skip_reset_at(edit @modules, cord.to, @sample_rate)
  replan(edit @player, @wiring, @modules)
}

pub fn Patch.unplug(edit self, from: Output, to: Input) fails NotPluggedIn {
  claim succeeds == (old self).is_plugged(from, to)
  claim if succeeds { @keeps_modules(old self, [to]) } else { identical(self, old self) }
  claim identical(@roster, old @roster)
  claim @cords() == without_one((old self).cords(), Cord { from, to })

  cord = @roster.place(Cord { from, to }) else fail NotPluggedIn {}
  @wiring.unplug(cord)
  skip_reset_at(edit @modules, cord.to, @sample_rate)
  replan(edit @player, @wiring, @modules)
}

// Moves either end of a cord, or both. It's the same as unplugging one and plugging in the other,
// so the new jacks only have to be this patch's if the cord is there.
pub fn Patch.move_cord(edit self, cord: Cord, moved: Cord) fails NotPluggedIn {
  claim succeeds == (old self).is_plugged(cord.from, cord.to)
  claim if succeeds { @keeps_modules(old self, [cord.to, moved.to]) }
  claim identical(@roster, old @roster)
  claim if succeeds { @is_plugged(moved.from, moved.to) } else { identical(self, old self) }
  claim if succeeds { @cords() == without_one((old self).cords(), cord) + [moved] }

  if not @is_plugged(cord.from, cord.to) { fail NotPluggedIn {} }
  pulled = @roster.place(cord) else panic("the cord is plugged in")
  plugged = @roster.place(moved) else panic("a cord can only be moved to this patch's jacks")
  proof moves_the_same(self, pulled, plugged)
  @wiring.move_cord(pulled, plugged)
  skip_reset_at(edit @modules, pulled.to, @sample_rate)
  skip_reset_at(edit @modules, plugged.to, @sample_rate)
  replan(edit @player, @wiring, @modules)
}

// Replaces a cord with two, which run through the first input of the module that has this output.
// The second takes over any delay, and the other cords keep their timing, unless the module's own
// cords make a new one close another loop.
pub fn Patch.splice(edit self, cord: Cord, out: Output) fails NotInPatch | NotPluggedIn {
  claim if not (old self).has_output(out) {
    fails NotInPatch
  } else if (old self).is_plugged(cord.from, cord.to) {
    succeeds
  } else {
    fails NotPluggedIn
  }

  claim if succeeds { @keeps_modules(old self, [cord.to]) } else { identical(self, old self) }
  claim identical(@roster, old @roster)
  claim if succeeds {
    @cords()
      == without_one((old self).cords(), cord) + [
        Cord { from: cord.from, to: Input { module: out.module, side: :first } },
        Cord { from: out, to: cord.to },
      ]
  }

  claim if succeeds {
    @roster.place(cord) is some(own)
      and @roster.position(out.module) is some(module)
      and keeps_timing(old @wiring.wires, @wiring.wires, own, module)
  }

  module = @find(out)
  pulled = @roster.place(cord) else fail NotPluggedIn {}
  @wiring.splice(pulled, module)
  proof leaves_out_the_same(@roster, (old @wiring).cords(), pulled)
  skip_reset_at(edit @modules, pulled.to, @sample_rate)
  replan(edit @player, @wiring, @modules)
}

// Fills `out`, which can have any size, with the next samples.
pub fn Patch.render(edit self, edit out: [Sample]) {
  spec start = (old self).rack()

  claim never allocates
  claim never frees
  claim terminates
  claim never panics
  claim identical(@wiring, old @wiring) and identical(@roster, old @roster)
  claim every module, unit in @modules { unit.is_set_like((old @modules)[module]) }

  // Neither the block size nor the size of `out` has any part in a rack.
  claim identical(@rack(), start.after(out.size))
  claim every time, sample in out { sample == start.after(time + 1).latest(plan.speaker) }

  // In each sample, every module steps once on what its cords carry. A delayed cord is exactly one
  // sample late, and no other is late at all.
  claim if @wiring.wires.size <= most_exact_cords {
    every time in 0..out.size {
      is_one_sample(@wiring.wires, start.after(time).modules, start.after(time + 1).modules)
    }
  }

  proof plays_as_wired(self, out.size)
  @player.play(edit @modules, edit out)
}

// Every cord, from the oldest to the one that was last plugged in or moved.
pub fn Patch.cords(self) -> List<Cord> { @wiring.wires.map(wire => @roster.jacks_of(wire.cord)) }

// The cords that have a one-sample delay, in the same order.
pub fn Patch.delayed_cords(self) -> List<Cord> {
  claim every cord: Cord {
    result.has(cord)
      == (@cords().has(cord)
        and @roster.place(cord) is some(own)
        and closes_loop(@wiring.wires, own))
  }

  @wiring.wires.filter(wire => wire.is_delayed).map(wire => @roster.jacks_of(wire.cord))
}

pub fn Patch.is_plugged(self, from: Output, to: Input) -> Bool {
  claim result == @cords().has(Cord { from, to })
  claim if result { @has_output(from) and @has_input(to) }
  claim never allocates

  cord = @roster.place(Cord { from, to }) else return false
  @wiring.wires.any(wire => wire.cord == cord)
}

// Whether a jack is this patch's own. A patch that was given the same sample rate and the same
// modules, as far as the jack's, can't be told from a copy, and has the jack too.
pub fn Patch.has_output(self, jack: Output) -> Bool {
  claim never allocates

  @roster.has(jack.module)
}

pub fn Patch.has_input(self, jack: Input) -> Bool {
  claim never allocates

  @roster.has(jack.module)
}

pub fn Patch.oscillator_knobs(self, which: Oscillator) -> OscillatorKnobs fails NotInPatch {
  claim if @circuit_of(which.out) is some(:oscillator(own)) {
    succeeds and result == own.knobs()
  } else {
    fails
  }

  claim never allocates
  claim never panics

  :oscillator(unit) = @modules[@find(which.out)].circuit else fail NotInPatch {}
  unit.knobs()
}

// It goes on from the same point in its cycle.
pub fn Patch.turn_oscillator(edit self, which: Oscillator, knobs: OscillatorKnobs)
    fails NotInPatch {
  claim if succeeds { @only_adjusts(old self, which.out) } else { identical(self, old self) }
  claim if (old self).circuit_of(which.out) is some(:oscillator(was)) {
    succeeds and @circuit_of(which.out) is some(:oscillator(now)) and now.is_turned_from(was, knobs)
  } else {
    fails
  }

  claim never allocates
  claim never panics

  module = @find(which.out)
  :oscillator(unit) = edit @modules[module].circuit else fail NotInPatch {}
  unit.turn(knobs, @sample_rate)
}

pub fn Patch.filter_knobs(self, which: Filter) -> FilterKnobs fails NotInPatch {
  claim if @circuit_of(which.out) is some(:filter(own)) {
    succeeds and result == own.knobs()
  } else {
    fails
  }

  claim never allocates
  claim never panics

  :filter(unit) = @modules[@find(which.out)].circuit else fail NotInPatch {}
  unit.knobs()
}

// It keeps the sound that's ringing in it.
pub fn Patch.turn_filter(edit self, which: Filter, knobs: FilterKnobs) fails NotInPatch {
  claim if succeeds { @only_adjusts(old self, which.out) } else { identical(self, old self) }
  claim if (old self).circuit_of(which.out) is some(:filter(was)) {
    succeeds and @circuit_of(which.out) is some(:filter(now)) and now.is_turned_from(was, knobs)
  } else {
    fails
  }

  claim never allocates
  claim never panics

  module = @find(which.out)
  :filter(unit) = edit @modules[module].circuit else fail NotInPatch {}
  unit.turn(knobs, @sample_rate)
}

pub fn Patch.divider_knobs(self, which: Divider) -> DividerKnobs fails NotInPatch {
  claim if @circuit_of(which.out) is some(:divider(own)) {
    succeeds and result == own.knobs()
  } else {
    fails
  }

  claim never allocates
  claim never panics

  :divider(unit) = @modules[@find(which.out)].circuit else fail NotInPatch {}
  unit.knobs()
}

// It keeps its count, or the remainder if that doesn't fit the new divisor.
pub fn Patch.turn_divider(edit self, which: Divider, knobs: DividerKnobs) fails NotInPatch {
  claim if succeeds { @only_adjusts(old self, which.out) } else { identical(self, old self) }
  claim if (old self).circuit_of(which.out) is some(:divider(was)) {
    succeeds and @circuit_of(which.out) is some(:divider(now)) and now.is_turned_from(was, knobs)
  } else {
    fails
  }

  claim never allocates
  claim never panics

  module = @find(which.out)
  :divider(unit) = edit @modules[module].circuit else fail NotInPatch {}
  unit.turn(knobs)
}

// The step that a sequencer is on, counting from 0.
pub fn Patch.position(self, which: Sequencer) -> Int {
  require @has_output(which.out)

  claim @module_of(which.out.module)?.circuit is some(:sequencer(own))
    and result == own.counter.position
  claim never allocates

  module = @roster.position(which.out.module) else panic("the sequencer is from this patch")
  :sequencer(unit) = @modules[module].circuit else panic("the sequencer is from this patch")
  unit.counter.position
}

pub fn Patch.steps(self, which: Sequencer) -> Steps fails NotInPatch {
  claim if @circuit_of(which.out) is some(:sequencer(own)) {
    succeeds and result == own.steps
  } else {
    fails
  }

  :sequencer(unit) = @modules[@find(which.out)].circuit else fail NotInPatch {}
  unit.steps
}

// Steps count from 0.
pub fn Patch.step(self, which: Sequencer, at: Int) -> Sample fails NotInPatch | StepError {
  claim if @circuit_of(which.out) is some(:sequencer(own)) {
    if 0 <= at < own.steps.size { succeeds and result == own.steps[at] } else { fails StepError }
  } else {
    fails NotInPatch
  }

  claim never allocates
  claim never panics

  :sequencer(unit) = @modules[@find(which.out)].circuit else fail NotInPatch {}
  unit.get(at)
}

pub fn Patch.set_step(edit self, which: Sequencer, at: Int, value: Sample)
    fails NotInPatch | StepError {
  claim if succeeds { @only_adjusts(old self, which.out) } else { identical(self, old self) }
  claim if (old self).circuit_of(which.out) is some(:sequencer(was)) {
    if 0 <= at < was.steps.size {
      succeeds and @circuit_of(which.out) is some(:sequencer(now)) and now.has_set(was, at, value)
    } else {
      fails StepError
    }
  } else {
    fails NotInPatch
  }

  claim never allocates
  claim never panics

  module = @find(which.out)
  :sequencer(unit) = edit @modules[module].circuit else fail NotInPatch {}
  unit.set(at, value)
}

// Inserts before step `at`, or at the end if that's the number of steps. The tune stays on the note
// that it's playing, or at position 0 if it's waiting for its first tick.
pub fn Patch.insert_step(edit self, which: Sequencer, at: Int, value: Sample)
    fails NotInPatch | StepError {
  claim if succeeds { @only_adjusts(old self, which.out) } else { identical(self, old self) }
  claim if (old self).circuit_of(which.out) is some(:sequencer(was)) {
    if 0 <= at <= was.steps.size {
      succeeds
        and @circuit_of(which.out) is some(:sequencer(now))
        and now.has_inserted(was, at, value)
    } else {
      fails StepError
    }
  } else {
    fails NotInPatch
  }

  module = @find(which.out)
  :sequencer(unit) = edit @modules[module].circuit else fail NotInPatch {}
  unit.insert(at, value)
}

// The tune stays on the note that it's playing. If that's deleted, it moves at once to the next.
pub fn Patch.delete_step(edit self, which: Sequencer, at: Int) fails NotInPatch | StepError {
  claim if succeeds { @only_adjusts(old self, which.out) } else { identical(self, old self) }
  claim if (old self).circuit_of(which.out) is some(:sequencer(was)) {
    if 0 <= at < was.steps.size and was.steps.size > 1 {
      succeeds and @circuit_of(which.out) is some(:sequencer(now)) and now.has_deleted(was, at)
    } else {
      fails StepError
    }
  } else {
    fails NotInPatch
  }

  module = @find(which.out)
  :sequencer(unit) = edit @modules[module].circuit else fail NotInPatch {}
  unit.delete(at)
}
