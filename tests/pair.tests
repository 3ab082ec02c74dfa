// Gives a real patch and the model the same random changes, and compares them. sessions.tests
// decides which kinds of change to make.

import random { Rng }
import ../modules/divider
import ../modules/filter
import ../modules/oscillator
import ../modules/sequencer
import ../patchcord {
  BlockSize, Cord, Divider, DividerKnobs, Filter, FilterKnobs, FilterMode, Hertz, Input, Level,
  NotPluggedIn, Oscillator, OscillatorKnobs, Output, Patch, Sample, Sequencer, Wave, speaker,
}
import ./helpers { play }
import ./model { Model, PlainCord, rate }

type Handle = oscillator(Oscillator) | filter(Filter) | divider(Divider) | sequencer(Sequencer)

// The jacks and handles are the patch's, listed by the model's numbers.
pub type Pair {
  pub rng: Rng,
  pub readonly patch: Patch,
  model: Model = Model {},
  inputs: List<Input> = [speaker],
  outputs: List<Output> = [],
  handles: List<Handle> = [],
}

pub fn Pair.new(seed: Int, block_size: BlockSize, module_count: Size = 0) -> Pair {
  var pair = Pair { rng: random.new(seed), patch: Patch(rate, block_size) }
  for _ in 0..module_count { pair.add_any_module() }
  pair
}

pub fn Pair.module_count(self) -> Size { @outputs.size }

pub fn Pair.expect_same_cords(self) {
  cords = @model.cords
  expect @patch.cords() == cords.map(cord => @real(cord))
  expect @patch.delayed_cords() == cords.filter(cord => cord.is_delayed).map(cord => @real(cord))
}

// Plays a random number of samples, and returns them.
pub fn Pair.expect_same_sound(edit self, fewer_than: Size) -> List<Sample> {
  heard = play(edit @patch, @rng.below(fewer_than))
  expect heard == List.filled_by(heard.size, _ => @model.next_sample())
  heard
}

pub fn Pair.add_any_module(edit self, top_millihertz: Int = 300_000) {
  frequency = Hertz.units(@rng.below(top_millihertz))
  top_level = if @rng.chance(0.2) { 32_768 } else { 8_000 }
  level = i32(@rng.below(top_level))
  match @rng.below(5) {
    0 => {
      knobs = any_filter_knobs(edit @rng, frequency)
      added = @patch.add_filter(knobs)
      @model.add(:filter(filter.Filter(knobs, rate)))
      @record(:filter(added), [added.input, added.cutoff], added.out)
    }
    1 => {
      knobs = any_divider_knobs(edit @rng, level, top_divisor: 4)
      added = @patch.add_divider(knobs)
      @model.add(:divider(divider.Divider(knobs)))
      @record(:divider(added), [added.clock, added.reset], added.out)
    }
    2 => {
      steps = List.filled_by(1 + @rng.below(5), _ => any_step(edit @rng, level))
      added = @patch.add_sequencer(steps)
      @model.add(:sequencer(sequencer.Sequencer(steps)))
      @record(:sequencer(added), [added.clock, added.reset], added.out)
    }
    else => {
      knobs = any_oscillator_knobs(edit @rng, frequency, level)
      added = @patch.add_oscillator(knobs)
      @model.add(:oscillator(oscillator.Oscillator(knobs, rate)))
      @record(:oscillator(added), [added.pitch, added.level], added.out)
    }
  }
}

fn Pair.record(edit self, handle: Handle, inputs: [Input], output: Output) {
  @handles.push(handle)
  @inputs.extend(inputs)
  @outputs.push(output)
}

fn any_oscillator_knobs(edit rng: Rng, frequency: Hertz, level: Level) -> OscillatorKnobs {
  OscillatorKnobs { wave: Wave.all[rng.below(4)], frequency, level }
}

fn any_filter_knobs(edit rng: Rng, cutoff: Hertz) -> FilterKnobs {
  FilterKnobs { mode: FilterMode.all[rng.below(3)], cutoff, resonance: rng.below(101) }
}

fn any_divider_knobs(edit rng: Rng, level: Level, top_divisor: Int) -> DividerKnobs {
  DividerKnobs { divisor: 1 + rng.below(top_divisor), level }
}

fn any_step(edit rng: Rng, level: Level) -> Sample { i16(rng.between(-level, level)) }

// Turns a module's knobs, or edits its tune.
pub fn Pair.adjust(edit self, at: Int) {
  frequency = Hertz.units(@rng.below(300_000))
  level = i32(@rng.below(8_000))
  edit circuit = @model.modules[at].circuit
  match @handles[at] {
    :oscillator(voice) => {
      knobs = any_oscillator_knobs(edit @rng, frequency, level)
      @patch.turn_oscillator(voice, knobs)
      if edit circuit is :oscillator(unit) { unit.turn(knobs, rate) }
    }
    :filter(tone) => {
      knobs = any_filter_knobs(edit @rng, frequency)
      @patch.turn_filter(tone, knobs)
      if edit circuit is :filter(unit) { unit.turn(knobs, rate) }
    }
    :divider(slow) => {
      knobs = any_divider_knobs(edit @rng, level, top_divisor: 6)
      @patch.turn_divider(slow, knobs)
      if edit circuit is :divider(unit) { unit.turn(knobs) }
    }
    :sequencer(tune) => if edit circuit is :sequencer(unit) {
      (step, value) = (@rng.below(unit.steps.size + 1), any_step(edit @rng, level))
      if step == unit.steps.size or @rng.chance(0.2) {
        @patch.insert_step(tune, step, value)
        unit.insert(step, value)
      } else if unit.steps.size > 1 and @rng.chance(0.5) {
        @patch.delete_step(tune, step)
        unit.delete(step)
      } else {
        @patch.set_step(tune, step, value)
        unit.set(step, value)
      }
    }
  }
}

// Sets everything on a module to the value that it has, and doesn't tell the model.
pub fn Pair.touch(edit self, at: Int) {
  match @handles[at] {
    :oscillator(voice) => @patch.turn_oscillator(voice, @patch.oscillator_knobs(voice))
    :filter(tone) => @patch.turn_filter(tone, @patch.filter_knobs(tone))
    :divider(slow) => @patch.turn_divider(slow, @patch.divider_knobs(slow))
    :sequencer(tune) => for step, value in @patch.steps(tune) { @patch.set_step(tune, step, value) }
  }
}

// Returns the output that the module had.
pub fn Pair.remove_any_module(edit self) -> Output {
  at = @rng.below(@outputs.size)
  @patch.remove(@outputs[at])
  @model.remove(at)
  _ = @handles.remove(at)
  @inputs.remove_range(2 * at + 1, 2 * at + 3)
  @outputs.remove(at)
}

pub fn Pair.change_any_cord(edit self) {
  input = if @rng.chance(0.2) { 0 } else { @rng.below(@inputs.size) }
  added = PlainCord { from: @rng.below(@outputs.size), input }
  if @rng.chance(0.4) and @rng.choice(@model.cords) is some(removed) {
    @model.unplug(removed)
    if @rng.chance(0.5) {
      @patch.unplug(@real(removed).from, @real(removed).to)
      return
    }

    @patch.move_cord(@real(removed), @real(added))
  } else {
    @patch.plug(@real(added).from, @real(added).to)
  }

  @model.plug(added)
}

// Many of these changes fail, and many of the moves keep one end or both where they were.
pub fn Pair.fiddle(edit self) {
  var cord = @any_cord()
  if @rng.chance(0.7) { cord = @rng.choice(@model.cords) else cord }
  other = @any_cord()
  moved = PlainCord {
    from: if @rng.chance(0.5) { cord.from } else { other.from },
    input: if @rng.chance(0.5) { cord.input } else { other.input },
  }

  match @rng.below(3) {
    0 => {
      @patch.plug(@real(other).from, @real(other).to)
      @model.plug(other)
    }
    1 => {
      @patch.unplug(@real(cord).from, @real(cord).to) catch _ { return }
      @model.unplug(cord)
    }
    else => {
      @patch.move_cord(@real(cord), @real(moved)) catch _ { return }
      @model.unplug(cord)
      @model.plug(moved)
    }
  }
}

// A new module is spliced in about as often as one that's already there, with cords of its own.
pub fn Pair.splice_any_cord(edit self) {
  var module = @rng.below(@outputs.size), cord = @any_cord()
  if @rng.chance(0.8) { cord = @rng.choice(@model.cords) else cord }
  if @rng.chance(0.5) {
    module = @outputs.size
    @add_any_module()
  }

  if @model.cords.has(cord) {
    @patch.splice(@real(cord), @outputs[module])
    @model.splice(cord, module)
  } else {
    expect @patch.splice(@real(cord), @outputs[module]) fails NotPluggedIn {}
  }
}

pub fn Pair.plug_all_into_speaker(edit self) {
  for from, output in @outputs {
    if @patch.is_plugged(output, speaker) { continue }
    @patch.plug(output, speaker)
    @model.plug(PlainCord { from, input: 0 })
  }
}

fn Pair.any_cord(edit self) -> PlainCord {
  cord = PlainCord { from: @rng.below(@outputs.size), input: @rng.below(@inputs.size) }
  PlainCord { ..cord, is_delayed: @model.closes_loop(cord) }
}

fn Pair.real(self, cord: PlainCord) -> Cord {
  Cord { from: @outputs[cord.from], to: @inputs[cord.input] }
}
