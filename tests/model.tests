// Compares Patch with a plain synthesizer that has no blocks, groups or buffers. The two only share
// what one module does in a sample and when it's adjusted, which have tests of their own.

import random { Rng }
import ../modules/divider
import ../modules/filter
import ../modules/module { Circuit, Module }
import ../modules/oscillator
import ../modules/sequencer
import ../patchcord {
  Cord, Divider, Filter, Input, Oscillator, Output, Patch, Sample, Sequencer, speaker,
}

// Input 0 is the speaker, and module n has inputs 2n + 1 and 2n + 2.
data PlainCord { from: Int, input: Int, is_delayed: Bool = false }

data Model {
  modules: List<Module> = [],
  previous: List<Int> = [],
  cords: List<PlainCord> = [],

  // The resets that read above 0 in the last sample.
  high_resets: Set<Int> = Set(),

  // How many samples have been played, and how many had been when each input's cords last changed.
  now: Int = 0,
  changed_at: Map<Int, Int> = Map(),
}

fn Model.closes_loop(self, cord: PlainCord) -> Bool {
  if cord.input == 0 { return false }
  reader = (cord.input - 1) / 2
  reader == cord.from or @cords.any(next => {
    next.from == reader
      and not next.is_delayed
      and @closes_loop(PlainCord { ..next, from: cord.from })
  })
}

fn Model.plug(edit self, cord: PlainCord) {
  @changed_at[cord.input] = @now
  @cords.push(PlainCord { ..cord, is_delayed: @closes_loop(cord) })
}

fn Model.unplug(edit self, cord: PlainCord) {
  @changed_at[cord.input] = @now
  _ = @cords.remove(@cords.find_last_where(other => other == cord) else panic("it's plugged in"))
  for at in 0..@cords.size { @cords[at].is_delayed = @closes_loop(@cords[at]) }
}

// The second new cord takes over any delay. Then every loop has to have one, and none can be
// needless.
fn Model.splice(edit self, cord: PlainCord, module: Int) {
  _ = @cords.remove(@cords.find_last_where(other => other == cord) else panic("it's plugged in"))
  @plug(PlainCord { from: cord.from, input: 2 * module + 1 })
  @changed_at[cord.input] = @now
  second = PlainCord { ..cord, from: module }
  @cords.push(PlainCord { ..second, is_delayed: cord.is_delayed or @closes_loop(second) })
  for at in 0..@cords.size { @cords[at].is_delayed = @closes_loop(@cords[at]) }
}

// Every later module moves down by one, unlike in the real patch.
fn Model.remove(edit self, module: Int) {
  for at in reverse 0..@cords.size {
    cord = @cords[at]
    if cord.from == module or input_without(module, cord.input) is none { @unplug(cord) }
  }

  _ = (@modules.remove(module), @previous.remove(module))
  for edit cord in @cords {
    if cord.from > module { cord.from -= 1 }
    cord.input = input_without(module, cord.input) else panic("its cords are out")
  }

  @high_resets = Set.of(@high_resets.filter_map(input => input_without(module, input)))
  @changed_at =
    Map.of_pairs(@changed_at.filter_map((input, time) => (try input_without(module, input), time)))
}

// An input's number once a module has gone, or none if it was that module's.
fn input_without(module: Int, input: Int) -> Int? {
  if input <= 2 * module { input } else if input > 2 * module + 2 { input - 2 } else { none }
}

fn Model.input(edit self, input: Int, edit outputs: List<Int?>) -> Sample {
  var sum = 0
  for cord in @cords.filter(cord => cord.input == input) {
    sum += if cord.is_delayed { @previous[cord.from] } else { @output(cord.from, edit outputs) }
  }

  i16(sum.clamp(-32_768, 32_767))
}

// The model decides for itself when a reset fires, and gives the module a pulse in just that
// sample.
fn Model.reset_pulse(edit self, input: Int, signal: Sample) -> Sample {
  is_skipped = @changed_at.get(input) is some(time) and @now - time < rate / 100
  fires = signal > 0 and not @high_resets.has(input) and not is_skipped
  if signal > 0 { @high_resets.add(input) } else { @high_resets.swap_remove(input) }
  i16(fires)
}

fn Model.output(edit self, at: Int, edit outputs: List<Int?>) -> Int {
  if outputs[at] is some(known) { return known }
  first = @input(2 * at + 1, edit outputs)
  var second = @input(2 * at + 2, edit outputs)
  if @modules[at].kind() == :counter { second = @reset_pulse(2 * at + 2, second) }
  sample = Int(@modules[at].step(first, second))
  outputs[at] = sample
  sample
}

fn Model.next_sample(edit self) -> Sample {
  var outputs: List<Int?> = List.filled(@modules.size, none)
  @previous = List.filled_by(outputs.size, at => @output(at, edit outputs))
  @now += 1
  @input(0, edit outputs)
}

type Handle = oscillator(Oscillator) | filter(Filter) | divider(Divider) | sequencer(Sequencer)

// A real patch and a model, which are given the same changes.
data Pair {
  patch: Patch,
  model: Model,
  inputs: List<Input>,
  outputs: List<Output> = [],
  handles: List<Handle> = [],
}

const rate = 1_000

fn Pair.add_any_module(edit self, edit rng: Rng, top_millihertz: Int = 300_000) {
  frequency = patchcord.Hertz.units(rng.below(top_millihertz))
  level = i32(rng.below(if rng.chance(0.2) { 32_768 } else { 8_000 }))
  match rng.below(5) {
    0 => {
      knobs = filter.Knobs {
        mode: filter.Mode.all[rng.below(3)],
        cutoff: frequency,
        resonance: rng.below(101),
      }

      added = @patch.add_filter(knobs)
      @handles.push(:filter(added))
      @record(:filter(filter.Filter(knobs, rate)), [added.input, added.cutoff], added.out)
    }
    1 => {
      knobs = divider.Knobs { divisor: 1 + rng.below(4), level }
      added = @patch.add_divider(knobs)
      @handles.push(:divider(added))
      @record(:divider(divider.Divider(knobs)), [added.clock, added.reset], added.out)
    }
    2 => {
      steps = List.filled_by(1 + rng.below(5), _ => i16(rng.between(-level, level)))
      added = @patch.add_sequencer(steps)
      @handles.push(:sequencer(added))
      @record(:sequencer(sequencer.Sequencer(steps)), [added.clock, added.reset], added.out)
    }
    else => {
      knobs = oscillator.Knobs { wave: oscillator.Wave.all[rng.below(4)], frequency, level }
      added = @patch.add_oscillator(knobs)
      @handles.push(:oscillator(added))
      @record(
        :oscillator(oscillator.Oscillator(knobs, rate)),
        [added.pitch, added.level],
        added.out,
      )
    }
  }
}

fn Pair.record(edit self, take circuit: Circuit, inputs: [Input], output: Output) {
  @model.modules.push(Module { circuit })
  @model.previous.push(0)
  @inputs.extend(inputs)
  @outputs.push(output)
}

fn Pair.real(self, cord: PlainCord) -> Cord {
  Cord { from: @outputs[cord.from], to: @inputs[cord.input] }
}

fn Pair.change_any_cord(edit self, edit rng: Rng) {
  input = if rng.chance(0.2) { 0 } else { rng.below(@inputs.size) }
  added = PlainCord { from: rng.below(@outputs.size), input }
  if rng.chance(0.4) and rng.choice(@model.cords) is some(removed) {
    @model.unplug(removed)
    if rng.chance(0.5) {
      @patch.unplug(@real(removed).from, @real(removed).to)
      return
    }

    @patch.move_cord(@real(removed), @real(added))
  } else {
    @patch.plug(@real(added).from, @real(added).to)
  }

  @model.plug(added)
}

fn Pair.expect_same_cords(self) {
  cords = @model.cords
  expect @patch.cords() == cords.map(cord => @real(cord))
  expect @patch.delayed_cords() == cords.filter(cord => cord.is_delayed).map(cord => @real(cord))
}

// Returns whether the session ended with a loop in the patch and a changing sound.
fn play_at_random(seed: Int, block_size: patchcord.BlockSize) -> Bool {
  var rng = random.new(seed), heard = List<Sample>()
  var pair = Pair { patch: Patch(rate, block_size), model: Model {}, inputs: [speaker] }
  for _ in 0..=rng.below(8) { pair.add_any_module(edit rng) }
  for _ in 0..12 {
    if rng.chance(0.3) { pair.add_any_module(edit rng) }
    for _ in 0..rng.below(7) { pair.change_any_cord(edit rng) }

    pair.expect_same_cords()

    heard = List.filled(rng.below(50), i16(0))
    pair.patch.render(edit heard)
    expect heard == List.filled_by(heard.size, _ => pair.model.next_sample())
  }

  not pair.patch.delayed_cords().is_empty() and heard.min() != heard.max()
}

test "any patch sounds like the model at any block size, as its cords move" (seed: Int, size: u8) {
  _ = play_at_random(seed, 1 + Int(size) % 64)
}

test "the same sessions agree at each block size, and most of them have loops and make a sound" {
  block_size = each(1, 2, 7, 32, 1_000)
  var lively = 0
  for seed in 0..40 { lively += Int(play_at_random(seed, block_size)) }
  expect lively > 20
}

// With so few jacks, changes keep landing on the same reset. Many of them fail, and many moves keep
// one end or both where they were.
fn Pair.fiddle(edit self, edit rng: Rng) {
  var cord = @any_cord(edit rng)
  if rng.chance(0.7) { cord = rng.choice(@model.cords) else cord }
  other = @any_cord(edit rng)
  moved = PlainCord {
    from: if rng.chance(0.5) { cord.from } else { other.from },
    input: if rng.chance(0.5) { cord.input } else { other.input },
  }

  match rng.below(3) {
    0 => {
      @patch.plug(@real(other).from, @real(other).to)
      @model.plug(other)
    }
    1 => {
      @patch.unplug(@real(cord).from, @real(cord).to) catch _ { return }
      @model.unplug(cord)
    }
    else => {
      @patch.move_cord(@real(cord), @real(moved)) catch _ { return }
      @model.unplug(cord)
      @model.plug(moved)
    }
  }
}

fn Pair.any_cord(self, edit rng: Rng) -> PlainCord {
  cord = PlainCord { from: rng.below(@outputs.size), input: rng.below(@inputs.size) }
  PlainCord { ..cord, is_delayed: @model.closes_loop(cord) }
}

fn play_while_fiddling(seed: Int, block_size: patchcord.BlockSize) {
  var rng = random.new(seed)
  var pair = Pair { patch: Patch(rate, block_size), model: Model {}, inputs: [speaker] }
  for _ in 0..4 { pair.add_any_module(edit rng) }
  for _ in 0..60 {
    for _ in 0..rng.below(4) { pair.fiddle(edit rng) }

    // Every module is heard, so that no lost place goes unnoticed.
    for from, output in copy pair.outputs {
      if pair.patch.is_plugged(output, speaker) { continue }
      pair.patch.plug(output, speaker)
      pair.model.plug(PlainCord { from, input: 0 })
    }

    var heard = List.filled(rng.below(10), i16(0))
    pair.patch.render(edit heard)
    expect heard == List.filled_by(heard.size, _ => pair.model.next_sample())
  }
}

test "a small patch skips the same resets as the model, however it's fiddled with" (seed: Int) {
  play_while_fiddling(seed, each(1, 128))
}

// A large rack has many filters and loops at once, and its slow modules hold still for whole
// blocks.
fn play_a_rack(seed: Int) {
  var rng = random.new(seed)
  var pair = Pair { patch: Patch(rate), model: Model {}, inputs: [speaker] }
  for _ in 0..rng.between(20, 120) {
    pair.add_any_module(edit rng, if rng.chance(0.3) { 3_000 } else { 500_000 })
  }

  for _ in 0..rng.between(2, 4) * pair.outputs.size { pair.change_any_cord(edit rng) }
  for _ in 0..4 {
    pair.change_any_cord(edit rng)
    var heard = List.filled(rng.below(200), i16(0))
    pair.patch.render(edit heard)
    expect heard == List.filled_by(heard.size, _ => pair.model.next_sample())
  }
}

test "a large rack sounds like the model" { play_a_rack(each(0..12)) }

// Turns a module's knobs, or edits its tune.
fn Pair.adjust(edit self, at: Int, edit rng: Rng) {
  frequency = patchcord.Hertz.units(rng.below(300_000))
  level = i32(rng.below(8_000))
  edit circuit = @model.modules[at].circuit
  match @handles[at] {
    :oscillator(voice) => {
      knobs = oscillator.Knobs { wave: oscillator.Wave.all[rng.below(4)], frequency, level }
      @patch.turn_oscillator(voice, knobs)
      if edit circuit is :oscillator(unit) { unit.turn(knobs, rate) }
    }
    :filter(tone) => {
      knobs = filter.Knobs {
        mode: filter.Mode.all[rng.below(3)],
        cutoff: frequency,
        resonance: rng.below(101),
      }

      @patch.turn_filter(tone, knobs)
      if edit circuit is :filter(unit) { unit.turn(knobs, rate) }
    }
    :divider(slow) => {
      knobs = divider.Knobs { divisor: 1 + rng.below(6), level }
      @patch.turn_divider(slow, knobs)
      if edit circuit is :divider(unit) { unit.turn(knobs) }
    }
    :sequencer(tune) => if edit circuit is :sequencer(unit) {
      (step, value) = (rng.below(unit.steps.size + 1), i16(rng.between(-level, level)))
      if step == unit.steps.size or rng.chance(0.2) {
        @patch.insert_step(tune, step, value)
        unit.insert(step, value)
      } else if unit.steps.size > 1 and rng.chance(0.5) {
        @patch.delete_step(tune, step)
        unit.delete(step)
      } else {
        @patch.set_step(tune, step, value)
        unit.set(step, value)
      }
    }
  }
}

// Sets everything on a module to the value that it has, and doesn't tell the model.
fn Pair.touch(edit self, at: Int) {
  match @handles[at] {
    :oscillator(voice) => @patch.turn_oscillator(voice, @patch.oscillator_knobs(voice))
    :filter(tone) => @patch.turn_filter(tone, @patch.filter_knobs(tone))
    :divider(slow) => @patch.turn_divider(slow, @patch.divider_knobs(slow))
    :sequencer(tune) => for step, value in @patch.steps(tune) { @patch.set_step(tune, step, value) }
  }
}

// Returns the output that the module had.
fn Pair.remove(edit self, at: Int) -> Output {
  @patch.remove(@outputs[at])
  @model.remove(at)
  _ = @handles.remove(at)
  @inputs.remove_range(2 * at + 1, 2 * at + 3)
  @outputs.remove(at)
}

fn play_while_adjusting(seed: Int, block_size: patchcord.BlockSize) {
  var rng = random.new(seed)
  var pair = Pair { patch: Patch(rate, block_size), model: Model {}, inputs: [speaker] }
  for _ in 0..6 { pair.add_any_module(edit rng) }
  var removed = List<Output>()
  for _ in 0..20 {
    if pair.outputs.is_empty() or rng.chance(0.3) { pair.add_any_module(edit rng) }
    for _ in 0..rng.below(8) { pair.change_any_cord(edit rng) }
    if rng.chance(0.3) { removed.push(pair.remove(rng.below(pair.outputs.size))) }
    expect not removed.any(out => pair.patch.has_output(out))
    pair.expect_same_cords()

    for at in 0..pair.handles.size {
      if rng.chance(0.3) { pair.adjust(at, edit rng) } else { pair.touch(at) }
    }

    var heard = List.filled(rng.below(20), i16(0))
    pair.patch.render(edit heard)
    expect heard == List.filled_by(heard.size, _ => pair.model.next_sample())
  }
}

test "a patch sounds like the model while its modules are changed" (seed: Int) {
  play_while_adjusting(seed, each(1, 7, 128))
}

// A new module is spliced in about as often as one that's already there, with cords of its own.
fn Pair.splice_any_cord(edit self, edit rng: Rng) {
  var module = rng.below(@outputs.size), cord = @any_cord(edit rng)
  if rng.chance(0.8) { cord = rng.choice(@model.cords) else cord }
  if rng.chance(0.5) {
    module = @outputs.size
    @add_any_module(edit rng)
  }

  if @model.cords.has(cord) {
    @patch.splice(@real(cord), @outputs[module])
    @model.splice(cord, module)
  } else {
    expect @patch.splice(@real(cord), @outputs[module]) fails patchcord.NotPluggedIn {}
  }
}

fn play_while_splicing(seed: Int, block_size: patchcord.BlockSize) {
  var rng = random.new(seed)
  var pair = Pair { patch: Patch(rate, block_size), model: Model {}, inputs: [speaker] }
  for _ in 0..4 { pair.add_any_module(edit rng) }
  for _ in 0..20 {
    for _ in 0..rng.below(4) { pair.change_any_cord(edit rng) }
    if pair.outputs.size > 6 { _ = pair.remove(rng.below(pair.outputs.size)) }
    pair.splice_any_cord(edit rng)
    pair.expect_same_cords()

    var heard = List.filled(rng.below(20), i16(0))
    pair.patch.render(edit heard)
    expect heard == List.filled_by(heard.size, _ => pair.model.next_sample())
  }
}

test "a patch sounds like the model while modules are spliced into its cords" (seed: Int) {
  play_while_splicing(seed, each(1, 7, 128))
}
