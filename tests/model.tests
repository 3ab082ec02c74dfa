// A plain synthesizer that has no blocks, groups or buffers. All that it shares with Patch is what
// one module does in a sample and when it's adjusted, which have tests of their own. pair.tests
// drives the two together.

import ../modules/module { Circuit, Module }
import ../patchcord { Sample }

pub const rate = 1_000

// Input 0 is the speaker, and module n has inputs 2n + 1 and 2n + 2.
pub data PlainCord { from: Int, input: Int, is_delayed: Bool = false }

pub data Model {
  modules: List<Module> = [],
  previous: List<Int> = [],
  cords: List<PlainCord> = [],

  // The resets that read above 0 in the last sample.
  high_resets: Set<Int> = Set(),

  // How many samples have been played, and how many had been when each input's cords last changed.
  now: Int = 0,
  changed_at: Map<Int, Int> = Map(),
}

pub fn Model.add(edit self, take circuit: Circuit) {
  @modules.push(Module { circuit })
  @previous.push(0)
}

pub fn Model.closes_loop(self, cord: PlainCord) -> Bool {
  if cord.input == 0 { return false }
  reader = (cord.input - 1) / 2
  reader == cord.from or @cords.any(next => {
    next.from == reader
      and not next.is_delayed
      and @closes_loop(PlainCord { ..next, from: cord.from })
  })
}

pub fn Model.plug(edit self, cord: PlainCord) {
  @changed_at[cord.input] = @now
  @cords.push(PlainCord { ..cord, is_delayed: @closes_loop(cord) })
}

pub fn Model.unplug(edit self, cord: PlainCord) {
  @changed_at[cord.input] = @now
  _ = @cords.remove(@cords.find_last_where(other => other == cord) else panic("it's plugged in"))
  for at in 0..@cords.size { @cords[at].is_delayed = @closes_loop(@cords[at]) }
}

// The second new cord takes over any delay. Then every loop has to have one, and none can be
// needless.
pub fn Model.splice(edit self, cord: PlainCord, module: Int) {
  _ = @cords.remove(@cords.find_last_where(other => other == cord) else panic("it's plugged in"))
  @plug(PlainCord { from: cord.from, input: 2 * module + 1 })
  @changed_at[cord.input] = @now
  second = PlainCord { ..cord, from: module }
  @cords.push(PlainCord { ..second, is_delayed: cord.is_delayed or @closes_loop(second) })
  for at in 0..@cords.size { @cords[at].is_delayed = @closes_loop(@cords[at]) }
}

// Every later module moves down by one, unlike in the real patch.
pub fn Model.remove(edit self, module: Int) {
  for at in reverse 0..@cords.size {
    cord = @cords[at]
    if cord.from == module or input_without(module, cord.input) is none { @unplug(cord) }
  }

  _ = (@modules.remove(module), @previous.remove(module))
  for edit cord in @cords {
    if cord.from > module { cord.from -= 1 }
    cord.input = input_without(module, cord.input) else panic("its cords are out")
  }

  @high_resets = Set.of(@high_resets.filter_map(input => input_without(module, input)))
  @changed_at =
    Map.of_pairs(@changed_at.filter_map((input, time) => (try input_without(module, input), time)))
}

// An input's number once a module has gone, or none if it was that module's.
fn input_without(module: Int, input: Int) -> Int? {
  if input <= 2 * module { input } else if input > 2 * module + 2 { input - 2 } else { none }
}

fn Model.input(edit self, input: Int, edit outputs: List<Int?>) -> Sample {
  var sum = 0
  for cord in @cords.filter(cord => cord.input == input) {
    sum += if cord.is_delayed { @previous[cord.from] } else { @output(cord.from, edit outputs) }
  }

  i16(sum.clamp(-32_768, 32_767))
}

// The model decides for itself when a reset fires, and gives the module a pulse in just that
// sample.
fn Model.reset_pulse(edit self, input: Int, signal: Sample) -> Sample {
  is_skipped = @changed_at.get(input) is some(time) and is_too_soon(@now - time)
  fires = signal > 0 and not @high_resets.has(input) and not is_skipped
  if signal > 0 { @high_resets.add(input) } else { @high_resets.swap_remove(input) }
  i16(fires)
}

// A reset can't fire until both a hundredth of a second and two samples have passed since a change.
fn is_too_soon(samples: Int) -> Bool { 100 * samples < rate or samples < 2 }

fn Model.output(edit self, at: Int, edit outputs: List<Int?>) -> Int {
  if outputs[at] is some(known) { return known }
  first = @input(2 * at + 1, edit outputs)
  var second = @input(2 * at + 2, edit outputs)
  if @modules[at].kind() == :counter { second = @reset_pulse(2 * at + 2, second) }
  sample = Int(@modules[at].step(first, second))
  outputs[at] = sample
  sample
}

pub fn Model.next_sample(edit self) -> Sample {
  var outputs: List<Int?> = List.filled(@modules.size, none)
  @previous = List.filled_by(outputs.size, at => @output(at, edit outputs))
  @now += 1
  @input(0, edit outputs)
}
