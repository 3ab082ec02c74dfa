import sim
import tasks
import ./tests/helpers { add_offset, add_square, play }

test "a patch with nothing in its speaker is silent" {
  var patch = Patch(8)
  expect play(edit patch, 0).is_empty() and play(edit patch, 2) == [0, 0]
  _ = add_offset(edit patch, 5)
  expect play(edit patch, 2) == [0, 0]
}

test "a patch keeps its block size as it changes" {
  var patch = Patch(8, block_size: 64)
  patch.plug(add_offset(edit patch, 5).out, speaker)
  expect patch.player.block_size == 64 and Patch(8).player.block_size == 128
}

test "a tick reaches the speaker through a chain of modules in the same sample" {
  var patch = Patch(8, block_size: each(1, 3, 128))
  voice = add_offset(edit patch, 0)
  steps = patch.add_sequencer([10, 20, 30])
  half = patch.add_divider(DividerKnobs { divisor: 2 })
  clock = add_square(edit patch, 4)
  patch.plug(voice.out, speaker)
  patch.plug(steps.out, voice.level)
  patch.plug(half.out, steps.clock)
  patch.plug(clock, half.clock)
  expect play(edit patch, 13) == [10, 10, 10, 10, 20, 20, 20, 20, 30, 30, 30, 30, 10]
}

test "a signal goes round a ring of any length once in each sample" {
  var patch = Patch(8, block_size: each(1, 3, 128))
  ring = List.filled_by(each(1, 2, 7), i => add_offset(edit patch, if i == 0 { 1 } else { 0 }))
  for at, member in ring { patch.plug(member.out, ring[(at + 1) % ring.size].level) }
  patch.plug(ring[ring.size - 1].out, speaker)
  expect play(edit patch, 5) == [1, 2, 3, 4, 5]
}

test "cords in one input are added up before they're clipped" {
  var patch = Patch(8)
  for _ in 0..2 { patch.plug(patch.add_sequencer([30_000]).out, speaker) }
  expect play(edit patch, 1) == [32_767]
  patch.plug(patch.add_sequencer([-29_000]).out, speaker)
  expect play(edit patch, 1) == [31_000]
}

test "a sequencer goes on from its place when its cord moves to a faster clock" {
  var patch = Patch(8)
  slow = add_square(edit patch, 2)
  fast = add_square(edit patch, 4)
  steps = patch.add_sequencer([1, 2, 3, 4, 5])
  patch.plug(slow, steps.clock)
  patch.plug(steps.out, speaker)
  expect play(edit patch, 5) == [1, 1, 1, 1, 2]

  patch.move_cord(Cord { from: slow, to: steps.clock }, Cord { from: fast, to: steps.clock })
  expect patch.position(steps) == 1
  expect play(edit patch, 5) == [2, 3, 3, 4, 4]

  patch.unplug(fast, steps.clock)
  expect play(edit patch, 3) == [4, 4, 4] and patch.position(steps) == 3
}

test "a sequencer goes on from its place when its reset cord moves to a high signal" {
  var patch = Patch(8)
  tune = patch.add_sequencer([1, 2, 3, 4])
  (low, high) = (add_offset(edit patch, 0), add_offset(edit patch, 1))
  patch.plug(add_square(edit patch, 4), tune.clock)
  patch.plug(low.out, tune.reset)
  patch.plug(tune.out, speaker)
  expect play(edit patch, 5) == [1, 1, 2, 2, 3]

  patch.move_cord(Cord { from: low.out, to: tune.reset }, Cord { from: high.out, to: tune.reset })
  expect patch.position(tune) == 2
  expect play(edit patch, 5) == [3, 4, 4, 1, 1]
}

test "any divider is at its level for half of its ticks" (extra: u8, level: Level) {
  divisor = 1 + Int(extra)
  var patch = Patch(8)
  slow = patch.add_divider(DividerKnobs { divisor, level })
  patch.plug(add_square(edit patch, 4), slow.clock)
  patch.plug(slow.out, speaker)
  for at, sample in play(edit patch, 5 * divisor) {
    expect sample == if at % (2 * divisor) < divisor { level } else { 0 }
  }
}

test "any sequencer plays all its steps in turn, and says which one it's on" (steps: Steps) {
  var patch = Patch(8)
  tune = patch.add_sequencer(steps)
  patch.plug(add_square(edit patch, 4), tune.clock)
  patch.plug(tune.out, speaker)
  for at, step in steps + steps {
    expect play(edit patch, 2) == [step, step] and patch.position(tune) == at % steps.size
  }
}

test "an unplugged oscillator keeps time" {
  var patch = Patch(8)
  saw = patch.add_oscillator(OscillatorKnobs { wave: :saw, frequency: 1, level: 4 })
  patch.plug(saw.out, speaker)
  expect play(edit patch, 2) == [4, 3]
  patch.unplug(saw.out, speaker)
  expect play(edit patch, 3) == [0, 0, 0]
  patch.plug(saw.out, speaker)
  expect play(edit patch, 2) == [-1, -2]
}

test "a high knob that's transposed down plays the same note at any sample rate" {
  rate = each(u32(48_000), 8_000)
  var patch = Patch(rate)
  voice = patch.add_oscillator(OscillatorKnobs { wave: :square, frequency: 7_040 })
  patch.plug(patch.add_sequencer([-48 * semitone]).out, voice.pitch)
  patch.plug(voice.out, speaker)
  expect play(edit patch, rate).chunks_by(sample => sample > 0).size == 2 * 440
}

test "a cord that closes a loop carries the sample from just before it was plugged in" {
  var patch = Patch(8)
  offset = add_offset(edit patch, 1)
  patch.plug(offset.out, speaker)
  expect play(edit patch, 2) == [1, 1]
  patch.plug(offset.out, offset.level)
  expect play(edit patch, 2) == [2, 3]
  expect patch.delayed_cords() == [Cord { from: offset.out, to: offset.level }]

  // The sample that's on its way round survives a change elsewhere.
  patch.plug(offset.out, add_offset(edit patch, 0).pitch)
  expect play(edit patch, 2) == [4, 5]
}

test "two cords between the same jacks come out one at a time" {
  var patch = Patch(8)
  offset = add_offset(edit patch, 3)
  for _ in 0..2 { patch.plug(offset.out, speaker) }
  expect play(edit patch, 1) == [6]
  patch.unplug(offset.out, speaker)
  expect play(edit patch, 1) == [3] and patch.is_plugged(offset.out, speaker)
}

test "a cord that isn't there can't be unplugged or moved" {
  var patch = Patch(8)
  cord = Cord { from: add_offset(edit patch, 3).out, to: speaker }
  expect patch.unplug(cord.from, cord.to) fails NotPluggedIn {}
  expect patch.move_cord(cord, cord) fails NotPluggedIn {}
  expect patch.cords().is_empty()
}

// The model's sessions are short and busy. This one has long quiet stretches, as real music does.
fn slow_tune(block_size: BlockSize, call_size: Size) -> List<Sample> {
  var patch = Patch(12_000, block_size), heard = List<Sample>()
  beat = patch.add_oscillator(OscillatorKnobs { wave: :sine, frequency: 9.7 })
  third = patch.add_divider(DividerKnobs { divisor: 3 })
  tune = patch.add_sequencer([0, 2_048, -3_584])
  voice = patch.add_oscillator(OscillatorKnobs { wave: :saw, frequency: 220 })
  tone = patch.add_filter(FilterKnobs { cutoff: 900, resonance: 90 })
  patch.plug(beat.out, third.clock)
  patch.plug(third.out, tune.clock)
  patch.plug(tune.out, voice.pitch)
  patch.plug(voice.out, tone.input)
  patch.plug(tone.out, tone.cutoff)
  patch.plug(tone.out, speaker)
  while heard.size < 12_000 { heard.append(play(edit patch, call_size)) }
  heard
}

test "a second of a slow tune is the same at every block size and call size" {
  expect slow_tune(each(3, 128, 4_097, 100_000), each(480, 12_000)) == slow_tune(1, 1)
}

test "everything can be plugged into everything, with every knob at its limit" {
  rate = each(u32(1), 48_000, u32.max_value())
  frequency = each(Hertz.units(0), Hertz.units(440_000), Hertz.units(Int.max_value()))
  sounds = [1, 64].map(block_size => {
    var patch = Patch(rate, block_size)
    voice = patch.add_oscillator(OscillatorKnobs { wave: :square, frequency, level: 32_767 })
    tone = patch.add_filter(FilterKnobs { mode: :high_pass, cutoff: frequency, resonance: 100 })
    slow = patch.add_divider(DividerKnobs { divisor: Int.max_value(), level: 32_767 })
    tune = patch.add_sequencer([-32_768, 32_767])
    for from in [voice.out, tone.out, slow.out, tune.out] {
      for to in [voice.pitch, voice.level, tone.input, tone.cutoff] { patch.plug(from, to) }
      for to in [slow.clock, slow.reset, tune.clock, tune.reset, speaker] { patch.plug(from, to) }
    }

    play(edit patch, 500)
  })

  expect sounds[0] == sounds[1]
}

test "a filter that's resting in a loop wakes on the sample that its signal changes" {
  sounds = [1, 128].map(block_size => {
    var patch = Patch(8_000, block_size)
    beat = add_square(edit patch, 9)
    tone = patch.add_filter(FilterKnobs { mode: :band_pass, cutoff: 500 })
    patch.plug(beat, tone.input)
    patch.plug(tone.out, tone.cutoff)
    patch.plug(tone.out, speaker)
    play(edit patch, 2_000)
  })

  expect sounds[0] == sounds[1]
}

// A filter stops just short of its signal, rests there at a lower cutoff, and creeps on at a higher
// one. That's far below one step of the output, so the modules are compared as well as the sound.
test "a resting filter wakes on the sample that its cutoff rises" {
  is_looped = each(false, true)
  has_neighbor = each(false, true)
  runs = [1, 128].map(block_size => {
    var patch = Patch(8_000, block_size)
    beat = add_square(edit patch, 2)
    cutoffs = patch.add_sequencer([24 * semitone, 0, 63 * semitone])
    signal = patch.add_sequencer([100])
    patch.plug(beat, cutoffs.clock)
    for _ in 0..=Int(has_neighbor) {
      tone = patch.add_filter(FilterKnobs { mode: :band_pass, cutoff: 20 })
      patch.plug(signal.out, tone.input)
      patch.plug(cutoffs.out, tone.cutoff)
      patch.plug(tone.out, speaker)
      if is_looped { patch.plug(tone.out, tone.cutoff) }
    }

    // The cutoff rises at sample 8,000, in the middle of a block.
    (play(edit patch, 8_064), patch.modules)
  })

  expect runs[0] == runs[1]
}

test "a jack from another patch is never taken for one of this patch's" {
  var patch = Patch(8), other = Patch(8), faster = Patch(9)
  own = add_offset(edit patch, 1)
  patch.plug(own.out, speaker)
  patch.plug(own.out, own.level)

  // The first two are at the same position as this patch's module, and the last is past its end.
  stranger =
    [add_offset(edit other, 2), add_offset(edit faster, 1), add_offset(edit other, 1)][each(0..3)]
  expect not patch.has_output(stranger.out) and not patch.has_input(stranger.level)
  expect not patch.is_plugged(stranger.out, speaker)
    and not patch.is_plugged(own.out, stranger.level)
  expect patch.unplug(stranger.out, speaker) fails NotPluggedIn {}

  cord = Cord { from: own.out, to: speaker }
  expect patch.move_cord(Cord { ..cord, from: stranger.out }, cord) fails NotPluggedIn {}
  expect play(edit patch, 2) == [1, 2]
}

test "a copy of a patch has the jacks that the patch had then" {
  var patch = Patch(8)
  before = add_offset(edit patch, 1)
  var twin = copy patch
  after = patch.add_sequencer([1, 2])
  _ = twin.add_sequencer([2, 1])
  expect twin.has_output(before.out) and twin.has_input(before.pitch) and twin.has_input(speaker)
  expect not twin.has_output(after.out) and not twin.has_input(after.clock)
}

test "plugging in a foreign or removed jack, or asking for its sequencer's place, always panics" {
  sim.allow_panics(1)
  var patch = Patch(8), other = Patch(8)
  (own, removed) = (patch.add_sequencer([1]), patch.add_sequencer([1]))
  patch.remove(removed.out)
  _ = patch.add_sequencer([1])
  stranger = [other.add_sequencer([2]), removed][each(0..2)]
  cord = Cord { from: own.out, to: speaker }
  patch.plug(cord.from, cord.to)

  misuse = each(0..4)
  expect tasks.isolated(() => {
    var used = copy patch
    match misuse {
      0 => used.plug(stranger.out, speaker)
      1 => used.plug(own.out, stranger.clock)
      2 => used.move_cord(cord, Cord { ..cord, from: stranger.out })
      else => _ = used.position(stranger)
    }
  }) fails tasks.StopReport { .. }
}
