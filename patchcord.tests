// Only the tests that read a Patch's private fields go here. Those that just make its calls are in
// tests/, by subject.

import ./tests/helpers { add_offset, add_square, play }

test "a patch keeps its block size as it changes" {
  var patch = Patch(8, block_size: 64)
  patch.plug(add_offset(edit patch, 5).out, speaker)
  expect patch.player.block_size == 64 and Patch(8).player.block_size == 128
}

// A filter stops just short of its signal, rests there at a lower cutoff, and creeps on at a higher
// one. That's far below one step of the output, so the modules are compared as well as the sound.
test "a resting filter wakes on the sample that its cutoff rises" {
  is_looped = each(false, true)
  has_neighbor = each(false, true)
  runs = [1, 128].map(block_size => {
    var patch = Patch(8_000, block_size)
    beat = add_square(edit patch, 2)
    cutoffs = patch.add_sequencer([24 * semitone, 0, 63 * semitone])
    signal = patch.add_sequencer([100])
    patch.plug(beat, cutoffs.clock)
    for _ in 0..=Int(has_neighbor) {
      tone = patch.add_filter(FilterKnobs { mode: :band_pass, cutoff: 20 })
      patch.plug(signal.out, tone.input)
      patch.plug(cutoffs.out, tone.cutoff)
      patch.plug(tone.out, speaker)
      if is_looped { patch.plug(tone.out, tone.cutoff) }
    }

    // The cutoff rises at sample 8,000, in the middle of a block.
    (play(edit patch, 8_064), patch.modules)
  })

  expect runs[0] == runs[1]
}
