// Random sessions, in which a patch has to sound just like the plain synthesizer in model.tests.

import ../patchcord { BlockSize, Output, Sample }
import ./pair { Pair }

// Returns whether the session ended with a loop in the patch and a changing sound.
fn play_at_random(seed: Int, block_size: BlockSize) -> Bool {
  var pair = Pair(seed, block_size), heard = List<Sample>()
  for _ in 0..=pair.rng.below(8) { pair.add_any_module() }
  for _ in 0..12 {
    if pair.rng.chance(0.3) { pair.add_any_module() }
    for _ in 0..pair.rng.below(7) { pair.change_any_cord() }
    pair.expect_same_cords()
    heard = pair.expect_same_sound(fewer_than: 50)
  }

  not pair.patch.delayed_cords().is_empty() and heard.min() != heard.max()
}

test "any patch sounds like the model at any block size, as its cords move" (seed: Int, size: u8) {
  _ = play_at_random(seed, 1 + Int(size) % 64)
}

test "the same sessions agree at each block size, and most of them have loops and make a sound" {
  block_size = each(1, 2, 7, 32, 1_000)
  var lively = 0
  for seed in 0..40 { lively += Int(play_at_random(seed, block_size)) }
  expect lively > 20
}

// With so few jacks, changes keep landing on the same reset.
test "a small patch skips the same resets as the model, however it's fiddled with" (seed: Int) {
  var pair = Pair(seed, block_size: each(1, 128), module_count: 4)
  for _ in 0..60 {
    for _ in 0..pair.rng.below(4) { pair.fiddle() }

    // Every module is heard, so that no lost place goes unnoticed.
    pair.plug_all_into_speaker()
    _ = pair.expect_same_sound(fewer_than: 10)
  }
}

// A large rack has many filters and loops at once, and its slow modules hold still for whole
// blocks.
test "a large rack sounds like the model" {
  var pair = Pair(seed: each(0..12), block_size: 128)
  for _ in 0..pair.rng.between(20, 120) {
    top_millihertz = if pair.rng.chance(0.3) { 3_000 } else { 500_000 }
    pair.add_any_module(top_millihertz)
  }

  for _ in 0..pair.rng.between(2, 4) * pair.module_count() { pair.change_any_cord() }
  for _ in 0..4 {
    pair.change_any_cord()
    _ = pair.expect_same_sound(fewer_than: 200)
  }
}

test "a patch sounds like the model while its modules are changed" (seed: Int) {
  var pair = Pair(seed, block_size: each(1, 7, 128), module_count: 6), removed = List<Output>()
  for _ in 0..20 {
    if pair.module_count() == 0 or pair.rng.chance(0.3) { pair.add_any_module() }
    for _ in 0..pair.rng.below(8) { pair.change_any_cord() }
    if pair.rng.chance(0.3) { removed.push(pair.remove_any_module()) }
    expect not removed.any(out => pair.patch.has_output(out))
    pair.expect_same_cords()

    for at in 0..pair.module_count() {
      if pair.rng.chance(0.3) { pair.adjust(at) } else { pair.touch(at) }
    }

    _ = pair.expect_same_sound(fewer_than: 20)
  }
}

test "a patch sounds like the model while modules are spliced into its cords" (seed: Int) {
  var pair = Pair(seed, block_size: each(1, 7, 128), module_count: 4)
  for _ in 0..20 {
    for _ in 0..pair.rng.below(4) { pair.change_any_cord() }
    if pair.module_count() > 6 { _ = pair.remove_any_module() }
    pair.splice_any_cord()
    pair.expect_same_cords()
    _ = pair.expect_same_sound(fewer_than: 20)
  }
}
