# patchcord

A miniature modular synthesizer for sound toys, as a Stet package. Plug any output of an oscillator,
filter, clock divider or step sequencer into any input, and get 16-bit mono audio. While it plays,
you can move cords, splice modules into them, turn knobs, edit tunes and remove modules. Modules that
feed back into each other are stepped one sample at a time, and the rest run in blocks. The sound is
the same at every block size.

## Using it
Add this folder to your project with `stet add DIR toys/patchcord`.

```stet
import toys/patchcord { Cord, FilterKnobs, NotInPatch, OscillatorKnobs, Patch, semitone, speaker }

fn main() {
  var patch = Patch(sample_rate: 48_000)
  slow = patch.add_oscillator(OscillatorKnobs { wave: :square, frequency: 2 })
  fast = patch.add_oscillator(OscillatorKnobs { wave: :square, frequency: 5 })
  tune = patch.add_sequencer([0, 4 * semitone, 7 * semitone, 12 * semitone])
  voice = patch.add_oscillator(OscillatorKnobs { wave: :sine, frequency: 261.626 })
  patch.plug(slow.out, tune.clock)
  patch.plug(tune.out, voice.pitch)
  patch.plug(voice.out, speaker)

  var second = List.filled(48_000, i16(0))
  patch.render(edit second)
  Console.print("step {patch.position(tune)}")  // step 1

  patch.move_cord(Cord { from: slow.out, to: tune.clock }, Cord { from: fast.out, to: tune.clock })
  patch.plug(voice.out, voice.pitch)  // A feedback loop.
  patch.render(edit second)
  Console.print("step {patch.position(tune)}")  // step 2, which is five ticks later

  tone = patch.add_filter(FilterKnobs { cutoff: 900 })
  patch.splice(Cord { from: voice.out, to: speaker }, tone.out)  // The voice goes through it.
  Console.print("{patch.is_plugged(tone.out, speaker)}")  // true

  knobs = patch.oscillator_knobs(voice)
  patch.turn_oscillator(voice, OscillatorKnobs { ..knobs, frequency: 440 })
  patch.set_step(tune, 1, 3 * semitone)
  patch.insert_step(tune, 0, -5 * semitone)
  patch.delete_step(tune, 4)
  Console.print("{patch.steps(tune)}")  // [-2560, 0, 1536, 3584]
  Console.print("step {patch.position(tune)}")  // step 3, which is still the same note

  patch.remove(tune.out)  // Its cords come out too.
  patch.render(edit second)

  // A finger may still be on the slider of a module that's gone.
  patch.set_step(tune, 0, semitone) catch NotInPatch(_) { Console.print("the tune is gone") }
}
```

The demo repatches a tune for 16 seconds, and writes it as a WAV file:

    stet build demo/main.stet -o tmp/demo && tmp/demo > tmp/demo.wav

| Call | What it does |
|-|-|
| `Patch(sample_rate, block_size)` | Makes an empty patch. The block size is 128 if you leave it out, and a larger one works as 128 does. |
| `plug(from, to)` | Adds a cord. A jack takes any number of cords, and an input adds them up and clips the sum. |
| `unplug(from, to)`, `move_cord(cord, moved)` | Fail with `NotPluggedIn` if there's no such cord, whatever jacks they name. |
| `splice(cord, out)` | Runs a cord through the module that has this output. Fails with `NotInPatch` if there's no such module, or else `NotPluggedIn` if there's no such cord. |
| `render(edit out)` | Fills a buffer of any size with what reaches `speaker`. |
| `position(sequencer)` | Returns the step that it's on, from 0. |
| `is_plugged(from, to)`, `cords()`, `delayed_cords()` | Describe the cords. The last two allocate a list. |
| `has_output(jack)`, `has_input(jack)` | Say whether a jack is this patch's own. |
| `oscillator_knobs(oscillator)`, `filter_knobs(filter)`, `divider_knobs(divider)` | Return the knobs exactly as they were set. |
| `turn_oscillator(oscillator, knobs)`, `turn_filter(filter, knobs)`, `turn_divider(divider, knobs)` | Set all of a module's knobs. To turn just one, read the others first, as above. |
| `steps(sequencer)`, `step(sequencer, at)` | Return a copy of the tune, or one step of it, counting from 0. |
| `set_step(sequencer, at, value)`, `insert_step(sequencer, at, value)`, `delete_step(sequencer, at)` | Edit a tune. A step is inserted before `at`, or at the end if that's the number of steps. |
| `remove(out)` | Removes the module that has this output, and its cords. |

Every change takes effect at the next sample, and leaves the patch's copies alone. Setting or reading
a knob or a single step allocates nothing, and takes no longer in a large patch. Other changes may
allocate.

The calls for knobs, steps and removal fail with `NotInPatch` if the module has been removed or is
another patch's. A `StepError` is `:no_such_step`, or `:only_step` for deleting a tune's only one. A
call that fails changes nothing.

Jacks belong to the patch that returned them, and to its copies. Plugging in another patch's jack,
moving a cord that's there to one, or asking for its sequencer's position, panics before anything
changes. A removed module's jacks count as another patch's, so ask `has_output` first if it may have
gone. A patch that was given the same sample rate and the same modules, as far as the jack's, counts
as a copy. So after you go back to a saved copy, a jack from since then may mean a new module that was
added with the same knobs.

## Modules
Every module has one output, `out`, and two inputs. An empty input reads 0.

| Added by | Knobs | Inputs | Output |
|-|-|-|-|
| `add_oscillator(OscillatorKnobs)` | `wave` (`:sine`, `:triangle`, `:saw`, `:square`), `frequency` in Hz, `level` | `pitch`, `level` | The wave, between plus and minus its level |
| `add_filter(FilterKnobs)` | `mode` (`:low_pass`, `:band_pass`, `:high_pass`), `cutoff` in Hz, `resonance` from 0 to 100 | `input`, `cutoff` | The filtered input |
| `add_divider(DividerKnobs)` | `divisor`, `level` | `clock`, `reset` | Its level for the first half of every `divisor` ticks, and then 0 |
| `add_sequencer(steps)` | One or more values | `clock`, `reset` | The current step's value |

- A signal runs from -32,768 to 32,767. A `level` knob is 8,191 unless you set it.
- `pitch` and `cutoff` transpose by one semitone for each 512, which is the constant `semitone`.
- After transposing, a cutoff goes no lower than 1 Hz, and no higher than 45% of the sample rate. The
  upper limit wins if they clash. The knob reads back as it was set.
- The `level` input is added to the knob. The saw falls, so a slow one there plucks a note.
- `clock` and `reset` tick when their signal rises above 0. A filter's ringing counts, so one on a
  divider's cord can go on making extra ticks or resets, each time that the divider falls.
- Two oscillators slowly drift apart, even at exact multiples. To keep a bar in step with its beat,
  make it from the beat with a divider.

## Changing a module as it plays
- An oscillator goes on from the same point in its cycle, and a filter keeps the sound that's ringing
  in it. A divider keeps its count, or the remainder if that doesn't fit the new divisor.
- A tune stays on the note that it's playing. If that's deleted, it moves at once to the one that
  followed. A tune that's waiting for its first tick stays at position 0.
- A turn or an edit is never itself a tick or a reset, and skips neither. A rise that it causes counts
  as usual.
- A removed module's cords come out as if they'd been unplugged one at a time, newest first.

## Splicing a module into a cord
The cord comes out, or the newest if several join the same two jacks. Two ordinary cords go in, and
are listed last: one from its source to the module's first input (`pitch`, `input` or `clock`), and
then one from the module's output to where it went. The module goes on from where it was, and keeps
any cords that it has.

The patch keeps its timing. The second new cord takes over the old one's delay, if it had one, and the
other cords stay delayed or not, as they were. But if the module is already joined to the cord's ends,
a new cord may close another loop. Then it's delayed, as under Feedback below, and any delay that this
makes needless is dropped, whether it's an older cord's or the one that was to be taken over.

## Changing a reset's cords
When a cord is plugged into a `reset`, pulled out of it, or moved to or from it, that reset doesn't
fire for a hundredth of a second of sound, so its sequencer or divider keeps its place. That's the
sample rate divided by 100, rounded up, and at least two samples. Changing only the cord's source
counts, as a splice does, and so do moving it to where it was and removing its source. The clock works
as usual.

Rises in that time are skipped, and not put off. If the reset reads above 0 in the last of those
samples, it has to fall to 0 or less and rise again before it fires. Another such change starts the
time afresh, and only samples that are played use it up. A failed unplug, move or splice skips nothing.

That has two limits:
- A real rise in that time is skipped too.
- Any later rise fires, even if a change elsewhere or a spliced module made it. So a filter that's
  slow to rise, or that rings, can still restart the tune.

## Feedback
The cord that closes a loop is delayed by one sample, unless the loop already has a delay. It loses
the delay as soon as no loop needs it. No other cord adds any.

## What's proved, and what isn't
The proofs show that a patch plays just what its modules would, one sample at a time. What each module
puts out is only tested. They assume that memory doesn't run out, and that Stet's `graph` package
works. Unless a rule says that a call never panics, it only covers calls that don't.

Proved of the sound:
- Two patches that are given the same modules, cords, splices, turns, edits and removals sound the
  same, whatever their block sizes, and however their calls to `render` are cut up (proved.stet).
- In each sample, every module runs once, on the clipped sum of the cords in each input. A delayed
  cord is exactly one sample late, and no other is late at all (engine/sound.stet). That's proved for
  patches of up to 65,536 cords. With more than that in one input, their sum can be wrong.
- Every feedback loop has a delayed cord. A cord is only delayed if it's in a loop that has no other
  delay, so one that's outside every loop never is.
- `render` never panics, allocates or frees memory, and never loops forever. Setting or reading a
  knob or a single step never panics or allocates. `position`, `is_plugged`, `has_input` and
  `has_output` never allocate. A JavaScript build isn't checked for allocation.
- The space for working out filter tunings and oscillator waves ahead of time is at most 36 KB,
  however large the patch. Its modules, cords, plan and buffers take more, with no fixed limit.

Proved of cords:
- `plug` adds one cord, `unplug` takes out one, `move_cord` does both, and `splice` replaces one with
  the two that are described above. The others stay, in their order.
- `unplug` and `move_cord` fail exactly when the cord isn't there, and `splice` when the module or
  the cord isn't, with the failures that are given above. They then change nothing. Moving a cord
  that isn't there never panics, whatever jacks the move names (proved.stet).
- A splice leaves the other cords delayed or not, as they were, and gives the old cord's delay to the
  second new one. The exception is where that would leave a loop with no delay, or a delay that no
  loop needs. That can only happen if one of the new cords, plugged in alone, would close a loop.
- `delayed_cords` names every delayed cord, and no other.
- Plugging, unplugging, moving or splicing a cord leaves every module exactly as it was, including
  each sequencer's place, except that a reset whose cords changed is skipped for a time.

Proved of clocks and resets:
- As it plays, a sequencer or a divider only changes its place at a tick or a reset. A reset that was
  high in one sample doesn't fire in the next. `position` returns a sequencer's place.
- A reset doesn't fire in the hundredth of a second of sound after one of its cords is plugged in,
  unplugged, moved or spliced, or its source is removed. The clock works as usual in that time. Every
  other rise there sends its module back to its start (proved.stet).

Proved of modules:
- Adding a module leaves the other modules and the cords as they were, and returns its own jacks.
- Knobs that have been turned, and steps that have been set, read back as they were given. Playing
  never changes a knob or a step.
- A turned module is just what a new one with those knobs would be, apart from its point in its cycle,
  its ringing or its count, which go on as described above.
- An edit changes just the step that's named, and moves the tune's position as described above.
- A turn or an edit leaves alone every other module, the cords, the sample that a delayed cord
  carries, whether a clock or a reset is ready to fire, and how much longer a reset is skipped.
  Setting a value that's already there changes nothing at all.
- `remove` takes out one module and just its cords. Every other module keeps its jacks and is as it
  was, except that a reset that lost a cord is skipped for a time. No later call gives the patch the
  removed module's jacks again.
- The calls for knobs, steps and removal fail exactly when the module or step isn't there, or a tune's
  only step would go, and then change nothing.

Checked whenever a patch is planned:
- The planner, which orders the modules and lends them buffers, isn't proved. Each plan is checked
  before it's used: every module has one turn and reads the right signals, and no buffer is reused
  while its signal is still needed (engine/ledger.stet). The proofs above cover any plan that
  passes. One that didn't would cause a panic, and never a wrong sound.

Only tested:
- Changing a patch only panics if it's given a jack to plug in that isn't its own, or has outgrown
  32-bit numbers (at millions of modules at once). The part of that which is proved is that no index,
  sum or conversion can fail.
- The planner's plans pass those checks, and its own. That's tried on every set of cords from three
  modules to their first inputs and the speaker, and on random patches of up to 1,000 modules.
- What each module puts out: the tuning, the waves, the filter's response, and a divider's or a
  sequencer's signal. That includes a cutoff's limits, and that a filter dies away at any cutoff.
- A new module starts with the knobs or the steps that it was added with.
- Which of a loop's cords keeps the delay when another is unplugged or moved, a module is removed, or
  a splice can't keep the timing. Random patches, whose cords and modules change as they play, are
  compared with a plain synthesizer (tests/model.tests).
- Which of the two `StepError`s a call fails with, and the order of `delayed_cords`.
- A slider is as quick with 2,000 modules as with five (test/slider_time.stet). A patch is no slower
  after 100,000 modules have come and gone, and stays within 96 KB (test/all_day.stet). A splice
  that closes no other loop is about as quick as a plug (test/splice_time.stet).
- Just the modules in loops are stepped, and the rest run in blocks. With fewer than four samples in
  a block, everything is stepped.
- Another patch's jacks are told from this one's. That's done by a 64-bit hash.
- A plan has no more buffers than it has signals waiting at once, and one for silence. Each is 320
  bytes. A chain or a ring of 100 modules takes two in all, and 100 oscillators on one input take
  three and a running sum. Filters and loops run in batches of up to 24, so 200 filtered voices take
  25, and random voices with filters and loops take up to 28. A signal keeps its buffer until its
  last reader has run, so many voices that each go to two places can take one each, and so can each
  input of a loop that's fed from outside it. An input with three or more cords uses a running sum
  of 512 bytes, and no test counts those.

## Speed
These are the best of several runs at 48 kHz, on one core of an x86-64 server with AVX-512. With
only AVX2, patches with no loops take about twice as long, and the others a quarter longer.

bench/toy.stet plays 64 modules and about 100 cords, 128 samples at a time, and changes a cord four
times in each second of sound:

    stet build bench/toy.stet -o tmp/toy && tmp/toy 300

| Patch | Five minutes of sound | Times real time |
|-|-:|-:|
| 16 voices with no loops | 0.6 s | 500 |
| A short loop in every other voice | 1.6 s | 190 |
| Plugged at random | 1.05 s | 285 |

That whole program takes about 480 KB of memory, of which more than half is its code.
bench/main.stet times other sizes:

| Patch | Modules | Block size | Times real time | Moving a cord |
|-|-:|-:|-:|-:|
| No loops | 32 | 1 | 75 | 6 µs |
| No loops | 32 | 128 | 1,470 | 6 µs |
| A loop in each voice | 32 | 128 | 285 | 7 µs |
| Every input plugged at random | 32 | 128 | 155 | 6 µs |
| Every input plugged at random | 1,024 | 128 | 4 | 410 µs |

Adding or removing a module, or changing a cord, plans the whole patch again. Unplugging or moving a
cord also takes a search for each delayed cord whose loop went through it, so opening 1,000 loops of
1,000 modules at once takes about 12 ms. Removing a module plans once, but searches for each of its
cords. Among 1,000 modules, that takes 0.5 ms with three cords, and 28 ms with a thousand. A splice
plans once, and only searches as unplugging does if one of its new cords closes another loop.

There's no promise of speed for removing a much-used module among thousands, which can take seconds,
or for a JavaScript build, which may barely keep up with 16 voices.
