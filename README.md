# patchcord

This Stet package is a miniature modular synthesizer for sound toys. It lets a child plug any
oscillator, filter, clock divider or step sequencer into any other, even in a loop, and move the cords
while the sound plays. Your program describes the patch, and gets back 16-bit mono audio.

## Playing a patch
Add this folder to your project with `stet add DIR toys/patchcord`. This program builds a tune of four
notes, gets a second of its sound, and then moves a cord so that it plays faster.

```stet
import toys/patchcord { Cord, OscillatorKnobs, Patch, semitone, speaker }

fn main() {
  // A slow clock steps through a tune, which sets the pitch of a voice.
  var patch = Patch(sample_rate: 48_000)
  slow = patch.add_oscillator(OscillatorKnobs { wave: :square, frequency: 2 })
  fast = patch.add_oscillator(OscillatorKnobs { wave: :square, frequency: 5 })
  tune = patch.add_sequencer([0, 4 * semitone, 7 * semitone, 12 * semitone])
  voice = patch.add_oscillator(OscillatorKnobs { wave: :sine, frequency: 261.626 })
  patch.plug(slow.out, tune.clock)
  patch.plug(tune.out, voice.pitch)
  patch.plug(voice.out, speaker)

  // A toy would send these samples to its sound card.
  var samples = List.filled(48_000, i16(0))
  patch.render(edit samples)
  Console.print("{samples[..4]}")  // [0, 280, 560, 840]
  Console.print("step {patch.position(tune)}")  // step 1

  // The tune goes on from its place, and the fast clock takes it five steps further.
  patch.move_cord(Cord { from: slow.out, to: tune.clock }, Cord { from: fast.out, to: tune.clock })
  patch.render(edit samples)
  Console.print("step {patch.position(tune)}")  // step 2
}
```

To hear a longer example, run the demo, which writes 16 seconds of music as a WAV file:

    stet build demo/main.stet -o tmp/demo && tmp/demo > tmp/demo.wav

## The calls
| Call | What it does |
|-|-|
| `Patch(sample_rate, block_size)` | Makes an empty patch. The block size only affects speed. It's 128 if you leave it out, and a larger one works as 128 does. |
| `add_oscillator(knobs)`, `add_filter(knobs)`, `add_divider(knobs)`, `add_sequencer(steps)` | Add a module, and return its jacks. |
| `remove(out)` | Removes the module that has this output, after unplugging its cords one at a time, newest first. |
| `plug(from, to)` | Adds a cord. A jack takes any number of cords, and an input adds them up and clips the sum. |
| `unplug(from, to)` | Takes out a cord. |
| `move_cord(cord, moved)` | Moves either end of a cord, or both. |
| `splice(cord, out)` | Runs a cord through the module that has this output, which keeps its own cords. The cord is replaced by one into that module's first input, and then one from its output. |
| `render(edit out)` | Fills a buffer of any size with what reaches `speaker`. |
| `cords()`, `delayed_cords()` | Return a new list of all the cords, or of the delayed ones, oldest first. |
| `is_plugged(from, to)` | Says whether a cord is there. |
| `has_output(jack)`, `has_input(jack)` | Say whether a jack is this patch's own. |
| `oscillator_knobs(oscillator)`, `filter_knobs(filter)`, `divider_knobs(divider)` | Return the knobs exactly as they were set. |
| `turn_oscillator(oscillator, knobs)`, `turn_filter(filter, knobs)`, `turn_divider(divider, knobs)` | Set all of a module's knobs. To turn just one, read the others first. |
| `position(sequencer)` | Returns the step that it's on. Steps count from 0. |
| `steps(sequencer)`, `step(sequencer, at)` | Return a copy of the tune, or one step of it. |
| `set_step(sequencer, at, value)`, `insert_step(sequencer, at, value)`, `delete_step(sequencer, at)` | Edit a tune. A step is inserted before `at`, or at the end if that's the number of steps. |

Every change takes effect at the next sample, and leaves the patch's copies alone. If several cords
join the same two jacks, a call takes out the newest.

### When a call fails
A call fails with `NotPluggedIn` if its cord isn't there, and with `NotInPatch` if its module isn't. A
`StepError` is `:no_such_step`, or `:only_step` for deleting a tune's only one. A call that fails
changes nothing.

Jacks belong to the patch that returned them, and to its copies. Plugging in another patch's jack,
moving a cord that's there to one, or asking for its sequencer's position, panics before anything
changes. A removed module's jacks count as another patch's, so ask `has_output` first if it may have
gone.

### Feedback loops
The cord that closes a loop is delayed by one sample, unless the loop already has a delay. It loses
the delay as soon as no loop needs it. No other cord adds any.

A splice keeps the patch's timing: the second new cord takes over the old one's delay, if it had one,
and the other cords stay as they were. But if the module is already joined to the cord's ends, a new
cord may close another loop. Then it's delayed, and any delay that this makes needless is dropped.

## The modules
Every module has one output, `out`, and two inputs. An empty input reads 0.

| Module | Knobs | Inputs | Output |
|-|-|-|-|
| Oscillator | `OscillatorKnobs` has `wave` (`:sine`, `:triangle`, `:saw`, `:square`), `frequency` in Hz and `level` | `pitch`, `level` | The wave, between plus and minus its level |
| Filter | `FilterKnobs` has `mode` (`:low_pass`, `:band_pass`, `:high_pass`), `cutoff` in Hz and `resonance` from 0 to 100 | `input`, `cutoff` | The filtered input |
| Divider | `DividerKnobs` has `divisor` and `level` | `clock`, `reset` | Its level for the first half of every `divisor` ticks, and then 0 |
| Sequencer | It has a list of one or more steps instead | `clock`, `reset` | The current step's value |

- Unless you set them, a `level` knob is 8,191, and a filter is a low-pass with no resonance.
- The `pitch` and `cutoff` inputs transpose by one semitone for each 512, which is the constant
  `semitone`.
- The `level` input is added to the knob. The saw falls, so a slow one there plucks a note.
- A `clock` ticks, and a `reset` sends its module back to its start, when its signal rises above 0.

### Turning knobs and editing tunes
An oscillator goes on from the same point in its cycle, and a filter keeps the sound that's ringing in
it. A divider keeps its count, or the remainder if that doesn't fit the new divisor. A tune stays on the
note that it's playing, or moves at once to the next if that one is deleted. One that's waiting for its
first tick stays at position 0. A turn or an edit is never itself a tick or a reset, but a rise that it
causes counts as usual.

### Changing a reset's cords
When one of a reset's cords is plugged in, unplugged, moved or spliced, or its source is removed, that
reset is skipped for a hundredth of a second of sound, so that its module keeps its place. That's the
sample rate divided by 100, rounded up, and at least two samples. The clock works as usual. A real rise
in that time is lost, and any later one fires, so a spliced filter that's slow to rise can still
restart a tune.

## The limits
- A signal runs from -32,768 to 32,767. With more than 65,536 cords in one input, their sum can be
  wrong.
- After transposing, an oscillator goes no higher than half the sample rate. A cutoff goes no lower
  than 1 Hz, and no higher than 45% of the sample rate, which wins if they clash.
- Two oscillators slowly drift apart, even at exact multiples. To keep a bar in step with its beat,
  make it from the beat with a divider.
- A filter's ringing can rise above 0, so one on a divider's cord can make extra ticks or resets each
  time that the divider falls.
- A patch that was given the same sample rate and the same modules, as far as a jack's, counts as a
  copy and has that jack too. So after you go back to a saved copy, a jack from since then may mean a
  new module that was added with the same knobs.
- A patch panics if it outgrows 32-bit numbers, which takes millions of modules at once.

### Speed
Modules in loops are stepped one sample at a time, which is slower than the blocks that the rest run
in. With fewer than four samples in a block, everything is stepped. These are the best of several runs
at 48 kHz, on one core of an x86-64 server with AVX-512. With only AVX2, patches with no loops take
about twice as long, and the others a quarter longer.

| Patch | Modules | Block size | Times real time | Moving a cord |
|-|-:|-:|-:|-:|
| No loops | 32 | 1 | 75 | 6 µs |
| No loops | 32 | 128 | 1,470 | 6 µs |
| A loop in each voice | 32 | 128 | 285 | 7 µs |
| Every input plugged at random | 32 | 128 | 155 | 6 µs |
| Every input plugged at random | 1,024 | 128 | 4 | 410 µs |
| A toy with 16 voices and no loops | 64 | 128 | 500 | |
| A toy with a short loop in every other voice | 64 | 128 | 190 | |
| A toy that's plugged at random | 64 | 128 | 285 | |

The first five rows are from bench/main.stet. The toy has about 100 cords, and changes one four times
in each second of sound. It takes about 480 KB of memory, of which more than half is its code. This
times five minutes of its sound:

    stet build bench/toy.stet -o tmp/toy && tmp/toy 300

Adding or removing a module, or changing a cord, allocates memory and plans the whole patch again.
Taking out a cord also takes a search for each delayed cord whose loop went through it. Among 1,000
modules, opening 1,000 loops at once takes about 12 ms, and removing a module takes 0.5 ms with three
cords, or 28 ms with a thousand. There's no promise of speed for removing a much-used module among
thousands, which can take seconds, or for a JavaScript build, which may barely keep up with 16 voices.

## What's proved, and what's only tested
The proofs assume that memory doesn't run out, and that Stet's `graph` package works. Unless one says
that a call never panics, it only covers calls that don't. These things are proved:
- A patch sounds the same at every block size, however it's changed and however the calls to `render`
  are cut up.
- In each sample, every module runs once on the clipped sum of its cords, of which just the delayed
  ones are a sample late. That's proved for patches of up to 65,536 cords.
- Every loop has a delay, and no delay could be dropped. A splice keeps the timing wherever that allows.
- A change adds or takes out just the cords and modules that it should, and leaves the other modules as
  they were, apart from a skipped reset. No later call gives the patch a removed module's jacks again.
- Knobs that are turned and steps that are edited read back as they were given, and the module goes on
  as described above.
- Changing a cord never loses a sequencer's place. A reset is skipped for just the time that's given
  above, and fires on every other rise.
- A call fails just when its cord, module or step isn't there, or a tune's only step would go, and then
  it changes nothing. Moving a cord that isn't there never panics.
- Playing, and setting or reading a knob or a single step, never panic or allocate, and `render` always
  ends. A JavaScript build isn't checked for allocation.

The planner, which orders the modules and lends them buffers, isn't proved. Each plan is checked before
it's used, and the proofs cover any plan that passes. A bad one would cause a panic, and never a wrong
sound.

These things are only tested:
- Each module puts out the right signal, a filter keeps to its limits and dies away, and a new module
  starts with the knobs or steps that it was given.
- The plans pass their check, and changing a patch only panics as described above. That's tried on
  random patches of up to 1,000 modules.
- The right cord keeps a loop's delay when several could. Random patches, which are changed as they
  play, are compared with a plain synthesizer.
- Another patch's jacks are told from this one's, which is done by a 64-bit hash.
- A call fails with the right one of the two `StepError`s, and `delayed_cords` is in order.
- Just the modules in loops are stepped, and a plan has no more buffers than it has signals waiting at
  once, and one for silence. No test counts the running sums of inputs with three or more cords.

The timing scripts each compare the best of many tries, and check only these bounds:
- Setting and reading knobs and steps takes at most three times as long among 2,000 modules as among
  five.
- A splice that closes no other loop takes at most four times as long as a plug, among 2,000 loops.
- Unplugging a cord beside 1,000 or more loops takes at most four times as long as plugging it in.
- After 100,000 modules have come and gone, replacing one and playing a sample takes at most three
  times as long as at first, and the patch has stayed within 96 KB.

## What's in each folder
| Folder | What it has |
|-|-|
| The top | patchcord.stet has the calls and their claims, edits.stet their helpers, and terms.stet the terms that the claims use. proved.stet has the laws about several calls, and jacks.stet and roster.stet say which module a jack means. |
| modules/ | These files say what each kind of module does with a sample, and with a block. |
| engine/ | These choose the delayed cords, plan the order and the buffers, and play the plan. |
| proofs/ | This has lemmas, as modules/proofs/ and engine/proofs/ do. `stet prove` saves its long searches in proofs/found/. |
| tests/ | These test a patch through its calls, with a file for each subject, and `stet test` runs them. A test of one file's own code goes beside that file instead. |
| test/ | These scripts are built and run by `stet test --scripts`, to check time, memory and large patches. |
| bench/ | These are the two benchmarks. |
| demo/ | This is the demo. |
