# patchcord

A miniature modular synthesizer for sound toys, as a Stet package. Plug any output of an oscillator,
filter, clock divider or step sequencer into any input, move the cords while it plays, and get
16-bit mono audio. Modules that feed back into each other are stepped one sample at a time, and the
rest run in blocks. The sound is the same at every block size.

## Using it
Add this folder to your project with `stet add DIR toys/patchcord`.

```stet
import toys/patchcord { Cord, OscillatorKnobs, Patch, semitone, speaker }

fn main() {
  var patch = Patch(sample_rate: 48_000)
  slow = patch.add_oscillator(OscillatorKnobs { wave: :square, frequency: 2 })
  fast = patch.add_oscillator(OscillatorKnobs { wave: :square, frequency: 5 })
  tune = patch.add_sequencer([0, 4 * semitone, 7 * semitone, 12 * semitone])
  voice = patch.add_oscillator(OscillatorKnobs { wave: :sine, frequency: 261.626 })
  patch.plug(slow.out, tune.clock)
  patch.plug(tune.out, voice.pitch)
  patch.plug(voice.out, speaker)

  var second = List.filled(48_000, i16(0))
  patch.render(edit second)
  Console.print("step {patch.position(tune)}")  // step 1

  patch.move_cord(Cord { from: slow.out, to: tune.clock }, Cord { from: fast.out, to: tune.clock })
  patch.plug(voice.out, voice.pitch)  // A feedback loop.
  patch.render(edit second)
  Console.print("step {patch.position(tune)}")  // step 2, which is five ticks later
}
```

The demo repatches a tune for 16 seconds, and writes it as a WAV file:

    stet build demo/main.stet -o tmp/demo && tmp/demo > tmp/demo.wav

| Call | What it does |
|-|-|
| `Patch(sample_rate, block_size)` | Makes an empty patch. The block size is 128 if you leave it out, and a larger one works as 128 does. |
| `plug(from, to)` | Adds a cord. A jack takes any number of cords, and an input adds them up and clips the sum. |
| `unplug(from, to)`, `move_cord(cord, moved)` | Fail with `NotPluggedIn` if there's no such cord. |
| `render(edit out)` | Fills a buffer of any size with what reaches `speaker`. |
| `position(sequencer)` | Returns the step that it's on, from 0. |
| `is_plugged(from, to)`, `cords()`, `delayed_cords()` | Describe the cords. The last two allocate a list. |

Adding a module or changing a cord allocates, and takes effect at the next sample. A module's knobs
are set when it's added, and after that it's played through its cords. Only use jacks with the patch
that they came from: in another, they name the wrong module or cause a panic.

## Modules
Every module has one output, `out`, and two inputs. An empty input reads 0.

| Added by | Knobs | Inputs | Output |
|-|-|-|-|
| `add_oscillator(OscillatorKnobs)` | `wave` (`:sine`, `:triangle`, `:saw`, `:square`), `frequency` in Hz, `level` | `pitch`, `level` | The wave, between plus and minus its level |
| `add_filter(FilterKnobs)` | `mode` (`:low_pass`, `:band_pass`, `:high_pass`), `cutoff` in Hz, `resonance` from 0 to 100 | `input`, `cutoff` | The filtered input |
| `add_divider(DividerKnobs)` | `divisor`, `level` | `clock`, `reset` | Its level for the first half of every `divisor` ticks, and then 0 |
| `add_sequencer(steps)` | One or more values | `clock`, `reset` | The current step's value |

- A signal runs from -32,768 to 32,767. A `level` knob is 8,191 unless you set it.
- `pitch` and `cutoff` transpose by one semitone for each 512, which is the constant `semitone`.
- The `level` input is added to the knob. The saw falls, so a slow one there plucks a note.
- `clock` and `reset` tick when their signal rises above 0.

## Feedback
The cord that closes a loop is delayed by one sample, unless the loop already has a delay. It loses
the delay as soon as no loop needs it. No other cord adds any.

## What's proved, and what isn't
Proved:
- `render` never allocates or frees memory, and never loops forever.
- Plugging, unplugging or moving a cord leaves every module exactly as it was, including each
  sequencer's place. Adding a module leaves the others as they were.
- `unplug` and `move_cord` fail exactly when the cord isn't there, and then change nothing.
- The counter inside sequencers and dividers only changes its place when it's given a tick or a
  reset. That it's given the right signals, and every tick in a block, is only tested.
- No signal or knob setting can make a module overflow or panic as it plays. The code that plans the
  blocks, batches the filters and loops, and passes signals between the modules is only tested.

Checked at every change to a patch: no feedback loop is without a delayed cord.

Only tested:
- The sound is identical at every block size, a loop's delay is one sample, and cords outside loops
  add none. Random patches, with cords moving as they play, are compared sample for sample with a
  plain synthesizer that has no blocks or buffers (tests/model.tests).
- The tuning, the waves, the filter's response, and what dividers and sequencers put out.
- The vector code and the shortcuts, such as skipping a filter that's at rest, give the same samples
  as plain steps do.
- Buffers are reused, and each is 320 bytes. A chain or a ring of 100 modules takes two in all, and
  100 oscillators on one input take three and a running sum. Filters and loops run in batches of up
  to 24, so 200 filtered voices take 25. A signal keeps its buffer until its last reader has run, so
  many voices that each go to two places can take one each.

## Speed
These are the best of several runs at 48 kHz, on one core of an x86-64 server with AVX-512. With
only AVX2, patches with no loops take about twice as long, and the others a quarter longer.

bench/toy.stet plays 64 modules and about 100 cords, 128 samples at a time, and changes a cord four
times in each second of sound:

    stet build bench/toy.stet -o tmp/toy && tmp/toy 300

| Patch | Five minutes of sound | Times real time |
|-|-:|-:|
| 16 voices with no loops | 0.6 s | 500 |
| A short loop in every other voice | 1.6 s | 190 |
| Plugged at random | 1.05 s | 285 |

That whole program takes about 480 KB of memory, of which more than half is its code.
bench/main.stet times other sizes:

| Patch | Modules | Block size | Times real time | Moving a cord |
|-|-:|-:|-:|-:|
| No loops | 32 | 1 | 75 | 6 µs |
| No loops | 32 | 128 | 1,470 | 6 µs |
| A loop in each voice | 32 | 128 | 285 | 7 µs |
| Every input plugged at random | 32 | 128 | 155 | 6 µs |
| Every input plugged at random | 1,024 | 128 | 4 | 910 µs |
