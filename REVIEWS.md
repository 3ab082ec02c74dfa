# Reviews
These describe the package as it was at each commit. Their bugs have since been mended and their
questions answered, and README.md and NOTES.md say what holds today.

## 2027-01-08, at d8a34e4
Samples count from 0. "The tune" has the eight steps 100, 200, and so on to 800. It goes to the
speaker, and its clock is a 10 Hz square unless another is given. Other knobs are at their defaults.

### Bugs
1. **Splicing a filter into a reset's cord can restart the tune, one sample later.**
   - Input A: at a sample rate of 48,000, plug a 1 Hz square into the tune's reset, and add a
     low-pass filter at 100 Hz. Play 16,800 samples, and splice the filter into the reset's cord. The
     square has been high since sample 0, and stays high until 24,000.
   - Input B: at a sample rate of 1,000, plug the tune's output into its own reset, so that the cord
     is delayed, and add the same filter. Play 350, and splice it into that cord. Every step is above
     0, and so is the filter's output from the first sample after the splice.
   - Right answer: the next five samples are all 400. SPEC.md says that moving a cord never loses a
     sequencer's place, and rule 4 in NOTES.md says that splicing a cord at a reset "never itself
     sends it back to its start", and that this "goes for what I hear". The cord's source didn't rise.
   - What it did: both give 400, 100, 100, 100, 100, at block sizes of 1 and 128. The tune does keep
     its place in A with a cutoff of 900 Hz, and in B with a steady 1,000 on a cord that isn't delayed.
   - Rule 8, README.md's "every other rise fires", and the line in NOTES.md on delayed cords at a
     reset can be read as allowing this. If so, they contradict rule 4, since only the splice made
     this rise.
2. **Moving one end of a cord panics if the module at its other end has been removed.** One finger
   may be dragging a cord when another removes its module.
   - Input: add oscillators A and B, plug A into the speaker, and remove A. Then call
     `move_cord(Cord { from: a.out, to: speaker }, Cord { from: a.out, to: b.pitch })`.
   - Right answer: it fails with `NotPluggedIn`. README.md says that it does if there's no such cord,
     and NOTES.md says of a cord with another patch's jack that "unplugging, moving or splicing it
     fails with `NotPluggedIn`". Rule 11 has a panic for plugging in such a jack, but here there's no
     cord to plug in.
   - What it did: the program stopped with "The call doesn't meet the function's `require` clause".
     Unplugging that cord, splicing it, or moving its other end all fail with `NotPluggedIn`.

### For the owner to decide
- **Should two clocks at exact multiples stay together all day?** At 48 kHz, clock the tune with an
  8 Hz square and reset it with a 1 Hz one. Each note lasts 6,000 samples at first. After an hour the
  first lasts 6,966 and the last 5,034, and after three hours they last 8,898 and 3,102, so a museum's
  toy would limp. Neither README.md nor NOTES.md warns of it.
- **Should a filter that's dropped onto a clock's cord cut a note short?** At 48 kHz, play 15,000
  samples of the tune, and splice a 100 Hz low-pass into its clock's cord, which is high. The next
  samples are 400, 500, 500, though 500 wasn't due until sample 19,200. NOTES.md lets a splice be a
  tick.
- **Is a long gap acceptable when a module is removed from a very large patch?** Plug S into H, H into
  500 oscillators, those into a filter, the filter into 500 more, and those into S. Removing H, which
  has 501 cords, took 0.65 s, where README.md gives 28 ms for a thousand. It took 5.4 s with 1,000 of
  each, and 0.9 ms with 30.
- **Does it matter that a very slow filter never gets back to 0?** A clock or a reset would read it as
  high for good. At 48 kHz, 400 s after a steady 8,191 was removed from a 0.1 Hz low-pass, its output
  was still 2. At 192 kHz it was 14, where NOTES.md says about 5.
- The open question in NOTES.md stands. Its three cases give just the delays that it lists.

### What else was tried, with no bug found
- Another project added the package, and README.md's example printed what it says.
- 40,000 random sessions of 400 calls, which add, remove, plug, unplug, move, splice, turn, edit and
  play. They began with up to 120 modules, and had knobs, step numbers and sample rates at their
  limits. None panicked, and each sounded the same at a block size of 1 as at 4, 33, 128 or 2^50.
- Each filter mode was within 1.3 of a floating-point biquad, at 8, 48 and 192 kHz, with cutoffs from
  20 Hz to 20 kHz and resonances of 0 and 100. Each fell silent once its input was removed.
- A full-scale 440 Hz sine was within 6 of the true one for 0.1 s, at six pitches from the lowest to
  the highest.

Not tried: more than 65,536 cords in one input, which is a limit that the owner has accepted, and
builds for JavaScript or for other processors.

## 2027-01-08, second review, at 6dd7dd0
The code hasn't changed, and both bugs above still happen. "The tune" is as above. A "steady" signal
is a sequencer with that one step.

### Bugs
I found none of a new kind. This is the first bug above, by a route that a cure in `splice` would miss.

1. **A plain `plug` or `move_cord` at a reset can restart the tune too, with no filter or splice.**
   - Input: at a sample rate of 1,000, play 350 samples of the tune. Add a steady 1,000, plug the tune
     into its clock, and plug it into the tune's reset, so that this cord is delayed. Play five more.
   - Right answer: all five are 400. Rule 4 says that plugging or moving a cord at a reset "never
     itself sends it back to its start". The source never rises: NOTES.md says that a sequencer puts
     out its first step from the outset, and this one has no other.
   - What it did: 400, 100, 100, 100, 100, at block sizes of 1 and 128. So does moving the reset's
     cord from an older steady 1,000 to the new one. The tune keeps its place if the new module was
     added one sample earlier, or if the cord isn't delayed.
   - NOTES.md's line on delayed cords at a reset only allows this if being added counts as a rise.

### For the owner to decide
- **Should a filter on a divider's cord keep adding ticks and resets?** Its ringing crosses 0 each
  time the divider falls, so this goes on long after the splice. At 48 kHz, clock the tune with an
  8 Hz square, and reset it with that square divided by 8. Splice a 900 Hz low-pass with no resonance
  into the reset's cord. The tune restarts twice a second, 500 lasts 66 samples, and 600 to 800 are
  never heard. In a cord from a divider to the tune's clock, that filter doubles the tempo. It follows
  from rule 8 and "rises above 0", but neither README.md nor NOTES.md warns of it.
- **Should a jack from before an undo reach a module that's added after it?** Copy a patch, add
  oscillator A, go back to the copy, and add B with the same knobs. `has_output(a.out)` goes from
  false to true, and `remove(a.out)` removes B. README.md's rule on copies allows this, though rule 13
  says that a jack never comes to mean a different module. A toy's new modules often start alike.
- **Should a cutoff of 0 leave a loud offset for good?** At 48 kHz, play 4,825 samples of a 440 Hz sine
  through a 440 Hz band-pass with a resonance of 50. Turn the cutoff to 0, as at the end of a slider,
  and unplug the sine. Ten seconds later the speaker still gets a steady 10,686. NOTES.md only says
  that so slow a filter "may not move at all".
- **Is "overlapping loops may have two" delays, in rule 2, meant as a limit?** They can have more.
  Plug A to B, B to C, C to D, A to D, B to A, C to B and D to C. The loop A, D, C, B has three.
- **Does a JavaScript build have to keep up?** Ten seconds of 16 filtered voices at 48 kHz took 6.4 s
  in node with `--lib js`, 0.28 s with `--lib wasm`, and 0.03 s natively. README.md mentions
  JavaScript builds, but only gives native speeds.

### What else was tried, with no bug found
- 3,000 random sessions of 250 steps matched a separate model of README.md and NOTES.md, which shares
  no code with the package. They had dividers, tunes and squares, with plugs, moves, splices, turns,
  edits, removals, and going back to saved copies. Sound, positions, cords and delays all agreed.
- 400 sessions with every kind of module gave the same samples at block sizes of 1 and 128: natively,
  under valgrind (which has no AVX-512), in JavaScript and in WebAssembly.
- Chains, rings, stars, grids, many small loops, repeated cords, and every module plugged into every
  other. There were 756 patches of 4 to 64 modules, and ten of up to 10,000 modules or cords. None
  panicked, and each sounded the same at both block sizes as modules were removed.
- With its cutoff swept at 2 Hz to 24 kHz, each filter mode was within 1 of a floating-point filter,
  at resonances of 0 and 100. Each fell silent once its input was unplugged.
- Every wave ticks once a cycle, at levels from 1 to 32,767, and at 0.05, 1 and 440 Hz.
- With a copy saved, setting a step, playing and moving a cord are as quick in a tune of a million
  steps as in one of eight.
- The demo writes a valid WAV file that doesn't clip, and a project that uses the package passes
  `stet release`.

Not tried: more than 65,536 cords in one input, and running on ARM, though it builds.
