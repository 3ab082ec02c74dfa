# Notes

## Open questions
None.

## Rules that always hold
- **Blocks.** My patch sounds the same whatever the block size, and however I cut up my calls for
  sound.
- **Delays.** Every feedback loop has a one-sample delay in it, and no delay is kept that could be
  dropped. So a cord that isn't in a loop adds none, and a loop that shares no cord with another has
  exactly one. Overlapping loops may have any number.
- **Timing.** The cord that closes a loop takes the delay, so plugging one in never changes the timing
  of those that are already there. A splice keeps my patch's timing too, wherever the rule on delays
  allows.
- **Cords.** Plugging, unplugging, moving or splicing one cord leaves the others plugged in where they
  were.
- **Resets.** Changing a cord never resets a module or loses a sequencer's place, and that goes for
  what I hear. Its only effect on any module is that a reset whose own cords changed doesn't fire for a
  hundredth of a second. Every other rise there sends its module back to its start, whatever made it.
- **Knobs and tunes.** Turning a knob or editing a tune never restarts a module, and is never itself a
  tick or a reset, nor skips one. Setting something to the value that it already has changes no sample.
- **Anything into anything.** I can plug anything in my patch into anything. It's never refused, and
  nothing crashes or overflows. Cords in one input add up, to the limit of 65,536 cords.
- **Jacks.** A jack never comes to mean a different module, unless I go back to a copy. A removed
  module is left with no cords, and its jacks count as another patch's, for good.
- **Mistakes.** A call that names a module or a cord that isn't in my patch fails without a panic,
  whatever other jacks it names, and a call that fails changes nothing. Only three uses of another
  patch's jack panic, and I can ask first: plugging it in, moving a cord that's there to it, and asking
  for its sequencer's position.
- **Copies.** Changing a patch leaves its copies alone.
- **Playing is cheap.** It allocates nothing, and reuses a small set of buffers. There's no fixed limit
  on them, but one is free as soon as its signal has been read, and no sooner. Setting or reading a
  knob or a single step allocates nothing, and takes no longer in a large patch.
- **Removed modules are free.** They cost no time to play. My patch's memory, and the time to change
  it, depend on the most modules that it has held at once, and not on how many have come and gone.
- **Filters.** What's ringing in a filter dies away, since its cutoff goes no lower than 1 Hz and no
  higher than 45% of the sample rate, which wins if they clash.

## Other rules that a user would notice
Modules:
- Modules keep running while they're unplugged. Only removing one stops it.
- A knob jumps to its new value, with no smoothing, so a large turn may click.
- An oscillator starts at the beginning of its cycle when it's added.
- The waves aren't band-limited, so high saws and squares alias, as on an old games console.
- A filter at 1 Hz takes a while to settle: a few seconds with no resonance, and up to 45 with the
  most.
- A filter at 1 Hz may settle off its signal by about 1 for each 40,000 of the sample rate: at most 1
  at 48,000, 2 at 96,000 and 5 at 192,000. A higher cutoff settles closer. It's worse than that at
  sample rates in the millions, and above 26 million a filter at 1 Hz may not move at all.
- The speaker doesn't filter out a steady signal, such as a sequencer's.

Clocks and resets:
- A sequencer puts out its first step until its second tick, so the first tick plays the first note.
  A divider is silent until its first tick, even if it's turned.
- A reset goes to the first step at once. If the clock is high, that tick counts as the first,
  so the tune isn't waiting, and stays on that note if a step is inserted before it.
- A move skips the reset at both its old and its new input, even if only the cord's source changes, or
  it's moved to where it was. Another change starts the skip afresh, and only samples that are played
  use it up.
- A skipped rise isn't put off. If the reset reads above 0 in the last skipped sample, it has to fall to
  0 or less and rise again before it fires.
- A delayed cord brings a rise to a reset one sample late. So if its source rises in the last
  sample that the reset skips, the reset fires in the one after.
- Moving a clock's cord from a low signal to a high one is a tick, as it would be on hardware. So can a
  splice be: for the module if the source is high, and for the old cord's reader if the module's output
  is.

Cords and delays:
- Two cords between the same jacks double the signal, and come out one at a time.
- A moved cord counts as newly plugged in, so it takes the delay if it closes a loop. When unplugging or
  splicing leaves more delays than the loops need, the oldest cords lose theirs first.
- A cord that loses its delay skips one sample of its signal, and one that gains a delay repeats
  one.
- A splice that can't keep the timing isn't refused. With a filter F, and the ring A to B, B to C and
  C to A, whose last cord is delayed:
  - If F already feeds A, splicing it into A to B delays A to F, so C to A loses its delay.
  - If B already feeds F, the same splice delays F to B, and again C to A loses its delay.
  - If F already feeds C, splicing it into C to A delays C to F, so F to A isn't delayed.
- A module can be spliced into one of its own cords, and then it feeds itself.
- After a splice into a delayed cord, the second new cord starts with the module's own last sample.
  The sample that was on its way along the old cord is dropped.

Memory:
- A buffer is 320 bytes, and an input with three or more cords uses a running sum of 512. A chain or a
  ring of 100 modules takes two buffers. Filters and loops run in batches of up to 24, so 200 filtered
  voices take 25. Many voices that each go to two places can take one each, and so can each input of a
  loop that's fed from outside it.
- The space for working out filter tunings and oscillator waves ahead of time is at most 36 KB, however
  large the patch.
- `position`, `is_plugged`, `has_input` and `has_output` allocate nothing. Inserting or deleting a step
  may allocate.

Copies and failures:
- Whether another patch counts as a copy goes by the modules as they were added, including any that
  have since been removed. Turning their knobs or editing their tunes makes no difference to it.
- If a call has several faults, a missing module is reported first, and then a missing cord or step.
  So deleting step 1 of a tune with one step fails as a step that isn't there.
