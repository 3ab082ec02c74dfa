# Notes

## Open questions
- **Does "a one-sample delay" mean exactly one in every loop?** That can't always be done: if three
  modules all feed each other, no choice of cords gives each of their five loops exactly one. So
  every loop has at least one, a loop that shares no cord with another has exactly one, and no
  delay is kept that could be dropped.
- **Which cord of a loop has the delay?** The spec doesn't say. It's the one that closed the loop,
  so that plugging a cord in never changes the timing of those that are already there.
- **What happens when two cords go into one input?** The spec doesn't say, and names no mixer. They
  add up, so that nothing a child plugs in is refused.
- **What should another patch's jack do?** The spec doesn't say. It's the programmer's mistake and
  not the child's, so plugging one in panics, and `has_input` and `has_output` can ask first. Making
  it a failure instead would mean that every caller's `plug` could fail.

## Rules that always hold
1. My patch sounds the same whatever the block size, and however I cut up my calls for sound.
2. Every feedback loop has a one-sample delay in it.
3. A cord that isn't in a loop adds no delay.
4. Moving a cord never resets a module or loses a sequencer's place.
5. Playing allocates nothing, and a patch reuses a small set of buffers. One is free for reuse as
   soon as its signal has been read, and no sooner.
6. I can plug anything in my patch into anything. It's never refused, and nothing crashes or
   overflows.
7. Changing one cord leaves the others plugged in where they were.

## Other rules that a user would notice
- Modules keep running while they're unplugged. They can't be removed, and their knobs can't be turned.
- An oscillator starts at the beginning of its cycle when it's added.
- A sequencer puts out its first step until its second tick, so the first tick plays the first note.
  A divider is silent until its first tick.
- A reset goes to the first step at once. If the clock is high, that tick counts as the first.
- Moving a clock cord from a low signal to a high one is a tick, as it would be on hardware.
- Two cords between the same jacks double the signal, and come out one at a time.
- A cord with another patch's jack is never plugged in, so unplugging or moving it fails with
  `NotPluggedIn`.
- A moved cord counts as newly plugged in, so it takes the delay if it closes a loop. When unplugging
  leaves more delays than the loops need, the oldest cords lose theirs first.
- An oscillator goes no higher than half the sample rate, and a cutoff no higher than 45% of it.
  Those limits apply after transposing, so a knob can be set above them.
- The waves aren't band-limited, so high saws and squares alias, as on an old games console.
- The speaker doesn't filter out a steady signal, such as a sequencer's.
