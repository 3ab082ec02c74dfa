# Notes

## Open questions
- **Does "a one-sample delay" mean exactly one in every loop?** That can't always be done: if three
  modules all feed each other, no choice of cords gives each of their five loops exactly one. So
  every loop has at least one, a loop that shares no cord with another has exactly one, and no
  delay is kept that could be dropped.
- **Which cord of a loop has the delay?** The spec doesn't say. It's the one that closed the loop,
  so that plugging a cord in never changes the timing of those that are already there.
- **What happens when two cords go into one input?** The spec doesn't say, and names no mixer. They
  add up, so that nothing a child plugs in is refused.

## Rules that always hold
1. My patch sounds the same whatever the block size, and however I cut up my calls for sound.
2. Every feedback loop has a one-sample delay in it.
3. A cord that isn't in a loop adds no delay.
4. Moving a cord never resets a module or loses a sequencer's place.
5. Playing allocates nothing, and a patch reuses a few buffers instead of having one for each module.
6. I can plug anything into anything. It's never refused, and nothing crashes or overflows.
