# Notes

## Open questions
None.

## Rules that always hold
1. My patch sounds the same whatever the block size, and however I cut up my calls for sound.
2. Every feedback loop has at least one one-sample delay in it, and no delay is kept that could be
   dropped. A loop that shares no cord with another has exactly one. Overlapping loops may have any
   number.
3. A cord that isn't in a loop adds no delay.
4. Moving a cord never resets a module or loses a sequencer's place, and that goes for what I hear:
   plugging, unplugging, moving or splicing a cord at a module's reset never itself sends it back to
   its start. A change may affect whether that reset is ready to fire, and nothing else in any
   module. A rise that comes after rule 8's time counts as a real one, whatever made it.
5. Playing allocates nothing, and a patch reuses a small set of buffers. There's no fixed limit on
   them, but one is free for reuse as soon as its signal has been read, and no sooner. Listing the
   cords may allocate the list that it returns. Setting or reading a knob or a single step allocates
   nothing, and takes no longer in a large patch.
6. I can plug anything in my patch into anything. It's never refused, and nothing crashes or
   overflows.
7. Changing one cord leaves the others plugged in where they were.
8. A reset never fires in the hundredth of a second after one of its own cords changes, and every
   other rise there sends its module back to its start.
9. The cord that closes a loop takes the delay, so plugging one in never changes the timing of those
   that are already there.
10. Cords in one input add up, to the limit of 65,536 that README.md gives.
11. Plugging in another patch's jack panics, as does moving a cord that's there to one, and I can ask
    first with `has_input` and `has_output`. A removed module's jacks count as another patch's, for
    good.
12. Turning a knob or editing a tune never restarts a module, and is never itself a tick or a reset,
    nor skips one. Setting something to the value that it already has changes no sample.
13. A jack never comes to mean a different module, and no cord is left in a removed one. That doesn't
    cover going back to a copy: an old jack may then mean a new module that was added with the same
    knobs.
14. Turning, editing, splicing in or removing a module that isn't in my patch, or reading its knobs or
    steps, fails without a panic. A call that fails changes nothing.
15. A removed module costs no time to play. My patch's memory, and the time to change it, depend on
    the most modules that it has held at once, and not on how many have come and gone.
16. Changing a patch leaves its copies alone.
17. A splice replaces one cord with two, and every other cord stays plugged in where it was.
18. A splice keeps my patch's timing wherever rule 2 allows: the second new cord takes over the old
    one's delay, if it had one, and the other cords stay delayed or not, as they were.
19. Moving a cord that isn't there never panics, and changes nothing, whatever jacks it names.
20. A cutoff goes no lower than 1 Hz, and no higher than 45% of the sample rate, which wins if they
    clash. So what's ringing in a filter dies away.

## Other rules that a user would notice
- Modules keep running while they're unplugged. Only removing one stops it.
- Whether another patch counts as a copy goes by the modules as they were added, including any that
  have since been removed. Turning their knobs or editing their tunes makes no difference to it.
- If a call has several faults, a missing module is reported first, and then a missing cord or step.
  So deleting step 1 of a tune with one step fails as a step that isn't there.
- A knob jumps to its new value, with no smoothing, so a large turn may click.
- A divider that's waiting for its first tick stays silent when it's turned.
- An oscillator starts at the beginning of its cycle when it's added.
- A sequencer puts out its first step until its second tick, so the first tick plays the first note.
  A divider is silent until its first tick.
- A reset goes to the first step at once. If the clock is high, that tick counts as the first,
  so the tune isn't waiting, and stays on that note if a step is inserted before it.
- A delayed cord brings a rise to a reset one sample late. So if its source rises in the last
  sample that the reset skips, the reset fires in the one after.
- Moving a clock cord from a low signal to a high one is a tick, as it would be on hardware.
- Two cords between the same jacks double the signal, and come out one at a time.
- A cord with another patch's jack is never plugged in, so unplugging, moving or splicing it fails
  with `NotPluggedIn`.
- A moved cord counts as newly plugged in, so it takes the delay if it closes a loop. When unplugging or
  splicing leaves more delays than the loops need, the oldest cords lose theirs first.
- Rule 2 outranks a splice's timing, and the splice isn't refused. They only clash if the module is
  already joined to the cord's ends, so that a new cord closes another loop. With a filter F, and the
  ring A to B, B to C and C to A, whose last cord is delayed:
  - If F already feeds A, splicing it into A to B delays A to F, so C to A loses its delay.
  - If B already feeds F, the same splice delays F to B, and again C to A loses its delay.
  - If F already feeds C, splicing it into C to A delays C to F, so F to A isn't delayed.
- A module can be spliced into one of its own cords, and then it feeds itself.
- After a splice into a delayed cord, the second new cord starts with the module's own last sample.
  The sample that was on its way along the old cord is dropped.
- A splice into a clock's cord can be a tick, as a move can: for the module if the source is high,
  and for the old cord's reader if the module's output is.
- A cord that loses its delay skips one sample of its signal, and one that gains a delay repeats
  one.
- An oscillator goes no higher than half the sample rate. That applies after transposing, so its knob
  can be set higher.
- A filter at 1 Hz may settle off its signal by about 1 for each 40,000 of the sample rate: at most 1
  at 48,000, 2 at 96,000 and 5 at 192,000. A higher cutoff settles closer. It's worse than that at
  sample rates in the millions, and above 26 million a filter at 1 Hz may not move at all.
- A filter at 1 Hz takes a while to settle: a few seconds with no resonance, and up to 45 with the
  most.
- The waves aren't band-limited, so high saws and squares alias, as on an old games console.
- The speaker doesn't filter out a steady signal, such as a sequencer's.
