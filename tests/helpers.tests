import ../patchcord {
  Hertz, Level, Oscillator, OscillatorKnobs, Output, Patch, Sample, SampleRate, Sequencer, speaker,
}

// The beat ticks ten times a second. The bar is high for the first half of every second.
pub data Toy { patch: Patch, beat: Output, bar: Output, low: Output, high: Output }

pub fn Toy.at_each_block_size(sample_rate: SampleRate = 1_000) -> Toy {
  var patch = Patch(sample_rate, block_size: each(1, 7, 128))
  (beat, bar) = (add_square(edit patch, 10), add_square(edit patch, 1))
  (low, high) = (patch.add_sequencer([0]).out, patch.add_sequencer([1_000]).out)
  Toy { patch, beat, bar, low, high }
}

pub fn Toy.add_unheard_tune(edit self) -> Sequencer {
  tune = @patch.add_sequencer([100, 200, 300, 400, 500, 600, 700, 800])
  @patch.plug(@beat, tune.clock)
  tune
}

pub fn Toy.add_tune(edit self) -> Sequencer {
  tune = @add_unheard_tune()
  @patch.plug(tune.out, speaker)
  tune
}

pub fn Toy.play(edit self, count: Size) -> List<Sample> { play(edit @patch, count) }

pub fn play(edit patch: Patch, count: Size) -> List<Sample> {
  var out = List.filled(count, i16(-1))
  patch.render(edit out)
  out
}

pub fn held(sample: Sample, count: Size) -> List<Sample> { List.filled(count, sample) }

pub fn add_square(edit patch: Patch, frequency: Hertz) -> Output {
  patch.add_oscillator(OscillatorKnobs { wave: :square, frequency }).out
}

// A stopped square wave puts out its level knob plus its level input, which makes delays easy to
// count.
pub fn add_offset(edit patch: Patch, level: Level) -> Oscillator {
  patch.add_oscillator(OscillatorKnobs { wave: :square, frequency: 0, level })
}

pub const hum = OscillatorKnobs { wave: :sine, frequency: 50 }

// Three hums in a loop, whose delayed cord is from the last to the first. The first is heard.
pub fn add_ring(edit patch: Patch) -> (Oscillator, Oscillator, Oscillator) {
  (a, b, c) = (patch.add_oscillator(hum), patch.add_oscillator(hum), patch.add_oscillator(hum))
  for (from, to) in [(a, b), (b, c), (c, a)] { patch.plug(from.out, to.pitch) }
  patch.plug(a.out, speaker)
  (a, b, c)
}
