import ../patchcord {
  Hertz, OscillatorKnobs, Output, Patch, Sample, SampleRate, Sequencer, speaker,
}

// The beat ticks ten times a second. The bar is high for the first half of every second.
pub data Toy { patch: Patch, beat: Output, bar: Output, low: Output, high: Output }

pub fn Toy.at_each_block_size(sample_rate: SampleRate = 1_000) -> Toy {
  var patch = Patch(sample_rate, block_size: each(1, 7, 128))
  (beat, bar) = (add_square(edit patch, 10), add_square(edit patch, 1))
  (low, high) = (patch.add_sequencer([0]).out, patch.add_sequencer([1_000]).out)
  Toy { patch, beat, bar, low, high }
}

pub fn add_square(edit patch: Patch, frequency: Hertz) -> Output {
  patch.add_oscillator(OscillatorKnobs { wave: :square, frequency }).out
}

pub fn Toy.add_unheard_tune(edit self) -> Sequencer {
  tune = @patch.add_sequencer([100, 200, 300, 400, 500, 600, 700, 800])
  @patch.plug(@beat, tune.clock)
  tune
}

pub fn Toy.add_tune(edit self) -> Sequencer {
  tune = @add_unheard_tune()
  @patch.plug(tune.out, speaker)
  tune
}

pub fn Toy.play(edit self, count: Size) -> List<Sample> {
  var out = List.filled(count, i16(-1))
  @patch.render(edit out)
  out
}

pub fn held(sample: Sample, count: Size) -> List<Sample> { List.filled(count, sample) }
