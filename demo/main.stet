// Plays a tune while a child moves its cords about, and writes it to standard output as a WAV file.

import io
import patchcord {
  Cord, DividerKnobs, FilterKnobs, OscillatorKnobs, Patch, Sample, semitone, speaker,
}

const sample_rate = 48_000

fn main() { io.write_stdout(wav_file(perform())) }

fn perform() -> List<Sample> {
  var patch = Patch(sample_rate), recording = List<Sample>()

  // A slow saw is both the tune's clock and the envelope that plucks each note.
  beat = patch.add_oscillator(OscillatorKnobs { wave: :saw, frequency: 4, level: 4_000 })
  tune = patch.add_sequencer(notes([0, 4, 7, 12, 9, 7, 2, 4]))
  lead = patch.add_oscillator(OscillatorKnobs { wave: :triangle, frequency: 440, level: 4_000 })
  patch.plug(beat.out, tune.clock)
  patch.plug(beat.out, lead.level)
  patch.plug(tune.out, lead.pitch)
  patch.plug(lead.out, speaker)
  recording.append(four_seconds(edit patch))

  // A bass joins in. On every fourth beat, a second sequencer changes the key of both voices.
  bar = patch.add_divider(DividerKnobs { divisor: 4 })
  key = patch.add_sequencer(notes([0, 5, -5, 0]))
  bass = patch.add_oscillator(OscillatorKnobs { wave: :saw, frequency: 110, level: 4_000 })
  wah = patch.add_filter(FilterKnobs { cutoff: 600, resonance: 85 })
  patch.plug(beat.out, bar.clock)
  patch.plug(bar.out, key.clock)
  patch.plug(key.out, lead.pitch)
  patch.plug(key.out, bass.pitch)
  patch.plug(bass.out, wah.input)
  patch.plug(beat.out, wah.cutoff)
  patch.plug(wah.out, speaker)
  recording.append(four_seconds(edit patch))

  // Two feedback loops make the bass growl.
  patch.plug(wah.out, wah.cutoff)
  patch.plug(wah.out, bass.pitch)
  recording.append(four_seconds(edit patch))

  // The growl stops, and the tune carries on from its place with a faster clock.
  hurry = patch.add_oscillator(OscillatorKnobs { wave: :square, frequency: 8 })
  patch.unplug(wah.out, bass.pitch)
  patch.move_cord(Cord { from: beat.out, to: tune.clock }, Cord { from: hurry.out, to: tune.clock })
  recording.append(four_seconds(edit patch))
  recording
}

fn notes(semitones: [Sample]) -> List<Sample> { semitones.map(count => count * semitone) }

// A real toy would pass `render` its sound card's buffer.
fn four_seconds(edit patch: Patch) -> List<Sample> {
  var samples = List.filled(4 * sample_rate, i16(0))
  patch.render(edit samples)
  samples
}

fn wav_file(samples: [Sample]) -> List<u8> {
  data_size = u32(2 * samples.size)
  var file = copy "RIFF".bytes
  file.put_le32(36 + data_size)
  file.extend("WAVEfmt ")
  file.put_le32(16)  // The size of the next six fields.
  file.put_le16(1)   // Uncompressed samples.
  file.put_le16(1)   // One channel.
  file.put_le32(sample_rate)
  file.put_le32(2 * sample_rate)  // Bytes in a second.
  file.put_le16(2)                // Bytes in a sample.
  file.put_le16(16)               // Bits in a sample.
  file.extend("data")
  file.put_le32(data_size)
  for sample in samples { file.put_le16(u16.wrap(sample)) }
  file
}
