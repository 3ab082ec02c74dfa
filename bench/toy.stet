// Times a toy with a rack of 64 modules and 100 cords, which a child repatches as it plays. Its
// arguments are the seconds of sound to play in each shape, and then any shapes to choose.

import patchcord {
  Cord, DividerKnobs, FilterKnobs, FilterMode, Hertz, Input, OscillatorKnobs, Output, Patch, Wave,
  semitone, speaker,
}
import random { Rng }

const sample_rate = 48_000
const call_size = 128
const samples_per_change = sample_rate / 4

// `voices` has no loops, `growls` has a short one in every other voice, and `tangle` is plugged at
// random.
type Shape = voices | growls | tangle

data Usage {}

Usage is Shown {
  fn text(self) -> Text { "usage: toy SECONDS [voices|growls|tangle]..." }
}

fn main() {
  args = Env.args()
  seconds = args.first()?.to_int() else fail Usage {}
  var shapes = List<Shape>()
  for name in args[1..] { shapes.push(Shape.from_name("{name}") else fail Usage {}) }
  if shapes.is_empty() { shapes.extend(Shape.all) }

  for shape in shapes {
    start = Clock.monotonic()
    checksum = play(shape, seconds)
    elapsed = Clock.monotonic() - start
    speed = F64(seconds) / elapsed.float_seconds()
    Console.print("{shape.name} {checksum.hex(16)}")
    Log.line("{shape.name}: {elapsed.ms()} ms, {speed.to_fixed(0)} times real time")
  }
}

// Returns a checksum of the sound.
fn play(shape: Shape, seconds: Int) -> u64 {
  var toy = Toy(shape), samples = List.filled(call_size, i16(0))
  var checksum: u64 = 0, next_change = samples_per_change
  for played in 0..seconds * sample_rate by call_size {
    if played >= next_change {
      toy.change_a_cord()
      next_change += samples_per_change
    }

    toy.patch.render(edit samples)
    var sum: u32 = 0
    for at, sample in samples { sum +%= u32.wrap(sample) *% u32.wrap(2 * at + 1) }
    checksum = (checksum ^ sum) *% 0x100_0000_01b3
  }

  checksum
}

// The jacks that a cord can be moved among without changing the shape of the patch.
data Role { outputs: List<Output>, inputs: List<Input> }
data Lead { cord: Cord, role: Size }

type Toy {
  patch: Patch,
  rng: Rng,
  roles: List<Role> = [],
  leads: List<Lead> = [],

  // The roles of the cords that have been pulled out.
  loose: List<Size> = [],
}

fn Toy.new(shape: Shape) -> Toy {
  var toy = Toy { patch: Patch(sample_rate), rng: random.new(1) }
  rack = Rack(edit toy.patch, edit toy.rng)
  match shape {
    :voices => toy.plug_voices(rack)
    :growls => {
      toy.plug_voices(rack)
      toy.plug_loops(rack)
    }
    :tangle => toy.plug_at_random(rack)
  }

  toy
}

fn Toy.plug_voices(edit self, rack: Rack) {
  slow = rack.slow.map(oscillator => oscillator.out)
  (clocks, envelopes, vibratos, sweeps) = (slow[..4], slow[4..8], slow[8..12], slow[12..])
  for divider in rack.dividers { @add_cords(clocks, [divider.clock]) }
  for tune in rack.tunes {
    @add_cords(rack.dividers.map(divider => divider.out), [tune.clock])
  }

  for at, voice in rack.voices {
    tone = rack.filters[at]
    @add_cords(rack.tunes.map(tune => tune.out), [voice.pitch])
    @add_cords(envelopes, [voice.level])
    @add_cords([voice.out], [tone.input])
    @add_cords([tone.out], [speaker])
    if at % 4 < 2 { @add_cords(vibratos, [voice.pitch]) }
    if at % 5 != 0 { @add_cords(sweeps, [tone.cutoff]) }
  }
}

fn Toy.plug_loops(edit self, rack: Rack) {
  for at in 0..8 {
    (voice, tone) = (rack.voices[2 * at], rack.filters[2 * at])
    match at % 5 {
      0 => @add_cords([tone.out], [voice.pitch])
      1 => @add_cords([tone.out], [tone.cutoff])
      2 => @add_cords([tone.out], [voice.level])
      3 => @add_cords([voice.out], [voice.pitch])
      else => @add_cords([tone.out], [tone.input])
    }
  }
}

fn Toy.plug_at_random(edit self, rack: Rack) {
  jacks = (rack.voices + rack.slow).map(unit => (unit.out, [unit.pitch, unit.level]))
    + rack.filters.map(unit => (unit.out, [unit.input, unit.cutoff]))
    + rack.dividers.map(unit => (unit.out, [unit.clock, unit.reset]))
    + rack.tunes.map(unit => (unit.out, [unit.clock, unit.reset]))

  var outputs = List<Output>(), inputs = List<Input>()
  for (output, pair) in jacks {
    outputs.push(output)
    inputs.extend(pair)
  }

  @add_cords(outputs, [speaker], count: 16)
  @add_cords(outputs, inputs, count: 86)
}

fn Toy.add_cords(edit self, outputs: [Output], inputs: [Input], count: Size = 1) {
  @roles.push(Role { outputs, inputs })
  for _ in 0..count { @plug(@roles.size - 1) }
}

fn Toy.plug(edit self, role: Size) {
  cord = @any_cord(role)
  @patch.plug(cord.from, cord.to)
  @leads.push(Lead { cord, role })
}

fn Toy.any_cord(edit self, role: Size) -> Cord {
  Cord {
    from: @rng.choice(@roles[role].outputs) else panic("a role has an output"),
    to: @rng.choice(@roles[role].inputs) else panic("a role has an input"),
  }
}

// Plugs in, pulls out or moves one cord. No more than four are out at once.
fn Toy.change_a_cord(edit self) {
  at = @rng.below(@leads.size)
  lead = @leads[at]
  if @rng.below(3) == 0 {
    @leads[at].cord = @any_cord(lead.role)
    @patch.move_cord(lead.cord, @leads[at].cord)
  } else if @rng.below(4) < @loose.size {
    @plug(@loose.remove(0))
  } else {
    @patch.unplug(lead.cord.from, lead.cord.to)
    @loose.push(@leads.swap_remove(at).role)
  }
}

data Rack {
  voices: List<patchcord.Oscillator>,
  slow: List<patchcord.Oscillator>,
  filters: List<patchcord.Filter>,
  dividers: List<patchcord.Divider>,
  tunes: List<patchcord.Sequencer>,
}

// The slow oscillators come in fours. Their frequencies are in millihertz.
table Job  | wave: Wave | slowest: Int | fastest: Int | level: i32 {
  clock    | :square    | 2_000        | 12_000       | 8_191
  envelope | :saw       | 1_000        | 6_000        | 2_000
  vibrato  | :sine      | 4_000        | 7_000        | 256
  sweep    | :triangle  | 100          | 2_000        | 8_191
}

fn Rack.new(edit patch: Patch, edit rng: Rng) -> Rack {
  Rack {
    voices: List.filled_by(16, at => {
      frequency = Hertz.units(rng.between(55_000, 880_000))
      patch.add_oscillator(OscillatorKnobs { wave: Wave.all[at / 4], frequency, level: 2_000 })
    }),
    slow: List.filled_by(16, at => {
      job = Job.all[at / 4]
      frequency = Hertz.units(rng.between(job.slowest, job.fastest))
      patch.add_oscillator(OscillatorKnobs { wave: job.wave, frequency, level: job.level })
    }),
    filters: List.filled_by(16, at => {
      cutoff = Hertz(rng.between(300, 4_000))
      patch.add_filter(FilterKnobs {
        mode: FilterMode.all[at % 3],
        cutoff,
        resonance: rng.below(91),
      })
    }),
    dividers: List.filled_by(8, at => patch.add_divider(DividerKnobs { divisor: 1 + at })),
    tunes: List.filled_by(8, _ => {
      patch.add_sequencer(List.filled_by(16, _ => i16(rng.between(-12, 12) * semitone)))
    }),
  }
}
