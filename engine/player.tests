import ../jacks { Side }
import ../modules/filter
import ../modules/module { Circuit }
import ../modules/oscillator
import ./helpers { cord_between, wired }

fn a_filter() -> Circuit { :filter(filter.Filter(filter.Knobs { cutoff: 100 }, 1_000)) }

fn a_saw() -> Circuit {
  :oscillator(oscillator.Oscillator(oscillator.Knobs { wave: :saw, frequency: 3 }, 1_000))
}

// Each module feeds this side of the next one, and the last is heard.
fn ring(circuits: [Circuit], side: Side) -> (Player, List<Module>) {
  var wiring = wired(1 + circuits.size, [(circuits.size, speaker)])
  for at in 1..=circuits.size {
    var cord = cord_between(at, at % circuits.size + 1)
    cord.to.side = side
    wiring.plug(cord)
  }

  modules = ([Circuit.speaker] + circuits).map(circuit => Module { circuit })
  (Player(Network(wiring), modules, capacity), modules)
}

test "a long ring doesn't take a block of scratch space for each module" {
  (filters, _) = ring(List.filled(100, a_filter()), :first)
  (saws, _) = ring(List.filled(100, a_saw()), :second)
  expect (filters.scratch.tunings.size, saws.scratch.looper.heights.size) == (24, 24)
}

test "a ring that's too long to work ahead for sounds the same in blocks as in steps" {
  circuits = List.filled_by(60, at => if at % 2 == 0 { a_filter() } else { a_saw() })
  (built, start) = ring(circuits, each(Side.all))
  var player = built, whole = [i16(0); 300], pieces = [i16(1); 300]
  var in_blocks = copy start, in_steps = copy start
  player.play(edit in_blocks, edit whole)
  for at in 0..pieces.size { player.play(edit in_steps, edit pieces[at..at + 1]) }
  expect whole == pieces and in_blocks == in_steps and whole.min() != whole.max()
}

// The stepper would sound the same, but it leaves nothing in the buffers.
test "a whole block is played as one" {
  (built, start) = ring([a_saw()], :first)
  var player = built, modules = start, out = [i16(0); capacity]
  player.play(edit modules, edit out)
  expect player.scratch.buffers.samples[player.plan.heard..][..capacity] == out
    and out.min() != out.max()
}
