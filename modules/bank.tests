import ./block { capacity }
import ./filter { Knobs }

// With a gain of 0 the charges stay as they are, and a damping of 1/2 makes an odd band a tie. Only
// one low in 16,384 then lets the tie show in the output.
test "a high pass rounds a tie in a lane as it does alone" {
  var unit = Filter(Knobs { mode: :high_pass, cutoff: 0 }, 1_000)
  (unit.damping, unit.band, unit.low) = (one / 2, each(-1, 1), each(8_191..=8_193))
  var bank = Bank(), outs = [[i16(0); capacity]; lane_count]
  bank.load(0, unit)
  tunings = List.filled(lane_count, Tunings { keeps: [one; capacity] })
  bank.run([[0; capacity]; lane_count], tunings, 4, edit outs)
  expect outs[0][0] == unit.pass(0, tunings[0].get(0))
}
