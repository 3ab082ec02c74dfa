// The fixed-point numbers that travel along cords. Audio, pitches and clocks are all the same kind
// of signal, which is why anything can be plugged into anything.

// Signed 16-bit audio, where 32,768 stands for 1.
pub type Sample = i16

// A sample, or the sum of several cords' samples. A sum is only clipped where it's used, so the
// order in which its cords were plugged in doesn't matter.
pub type Signal = i32

pub const max_level = 32_767

// The height of a module's output.
pub type Level = i32 where 0 <= it <= max_level

// A quarter of full scale, so that four voices can play together before they clip.
pub const default_level = 8_191

pub inline fn clip(signal: Signal) -> Sample {
  claim if -32_768 <= signal <= 32_767 { result == signal }

  i16(signal.clamp(-32_768, 32_767))
}

pub inline fn clip_int(signal: Int) -> Sample { i16(signal.clamp(-32_768, 32_767)) }

// It takes more than 65,536 cords in one input to saturate the sum.
pub inline fn add(first: Signal, second: Signal) -> Signal { first.saturating_add(second) }

test clip {
  -5      => -5
  32_768  => 32_767
  -32_769 => -32_768
}
