// The buffers that carry a block of each signal from one stage to the next, and the adders that
// combine them.

import ../modules/block { Block, WideBlock, capacity }
import ../modules/signal { Sample, Signal, add, clip }

// Where a block starts among the samples.
pub type Buffer = u32

// Which of the sums has the total, so far, of an input's cords. It's too wide for a Buffer.
pub type Sum = u32

// A module's work on one block. Its output may take over one of its inputs' buffers.
pub data Job { module: u32, first: Buffer, second: Buffer, out: Buffer }

pub data Buffers { samples: List<Sample> = [], sums: List<WideBlock> = [] }

pub spec fn Buffers.has(self, buffer: Buffer) -> Bool { buffer + capacity <= @samples.size }

pub spec fn Buffers.block(self, buffer: Buffer) -> Block {
  opaque

  claim if @has(buffer) {
    every at in 0..capacity { result[at] == @samples[buffer + at] }
  }

  var samples = [i16(0); capacity]
  for at in 0..capacity { samples[at] = @samples.get(buffer + at) else 0 }
  samples
}

pub spec fn Buffers.differs_only_in(self, other: Buffers, buffer: Buffer) -> Bool {
  other.samples.size == @samples.size and other.sums == @sums and every at in 0..@samples.size {
    buffer <= at < buffer + capacity or other.samples[at] == @samples[at]
  }
}

pub spec fn Buffers.differs_only_in_sum(self, other: Buffers, sum: Sum) -> Bool {
  other.samples == @samples
    and other.sums.size == @sums.size
    and every at in 0..@sums.size { at == sum or other.sums[at] == @sums[at] }
}

pub spec fn Buffers.total(self, adder: Adder, at: Size) -> Signal {
  require at < capacity

  match adder {
    :pair(first, second, _) | :start(first, second, _) => add(@block(first)[at], @block(second)[at])
    :extend(sum, second) | :finish(sum, second, _) =>
      add(@sums.get(sum)?.get(at) else 0, @block(second)[at])
  }
}

pub spec fn are_apart(one: Buffer, other: Buffer) -> Bool { (Int(one) - other).abs() >= capacity }

pub inline fn Buffers.read(self, buffer: Buffer) -> Block {
  proved require @has(buffer)
  claim identical(result, @block(buffer))

  var samples = [i16(0); capacity]
  stored = @samples[buffer..Int(buffer) + capacity]
  for at in 0..capacity { samples[at] = stored[at] }
  samples
}

pub inline fn Buffers.write(edit self, buffer: Buffer, samples: Block) {
  proved require @has(buffer)
  claim @block(buffer) == samples and (old self).differs_only_in(self, buffer)

  edit stored = @samples[buffer..Int(buffer) + capacity]
  for at in 0..capacity { stored[at] = samples[at] }
}

// Two cords in one input are a pair. With more, a sum is started, extended and finished.
pub type Adder =
  | pair(Buffer, Buffer, Buffer)
  | start(Buffer, Buffer, Sum)
  | extend(Sum, Buffer)
  | finish(Sum, Buffer, Buffer)

pub spec fn Buffers.has_all_of(self, adder: Adder) -> Bool {
  match adder {
    :pair(first, second, out) => @has(first) and @has(second) and @has(out)
    :start(first, second, sum) => @has(first) and @has(second) and sum < @sums.size
    :extend(sum, second) => sum < @sums.size and @has(second)
    :finish(sum, second, out) => sum < @sums.size and @has(second) and @has(out)
  }
}

// Whether `after` has the adder's totals, and is otherwise the same.
pub spec fn Buffers.adds_to(self, after: Buffers, adder: Adder) -> Bool {
  @has_all_of(adder) and match adder {
    :pair(_, _, out) | :finish(_, _, out) => @differs_only_in(after, out)
      and every at in 0..capacity { after.samples[out + at] == clip(@total(adder, at)) }
    :start(_, _, sum) | :extend(sum, _) => @differs_only_in_sum(after, sum)
      and every at in 0..capacity { after.sums[sum][at] == @total(adder, at) }
  }
}

pub inline fn Buffers.add_block(edit self, adder: Adder) {
  proved require @has_all_of(adder)
  claim (old self).adds_to(self, adder)
  claim never panics

  match adder {
    :pair(first, second, out) => {
      var total = @read(first)
      cord = @read(second)
      for at in 0..capacity { total[at] = total[at].saturating_add(cord[at]) }
      @write(out, total)
    }
    :start(first, second, sum) => {
      (earlier, cord) = (@read(first), @read(second))
      edit total = @sums[sum]
      for at in 0..capacity { total[at] = i32(earlier[at]) + cord[at] }
    }
    :extend(sum, second) => {
      cord = @read(second)
      edit total = @sums[sum]
      for at in 0..capacity { total[at] = add(total[at], cord[at]) }
    }
    :finish(sum, second, out) => {
      var total = @read(second)
      earlier = @sums[sum]
      for at in 0..capacity { total[at] = clip(add(earlier[at], total[at])) }
      @write(out, total)
    }
  }
}
