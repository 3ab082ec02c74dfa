// What a patch is meant to sound like, one sample at a time, with no blocks, buffers or order of
// work. None of this is built: it's what the claims compare the real code with.

part proofs/sound

import ../jacks { Side }
import ../modules/module { Module, steps_keep_settings }
import ../modules/pitch { SampleRate }
import ../modules/signal { Sample, Signal, add, clip }
import ./network { Network, Source, wires_into }
import ./routes { Wire }

// A patch between two samples.
pub spec data Rack { network: Network, modules: List<Module> }

// What a node puts out in the coming sample, if its instant sources go back no more than `depth`.
spec fn Rack.output(self, node: Int, depth: Int) -> Signal {
  decreases (depth, 0)

  if depth <= 0 or node == @network.silence { return 0 }
  [first, second] = @network.sources.get(node) else return 0
  (one, other) = (@carried(first, depth - 1), @carried(second, depth - 1))
  module = @modules.get(node) else return add(one, other)
  module.stepped(clip(one), clip(other)).latest
}

spec fn Rack.carried(self, source: Source, depth: Int) -> Signal {
  decreases (depth, 1)

  if source.is_delayed { @latest(source.node) } else { @output(source.node, depth) }
}

pub spec fn Rack.latest(self, node: Int) -> Signal {
  if @modules.get(node) is some(module) { module.latest } else { 0 }
}

pub spec fn Rack.signal(self, node: Int) -> Signal {
  opaque
  @output(node, @network.sources.size)
}

// What reaches a node's first or second input in the coming sample.
pub spec fn Rack.input(self, node: Int, side: Int) -> Signal {
  source = @network.sources.get(node)?.get(side) else return 0
  if source.is_delayed { @latest(source.node) } else { @signal(source.node) }
}

pub spec fn Rack.next(self) -> Rack {
  opaque

  claim identical(result.network, @network) and result.modules.size == @modules.size
  claim every at in 0..@modules.size {
    result.modules[at] == @modules[at].stepped(clip(@input(at, 0)), clip(@input(at, 1)))
  }

  modules = range_list(0, @modules.size).map(at => {
    @modules[at].stepped(clip(@input(at, 0)), clip(@input(at, 1)))
  })

  Rack { network: @network, modules }
}

pub spec fn Rack.after(self, samples: Int) -> Rack {
  claim identical(result.network, @network) and result.modules.size == @modules.size

  if samples <= 0 { self } else { @after(samples - 1).next() }
}

// What a cord carries while the modules step from `before` to `after`: the sample before if it's
// delayed, and otherwise this very one.
pub spec fn on_wire(wire: Wire, before: [Module], after: [Module]) -> Sample {
  modules = if wire.is_delayed { before } else { after }
  modules.get(wire.cord.from.module)?.latest else 0
}

// Whether each module has stepped once, on the clipped sums of the cords in its two inputs.
pub spec fn is_one_sample(wires: [Wire], before: [Module], after: [Module]) -> Bool {
  after.size == before.size and every at, module in before {
    after[at] == module.stepped(
      mix(wires, at, :first, before, after),
      mix(wires, at, :second, before, after),
    )
  }
}

spec fn mix(wires: [Wire], module: Int, side: Side, before: [Module], after: [Module]) -> Sample {
  i16(
    wires_into(wires, module, side).sum(wire => on_wire(wire, before, after)).clamp(-32_768, 32_767)
  )
}

// With more cords than this in one input, their sum could saturate along the way.
pub const most_exact_cords = 65_536
