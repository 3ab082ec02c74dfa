// What a patch is meant to sound like, one sample at a time, with no blocks, buffers or order of
// work. None of this is built: it's what the claims compare the real code with.

part proofs/sound

import ../modules/module { Module }
import ../modules/signal { Signal, add, clip }
import ./network { Network, Source }

// A patch between two samples.
pub spec data Rack { network: Network, modules: List<Module> }

// What a node puts out in the coming sample, if its instant sources go back no more than `depth`.
spec fn Rack.output(self, node: Int, depth: Int) -> Signal {
  decreases (depth, 0)

  if depth <= 0 or node == @network.silence { return 0 }
  [first, second] = @network.sources.get(node) else return 0
  (one, other) = (@carried(first, depth - 1), @carried(second, depth - 1))
  module = @modules.get(node) else return add(one, other)
  module.stepped(clip(one), clip(other)).latest
}

spec fn Rack.carried(self, source: Source, depth: Int) -> Signal {
  decreases (depth, 1)

  if source.is_delayed { @latest(source.node) } else { @output(source.node, depth) }
}

pub spec fn Rack.latest(self, node: Int) -> Signal {
  if @modules.get(node) is some(module) { module.latest } else { 0 }
}

pub spec fn Rack.signal(self, node: Int) -> Signal {
  opaque
  @output(node, @network.sources.size)
}

// What reaches a node's first or second input in the coming sample.
pub spec fn Rack.input(self, node: Int, side: Int) -> Signal {
  source = @network.sources.get(node)?.get(side) else return 0
  if source.is_delayed { @latest(source.node) } else { @signal(source.node) }
}

pub spec fn Rack.next(self) -> Rack {
  opaque

  claim identical(result.network, @network) and result.modules.size == @modules.size
  claim every at in 0..@modules.size {
    result.modules[at] == @modules[at].stepped(clip(@input(at, 0)), clip(@input(at, 1)))
  }

  modules = range_list(0, @modules.size).map(at => {
    @modules[at].stepped(clip(@input(at, 0)), clip(@input(at, 1)))
  })

  Rack { network: @network, modules }
}

pub spec fn Rack.after(self, samples: Int) -> Rack {
  claim identical(result.network, @network) and result.modules.size == @modules.size

  if samples <= 0 { self } else { @after(samples - 1).next() }
}
