// Turns a patch's wiring into the stages that play one block, and shares buffers among them.

import ./network { Group, Network, Node }
import ./stepper { Stepper }
import ./wiring { Wiring }

// A buffer holds one block of one signal. This is its position in the engine's list.
pub type Buffer = Size

// Nothing ever writes to this one.
const silent_buffer = 0

// Runs a node over a whole block. Its output may take over one of its inputs' buffers.
pub data BlockStage { node: Node, first: Buffer, second: Buffer, out: Buffer }

// Steps a feedback group one sample at a time. Its members pass single samples to each other, so
// only a signal that enters or leaves the group has a buffer. An export may take over an import's.
pub data LoopStage { imports: List<Crossing>, members: List<Member>, exports: List<Crossing> }

pub data Member { node: Node, first: Node, second: Node }
pub data Crossing { node: Node, buffer: Buffer }

pub type Stage = block(BlockStage) | feedback(LoopStage)

pub data Plan {
  stages: List<Stage>,
  node_count: Size,
  buffer_count: Size,
  heard: Buffer,
  stepper: Stepper,
}

// After the plan's last stage, its `heard` buffer holds the output of the module that's given here.
pub fn Plan.new(wiring: Wiring, heard: Node) -> Plan {
  require heard < wiring.module_count

  network = Network(wiring)
  groups = network.groups()
  var pool = Pool(network, groups)
  pool.reads_left[heard] += 1

  stages = groups.map(group => match group {
    :single(node) => Stage.block(pool.block_stage(network, node))
    :feedback(nodes) => Stage.feedback(pool.loop_stage(network, nodes))
  })

  Plan {
    stages,
    node_count: network.sources.size,
    buffer_count: pool.size,
    heard: pool.read(heard),
    stepper: Stepper(network, groups, heard),
  }
}

// Lends a buffer to each signal, from the stage that makes it to the last one that reads it.
type Pool {
  size: Size = 1,
  free: List<Buffer> = [],

  // These have an item for each node. Reads from within its own group don't count.
  lent: List<Buffer?>,
  reads_left: List<Int>,
}

fn Pool.new(network: Network, groups: [Group]) -> Pool {
  var pool = Pool {
    lent: List.filled(network.sources.size, none),
    reads_left: List.filled(network.sources.size, 0),
  }

  for group in groups {
    match group {
      :single(node) => for source in network.sources[node] { pool.reads_left[source.node] += 1 }
      :feedback(nodes) => for source in outside_sources(network, nodes) {
        pool.reads_left[source] += 1
      }
    }
  }

  // One read that never comes keeps the silent buffer from being reused.
  pool.lent[network.silence] = silent_buffer
  pool.reads_left[network.silence] += 1
  pool
}

fn outside_sources(network: Network, nodes: [Node]) -> List<Node> {
  var sources = Set<Node>()
  for node in nodes {
    for source in network.sources[node] { sources.add(source.node) }
  }

  sources.difference(Set.of(nodes)).keys()
}

fn Pool.block_stage(edit self, network: Network, node: Node) -> BlockStage {
  first = @read(network.sources[node][0].node)
  second = @read(network.sources[node][1].node)
  out = @lend(node)

  // A module that nobody listens to still has to run, to keep time.
  if @reads_left[node] == 0 { @release(node) }
  BlockStage { node, first, second, out }
}

fn Pool.loop_stage(edit self, network: Network, nodes: [Node]) -> LoopStage {
  imports = outside_sources(network, nodes).map(node => Crossing { node, buffer: @read(node) })
  exported = nodes.filter(node => @reads_left[node] > 0)
  exports = exported.map(node => Crossing { node, buffer: @lend(node) })
  members = nodes.map(node => {
    Member { node, first: network.sources[node][0].node, second: network.sources[node][1].node }
  })

  LoopStage { imports, members, exports }
}

fn Pool.lend(edit self, node: Node) -> Buffer {
  buffer = @free.pop() else @size
  if buffer == @size { @size += 1 }
  @lent[node] = buffer
  buffer
}

fn Pool.read(edit self, node: Node) -> Buffer {
  buffer = @lent[node] else panic("a signal is made before it's read")
  @reads_left[node] -= 1
  if @reads_left[node] == 0 { @release(node) }
  buffer
}

fn Pool.release(edit self, node: Node) {
  @free.push(@lent[node].take() else panic("a buffer is only released once"))
}
