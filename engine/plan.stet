// Turns a patch's wiring into the stages that play one block, and shares buffers among them.

import ../modules/block { capacity }
import ./buffers { Adder, Buffer, Job }
import ./network { Group, Network, Node }
import ./schedule { batches }
import ./stepper { Stepper }
import ./wiring { Wiring }

// Steps a feedback group one sample at a time. Its members pass single samples to each other, so
// only a signal that enters or leaves the group has a buffer. An export may take over an import's.
pub data LoopStage { imports: List<Crossing>, members: List<Member>, exports: List<Crossing> }

pub data Member { node: Node, first: Node, second: Node }
pub data Crossing { node: Node, buffer: Buffer, is_sum: Bool = false }

pub type Stage = block(Job) | add(Adder) | filters(List<Job>) | feedback(LoopStage)

pub data Plan {
  stages: List<Stage>,
  node_count: Size,
  buffer_count: Size,
  sum_count: Size,
  heard: Buffer,
  stepper: Stepper,
}

// After the plan's last stage, its `heard` buffer holds the output of the module that's given here.
pub fn Plan.new(wiring: Wiring, heard: Node, is_filter: [Bool]) -> Plan {
  require heard < wiring.module_count

  network = Network(wiring)
  groups = network.groups()
  var pool = Pool(network, groups)
  pool.reads_left[heard] += 1

  stages = batches(network, groups, is_filter).map(batch => match batch {
    :single(node) => pool.single_stage(network, node)
    :filters(nodes) => Stage.filters(pool.filter_jobs(network, nodes))
    :loops(nodes) => Stage.feedback(pool.loop_stage(network, nodes))
  })

  Plan {
    stages,
    node_count: network.sources.size,
    buffer_count: pool.buffers.count,
    sum_count: pool.sums.count,
    heard: pool.read(network, heard),
    stepper: Stepper(network, groups, heard),
  }
}

// Lends a buffer to each signal, from the stage that makes it to the last one that reads it.
type Pool {
  buffers: Shelf = Shelf { spacing: capacity },
  sums: Shelf = Shelf { spacing: 1 },

  // These have an item for each node. Reads from within its own group don't count.
  lent: List<u32?>,
  reads_left: List<Int>,
}

fn Pool.new(network: Network, groups: [Group]) -> Pool {
  var pool = Pool {
    lent: List.filled(network.sources.size, none),
    reads_left: List.filled(network.sources.size, 0),
  }

  for group in groups {
    match group {
      :single(node) => for source in network.sources[node] { pool.reads_left[source.node] += 1 }
      :feedback(nodes) => for source in outside_sources(network, nodes) {
        pool.reads_left[source] += 1
      }
    }
  }

  // One read that never comes keeps the silent buffer from being reused.
  _ = pool.lend(network, network.silence)
  pool.reads_left[network.silence] += 1
  pool
}

fn outside_sources(network: Network, nodes: [Node]) -> List<Node> {
  var sources = Set<Node>()
  for node in nodes {
    for source in network.sources[node] { sources.add(source.node) }
  }

  sources.difference(Set.of(nodes)).keys()
}

fn Pool.single_stage(edit self, network: Network, node: Node) -> Stage {
  // A module that nobody listens to still has to run, to keep time.
  job = @job(network, node)
  @release_if_unread(network, node)
  if not network.is_adder(node) { return :block(job) }

  Job { first, second, out, .. } = job
  earlier = network.sources[node][0]
  :add(match (network.is_partial_sum[earlier.node], network.is_partial_sum[node]) {
    (false, false) => :pair(first, second, out)
    (false, true) => :start(first, second, out)
    (true, true) => :extend(first, second)  // It was lent the sum that it had just given back.
    (true, false) => :finish(first, second, out)
  })
}

fn Pool.filter_jobs(edit self, network: Network, nodes: [Node]) -> List<Job> {
  jobs = nodes.map(node => @job(network, node))
  for node in nodes { @release_if_unread(network, node) }
  jobs
}

fn Pool.job(edit self, network: Network, node: Node) -> Job {
  first = @read(network, network.sources[node][0].node)
  second = @read(network, network.sources[node][1].node)
  Job { module: u32(node), first, second, out: @lend(network, node) }
}

fn Pool.loop_stage(edit self, network: Network, nodes: [Node]) -> LoopStage {
  imports = outside_sources(network, nodes).map(node => Crossing {
    node,
    buffer: @read(network, node),
    is_sum: network.is_partial_sum[node],
  })

  exported = nodes.filter(node => @reads_left[node] > 0)
  exports = exported.map(node => Crossing { node, buffer: @lend(network, node) })
  members = nodes.map(node => {
    Member { node, first: network.sources[node][0].node, second: network.sources[node][1].node }
  })

  LoopStage { imports, members, exports }
}

fn Pool.lend(edit self, network: Network, node: Node) -> u32 {
  place = if network.is_partial_sum[node] { @sums.lend() } else { @buffers.lend() }
  @lent[node] = place
  place
}

fn Pool.read(edit self, network: Network, node: Node) -> u32 {
  place = @lent[node] else panic("a signal is made before it's read")
  @reads_left[node] -= 1
  @release_if_unread(network, node)
  place
}

fn Pool.release_if_unread(edit self, network: Network, node: Node) {
  if @reads_left[node] > 0 { return }
  edit shelf = if network.is_partial_sum[node] { @sums } else { @buffers }
  shelf.free.push(@lent[node].take() else panic("a buffer is only released once"))
}

// Buffers or sums. The one that was last given back is lent first.
type Shelf { spacing: Size, count: Size = 0, free: List<u32> = [] }

fn Shelf.lend(edit self) -> u32 {
  if @free.pop() is some(place) { return place }
  @count += 1
  u32((@count - 1) * @spacing)
}
