// Turns a patch's wiring into the stages that play one block, and shares buffers among them.

import ../modules/block { capacity, row_size }
import ../modules/module { Kind }
import ./buffers { Adder, Buffer, Job }
import ./ledger { Home, Layout, Ledger, buffer_spacing }
import ./limits { to_u32 }
import ./loops { Looped, Member }
import ./network { Network, Node, Source }
import ./order { Order }
import ./schedule { Batch, batches }
import ./stepper { Stepper }

pub type Stage = block(Job) | add(Adder) | filters(List<Job>) | loops(List<Member>)

// How many nodes it plays.
pub fn Stage.size(self) -> Size {
  match self {
    :block(_) | :add(_) => 1
    :filters(jobs) => jobs.size
    :loops(members) => members.size
  }
}

// A plan has passed its ledger's checks. After its last stage, `heard` has the speaker's output.
pub type Plan {
  pub readonly stages: List<Stage>,
  pub readonly layout: Layout,
  pub readonly heard: Buffer,
  pub readonly ledger: ProofOnly<Ledger>,
}
  claim @ledger.allows_each(@stages) and @ledger.layout == @layout
  claim speaker < @ledger.kinds.size
  claim @ledger.homes[speaker] == Home { store: :buffer, place: @heard }
  claim @ledger.ends[speaker] >= @ledger.homes.size

// The module that's heard.
pub const speaker = 0

// What the planner proposes. `nodes` is the order in which the stages play them.
pub data Draft { nodes: List<Node>, stages: List<Stage>, layout: Layout, homes: List<Home> }

pub fn Draft.new(network: Network, kinds: [Kind]) -> Draft {
  scheduled = batches(network, network.groups(), kinds.map(kind => kind is :filter))
  var pool = Pool(network, scheduled)
  pool.reads_left[speaker] += 1

  stages = scheduled.map(batch => match batch {
    :single(node) => pool.single_stage(network, node)
    :filters(nodes) => Stage.filters(pool.filter_jobs(network, nodes))
    :loops(nodes) => Stage.loops(pool.loop_members(network, nodes))
  })

  layout = Layout {
    silent: pool.homes[network.silence].place,
    sample_count: pool.buffers.next,
    sum_count: pool.sums.next,
  }

  Draft { nodes: nodes_in_turn(network, scheduled), stages, layout, homes: take pool.homes }
}

// Returns none if the draft could play anything but the network's sound. The stepper that comes
// with the plan follows the same order.
pub fn Plan.check(
  take network: Network,
  take kinds: List<Kind>,
  take draft: Draft,
) -> (Plan, Stepper)? {
  claim never panics
  claim if result is some((plan, stepper)) {
    identical(plan.ledger.order.network, old network)
      and plan.ledger.kinds == old kinds
      and identical(stepper.order, plan.ledger.order)
      and stepper.heard == speaker
  }

  Draft { nodes, stages, layout, homes } = take draft
  if kinds.is_empty() { return none }
  ledger = try Ledger.check(try Order.check(network, nodes), kinds, layout, homes)
  heard = ledger.homes[speaker]
  if heard.store != :buffer or ledger.ends[speaker] < ledger.homes.size { return none }
  if not ledger.allows(stages) { return none }
  (
    Plan { stages, layout, heard: heard.place, ledger: proof_only(ledger) },
    Stepper(ledger.order, speaker),
  )
}

fn nodes_in_turn(network: Network, scheduled: [Batch]) -> List<Node> {
  var nodes = List<Node>()
  nodes.reserve(network.sources.size)
  nodes.push(network.silence)
  for batch in scheduled {
    match batch {
      :single(node) => nodes.push(node)
      :filters(together) | :loops(together) => nodes.extend(together)
    }
  }

  nodes
}

// Lends a buffer to each signal, from the stage that makes it to the last one that reads it.
type Pool {
  buffers: Shelf,
  sums: Shelf = Shelf { next: 0, spacing: 1 },

  // These have an item for each node. Local reads don't count.
  homes: List<Home>,
  lent: List<u32?>,
  reads_left: List<Int>,
} where homes.size == lent.size and reads_left.size == lent.size

spec fn Pool.serves(self, network: Network) -> Bool { @lent.size == network.sources.size }

fn Pool.new(network: Network, scheduled: [Batch]) -> Pool {
  claim result.serves(network)

  var most_members: Size = 0
  for batch in scheduled {
    if batch is :loops(nodes) { most_members = max(most_members, nodes.size) }
  }

  cells_size = if most_members == 0 {
    0
  } else {
    to_u32((Int(cell(most_members)) + capacity).round_up(row_size))
  }

  var pool = Pool {
    buffers: Shelf { next: cells_size, spacing: buffer_spacing },
    homes: List.filled(network.sources.size, Home { store: :cell, place: 0 }),
    lent: List.filled(network.sources.size, none),
    reads_left: List.filled(network.sources.size, 0),
  }

  for sources in network.sources {
    for source in sources {
      if not is_local(network, source) { pool.reads_left[source.node] += 1 }
    }
  }

  // One read that never comes keeps the silent buffer from being reused.
  _ = pool.lend(network, network.silence)
  pool.reads_left[network.silence] += 1
  pool
}

// Whether a source only has to last until the next sample, and so needs no buffer for this reader.
fn is_local(network: Network, source: Source) -> Bool {
  require source.node < network.sources.size

  source.is_looped and not network.is_partial_sum[source.node]
}

// A signal that stays within its loop has a cell, which is a buffer that overlaps the other cells.
// Each of its samples is overwritten two samples later, when even a delayed cord has read it.
fn cell(member: Size) -> Buffer { to_u32(2 * member + 1) }

fn Pool.single_stage(edit self, network: Network, node: Node) -> Stage {
  proved require @serves(network) and node < network.sources.size

  // A module that nobody listens to still has to run, to keep time.
  job = @job(network, node)
  @release_if_unread(network, node)
  if network.is_adder(node) { :add(adder_of(network, job)) } else { :block(job) }
}

fn adder_of(network: Network, job: Job) -> Adder {
  require job.module < network.sources.size

  Job { module: node, first, second, out } = job
  earlier = network.sources[node][0]
  match (network.is_partial_sum[earlier.node], network.is_partial_sum[node]) {
    (false, false) => :pair(first, second, out)
    (false, true) => :start(first, second, out)
    (true, true) => :extend(first, second)  // It was lent the sum that it had just given back.
    (true, false) => :finish(first, second, out)
  }
}

fn Pool.filter_jobs(edit self, network: Network, nodes: [Node]) -> List<Job> {
  proved require @serves(network) and network.has_all(nodes)

  jobs = nodes.map(node => @job(network, node))
  for node in nodes { @release_if_unread(network, node) }
  jobs
}

// An input whose source is local is left as 0.
fn Pool.job(edit self, network: Network, node: Node, own_cell: Buffer? = none) -> Job {
  proved require @serves(network) and node < network.sources.size

  [earlier, later] = network.sources[node]
  first = if is_local(network, earlier) { 0 } else { @read(network, earlier.node) }
  second = if is_local(network, later) { 0 } else { @read(network, later.node) }
  Job { module: to_u32(node), first, second, out: own_cell else @lend(network, node) }
}

fn Pool.loop_members(edit self, network: Network, nodes: [Node]) -> List<Member> {
  proved require @serves(network) and network.has_all(nodes)

  var jobs = List<Job>()
  for at, node in nodes {
    jobs.push(@job(network, node, if @reads_left[node] == 0 { cell(at) } else { none }))
    @lent[node] = jobs[at].out
    @homes[node].place = jobs[at].out
  }

  // A delayed cord may come from a later member, so local inputs are filled in afterward.
  jobs.map(planned => {
    var job = planned
    [first, second] = network.sources[job.module]
    if is_local(network, first) { job.first = @local_place(first) }
    if is_local(network, second) { job.second = @local_place(second) }
    if network.is_adder(job.module) { return Member.add(adder_of(network, job)) }
    Member.module(job, Looped { first: first.is_looped, second: second.is_looped })
  })
}

// A delayed cord reads the sample before its source's place.
fn Pool.local_place(self, source: Source) -> u32 {
  require source.node < @lent.size

  u32.of(Int(@place(source.node)) - Int(source.is_delayed))
    else panic("a loop's places are above 0")
}

fn Pool.place(self, node: Node) -> u32 {
  require node < @lent.size

  @lent[node] else panic("a signal is made before it's read")
}

fn Pool.lend(edit self, network: Network, node: Node) -> u32 {
  proved require @serves(network) and node < network.sources.size

  place = if network.is_partial_sum[node] { @sums.lend() } else { @buffers.lend() }
  @lent[node] = place
  @homes[node] = Home { store: if network.is_partial_sum[node] { :sum } else { :buffer }, place }
  place
}

fn Pool.read(edit self, network: Network, node: Node) -> u32 {
  proved require @serves(network) and node < network.sources.size

  place = @place(node)
  @reads_left[node] -= 1
  @release_if_unread(network, node)
  place
}

fn Pool.release_if_unread(edit self, network: Network, node: Node) {
  proved require @serves(network) and node < network.sources.size

  if @reads_left[node] > 0 { return }
  edit shelf = if network.is_partial_sum[node] { @sums } else { @buffers }
  shelf.free.push(@lent[node].take() else panic("a buffer is only released once"))
}

// Buffers or sums. The one that was last given back is lent first.
type Shelf { next: u32, spacing: u32, free: List<u32> = [] }

fn Shelf.lend(edit self) -> u32 {
  if @free.pop() is some(place) { return place }
  replace(edit @next, to_u32(Int(@next) + @spacing))
}
