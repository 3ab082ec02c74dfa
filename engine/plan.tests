import random { Rng }
import ./helpers { wired }

// Each count includes the silent buffer.
fn Draft.buffer_count(self) -> Int { (@layout.sample_count - @layout.silent) / buffer_spacing }

fn buffers_for(module_count: Size, cords: [(Int, Int)]) -> Int {
  Draft(Network(wired(module_count, cords)), kinds: []).buffer_count()
}

test "a chain passes one buffer along" {
  expect buffers_for(100, List.filled_by(99, i => (i + 1, i))) == 2
}

test "modules that nobody hears share a buffer" { expect buffers_for(100, []) == 2 }

test "voices on one input are added up as they're made" {
  expect buffers_for(100, List.filled_by(99, i => (i + 1, 0))) == 3
}

test "a ring only needs a buffer for what leaves it" {
  expect buffers_for(100, List.filled_by(100, i => (i, (i + 1) % 100))) == 2
}

test "a chain's side branches wait until they're needed" {
  branches = List.filled_by(50, i => (50 + i, i))
  chain = List.filled_by(49, i => (i + 1, i))
  expect buffers_for(100, each(branches + chain, chain + branches)) == 3
}

test "a balanced tree needs a buffer for each level" {
  expect buffers_for(127, List.filled_by(126, i => (i + 1, i / 2))) == 8
}

test "filtered voices only need buffers for one batch at a time" {
  voices =
    List.filled_by(200, i => (2 * i + 2, 2 * i + 1)) + List.filled_by(200, i => (2 * i + 1, 0))
  kinds = List.filled_by(401, at => if at % 2 == 1 { Kind.filter } else { :oscillator })
  expect Draft(Network(wired(401, voices)), kinds).buffer_count() == 25
}

// The most signals that are waiting to be read at any one turn. This only looks at the draft's
// order, and not at its buffers. A signal lasts at least to the end of the stage that makes it.
fn most_signals_waiting(network: Network, draft: Draft) -> Int {
  var last_reads = List.filled(draft.nodes.size, 0), waiting = List.filled(draft.nodes.size, 0)
  for turn, node in draft.nodes {
    for source in network.sources[node] { last_reads[source.node] = turn }
  }

  last_reads[speaker] = draft.nodes.size
  var end = 1
  for stage in draft.stages {
    end += stage.size()
    for turn in end - stage.size()..end {
      node = draft.nodes[turn]
      if network.is_partial_sum[node] or (stage is :loops(_) and last_reads[node] < end) {
        continue
      }

      for during in turn..max(last_reads[node], end) { waiting[during] += 1 }
    }
  }

  waiting.max() else 0
}

fn any_kind(edit rng: Rng) -> Kind { [Kind.oscillator, :filter, :counter][rng.below(3)] }

fn any_cords(module_count: Size, edit rng: Rng) -> List<(Int, Int)> {
  List.filled_by(
    rng.below(2 * module_count),
    _ => (rng.between(1, module_count - 1), rng.below(module_count)),
  )
}

test "a plan has only as many buffers as it has signals waiting at once" (seed: Int) {
  var rng = random.new(seed)
  kinds = [Kind.speaker] + List.filled_by(rng.between(1, 80), _ => any_kind(edit rng))
  cords = any_cords(kinds.size, edit rng)
  network = Network(wired(kinds.size, cords))
  draft = Draft(network, kinds)
  expect draft.buffer_count() == most_signals_waiting(network, draft) + 1
}

fn hears_itself(module: Int, cords: [(Int, Int)]) -> Bool {
  var hearers = Set<Int>()
  for _ in cords {
    for (from, to) in cords {
      if from == module or hearers.has(from) { hearers.add(to) }
    }
  }

  hearers.has(module)
}

test "just the modules that are in loops are stepped a sample at a time" (seed: Int) {
  var rng = random.new(seed)
  kinds = [Kind.speaker] + List.filled_by(rng.between(1, 30), _ => any_kind(edit rng))
  cords = any_cords(kinds.size, edit rng)
  var stepped = Set<Int>()
  for stage in Draft(Network(wired(kinds.size, cords)), kinds).stages {
    :loops(members) = stage else continue
    for member in members {
      if member is :module(job, _) { stepped.add(job.module) }
    }
  }

  for module in 0..kinds.size { expect stepped.has(module) == hears_itself(module, cords) }
}

// Each voice is a chain of up to four modules of any kinds, and may feed back into itself. They're
// all driven by module 1, and end in the speaker.
fn buffers_for_voices(count: Size, edit rng: Rng) -> Int {
  var kinds: List<Kind> = [:speaker, :oscillator], cords = List<(Int, Int)>()
  for _ in 0..count {
    first = kinds.size
    for at in first..first + rng.between(1, 4) {
      kinds.push(any_kind(edit rng))
      cords.push((if at == first { 1 } else { at - 1 }, at))
    }

    last = kinds.size - 1
    if rng.chance(0.4) { cords.push((last, rng.between(first, last))) }
    cords.push((last, 0))
  }

  Draft(Network(wired(kinds.size, cords)), kinds).buffer_count()
}

// That's one batch's worth, and a few for silence, the driver and the mix.
test "any number of voices with filters and loops share 28 buffers" {
  var rng = random.new(each(0..8))
  expect buffers_for_voices(each(30, 120), edit rng) <= 28
}

// There are 4,096 sets of cords among three modules and the speaker.
test "every small patch gets a plan that passes its checks" {
  kinds: List<Kind> = [:speaker, :filter, each(Kind.filter, :oscillator), :counter]
  for chosen in 0..1 << 12 {
    var cords = List<(Int, Int)>()
    for at in 0..12 {
      if (chosen >> at) & 1 == 1 { cords.push((1 + at % 3, at / 3)) }
    }

    network = Network(wired(kinds.size, cords))
    expect Plan.check(network, kinds, Draft(network, kinds)) is not none
  }
}
