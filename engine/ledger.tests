import ./helpers { wired }
import ./network { Network }
import ./plan { Draft, Plan }

// The speaker hears a filter, two oscillators and a loop of two more. The first oscillator also
// feeds the filter and a second one, and the loop's own cords share an input with three others.
const cords: List<(Int, Int)> = [
  (1, 0),
  (2, 0),
  (3, 0),
  (6, 0),
  (4, 0),
  (3, 1),
  (3, 2),
  (4, 5),
  (5, 4),
  (4, 4),
  (3, 4),
  (6, 4),
]

const kinds: List<Kind> = [
  :speaker,
  :filter,
  :filter,
  :oscillator,
  :oscillator,
  :counter,
  :oscillator,
]

fn any_draft() -> Draft { Draft(Network(wired(kinds.size, cords)), kinds) }

fn is_accepted(take draft: Draft, take given: List<Kind> = kinds) -> Bool {
  Plan.check(Network(wired(kinds.size, cords)), given, draft) is not none
}

// Passes every place that a stage reads or writes through `change`.
fn change_places(edit stages: [Stage], change: fn(u32) -> u32) {
  for edit stage in stages {
    match edit stage {
      :block(job) => change_job(edit job, change)
      :add(adder) => change_adder(edit adder, change)
      :filters(jobs) => for edit job in jobs { change_job(edit job, change) }
      :loops(members) => for edit member in members {
        match edit member {
          :module(job, _) => change_job(edit job, change)
          :add(adder) => change_adder(edit adder, change)
        }
      }
    }
  }
}

fn change_job(edit job: Job, change: fn(u32) -> u32) {
  job = Job { ..job, first: change(job.first), second: change(job.second), out: change(job.out) }
}

fn change_adder(edit adder: Adder, change: fn(u32) -> u32) {
  adder = match adder {
    :pair(first, second, out) => :pair(change(first), change(second), change(out))
    :start(first, second, sum) => :start(change(first), change(second), change(sum))
    :extend(sum, second) => :extend(change(sum), change(second))
    :finish(sum, second, out) => :finish(change(sum), change(second), change(out))
  }
}

test "the planner's draft is accepted, and has every kind of stage" {
  draft = any_draft()
  expect is_accepted(draft)
  expect draft.stages.any(stage => stage is :filters(_))
    and draft.stages.any(stage => stage is :loops(_))
  expect draft.layout.sum_count > 0 and draft.homes.any(home => home.store is :cell)
}

test "a draft with any one place wrong is refused" {
  error = each(-1, 1, 2, buffer_spacing)
  for wrong in 0..1_000 {
    var draft = any_draft(), seen = 0
    change_places(edit draft.stages, place => {
      seen += 1
      if seen == wrong + 1 { u32.wrap(place + error) } else { place }
    })

    if wrong >= seen { return }
    expect not is_accepted(draft)
  }
}

test "a draft that puts two signals in one buffer while both are needed is refused" {
  var draft = any_draft()
  (kept, dropped) = (draft.homes[3].place, draft.homes[each(1, 6)].place)
  expect kept != dropped
  change_places(edit draft.stages, place => if place == dropped { kept } else { place })
  for edit home in draft.homes {
    if home.place == dropped { home.place = kept }
  }

  expect not is_accepted(draft)
}

test "a draft that leaves out a stage, lacks room or is for other modules is refused" {
  var draft = any_draft(), given = copy kinds
  match each(0..5) {
    0 => _ = draft.stages.pop()
    1 => draft.layout.sample_count -= buffer_spacing
    2 => draft.layout.sum_count = 0
    3 => given[1] = :oscillator
    else => given[5] = :speaker
  }

  expect not is_accepted(draft, given)
}
