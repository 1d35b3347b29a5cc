import ./test_lists { built_in_list, list_of }

fn tour(policy: Policy = :greedy) -> Timeline {
  Timeline.new(built_in_list("Tour").requests, policy)
}

// It starts with deletes of all three kinds of page: empty, written and already deleted.
fn tour_with_deletes(policy: Policy) -> Timeline {
  deletes = list_of("A=- A=1 A=- A=- B=1 B=-").requests.value
  Timeline.new(Frozen.of(deletes + built_in_list("Tour").requests.value[2..]), policy)
}

// A chip has a history that only proofs can read, so `==` can't compare whatever holds one.
fn expect_same(a: Timeline, b: Timeline) {
  expect a.now.latest == b.now.latest
    and a.now.position == b.now.position
    and a.switches == b.switches
  expect a.now.bench.requests.value == b.now.bench.requests.value
    and a.now.bench.requests_done == b.now.bench.requests_done
  expect a.now.bench.acknowledged == b.now.bench.acknowledged
    and a.now.bench.counters == b.now.bench.counters
  expect a.now.bench.is_ahead == b.now.bench.is_ahead
    and a.now.bench.deletes_done == b.now.bench.deletes_done
  expect a.now.bench.has_promise == b.now.bench.has_promise
  first = a.now.bench.card
  second = b.now.bench.card
  expect first.policy == second.policy and first.phase == second.phase and first.ram == second.ram
  expect first.chip.cells == second.chip.cells and first.chip.work == second.chip.work
  expect first.chip.erase_counts == second.chip.erase_counts
}

fn expect_back_through(edit timeline: Timeline, states: [Timeline]) {
  for state in reverse states {
    timeline.step_back()
    expect_same(timeline, state)
  }
}

type Action = step | back | switch | jump(Goal)

type SmallSpacing = Int where 1 <= it <= 9

test "stepping back undoes each step and each switch" (
  policy: Policy,
  has_deletes: Bool,
  actions: List<Action>,
) {
  var timeline = if has_deletes { tour_with_deletes(policy) } else { tour(policy) }
  for action in actions.first_items(40) {
    before = copy timeline
    match action {
      :step => if not timeline.step() { continue }
      :switch => timeline.switch_power()
      :back => {
        timeline.step_back()
        continue
      }
      :jump(goal) => {
        timeline.jump(goal)
        continue
      }
    }

    var undone = copy timeline
    undone.step_back()
    expect_same(undone, before)
  }
}

// Generated actions seldom reach an erase, so this cuts at each step of the first cleaning.
test "a cleaning, a cut and its recovery can be stepped back through every state" {
  var timeline = tour(each(Policy.all))
  timeline.jump(:next_cleaning)
  var states = List<Timeline>()
  for action in List.filled(each(0..10), Action.step)
      + [:switch, :switch]
      + List.filled(45, :step) {
    states.push(timeline)
    if action is :switch { timeline.switch_power() } else { expect timeline.step() }
  }

  expect_back_through(edit timeline, states)
}

test "among close snapshots, going back and forth agrees with a list of every state" (
  policy: Policy,
  spacing: SmallSpacing,
  actions: List<Action>,
) {
  var timeline = Timeline.new(tour_with_deletes(policy).now.bench.requests, policy, spacing)
  var states = List<Timeline>()

  // The actions start at the first cleaning.
  while timeline.now.latest is not :stepped(:chose_victim(_, _)) {
    states.push(timeline)
    expect timeline.step()
  }

  for action in actions {
    before = copy timeline
    match action {
      :step => if timeline.step() { states.push(before) }
      :switch => {
        timeline.switch_power()
        states.push(before)
      }
      :back => {
        timeline.step_back()
        expect_same(timeline, states.pop() else before)
      }
      :jump(goal) => {
        timeline.jump(goal)
        var passed = before
        while passed.now.position < timeline.now.position {
          states.push(passed)
          expect passed.step()
        }
      }
    }
  }

  expect_back_through(edit timeline, states)
  expect timeline.now.latest is :start

  // There's no further back to go.
  expect_back_through(edit timeline, [copy timeline])
}

test "a snapshot from after a cut is dropped when that cut is undone" {
  var timeline = Timeline.new(tour().now.bench.requests, :greedy, each(1..=4)), uncut = tour()
  timeline.switch_power()
  timeline.switch_power()
  for _ in 0..6 { expect timeline.step() }
  for _ in 0..8 { timeline.step_back() }
  for _ in 0..8 { expect timeline.step() and uncut.step() }
  expect timeline.step()
  timeline.step_back()
  expect_same(timeline, uncut)
}

test "there's nothing before the start" {
  var timeline = tour()
  timeline.step_back()
  expect timeline.now.latest is :start and timeline.now.position == 0
}

test "jumps stop at a write, a cleaning, the end of a scan and the end of the list" {
  var timeline = tour()
  timeline.jump(:next_request)
  expect timeline.now.bench.requests_done == 1
  timeline.jump(:next_cleaning)
  expect timeline.now.bench.requests_done == 28
    and timeline.now.latest is :stepped(:chose_victim(_, _))
  timeline.switch_power()
  timeline.jump(:end)
  expect timeline.now.latest is :power_cut(:cleaning(_))
  timeline.switch_power()
  timeline.jump(:next_request)
  expect timeline.now.latest is :stepped(:chose_spare(7, true, _))
  timeline.jump(:end)
  expect timeline.now.bench.requests_done == 40
}

test "another policy takes over at the same write, without the cuts" {
  var timeline = tour()
  for _ in 0..30 { timeline.jump(:next_request) }
  timeline.switch_power()
  other = timeline.with_policy(:round_robin)
  expect other.now.bench.card.policy is :round_robin and other.now.bench.card.phase is :ready
  expect other.now.bench.requests_done == 30 and other.now.bench.counters.cuts == 0
}

test "another policy takes over at the same delete" {
  var timeline = tour_with_deletes(:greedy)
  (done, deletes) = each((1, 1), (3, 2), (4, 3), (40, 4))
  for _ in 0..done { timeline.jump(:next_request) }
  other = timeline.with_policy(:round_robin)
  expect other.now.bench.requests_done == done and other.now.bench.deletes_done == deletes
  expect other.now.bench.acknowledged == timeline.now.bench.acknowledged
}
