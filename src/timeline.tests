import ./write_list

fn tour(policy: Policy = :greedy) -> Timeline {
  Timeline.new(write_list.built_in()[0].writes, policy)
}

type Action = step | switch | jump(Goal)

test "stepping back undoes each step and each switch" (policy: Policy, actions: List<Action>) {
  var timeline = tour(policy)
  for action in actions.first_items(30) {
    before = copy timeline
    match action {
      :step => if not timeline.step() { continue }
      :switch => timeline.switch_power()
      :jump(goal) => {
        timeline.jump(goal)
        continue
      }
    }

    var undone = copy timeline
    undone.step_back()
    expect undone.bench.card.chip.cells == before.bench.card.chip.cells
    expect undone.bench.card.ram == before.bench.card.ram
    expect undone.bench.counters == before.bench.counters and undone.latest == before.latest
    expect undone.position == before.position and undone.switches == before.switches
  }
}

test "there's nothing before the start" {
  var timeline = tour()
  timeline.step_back()
  expect timeline.latest is :start and timeline.position == 0
}

test "jumps stop at a write, a cleaning, the end of a scan and the end of the list" {
  var timeline = tour()
  timeline.jump(:next_write)
  expect timeline.bench.done == 1
  timeline.jump(:next_cleaning)
  expect timeline.bench.done == 28 and timeline.latest is :stepped(:chose_victim(_, _))
  timeline.switch_power()
  timeline.jump(:end)
  expect timeline.latest is :power_cut(:cleaning(_))
  timeline.switch_power()
  timeline.jump(:next_write)
  expect timeline.latest is :stepped(:chose_spare(7, true))
  timeline.jump(:end)
  expect timeline.bench.done == 40
}

test "another policy takes over at the same write, without the cuts" {
  var timeline = tour()
  for _ in 0..30 { timeline.jump(:next_write) }
  timeline.switch_power()
  other = timeline.with_policy(:round_robin)
  expect other.bench.card.policy is :round_robin and other.bench.card.phase is :ready
  expect other.bench.done == 30 and other.bench.counters.cuts == 0
}
