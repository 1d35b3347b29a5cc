// One run of a list, which can be stepped backward too. A run is decided by when its power was
// switched, so going back replays it from the nearest snapshot.
import ./bench { Bench }
import ./card { Event, Phase, Request }
import ./chip { one_more }
import ./policy { Policy }

pub type Happening = start | stepped(Event) | power_cut(during: Phase) | power_restored

// A step back replays fewer steps than this, in under a millisecond. Closer snapshots would take
// more memory.
const usual_spacing = 16_384

type Spacing = Size where it > 0

type Snapshot { bench: Bench, latest: Happening, switch_count: Size }

pub type Timeline {
  pub readonly bench: Bench,
  pub readonly latest: Happening = :start,
  // How many steps and switches there have been, and the positions of the switches among them.
  position: Size = 0,
  switches: List<Size> = [],
  // The run as it was at each multiple of `spacing`. They're frozen because the screen's state is
  // copied at every key.
  snapshots: List<Frozen<Snapshot>>,
  spacing: Spacing,
}

// Where a jump stops. Each also stops when there's nothing left to do.
pub type Goal = next_request | next_cleaning | end

pub fn Timeline.new(
  requests: Frozen<List<Request>>,
  policy: Policy,
  spacing: Spacing = usual_spacing,
) -> Timeline {
  bench = Bench.new(requests, policy)
  Timeline {
    bench,
    snapshots: [Frozen.of(Snapshot { bench, latest: :start, switch_count: 0 })],
    spacing,
  }
}

// Returns false if there was nothing to do.
pub fn Timeline.step(edit self) -> Bool {
  claim never panics except [one_more]

  event = @bench.step() else return false
  @record(:stepped(event))
  true
}

pub fn Timeline.switch_power(edit self) {
  phase = @bench.card.phase
  @bench.switch_power()
  @switches.push(@position)
  @record(if phase is :off { :power_restored } else { :power_cut(phase) })
}

fn Timeline.record(edit self, latest: Happening) {
  @latest = latest
  @position = one_more(@position)
  if @position % @spacing == 0 {
    @snapshots.push(Frozen.of(Snapshot { bench: @bench, latest, switch_count: @switches.size }))
  }
}

pub fn Timeline.step_back(edit self) {
  if @position == 0 { return }
  target = @position - 1
  nearest = target / @spacing
  @snapshots.truncate(nearest + 1)
  snapshot = @snapshots[nearest]
  @bench = snapshot.bench
  @latest = snapshot.latest
  @position = nearest * @spacing
  switches = copy @switches
  @switches.truncate(snapshot.switch_count)

  while @position < target {
    if switches.get(@switches.size) == @position {
      @switch_power()
    } else if not @step() {
      panic("a replay takes the same steps")
    }
  }
}

pub fn Timeline.jump(edit self, goal: Goal) {
  claim terminates
  claim if goal is :end and old @bench.card.phase is not :off {
    @bench.requests_done == @bench.requests.value.size
  }

  loop {
    invariant (@bench.card.phase is :off) == (old @bench.card.phase is :off)
    decreases (@bench.requests.value.size - @bench.requests_done, @bench.card.steps_left())

    if not @step() { return }
    if @latest is :stepped(event) and reaches(event, goal) { return }
  }
}

fn reaches(event: Event, goal: Goal) -> Bool {
  match goal {
    // The end of a scan is worth a stop too, to see what was recovered.
    :next_request => event.is_acknowledgment() or event is :chose_spare(_, _, _)
    :next_cleaning => event is :chose_victim(_, _)
    :end => false
  }
}

// The same requests so far, under another policy. Its steps are different ones, so the cuts have no
// place among them, and are dropped.
pub fn Timeline.with_policy(self, policy: Policy) -> Timeline {
  claim terminates
  claim result.bench.requests.value == @bench.requests.value
    and result.bench.requests_done == @bench.requests_done
  claim result.bench.card.policy == policy and result.bench.counters.cuts == 0

  var replay = Timeline.new(@bench.requests, policy, @spacing)
  while replay.bench.requests_done < @bench.requests_done {
    invariant replay.bench.card.phase is not :off
      and replay.bench.requests_done <= @bench.requests_done
    invariant replay.bench.counters.cuts == 0 and replay.bench.card.policy == policy
    decreases (@bench.requests_done - replay.bench.requests_done, replay.bench.card.steps_left())

    _ = replay.step()
  }

  replay
}
