// One run of a list, which can be stepped backward too. A run is decided by when its power was
// switched, so going back replays it from the nearest snapshot.
import ./bench { Bench }
import ./card { Event, Phase, Request }
import ./chip { one_more }
import ./policy { Policy }

pub type Happening = start | stepped(Event) | power_cut(during: Phase) | power_restored

// A step back replays fewer steps than this, in under a millisecond. Closer snapshots would take
// more memory.
const usual_spacing = 16_384

type Spacing = Size where it > 0

// A run at one position, which is how many steps and switches there have been.
pub data Snapshot { position: Size = 0, latest: Happening = :start, bench: Bench }

pub type Timeline {
  pub readonly now: Snapshot,
  // The positions from which the power was switched, in order.
  switches: List<Size> = [],
  // The run as it was at each multiple of `spacing`. They're frozen because the screen's state is
  // copied at every key.
  snapshots: List<Frozen<Snapshot>>,
  spacing: Spacing,
}

// Where a jump stops. Each also stops when there's nothing left to do.
pub type Goal = next_request | next_cleaning | end

pub fn Timeline.new(
  requests: Frozen<List<Request>>,
  policy: Policy,
  spacing: Spacing = usual_spacing,
) -> Timeline {
  now = Snapshot { bench: Bench.new(requests, policy) }
  Timeline { now, snapshots: [Frozen.of(now)], spacing }
}

// Returns false if there was nothing to do.
pub fn Timeline.step(edit self) -> Bool {
  claim never panics except [one_more]

  event = @now.bench.step() else return false
  @record(:stepped(event))
  true
}

pub fn Timeline.switch_power(edit self) {
  phase = @now.bench.card.phase
  @now.bench.switch_power()
  @switches.push(@now.position)
  @record(if phase is :off { :power_restored } else { :power_cut(phase) })
}

fn Timeline.record(edit self, latest: Happening) {
  @now.latest = latest
  @now.position = one_more(@now.position)
  if @now.position % @spacing == 0 { @snapshots.push(Frozen.of(@now)) }
}

// A step can't be undone, so this goes back to a snapshot, and redoes all but the last happening.
pub fn Timeline.step_back(edit self) {
  if @now.position == 0 { return }
  target = @now.position - 1
  undone_switches = @rewind(target)
  @replay(target, undone_switches)
}

// Restores the last snapshot at or before the target, and forgets all that came after it. Returns
// the switches that it forgot.
fn Timeline.rewind(edit self, target: Size) -> List<Size> {
  nearest = target / @spacing
  @snapshots.truncate(nearest + 1)
  @now = @snapshots[nearest].value
  @switches.split_off(@switches.partition_point(position => position < @now.position))
}

// Goes forward to the target, and switches the power at each of these positions on the way.
fn Timeline.replay(edit self, target: Size, switches: [Size]) {
  for position in switches {
    if position >= target { break }
    @step_to(position)
    @switch_power()
  }

  @step_to(target)
}

fn Timeline.step_to(edit self, position: Size) {
  while @now.position < position {
    if not @step() { panic("a replay takes the same steps") }
  }
}

pub fn Timeline.jump(edit self, goal: Goal) {
  claim terminates
  claim if goal is :end and old @now.bench.card.phase is not :off {
    @now.bench.requests_done == @now.bench.requests.value.size
  }

  loop {
    invariant (@now.bench.card.phase is :off) == (old @now.bench.card.phase is :off)
    decreases (
      @now.bench.requests.value.size - @now.bench.requests_done,
      @now.bench.card.steps_left(),
    )

    if not @step() { return }
    if @now.latest is :stepped(event) and reaches(event, goal) { return }
  }
}

fn reaches(event: Event, goal: Goal) -> Bool {
  match goal {
    // The end of a scan is worth a stop too, to see what was recovered.
    :next_request => event.is_acknowledgment() or event is :chose_spare(_, _, _)
    :next_cleaning => event is :chose_victim(_, _)
    :end => false
  }
}

// The same requests so far, under another policy. Its steps are different ones, so the cuts have no
// place among them, and are dropped.
pub fn Timeline.with_policy(self, policy: Policy) -> Timeline {
  claim terminates
  claim result.now.bench.requests.value == @now.bench.requests.value
    and result.now.bench.requests_done == @now.bench.requests_done
  claim result.now.bench.card.policy == policy and result.now.bench.counters.cuts == 0

  var redone = Timeline.new(@now.bench.requests, policy, @spacing)
  while redone.now.bench.requests_done < @now.bench.requests_done {
    invariant redone.now.bench.card.phase is not :off
      and redone.now.bench.requests_done <= @now.bench.requests_done
    invariant redone.now.bench.counters.cuts == 0 and redone.now.bench.card.policy == policy
    decreases (
      @now.bench.requests_done - redone.now.bench.requests_done,
      redone.now.bench.card.steps_left(),
    )

    _ = redone.step()
  }

  redone
}
