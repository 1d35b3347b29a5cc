// A test bench: a card, a host that sends it a list of requests, a power switch and some counters.
// Only the card loses its power. The numbered rules are those of NOTES.md.
import ./card { Card, Event, Ram, Request }
import ./chip { Page, Value, one_more, page_count }
import ./policy { Policy }

must only panic explicitly

// Writes are counted when they start, since one that's torn wears the chip too.
pub data Counters {
  moves: Size = 0,
  markers: Size = 0,
  // The host's values that a cut caught before they were acknowledged.
  cut_off_writes: Size = 0,
  cuts: Size = 0,
}

pub fn Counters.extra_writes(self) -> Int { @moves + @markers + @cut_off_writes }

pub type Bench {
  pub readonly card: Card,
  pub readonly requests: Frozen<List<Request>>,
  // How many of the requests have been acknowledged, and how many of those were deletes.
  pub readonly requests_done: Size = 0,
  pub readonly deletes_done: Size = 0,
  // The host's own record of what it was promised.
  pub readonly acknowledged: [Value?; page_count] = [none; page_count],
  // The record is none both for a deleted page and for an untouched one. This tells them apart.
  pub readonly has_promise: [Bool; page_count] = [false; page_count],
  // Whether a cut has caught the pending request on the chip, where recovery will find it.
  pub readonly is_ahead: Bool = false,
  pub readonly counters: Counters = Counters {},
}
  claim @requests_done <= @requests.value.size
  claim @deletes_done == @requests.value[..@requests_done].count(request => request.value is none)
  claim @card.in_flight() is none or @card.in_flight() == @requests.value.get(@requests_done)
  claim every page: Page {
    @acknowledged[page] == last_value(@requests.value[..@requests_done], page)
  }
  claim if @is_ahead {
    @requests_done < @requests.value.size
      and @counters.cuts > 0
      and (@requests.value[@requests_done].value is none or @counters.cut_off_writes > 0)
  }
  // Rules 1 and 7: every acknowledged write or delete is on the chip, even with the power off.
  claim every page: Page {
    @card.stored(page) == right_value(
      @requests.value,
      @requests_done,
      @is_ahead or @card.phase is :written(_, _),
      page,
    )
  }
  // And it reads back whenever the card answers reads.
  claim if @card.has_map() {
    every page: Page {
      @card.read(page) == right_value(@requests.value, @requests_done, @is_ahead, page)
    }
  }
  // Rule 6: the counters agree with the chip's own history. Each of the host's values that it began
  // has been acknowledged, or was cut off, or is under way.
  claim @counters.moves == @card.chip.moves_begun() and @counters.cuts == @card.chip.cuts()
  claim @counters.markers == @card.chip.markers_begun()
  claim @card.chip.values_begun()
    == @requests_done - @deletes_done + @counters.cut_off_writes + Int(@card.is_writing_value())
  claim @counters.cut_off_writes <= @counters.cuts
  claim every method {
    @requests.value == old @requests.value and @card.policy == old @card.policy
  }
  // Only a cut between a request's last two steps lets it be read before its acknowledgment.
  claim every method {
    if @is_ahead and not old @is_ahead { old @card.phase is :written(_, _) and @card.phase is :off }
  }

// A page's last acknowledged value, or that of the pending request if it counts already.
spec fn right_value(requests: [Request], done: Int, counts_pending: Bool, page: Page) -> Value? {
  if counts_pending and requests.get(done) is some(request) and request.page == page {
    return request.value
  }

  last_value(requests[..done], page)
}

spec fn last_value(requests: [Request], page: Page) -> Value? {
  last = requests.last() else return none
  if last.page == page { last.value } else { last_value(requests[..requests.size - 1], page) }
}

pub fn Bench.new(requests: Frozen<List<Request>>, policy: Policy) -> Bench {
  Bench { card: Card.new(policy), requests }
}

pub fn Bench.writes_done(self) -> Size { @requests_done - @deletes_done }

// The request that the host is waiting on. After a cut, it sends the same one again.
pub fn Bench.pending(self) -> Request? { @requests.value.get(@requests_done) }

// Returns none if the power is off, or if there's nothing left to do.
pub fn Bench.step(edit self) -> Event? {
  claim (result is none)
    == (old @card.phase is :off or (old @card.phase is :ready and (old self).pending() is none))
  claim if result is none { identical(self, old self) } else { @card.phase is not :off }

  // Each step acknowledges the pending request, or else brings that nearer.
  claim @requests_done
    == old @requests_done + Int(result is some(event) and event.is_acknowledgment())
  claim if result is not none and @requests_done == old @requests_done {
    0 < @card.steps_left() < (old @card).steps_left()
  }

  event = try @card.step(@pending())
  if event is :began_move(_, _, _) { @counters.moves = one_more(@counters.moves) }
  if event is :began_write(_, record) and record.is_marker() {
    @counters.markers = one_more(@counters.markers)
  }

  if event.is_acknowledgment() {
    request = @requests.value[@requests_done]
    @acknowledged[request.page] = request.value
    @has_promise[request.page] = true
    @requests_done += 1
    if request.is_delete() { @deletes_done += 1 }
    @is_ahead = false
  }

  event
}

// Rule 5: once the power stays on, the rest of the list gets done, whatever cuts came before.
pub fn Bench.finish(edit self) {
  require @card.phase is not :off
  claim terminates
  claim @requests_done == @requests.value.size and @card.phase is :ready
  claim every page: Page { @card.read(page) == last_value(@requests.value, page) }

  loop {
    invariant @card.phase is not :off
    decreases (@requests.value.size - @requests_done, @card.steps_left())

    if @step() is none { return }
  }
}

pub fn Bench.switch_power(edit self) {
  claim if old @card.phase is :off { @card.phase == :scanning(0) }
  claim if old @card.phase is not :off { @card.phase is :off and @card.ram == Ram {} }

  if @card.phase is :off { return @card.restore_power() }

  // A marker was counted as extra when it began.
  if @card.phase is :writing(_, record) | :written(_, record) and not record.is_marker() {
    @counters.cut_off_writes += 1
  }

  if @card.phase is :written(_, _) { @is_ahead = true }
  @counters.cuts += 1
  @card.cut_power()
}

// How a page's value on the card compares with the host's record.
pub type Verdict = as_acknowledged | ahead | wrong

pub fn Bench.check(self, page: Page) -> Verdict {
  require @card.has_map()
  claim result is not :wrong
  claim (result is :as_acknowledged) == (@card.read(page) == @acknowledged[page])

  found = @card.read(page)
  if found == @acknowledged[page] { return :as_acknowledged }
  if @is_ahead and @pending() is some(request) and request.page == page and found == request.value {
    return :ahead
  }

  :wrong
}
