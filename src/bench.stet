// A test bench: a card, a host that sends it a list of writes, a power switch and some counters.
// Only the card loses its power.
import ./card { Card, Event, Ram, Write }
import ./chip { Page, Value, page_count }
import ./policy { Policy }

// Writes are counted when they start, since one that's torn wears the chip too.
pub data Counters {
  moves: Int = 0,
  // The host's writes that a cut caught before they were acknowledged.
  lost_writes: Int = 0,
  cuts: Int = 0,
}

pub fn Counters.extra_writes(self) -> Int { @moves + @lost_writes }

pub type Bench {
  pub readonly card: Card,
  pub readonly writes: Frozen<List<Write>>,
  // How many of the writes have been acknowledged.
  pub readonly done: Size = 0,
  // The host's own record of what it was promised.
  pub readonly acknowledged: [Value?; page_count] = [none; page_count],
  pub readonly counters: Counters = Counters {},
}
  claim @done <= @writes.value.size
  claim @card.in_flight() is none or @card.in_flight() == @writes.value.get(@done)
  claim every page: Page {
    @acknowledged[page] == last_value(@writes.value[..@done], page)
  }
  // Every acknowledged write is on the chip, even with the power off.
  claim every page: Page { is_right(@card.stored(page), @writes.value, @done, page) }
  // And it reads back whenever the card answers reads.
  claim if @card.has_map() {
    every page: Page { is_right(@card.read(page), @writes.value, @done, page) }
  }

// A page holds its last acknowledged value, or else that of the one write that's still waiting.
spec fn is_right(found: Value?, writes: [Write], done: Int, page: Page) -> Bool {
  found == last_value(writes[..done], page)
    or (done < writes.size and writes[done].page == page and found == writes[done].value)
}

spec fn last_value(writes: [Write], page: Page) -> Value? {
  last = writes.last() else return none
  if last.page == page { last.value } else { last_value(writes[..writes.size - 1], page) }
}

pub fn Bench.new(writes: Frozen<List<Write>>, policy: Policy) -> Bench {
  Bench { card: Card.new(policy), writes }
}

// The write that the host is waiting on. After a cut, it sends the same one again.
pub fn Bench.pending(self) -> Write? { @writes.value.get(@done) }

// Returns none if the power is off, or if there's nothing left to do.
pub fn Bench.step(edit self) -> Event? {
  event = try @card.step(@pending())
  if event is :began_move(_, _, _) { @counters.moves += 1 }
  if event is :acknowledged(_, _, _) {
    write = @writes.value[@done]
    @acknowledged[write.page] = write.value
    @done += 1
  }

  event
}

pub fn Bench.switch_power(edit self) {
  claim if old @card.phase is not :off { @card.phase is :off and @card.ram == Ram {} }

  if @card.phase is :off { return @card.restore_power() }
  if @card.phase is :writing(_, _) | :written(_, _) { @counters.lost_writes += 1 }
  @counters.cuts += 1
  @card.cut_power()
}

// How a page's value on the card compares with the host's record.
pub type Verdict = as_acknowledged | ahead | wrong

pub fn Bench.check(self, page: Page) -> Verdict {
  require @card.has_map()
  claim result is not :wrong

  found = @card.read(page)
  if found == @acknowledged[page] { return :as_acknowledged }
  if @pending() is some(write) and write.page == page and found == write.value { return :ahead }
  :wrong
}
