const no_markers: Released = [false; cell_count]

// Steps until the request is acknowledged, and returns what happened.
fn complete(edit card: Card, page: Page, value: Value?) -> List<Event> {
  var events = List<Event>()
  while not (events.last() is some(last) and last.is_acknowledgment()) {
    events.push(card.step(Request { page, value }) else panic("the card ignored a request"))
    expect events.size < 500
  }

  events
}

// Every cell outside the spare is used. Block 0 has two survivors, pages 2 and 3, and no block has
// fewer.
fn full_card(policy: Policy) -> Card {
  var card = Card.new(policy)
  for page in 0..page_count { _ = complete(edit card, page, page) }
  again: [Page] = [0, 1, 4, 5, 8, 9, 12, 13]
  for page in again { _ = complete(edit card, page, page + 50) }
  card
}

fn take_steps(edit card: Card, count: Int, request: Request) {
  for _ in 0..count { _ = card.step(request) }
}

// Cuts the power, and returns what happens from its return until the card has nothing to do.
fn cut_and_recover(edit card: Card) -> List<Event> {
  card.cut_power()
  card.restore_power()
  var events = List<Event>()
  while card.step(none) is some(event) { events.push(event) }
  events
}

// The same, from the end of the scan.
fn recover_after_scan(edit card: Card) -> List<Event> {
  cut_and_recover(edit card).filter(event => event is not :scanned(_, _, _))
}

test "a new card has nothing to read and nothing to do" {
  var card = Card.new(:greedy)
  expect card.read(each(0..page_count)) is none and card.step(none) is none
}

test "a second write goes to a fresh cell, and leaves the first one stale" {
  var card = Card.new(:greedy)
  _ = complete(edit card, 7, 10)
  second = Record { page: 7, version: 2, value: 11 }
  expect complete(edit card, 7, 11)
    == [:began_write(1, second), :finished_write(1, second), :acknowledged(1, second, 0)]
  expect card.read(7) == 11
  expect card.chip.record_at(0)?.value == 10 and card.current_at(0) is none
}

test "a delete writes a marker with the next version, as a write would" {
  var card = Card.new(:greedy)
  _ = complete(edit card, 7, 10)
  marker = Record { page: 7, version: 2, value: none }
  expect complete(edit card, 7, none)
    == [:began_write(1, marker), :finished_write(1, marker), :acknowledged(1, marker, 0)]
  expect card.read(7) is none and card.current_at(1) == marker
}

test "a delete waits for a cleaning, and counts for its block's pages and for ages" {
  var card = full_card(:greedy)
  events = complete(edit card, 19, none)
  expect events[0] == :chose_victim(0, 2)
  expect events[7] == :began_write(30, Record { page: 19, version: 29, value: none })
  expect card.summaries()[7] == Summary { current_pages: 3, age: 0, erases: 0 }
  expect card.summaries()[6].age == 1
}

test "deleting an empty page takes one step, even on a card with no room" {
  var card = Card.new(:greedy)
  for _ in 0..26 { _ = complete(edit card, 0, 1) }
  _ = complete(edit card, 1, 1)
  _ = complete(edit card, 1, none)
  before = card
  page: Page = each(1, 2)
  expect card.fresh_cell() is none and complete(edit card, page, none) == [:already_empty(page)]
  expect card.chip.cells == before.chip.cells and card.ram == before.ram
}

test "cleaning moves the survivors to the spare before it erases" {
  var card = full_card(:greedy)
  first = Record { page: 2, version: 3, moves: 1, value: 2 }
  second = Record { page: 3, version: 4, moves: 1, value: 3 }
  expect complete(edit card, 19, 99)[..8] == [
    :chose_victim(0, 2),
    :began_move(2, 28, first),
    :finished_move(2, 28, first),
    :began_move(3, 29, second),
    :finished_move(3, 29, second),
    :began_erase(0),
    :finished_erase(0, no_markers),
    :began_write(30, Record { page: 19, version: 29, value: 99 }),
  ]
  expect card.ram.spare == 0 and card.read(2) == 2 and card.read(3) == 3
}

test "a cleaning reports its own block's survivors" {
  var card = Card.new(:greedy)
  _ = complete(edit card, 1, 1)
  for _ in 1..28 { _ = complete(edit card, 0, 1) }
  expect card.step(Request { page: 0, value: 2 }) == :chose_victim(1, 0)
}

test "the card agrees with a plain array" (policy: Policy, requests: List<Request>) {
  var card = full_card(policy)
  var model = List<Value?>.filled_by(page_count, page => card.read(page))
  for request in requests {
    _ = complete(edit card, request.page, request.value)
    model[request.page] = request.value
    for page in 0..page_count { expect card.read(page) == model[page] }
  }
}

test "a cut empties the RAM, and nothing happens until the power is back" {
  var card = full_card(:greedy)
  card.cut_power()
  expect card.ram == Ram {} and not card.has_map()
  expect card.step(Request { page: 0, value: 1 }) is none
}

test "the scan rebuilds what the RAM held" {
  var card = full_card(:greedy)
  _ = complete(edit card, 19, 99)
  before = card.ram
  expect cut_and_recover(edit card).last() == :chose_spare(0, true, no_markers)
  expect card.ram == before
}

test "the scan goes by versions, and not by where a copy is" {
  var card = full_card(:greedy)
  for value in 1..=3 { _ = complete(edit card, 19, value) }
  expect card.ram.map[19] == 2  // It follows the two survivors of a second cleaning.
  events = cut_and_recover(edit card)
  expect events[2] is :scanned(2, :first_copy(_), 0)
    and events[events.size - 2]
      is :scanned(31, :loses_to(2, Record { version: 30, .. }, Record { version: 31, .. }), 0)
  expect card.read(19) == 3
}

test "an erased cell ends its block's scan" {
  var card = Card.new(:greedy)
  written = each(0..block_size)
  for _ in 0..written { _ = complete(edit card, 0, 1) }
  expect cut_and_recover(edit card)[written..written + 2]
    == [:scanned(written, :blank, 3 - written), :scanned(4, :blank, 3)]
}

test "a torn write leaves the old value, and its cell isn't used again" {
  var card = Card.new(:greedy)
  _ = complete(edit card, 7, 10)
  take_steps(edit card, 1, Request { page: 7, value: 11 })
  expect cut_and_recover(edit card)[1] == :scanned(1, :unreadable, 2)
  expect card.read(7) == 10 and card.fresh_cell() == 2
}

test "a write or a delete that went in behind torn cells is found" {
  var card = Card.new(:greedy)
  _ = complete(edit card, 7, 10)
  torn = each(1, 2)
  value: Value? = each(11, none)
  for _ in 0..torn {
    take_steps(edit card, 1, Request { page: 7, value })
    _ = cut_and_recover(edit card)
  }

  _ = complete(edit card, 7, value)
  events = cut_and_recover(edit card)
  for at in 1..=torn { expect events[at] == :scanned(at, :unreadable, 0) }
  expect card.read(7) == value and card.ram.map[7] == torn + 1
}

test "a write that reached the chip is found, though it wasn't acknowledged" {
  var card = Card.new(:greedy)
  _ = complete(edit card, 7, 10)
  take_steps(edit card, 2, Request { page: 7, value: 11 })
  expect cut_and_recover(edit card)[1]
    is :scanned(1, :replaces(0, Record { version: 2, .. }, Record { version: 1, .. }), 0)
  expect card.read(7) == 11
}

test "a cut among the moves undoes the cleaning, and the spare is erased again" {
  var card = full_card(:greedy)
  before = card.chip.cells
  take_steps(edit card, each(2..=5), Request { page: 19, value: 99 })
  expect recover_after_scan(edit card)
    == [:chose_spare(7, false, no_markers), :began_erase(7), :finished_erase(7, no_markers)]
  expect card.chip.cells == before
}

test "after a cut in the erase, the moved copies count and the erase is done again" {
  var card = full_card(:greedy)
  take_steps(edit card, 6, Request { page: 19, value: 99 })
  expect recover_after_scan(edit card)
    == [:chose_spare(0, false, no_markers), :began_erase(0), :finished_erase(0, no_markers)]
  expect card.ram.map[2] == 28 and card.read(2) == 2 and card.chip.erase_counts[0] == 2
}

test "fifty cuts that each tear a move don't use up the card's room" {
  var card = full_card(:greedy)
  for _ in 0..50 {
    take_steps(edit card, 4, Request { page: 19, value: 99 })
    expect card.phase is :moving(_, _)
    _ = cut_and_recover(edit card)
  }

  _ = complete(edit card, 19, 99)
  expect card.read(19) == 99 and card.read(2) == 2 and card.read(3) == 3
}

test "recovery takes the last blank block as the spare, and erases nothing" {
  var card = Card.new(:greedy)
  for _ in 0..each(0..=28) { _ = complete(edit card, 0, 1) }
  expect recover_after_scan(edit card) == [:chose_spare(7, true, no_markers)]
}

test "with no blank block, recovery takes the last of those with the most erased pages" {
  // Block 0 has one survivor, and blocks 1 to 5 have nothing current and no erased page.
  var card = Card.new(:round_robin)
  _ = complete(edit card, 1, 1)
  for _ in 1..28 { _ = complete(edit card, 0, 1) }

  // A cut in the move leaves block 7 three erased pages. After one in the erase, it holds the copy.
  (steps, spare) = each((2, 7), (4, 5))
  take_steps(edit card, steps, Request { page: 0, value: 2 })
  expect recover_after_scan(edit card)[0] == :chose_spare(spare, false, no_markers)
}

test "a block's age is the writes since its newest data, which neither a move nor a cut changes" {
  var card = full_card(:greedy)
  expect card.summaries().map(block => block.age) == [24, 20, 16, 12, 8, 4, 0, 28]
  expect card.summaries().map(block => block.current_pages) == [2, 2, 2, 2, 4, 4, 4, 0]

  // Versions 3 and 4 move to block 7, and block 0 is erased.
  take_steps(edit card, 7, Request { page: 19, value: 99 })
  expect card.summaries()[7] == Summary { current_pages: 2, age: 24, erases: 0 }
  expect card.summaries()[0] == Summary { current_pages: 0, age: 28, erases: 1 }

  before = card.summaries()
  take_steps(edit card, 1, Request { page: 19, value: 99 })
  _ = cut_and_recover(edit card)
  expect card.summaries() == before
}

test "stale data counts toward a block's age" {
  var card = Card.new(:greedy)
  pages: [Page] = [0, 1, 2, 3, 3, 4]
  for page in pages { _ = complete(edit card, page, 1) }
  expect card.summaries()[0] == Summary { current_pages: 3, age: 2, erases: 0 }
}

test "a marker is moved even if its last older value is in the same block, and then goes stale" {
  var card = Card.new(:round_robin)
  _ = complete(edit card, 1, 1)
  _ = complete(edit card, 1, none)
  for _ in 2..28 { _ = complete(edit card, 0, 1) }
  events = complete(edit card, 0, 2)
  expect events[1] is :began_move(1, 28, Record { page: 1, value: none, .. })
  expect events[4] is :finished_erase(0, released) and released.find(true) == 28
  expect card.ram.map[1] is none
}

test "a scan lets markers go before it chooses the spare, and versions go on from what it found" {
  // Block 0 has page 1's only value. Block 6 has its marker, version 25, and three torn cells.
  var card = Card.new(:round_robin)
  _ = complete(edit card, 1, 1)
  _ = complete(edit card, 2, 1)
  for _ in 2..24 { _ = complete(edit card, 0, 1) }
  _ = complete(edit card, 1, none)
  for _ in 0..3 {
    take_steps(edit card, 1, Request { page: 0, value: 2 })
    _ = cut_and_recover(edit card)
  }

  // Page 2 moves to block 7, and the cut comes in block 0's erase.
  take_steps(edit card, 4, Request { page: 0, value: 2 })
  expect card.phase is :erasing and card.ram.map[1] == 24
  expect recover_after_scan(edit card)[0] is :chose_spare(6, false, released)
    and released.find(true) == 24
  expect card.read(1) is none and card.ram.last_version == 25

  // Recovery has erased the marker, so a second scan finds no trace of it.
  _ = cut_and_recover(edit card)
  expect card.read(1) is none and card.ram.last_version == 24
}
