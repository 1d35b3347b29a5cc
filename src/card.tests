// Steps until the write is acknowledged, and returns what happened.
fn complete(edit card: Card, page: Page, value: Value) -> List<Event> {
  var events = List<Event>()
  while events.last() is not some(:acknowledged(_, _, _)) {
    events.push(card.step(Write { page, value }) else panic("the card ignored a write"))
    expect events.size < 500
  }

  events
}

// Every cell outside the spare is used. Block 0 has two survivors, pages 2 and 3, and no block has
// fewer.
fn full_card(policy: Policy) -> Card {
  var card = Card.new(policy)
  for page in 0..page_count { _ = complete(edit card, page, page) }
  again: [Page] = [0, 1, 4, 5, 8, 9, 12, 13]
  for page in again { _ = complete(edit card, page, page + 50) }
  card
}

test "a new card has nothing to read and nothing to do" {
  var card = Card.new(:greedy)
  expect card.read(each(0..page_count)) is none and card.step(none) is none
}

test "a second write goes to a fresh cell, and leaves the first one stale" {
  var card = Card.new(:greedy)
  _ = complete(edit card, 7, 10)
  second = Record { page: 7, version: 2, value: 11 }
  expect complete(edit card, 7, 11)
    == [:began_write(1, second), :finished_write(1, second), :acknowledged(1, second, 0)]
  expect card.read(7) == 11
  expect card.chip.record_at(0)?.value == 10 and card.current_at(0) is none
}

test "cleaning moves the survivors to the spare before it erases" {
  var card = full_card(:greedy)
  first = Record { page: 2, version: 3, moves: 1, value: 2 }
  second = Record { page: 3, version: 4, moves: 1, value: 3 }
  expect complete(edit card, 19, 99)[..8] == [
    :chose_victim(0, 2),
    :began_move(2, 28, first),
    :finished_move(2, 28, first),
    :began_move(3, 29, second),
    :finished_move(3, 29, second),
    :began_erase(0),
    :finished_erase(0),
    :began_write(30, Record { page: 19, version: 29, value: 99 }),
  ]
  expect card.ram.spare == 0 and card.read(2) == 2 and card.read(3) == 3
}

test "the card agrees with a plain array" (policy: Policy, writes: List<Write>) {
  var card = full_card(policy)
  var model = List<Value?>.filled_by(page_count, page => card.read(page))
  for write in writes {
    _ = complete(edit card, write.page, write.value)
    model[write.page] = write.value
    for page in 0..page_count { expect card.read(page) == model[page] }
  }
}
