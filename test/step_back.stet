// Times stepping back in lists of a million, in the built program.
import random
import ./driver { fill }

const backspace = "\x7f"

fn expect_quick(start: MonotonicTime, what: Str) {
  taken = Clock.monotonic() - start
  if taken >= 1s { panic("{what} took {taken}") }
}

fn back_from_the_end() {
  var program = driver.start(fill.repeat(50_000), "")
  program.press("e", until: "1,000,000 of 1,000,000 writes, 0 power cuts")
  finished = program.text()
  program.press("xx\r", until: "the map is rebuilt")
  program.press(backspace.repeat(31), until: "POWER OFF")
  program.press(backspace, until: "POWER ON")
  if program.text() != finished { panic("going back past the cut gave {program.text()}") }

  var start = Clock.monotonic()
  program.press(backspace.repeat(60), until: "999,984 of 1,000,000 writes")
  expect_quick(start, "60 steps back")
  for text in ["Write, step 3 of 3", "D → 3.3"] { program.press("", until: text) }

  start = Clock.monotonic()
  program.quit(backspace.repeat(100))
  expect_quick(start, "100 steps back and a quit")
}

// Under each policy, draws cuts near both ends of a list that takes up to ten million steps.
fn back_among_cuts() {
  var rng = random.new(1)
  list = fill + "A=1 A=- ".repeat(499_990)
  for policy in ["1", "2", "3", "4"] {
    var program = driver.start(list, "")
    program.press("{policy}{some_cuts(edit rng)}e{some_cuts(edit rng)}?", until: "On the screen")
    start = Clock.monotonic()
    program.quit(backspace.repeat(100))
    expect_quick(start, "under policy {policy}, 100 steps back and a quit")
  }
}

fn some_cuts(edit rng: random.Rng) -> Text {
  var keys = ""
  for _ in 0..rng.below(8) { keys.add("n{" ".repeat(rng.below(10))}xx") }
  keys
}

fn main() {
  back_among_cuts()
  back_from_the_end()
}
