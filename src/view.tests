import ./chip_view { Look }
import ./policy { Policy }
import ./test_lists { five_writes, list_of, moved_marker }
import ./test_window { Window, backspace, left, right, screen_after, screen_on, story_on, words_on }
import ./write_list { WriteList }

test "a write fills a fresh page in three steps" {
  expect screen_after("").contains("0 ·········· ··········")
  expect screen_after(" ").contains("0▶░ writing░ ··········")
  expect screen_after("  ").contains("0▶?A#1    10 ··········")
  expect screen_after("   ").contains("0▶●A#1    10 ··········")
}

test "the old copy goes stale" {
  expect screen_after("\r\r\r").contains("0▶×A#1    10 ●B#2    20▶●A#3    11 ··········")
}

test "survivors move to the spare, and then their block is erased" {
  expect screen_after("n").contains("0▶×A#1    10▶×B#2    20▶●A#3    11▶●C#4    30    0 clean")
  expect screen_after("n    ").contains("7 ●A#3′   11▶●C#4′   30 ·········· ··········    0 spare")
  expect screen_after("n     ").contains("0▶░ erasing░▶░ erasing░▶░ erasing░▶░ erasing░    1 spare")
}

test "going back undoes a cut, and a restart undoes everything" {
  expect screen_after("n x{left}") == screen_after("n ")
  expect screen_after("n x r") == screen_after("")
}

test "the counters at the end of the tour" {
  screen = screen_after("e")
  expect screen.contains("the list is finished")
    and screen.contains("40 of 40 writes, 0 power cuts")
  expect screen.contains("11 moved + 0 cut off, so 1.28× in all")
  expect screen.contains("6 erases, max 2 per block, gap 2")
}

test "a ratio that ends in a half is rounded up, whatever its digits" {
  // These are 51, 59 and 47 writes for 40, or 1.275, 1.475 and 1.175.
  (key, shown) = each(("1", "1.28×"), ("2", "1.48×"), ("3", "1.18×"))
  expect screen_after("{key}e").contains(shown) and screen_after("c").contains(shown)
}

expect screen_after("\r").contains("so 1.00× in all")

test "moves, cut-off writes and cuts are each shown as their own number" {
  // The cuts come in the second move, in the scan, and in the write after the cleaning is redone.
  screen = screen_after("n   x  x \rn       x")
  expect screen.contains("28 of 40 writes, 3 power cuts")
  expect screen.contains("4 moved + 1 cut off, so 1.18× in all")
}

test "each block shows its own erases, and the wear line sums them up" {
  screen = screen_after("l4e")
  for block, erases in [52, 52, 52, 55, 52, 52, 56, 53] {
    expect screen.lines()[3 + block]
      .contains("   {erases} {if block == 7 { "spare" } else { "     " }}│")
  }

  expect screen.contains("424 erases, max 56 per block, gap 4")
}

test "an erase count that's too long for its place shows its last digits" {
  var window = Window()
  for _ in 0..10_012 {
    while window.app.run.bench.card.phase is not :erasing { window.app.apply(:step) }
    window.app.apply(:switch_power)
  }

  window.draw()
  expect window.screen.contains("▒▒ torn ▒▒ …012")
  expect window.screen.contains("max 10,012 per block")
}

test "no step or cut of the tour says more than fits on the screen" {
  set_time_limit(120s)
  var window = Window()
  window.app.apply(:use_policy(each(Policy.all)))
  while window.app.run.bench.pending() is not none {
    window.press(" ")
    expect not window.screen.contains("…")
    uncut = window.app
    window.press("x")
    while not window.app.run.bench.card.has_map() {
      expect not window.screen.contains("…")
      window.press(" ")
    }

    expect not window.screen.contains("…")
    window.app = uncut
  }
}

test "play steps by itself, until a cut stops it" {
  var window = Window()
  window.press("p")
  window.wait(1700ms)
  expect window.screen.contains("0 ●A#1    10▶░ writing░")
  window.press("x")
  window.wait(2s)
  expect window.screen.contains("POWER OFF") and not window.app.is_playing
  window.press("p")
  window.wait(900ms)
  expect window.screen.contains("Recovery: reading 0.1")
}

test "a skip is one beat of play" {
  var window = Window()
  window.press("xp")
  window.wait(900ms)
  expect window.screen.contains("Recovery: reading 1.0")
}

test "the speed stops at each end of its range, and play stops with the list" {
  var window = Window()
  window.press("-----p")
  window.wait(2100ms)
  expect window.screen.contains("Write, step 1 of 3")
  window.press("+++++++++")
  window.wait(4s)
  expect window.screen.contains("40 of 40") and not window.app.is_playing
}

test "every key but those for speed pauses play" {
  var window = Window()
  window.press("p")
  (key, _) = each(keys)
  window.press_key(key)
  expect window.app.is_playing == (key is :char('+' | '=' | '-'))
}

test "every forward key powers the card up after a cut" {
  expect screen_after("n x{each(" ", right, "\r", "n", "e")}") == screen_after("n xx")
}

test "the arrows and Backspace step both ways" {
  expect screen_after("n{right}") == screen_after("n ")
  expect screen_after("n {each(left, backspace)}") == screen_after("n")
}

test "a key that acts on the card goes back to it from any screen" {
  key = each(" ", left, "\r", "n", "e", "x", "r", "p")
  expect screen_after("n{each("c", "?")}{key}") == screen_after("n{key}")
}

test "a policy's number leaves the help, to show what it did to the card" {
  expect screen_after("n x?2") == screen_after("n x2")
}

test "Esc goes back to the card" {
  var window = Window()
  window.press(each("c", "?"))
  window.press_key(:escape)
  expect window.screen == screen_after("")
}

test "help fits, and the power can be cut from there" {
  expect screen_after("?").contains("cut the power") and not screen_after("?").contains("…")
  expect screen_after("?").contains("del           a delete's marker")
  expect screen_after("?").contains("the least worn") and screen_after("?").contains("Esc back")
  expect screen_after("??") == screen_after("")
  expect screen_after(" ?x") == screen_after(" x")
}

test "by the help, a copy that a scan has mapped is the best so far, and isn't current" {
  var window = Window([list_of(five_writes)])
  window.press("exx ?")
  screen = window.screen
  expect screen.contains("○ best so far a scan's best copy so far, which a later one may replace")
  expect screen.contains(
    "current       the mapped copy, but only outside a scan. Any other is stale"
  )
  expect not screen.contains("…") and screen.lines()[23].contains("Esc back  q quit")
  window.press_key(:escape)
  expect window.screen.contains("Recovery: reading 0.0")
}

test "the help explains each way that a page is drawn" {
  look = each(Look.all)

  // A blank page needs no line, and a busy one says what it's doing.
  if look is :erased | :busy { return }
  expect screen_after("?").contains(look.name.replace("_", " "))
}

test "every line of the help is shown whole" {
  screen = words_on(screen_after("?"))
  for (term, meaning) in key_guide + glossary {
    expect screen.contains(words_on("│ {term} {meaning} │"))
  }
}

test "a small window says what it needs, and q still works" {
  var window = Window(size: each((79, 24), (80, 23)))
  window.draw()
  expect window.screen.contains("at least 80 by 24")
  window.press("q")
  expect window.session.has_quit()
}

test "keys do nothing in a small window, then or later" {
  var window = Window()
  window.press("n   xx\r")
  before = window.screen
  expect before.contains("28 of 40 writes, 1 power cut")
  window.size = each((80, 23), (79, 24))
  window.press("rl2 {left}xepc?")
  expect window.screen.contains("at least 80 by 24")
  window.size = (80, 24)
  window.wait(1s)
  expect window.screen == before
}

test "a small window pauses play, until p is pressed again" {
  var window = Window()
  window.press("p")
  window.wait(1300ms)
  window.size = (80, 23)
  window.wait(5s)
  window.size = (80, 24)
  window.wait(1s)
  expect window.screen.contains("1 of 40 writes") and window.screen.contains("Write, step 3 of 3")
  expect window.screen == screen_after("   ")
  window.press("p")
  window.wait(500ms)
  expect window.screen.contains("0 ●A#1    10▶░ writing░")
}

table Shape | size: (Int, Int) | is_small: Bool {
  least     | (80, 24)         | false
  large     | (100, 30)        | false
  narrow    | (79, 30)         | true
  short     | (100, 23)        | true
  tiny      | (1, 1)           | true
}

// Play has a case of its own, since almost any other key would stop it.
type Input = play | key(u8) | beat

test "a run goes by only the keys and the time that the user could see" (
  moments: List<(Shape, Input)>,
) {
  var window = Window(), seen = Window()
  window.press("n   xxp")
  seen.press("n   xxp")
  for (shape, input) in moments.first_items(12) + [(Shape.least, Input.beat)] {
    resize_with_input(edit window, shape, input)
    if not shape.is_small {
      resize_with_input(edit seen, shape, input)
      expect window.screen == seen.screen
      expect window.app.pace() == seen.app.pace()
    } else if seen.app.is_playing {
      resize_with_input(edit seen, :least, :play)
    }
  }
}

// No frame comes between the resize and the input.
fn resize_with_input(edit window: Window, shape: Shape, input: Input) {
  window.size = shape.size
  match input {
    :play => window.press("p")
    :key(choice) => window.press_key(keys[choice % keys.size].0)
    :beat => {
      window.session.advance(2s)
      window.draw()
    }
  }
}

test "the comparison has each policy's totals for the whole list, whatever was cut" {
  screen = screen_after("n xc")
  expect words_on(screen).contains("extra writes in all erases max per block wear gap")
  expect words_on(screen).contains("▶1 Greedy 11 1.28× 6 2 2")
  expect words_on(screen).contains("2 Round robin 19 1.48× 8 1* 0*")
  expect words_on(screen).contains("3 Cost-benefit 7* 1.18× 5* 2 2")
  expect not screen.contains("…")
  expect screen.contains("█ █ █ █ █ █ █ █") and screen.contains("Esc back")
  expect screen_after("n cc") == screen_after("n ")
}

test "the wear charts share a scale, and have a bar for each block in order" {
  screen = screen_after("lc")
  expect screen.contains("Erases of each block, up to 71")
  expect screen.contains(
    "│ █         ▁ █ ▄  ││ ▇ ▆ ▆ ▆ ▆ ▆ ▆ ▆  ││ ▂                ││                  │"
  )
  expect screen.contains(
    "│ █ █ ▃ █ █ █ █ █  ││ █ █ █ █ █ █ █ █  ││ █ █ █ ▄ █ █ █ █  ││ █ █ █ █ █ █ █ █  │"
  )
}

test "a number redoes the writes so far under that policy" {
  screen = screen_after("e2")
  expect screen.contains("policy: Round robin") and screen.contains("19 moved + 0 cut off")
  expect screen_after("n x1") == screen_after("n x")
}

test "each number is the policy that the comparison lists under it" {
  (key, title) =
    each(("1", "Greedy"), ("2", "Round robin"), ("3", "Cost-benefit"), ("4", "Even wear"))
  expect screen_after("2{key}").contains("policy: {title}")
  expect screen_after("2c{key}").contains("▶{key} {title}")
}

test "l goes round the lists, and keeps the policy" {
  expect screen_after("2n l").starts_with(" Hot and cold")
    and screen_after("2n l").contains("0 of 1,000")
  expect screen_after("llll").starts_with(" Half deleted")
  expect screen_after("2n lllll") == screen_after("2")
  expect screen_after("2ln xr") == screen_after("2l")
  expect screen_after("cl") == screen_after("lc")
}

test "a list's long path shows its end, where the file's name is" {
  name = "firmware-course/week-03-flash-translation/exercises/first.txt"
  var window = Window([WriteList(name, [])])
  window.draw()
  expect window.screen.contains("/first.txt policy: Greedy")
  window.press("c")
  expect window.screen.contains("/first.txt: 0 writes under each policy, with no cuts")
}

test "every key works on an empty list" {
  var window = Window([list_of("")])
  window.press(" \rnex \r2{left}p")
  window.wait(1s)
  expect window.screen.contains("0 of 0 writes")
  window.press("c")
  expect words_on(window.screen).contains("1 Greedy 0* - 0* 0* 0*")
}

test "a version that's too long for its cell shows its last digits" {
  expect screen_on("A=99 ".repeat(12_345), "e").contains("●A#…345 99")
}

test "a long list's counters drop words to fit" {
  (pairs, done, extra) = each(
    (
      100,
      "100 of 100 writes, 100 of 100 deletes, 0 power cuts",
      "0 moved + 100 markers + 0 cut off, so 2.00× in all",
    ),
    (
      1000,
      "1,000 writes, 1,000 deletes, 0 power cuts",
      "0 moved + 1,000 markers + 0 cut off, 2.00×",
    ),
  )
  screen = screen_on("A=1 A=- ".repeat(pairs), "e")
  expect screen.contains(done) and screen.contains(extra)
}

test "a marker's long version leaves room for del" {
  start = "B=1 ".repeat(1202) + "A=1 A=- "
  expect screen_on(start, "e").contains("●A#1204del")
  expect screen_on(start + "B=1 ".repeat(28), "2e").contains("A#…04′del")
}

test "the comparison shows what the same list costs with its deletes left out" {
  pages = "ABCDEFGHIJKLMNOPQRST".char_list()
  list = pages.map(page => "{page}=1 ").join("")
    + pages[10..].map(page => "{page}=- ").join("")
    + "A=2 C=2 E=2 G=2 I=2 ".repeat(50)
  screen = screen_on(list, "c")
  expect screen.contains("list: 270 writes and 10 deletes under each policy, with no cuts")
  expect words_on(screen).contains("with deletes without in all")
  for row in [
    "Greedy 10* 76 1.04×",
    "Round robin 74 285 1.27×",
    "Cost-benefit 10* 54* 1.04×",
    "Even wear 22 133 1.08×",
  ] {
    expect words_on(screen).contains(row)
  }

  expect not screen.contains("…")
    and screen.contains("lags in wear")
    and screen.contains("Esc back")
  expect not screen_after("c").contains("deletes")
}

test "a list of nothing but deletes can be run and compared" {
  expect screen_on("A=- B=-", "e").contains("0 of 0 writes, 2 of 2 deletes")
  expect words_on(screen_on("A=- B=-", "c")).contains("1 Greedy 0* 0* - 0* 0* 0*")
}

// The screen would stay up after a panic in the real program, but here one fails the test.
test "no keys cause a panic, a wrong read or text that doesn't fit" (
  has_deletes: Bool,
  choices: List<u8>,
) {
  var window = if has_deletes { Window([list_of(moved_marker)]) } else { Window() }
  for choice in choices.first_items(40) {
    window.session.send_event(:key(keys[choice % keys.size].0, :plain))
    window.session.advance(400ms)
    window.draw()
    expect not window.screen.contains("✗") and not window.screen.contains("…")
  }
}
