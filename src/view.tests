import ./chip_view { Look }
import ./test_lists { five_writes, list_of, moved_marker }
import ./test_window { Window, backspace, left, right, screen_after, screen_on, story_on, words_on }

test "going back undoes a cut, and a restart undoes everything" {
  expect screen_after("n x{left}") == screen_after("n ")
  expect screen_after("n x r") == screen_after("")
}

test "play steps by itself, until a cut stops it" {
  var window = Window()
  window.press("p")
  window.wait(1700ms)
  expect window.screen.contains("0 ●A#1    10▶░ writing░")
  window.press("x")
  window.wait(2s)
  expect window.screen.contains("POWER OFF") and not window.app.is_playing
  window.press("p")
  window.wait(900ms)
  expect window.screen.contains("Recovery: reading 0.1")
}

test "a skip is one beat of play" {
  var window = Window()
  window.press("xp")
  window.wait(900ms)
  expect window.screen.contains("Recovery: reading 1.0")
}

test "the speed stops at each end of its range, and play stops with the list" {
  var window = Window()
  window.press("-----p")
  window.wait(2100ms)
  expect window.screen.contains("Write, step 1 of 3")
  window.press("+++++++++")
  window.wait(4s)
  expect window.screen.contains("40 of 40") and not window.app.is_playing
}

test "every key but those for speed pauses play" {
  var window = Window()
  window.press("p")
  (key, _) = each(keys)
  window.press_key(key)
  expect window.app.is_playing == (key is :char('+' | '=' | '-'))
}

test "every forward key powers the card up after a cut" {
  expect screen_after("n x{each(" ", right, "\r", "n", "e")}") == screen_after("n xx")
}

test "the arrows and Backspace step both ways" {
  expect screen_after("n{right}") == screen_after("n ")
  expect screen_after("n {each(left, backspace)}") == screen_after("n")
}

test "a key that acts on the card goes back to it from any screen" {
  key = each(" ", left, "\r", "n", "e", "x", "r", "p")
  expect screen_after("n{each("c", "?")}{key}") == screen_after("n{key}")
}

test "a policy's number leaves the help, to show what it did to the card" {
  expect screen_after("n x?2") == screen_after("n x2")
}

test "Esc goes back to the card" {
  var window = Window()
  window.press(each("c", "?"))
  window.press_key(:escape)
  expect window.screen == screen_after("")
}

test "help fits, and the power can be cut from there" {
  expect screen_after("?").contains("cut the power") and not screen_after("?").contains("…")
  expect screen_after("?").contains("del           a delete's marker")
  expect screen_after("?").contains("the least worn") and screen_after("?").contains("Esc back")
  expect screen_after("??") == screen_after("")
  expect screen_after(" ?x") == screen_after(" x")
}

test "by the help, a copy that a scan has mapped is the best so far, and isn't current" {
  var window = Window([list_of(five_writes)])
  window.press("exx ?")
  screen = window.screen
  expect screen.contains("○ best so far a scan's best copy so far, which a later one may replace")
  expect screen.contains(
    "current       the mapped copy, but only outside a scan. Any other is stale"
  )
  expect not screen.contains("…") and screen.lines()[23].contains("Esc back  q quit")
  window.press_key(:escape)
  expect window.screen.contains("Recovery: reading 0.0")
}

test "the help explains each way that a page is drawn" {
  look = each(Look.all)

  // A blank page needs no line, and a busy one says what it's doing.
  if look is :erased | :busy { return }
  expect screen_after("?").contains(look.name.replace("_", " "))
}

test "every line of the help is shown whole" {
  screen = words_on(screen_after("?"))
  for (term, meaning) in key_guide + glossary {
    expect screen.contains(words_on("│ {term} {meaning} │"))
  }
}

test "a small window says what it needs, and q still works" {
  var window = Window(size: each((79, 24), (80, 23)))
  window.draw()
  expect window.screen.contains("at least 80 by 24")
  window.press("q")
  expect window.session.has_quit()
}

test "keys do nothing in a small window, then or later" {
  var window = Window()
  window.press("n   xx\r")
  before = window.screen
  expect before.contains("28 of 40 writes, 1 power cut")
  window.size = each((80, 23), (79, 24))
  window.press("rl2 {left}xepc?")
  expect window.screen.contains("at least 80 by 24")
  window.size = (80, 24)
  window.wait(1s)
  expect window.screen == before
}

test "a small window pauses play, until p is pressed again" {
  var window = Window()
  window.press("p")
  window.wait(1300ms)
  window.size = (80, 23)
  window.wait(5s)
  window.size = (80, 24)
  window.wait(1s)
  expect window.screen.contains("1 of 40 writes") and window.screen.contains("Write, step 3 of 3")
  expect window.screen == screen_after("   ")
  window.press("p")
  window.wait(500ms)
  expect window.screen.contains("0 ●A#1    10▶░ writing░")
}

table Shape | size: (Int, Int) | is_small: Bool {
  least     | (80, 24)         | false
  large     | (100, 30)        | false
  narrow    | (79, 30)         | true
  short     | (100, 23)        | true
  tiny      | (1, 1)           | true
}

// Play has a case of its own, since almost any other key would stop it.
type Input = play | key(u8) | beat

test "a run goes by only the keys and the time that the user could see" (
  moments: List<(Shape, Input)>,
) {
  var window = Window(), seen = Window()
  window.press("n   xxp")
  seen.press("n   xxp")
  for (shape, input) in moments.first_items(12) + [(Shape.least, Input.beat)] {
    resize_with_input(edit window, shape, input)
    if not shape.is_small {
      resize_with_input(edit seen, shape, input)
      expect window.screen == seen.screen
      expect window.app.pace() == seen.app.pace()
    } else if seen.app.is_playing {
      resize_with_input(edit seen, :least, :play)
    }
  }
}

// No frame comes between the resize and the input.
fn resize_with_input(edit window: Window, shape: Shape, input: Input) {
  window.size = shape.size
  match input {
    :play => window.press("p")
    :key(choice) => window.press_key(keys[choice % keys.size].0)
    :beat => {
      window.session.advance(2s)
      window.draw()
    }
  }
}

test "a number redoes the writes so far under that policy" {
  screen = screen_after("e2")
  expect screen.contains("policy: Round robin") and screen.contains("19 moved + 0 cut off")
  expect screen_after("n x1") == screen_after("n x")
}

test "each number is the policy that the comparison lists under it" {
  (key, title) =
    each(("1", "Greedy"), ("2", "Round robin"), ("3", "Cost-benefit"), ("4", "Even wear"))
  expect screen_after("2{key}").contains("policy: {title}")
  expect screen_after("2c{key}").contains("▶{key} {title}")
}

test "l goes round the lists, and keeps the policy" {
  expect screen_after("2n l").starts_with(" Hot and cold")
    and screen_after("2n l").contains("0 of 1,000")
  expect screen_after("llll").starts_with(" Half deleted")
  expect screen_after("2n lllll") == screen_after("2")
  expect screen_after("2ln xr") == screen_after("2l")
  expect screen_after("cl") == screen_after("lc")
}

test "every key works on an empty list" {
  var window = Window([list_of("")])
  window.press(" \rnex \r2{left}p")
  window.wait(1s)
  expect window.screen.contains("0 of 0 writes")
  window.press("c")
  expect words_on(window.screen).contains("1 Greedy 0* - 0* 0* 0*")
}

// The screen would stay up after a panic in the real program, but here one fails the test.
test "no keys cause a panic, a wrong read or text that doesn't fit" (
  has_deletes: Bool,
  choices: List<u8>,
) {
  var window = if has_deletes { Window([list_of(moved_marker)]) } else { Window() }
  for choice in choices.first_items(40) {
    window.session.send_event(:key(keys[choice % keys.size].0, :plain))
    window.session.advance(400ms)
    window.draw()
    expect not window.screen.contains("✗") and not window.screen.contains("…")
  }
}
