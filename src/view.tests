// What each key does.
import ./request_list { RequestList }
import ./test_lists { fill, list_of, moved_marker }
import ./test_window { Window, backspace, left, right, screen_after, story_on, words_on }

// These three let other test files go through the view's private tables.
pub fn command_keys() -> List<Key> { keys.map(((key, _)) => key) }

pub fn chosen_key(choice: u8) -> Key { keys[choice % keys.size].0 }

pub fn help_entries() -> List<(Str, Str)> { key_guide + glossary }

test "going back undoes a cut, and a restart undoes everything" {
  expect screen_after("n x{left}") == screen_after("n ")
  expect screen_after("n x r") == screen_after("")
}

test "going back far into a long list, or past a cut there, shows what was shown before" {
  var window = Window([list_of(fill.repeat(220))])
  window.press("e" + backspace.repeat(100))
  before = window.screen
  expect before.contains("4,372 of 4,400 writes")
  expect story_on(before).contains("M#4373 is safe on the chip at 5.0")
  window.press("xx\r")
  expect story_on(window.screen)
    .ends_with("Block 6 holds nothing current, so it's the spare. It's already blank.")
  window.press(backspace.repeat(30))
  expect window.screen == before
}

test "every forward key powers the card up after a cut" {
  expect screen_after("n x{each(" ", right, "\r", "n", "e")}") == screen_after("n xx")
}

test "the arrows and Backspace step both ways" {
  expect screen_after("n{right}") == screen_after("n ")
  expect screen_after("n {each(left, backspace)}") == screen_after("n")
}

test "a key that acts on the card goes back to it from any screen" {
  key = each(" ", left, "\r", "n", "e", "x", "r", "p")
  expect screen_after("n{each("c", "?")}{key}") == screen_after("n{key}")
}

test "a policy's number leaves the help, to show what it did to the card" {
  expect screen_after("n x?2") == screen_after("n x2")
}

test "Esc goes back to the card" {
  var window = Window()
  window.press(each("c", "?"))
  window.press_key(:escape)
  expect window.screen == screen_after("")
}

test "a number redoes the writes so far under that policy" {
  screen = screen_after("e2")
  expect screen.contains("policy: Round robin") and screen.contains("19 moved + 0 cut off")
  expect screen_after("n x1") == screen_after("n x")
}

test "a number drops the cuts, and the write that's under way starts again" {
  typed = "\rxx\r  "
  expect story_on(screen_after(typed)).starts_with("B#2 is safe on the chip at 0.1")
  screen = screen_after("{typed}2")
  expect screen.contains("policy: Round robin") and screen.contains("0▶●A#1    10 ··········")
  expect screen.contains("Next  B=20") and screen.contains("1 of 40 writes, 0 power cuts")
  back = screen_after("{typed}2{backspace}")
  expect back.contains("Write, step 2 of 3") and story_on(back).starts_with("A#1 is safe")
  expect back.contains("0 of 40 writes, 0 power cuts")
}

test "each number is the policy that the comparison lists under it" {
  (key, title) =
    each(("1", "Greedy"), ("2", "Round robin"), ("3", "Cost-benefit"), ("4", "Even wear"))
  expect screen_after("2{key}").contains("policy: {title}")
  expect screen_after("2c{key}").contains("▶{key} {title}")
}

test "l goes round the lists, and keeps the policy" {
  expect screen_after("2n l").starts_with(" Hot and cold")
    and screen_after("2n l").contains("0 of 1,000")
  expect screen_after("llll").starts_with(" Half deleted")
  expect screen_after("2n lllll") == screen_after("2")
  expect screen_after("2ln xr") == screen_after("2l")
  expect screen_after("cl") == screen_after("lc")
}

test "l goes through the named lists, then the built-in ones, and round again" {
  var window = Window([RequestList("first.txt", []), RequestList("second.txt", [])])
  for name in [
    "second.txt", "Tour", "Hot and cold", "Random", "In order", "Half deleted", "first.txt",
  ] {
    window.press("l")
    expect window.screen.starts_with(" {name} ")
  }
}

test "every key works on an empty list" {
  var window = Window([list_of("")])
  window.press(" \rnex \r2{left}p")
  window.wait(1s)
  expect window.screen.contains("0 of 0 writes")
  window.press("c")
  expect words_on(window.screen).contains("1 Greedy 0* - 0* 0* 0*")
}

// The screen would stay up after a panic in the real program, but here one fails the test.
test "no keys cause a panic, a wrong read or text that doesn't fit" (
  has_deletes: Bool,
  choices: List<u8>,
) {
  var window = if has_deletes { Window([list_of(moved_marker)]) } else { Window() }
  for choice in choices.first_items(40) {
    window.session.send_event(:key(chosen_key(choice), :plain))
    window.session.advance(400ms)
    window.draw()
    expect not window.screen.contains("✗") and not window.screen.contains("…")
  }
}
