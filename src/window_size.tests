// Windows of other sizes than 80 by 24.
import ./test_window { Window, left, screen_after }
import ./view { chosen_key }

table Shape | size: (Int, Int) | is_small: Bool {
  least     | (80, 24)         | false
  large     | (100, 30)        | false
  narrow    | (79, 30)         | true
  short     | (100, 23)        | true
  tiny      | (1, 1)           | true
}

// Play has a case of its own, since almost any other key would stop it.
type Input = play | key(u8) | beat

// No frame comes between the resize and the input.
fn resize_with_input(edit window: Window, shape: Shape, input: Input) {
  window.size = shape.size
  match input {
    :play => window.press("p")
    :key(choice) => window.press_key(chosen_key(choice))
    :beat => {
      window.session.advance(2s)
      window.draw()
    }
  }
}

// The text in its places, without the blanks to the right of it and below it.
fn without_margins(screen: Str) -> Text {
  screen.lines().map(line => line.trim_end()).join("\n").trim_end()
}

test "a large window shows the same text in the same places" {
  typed = each("n", "nc", "n?")
  var window = Window(size: (100, 30))
  window.press(typed)
  expect without_margins(window.screen) == without_margins(screen_after(typed))
}

test "a small window says what it needs, and q still works" {
  var window = Window(size: each((79, 24), (80, 23)))
  window.draw()
  expect window.screen.contains("at least 80 by 24")
  window.press("q")
  expect window.session.has_quit()
}

test "keys do nothing in a small window, then or later" {
  var window = Window()
  window.press("n   xx\r")
  before = window.screen
  expect before.contains("28 of 40 writes, 1 power cut")
  window.size = each((80, 23), (79, 24))
  window.press("rl2 {left}xepc?")
  expect window.screen.contains("at least 80 by 24")
  window.size = (80, 24)
  window.wait(1s)
  expect window.screen == before
}

test "Esc in a small window leaves each screen as it was" {
  typed = each("n", "nc", "n?")
  var window = Window(size: (100, 30))
  window.press(typed)
  window.size = (79, 24)
  window.press_key(:escape)
  window.wait(1s)
  window.size = (80, 24)
  window.draw()
  expect window.screen == screen_after(typed)
}

test "a small window pauses play, until p is pressed again" {
  var window = Window()
  window.press("p")
  window.wait(1300ms)
  window.size = (80, 23)
  window.wait(5s)
  window.size = (80, 24)
  window.wait(1s)
  expect window.screen.contains("1 of 40 writes") and window.screen.contains("Write, step 3 of 3")
  expect window.screen == screen_after("   ")
  window.press("p")
  window.wait(500ms)
  expect window.screen.contains("0 ●A#1    10▶░ writing░")
}

test "a run goes by only the keys and the time that the user could see" (
  moments: List<(Shape, Input)>,
) {
  var window = Window(), seen = Window()
  window.press("n   xxp")
  seen.press("n   xxp")
  for (shape, input) in moments.first_items(12) + [(Shape.least, Input.beat)] {
    resize_with_input(edit window, shape, input)
    if not shape.is_small {
      resize_with_input(edit seen, shape, input)
      expect window.screen == seen.screen
      expect window.app.pace() == seen.app.pace()
    } else if seen.app.is_playing {
      resize_with_input(edit seen, :least, :play)
    }
  }
}
