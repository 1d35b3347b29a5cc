// Play, which steps by itself as time passes.
import ./test_window { Window }
import ./view { command_keys }

test "play steps by itself, until a cut stops it" {
  var window = Window()
  window.press("p")
  window.wait(1700ms)
  expect window.screen.contains("0 ●A#1    10▶░ writing░")
  window.press("x")
  window.wait(2s)
  expect window.screen.contains("POWER OFF") and not window.app.is_playing
  window.press("p")
  window.wait(900ms)
  expect window.screen.contains("Recovery: reading 0.1")
}

test "a skip is one beat of play" {
  var window = Window()
  window.press("xp")
  window.wait(900ms)
  expect window.screen.contains("Recovery: reading 1.0")
}

test "the speed stops at each end of its range, and play stops with the list" {
  var window = Window()
  window.press("-----p")
  window.wait(2100ms)
  expect window.screen.contains("Write, step 1 of 3")
  window.press("+++++++++")
  window.wait(4s)
  expect window.screen.contains("40 of 40") and not window.app.is_playing
}

test "= acts as +, and the speed outlasts r and l" {
  var window = Window()
  window.press("-----=rlp")
  window.wait(990ms)
  expect window.screen.contains("A new card")
  window.wait(10ms)
  expect window.screen.contains("Write, step 1 of 3")
}

test "every key but those for speed pauses play" {
  var window = Window()
  window.press("p")
  key = each(command_keys())
  window.press_key(key)
  expect window.app.is_playing == (key is :char('+' | '=' | '-'))
}
