// The help screen.
import ./chip_view { Look }
import ./test_lists { five_writes, list_of }
import ./test_window { Window, screen_after, words_on }
import ./view { help_entries }

test "help fits, and the power can be cut from there" {
  expect screen_after("?").contains("cut the power") and not screen_after("?").contains("…")
  expect screen_after("?").contains("del           a delete's marker")
  expect screen_after("?").contains("the least worn") and screen_after("?").contains("Esc back")
  expect screen_after("??") == screen_after("")
  expect screen_after(" ?x") == screen_after(" x")
}

test "by the help, a copy that a scan has mapped is the best so far, and isn't current" {
  var window = Window([list_of(five_writes)])
  window.press("exx ?")
  screen = window.screen
  expect screen.contains("○ best so far a scan's best copy so far, which a later one may replace")
  expect screen.contains(
    "current       the mapped copy, but only outside a scan. Any other is stale"
  )
  expect not screen.contains("…") and screen.lines()[23].contains("Esc back  q quit")
  window.press_key(:escape)
  expect window.screen.contains("Recovery: reading 0.0")
}

test "the help explains each way that a page is drawn" {
  look = each(Look.all)

  // A blank page needs no line, and a busy one says what it's doing.
  if look is :erased | :busy { return }
  expect screen_after("?").contains(look.name.replace("_", " "))
}

test "every line of the help is shown whole" {
  screen = words_on(screen_after("?"))
  for (term, meaning) in help_entries() { expect screen.contains(words_on("│ {term} {meaning} │")) }
}
