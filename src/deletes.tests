// What the screen shows of deletes and their markers.
import ./test_lists { moved_marker }
import ./test_window { left, screen_on }

test "a delete takes three steps, and leaves a marker until the page is written again" {
  expect screen_on("A=1 A=-", "     ").contains("Next  A=- ")
  screen = screen_on("A=1 A=-", "      ")
  expect screen.contains("0▶×A#1     1▶●A#2   del ··········") and screen.contains("is finished")
  expect screen.contains("A → 0.1     -    - ✓") and screen.contains("B   -       -    -  │")
  expect screen.contains("1 of 1 writes, 1 of 1 deletes, 0 power cuts")
  expect screen.contains("0 moved + 1 marker + 0 cut off, so 2.00× in all")

  rewritten = screen_on("A=1 A=- A=2", "e")
  expect rewritten.contains("0 ×A#1     1▶×A#2   del▶●A#3     2 ··········")
  expect rewritten.contains("A → 0.2     2    2 ✓") and rewritten.contains("1.50× in all")
}

test "a delete of an empty page takes one step, and Enter stops after it" {
  list = "a=- B=1 B=- B=-"
  expect screen_on(list, " ".repeat(7)).contains("Next  B=- ")
  screen = screen_on(list, " ".repeat(8))
  expect screen.contains("0 ×B#1     1 ●B#2   del ··········") and screen.contains("is finished")
  expect screen.contains("1 of 1 writes, 3 of 3 deletes") and screen.contains("+ 1 marker +")
  expect screen_on(list, " ").contains("0 moved + 0 markers + 0 cut off  ")
  expect screen_on(list, "\r") == screen_on(list, " ") and screen_on(list, "\r\r\r\r") == screen
}

test "a torn marker leaves the old value, and counts as a marker and not as cut off" {
  recovered = screen_on("A=1 A=-", "    xx\r")
  expect recovered.contains("0 ●A#1     1 ▒▒ torn ▒▒")
    and recovered.contains("A → 0.0     1    1 ✓")
  screen = screen_on("A=1 A=-", "    xx\re")
  expect screen.contains("▒▒ torn ▒▒▶●A#2   del")
  expect screen.contains("0 moved + 2 markers + 0 cut off, so 3.00× in all")
}

test "a marker that landed without its acknowledgment is ahead, and isn't written again" {
  expect screen_on("A=1 A=-", "     xx\r").contains("A → 0.1     -    1 +")
  screen = screen_on("A=1 A=-", "     xx\r ")
  expect screen.contains("A → 0.1     -    - ✓") and screen.contains("●A#2   del ··········")
  expect screen.contains("1 of 1 deletes") and screen.contains("0 moved + 1 marker + 0 cut off")
}

test "a marker is moved while its old value is readable, and goes stale when that's erased" {
  expect screen_on(moved_marker, "n")
    .contains("1▶●A#5   del▶×E#6     1▶×E#7     2▶×E#8     3    0 clean")
  expect screen_on(moved_marker, "n\r").contains("7 ●A#5′  del")
  expect screen_on(moved_marker, "n\rxx\r").contains("A → 7.0     -    - ✓")
  screen = screen_on(moved_marker, "n\rxx\re")
  expect screen.contains("0 ·········· ·········· ·········· ··········    1 spare")
  expect screen.contains("7 ×A#5′  del") and screen.contains("A   -       -    - ✓")
  expect screen.contains("31 of 31 writes, 1 of 1 deletes")
  expect screen.contains("2 moved + 1 marker + 0 cut off, so 1.10× in all")
}

test "a marker stays current until the erase ends, or until the scan after a cut in it" {
  erasing = screen_on(moved_marker, "nn   ")
  expect erasing.contains("0▶░ erasing░") and erasing.contains("7 ●A#5′  del")
  expect screen_on(moved_marker, "nn    ").contains("7▶×A#5′  del")
  expect screen_on(moved_marker, "nn    {left}") == erasing

  expect screen_on(moved_marker, "nn   xx\r{left}").contains("7 ○A#5′  del")
  recovered = screen_on(moved_marker, "nn   xx\r")
  expect recovered.contains("0▶▒▒ torn ▒▒") and recovered.contains("7▶×A#5′  del")
  expect recovered.contains("A   -       -    - ✓")
}
