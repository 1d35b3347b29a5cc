// What the screen shows of a cut, and of the scan that follows it.
import ./test_lists { five_writes }
import ./test_window { left, screen_after, screen_on, story_on }

// The places on the chip that have a ▶.
fn pointed_at(screen: Str) -> Text {
  var places = List<Text>()
  for block, line in screen.lines()[3..11] {
    for page in 0..4 {
      if line.char_list()[2 + 11 * page] == '▶' { places.push("{block}.{page}") }
    }
  }

  places.join(" ")
}

// Checks that Space reads these places after the keys, and returns the screen of the next step.
fn after_reading(list: Str, typed: Str, places: Str) -> Text {
  for index, place in places.words().list() {
    expect screen_on(list, typed + " ".repeat(index + 1)).contains("Recovery: reading {place}")
  }

  screen = screen_on(list, typed + " ".repeat(places.words().count() + 1))
  expect screen.contains("Recovery: the map is rebuilt") and screen == screen_on(list, "{typed}\r")
  screen
}

test "a cut tears the page, and the scan judges the others one at a time" {
  expect screen_after("\r\r\r x").contains("0 ?A#1    10 ?B#2    20 ?A#3    11 ▒▒ torn ▒▒")
  expect screen_after("\r\r\r x  ").contains("0▶○A#1    10 ?B#2    20 ?A#3    11 ▒▒ torn ▒▒")
  expect screen_after("\r\r\r x    ").contains("0 ×A#1    10 ○B#2    20▶○A#3    11 ▒▒ torn ▒▒")
}

test "the map is lost at a cut, and reads match the host's record after the scan" {
  expect screen_after("\r\r\r").contains("A → 0.2    11   11 ✓")
  expect screen_after("\r\r\rx").contains("A   -       ?   11  ")
  expect screen_after("\r\r\rx  ").contains("A → 0.0     ?   11  ")
  expect screen_after("\r\r\rx \r").contains("A → 0.2    11   11 ✓")
}

test "a write that landed without its acknowledgment is marked as ahead" {
  expect screen_after("\r\r  x \r").contains("A → 0.2    11   10 +")
  expect screen_after("\r\r  x \r\r").contains("A → 0.3    11   11 ✓")
}

test "a new card's scan takes one step for each block" {
  for block in 0..8 {
    expect pointed_at(screen_after("xx" + " ".repeat(block + 1)))
      == "{block}.0 {block}.1 {block}.2 {block}.3"
  }

  rebuilt = after_reading("A=1", "xx", "0.0 1.0 2.0 3.0 4.0 5.0 6.0 7.0")
  expect story_on(rebuilt).contains("Block 7 holds nothing current, so it's the spare.")
}

test "the scan reads each block as far as its first erased page" {
  sixth = screen_on(five_writes, "exx" + " ".repeat(6))
  expect story_on(sixth).starts_with("This page is erased")
    and story_on(sixth).ends_with("skips 1.2 and 1.3.")
  rebuilt = after_reading(five_writes, "exx", "0.0 0.1 0.2 0.3 1.0 1.1 2.0 3.0 4.0 5.0 6.0 7.0")
  for row in ["A → 0.2     3", "B → 0.1     2", "C → 0.3     4", "D → 1.0     5"] {
    expect rebuilt.contains(row)
  }
}

test "until the map is rebuilt, its copies are only the best so far" {
  expect screen_on(five_writes, "exx ").contains("0▶○A#1     1 ?B#2")
  expect screen_on(five_writes, "exx   ").contains("0 ×A#1     1 ○B#2     2▶○A#3     3 ?C#4")
  for steps in 0..=12 {
    screen = screen_on(five_writes, "exx" + " ".repeat(steps))
    expect screen.contains("RECOVERING") and not screen.contains("●")
    expect screen.contains("│ ○ best so far  × stale  ? unknown  · erased  ′ moved   │")
  }

  rebuilt = screen_on(five_writes, "exx" + " ".repeat(13))
  expect rebuilt.contains("0 ×A#1     1 ●B#2     2 ●A#3     3 ●C#4     4")
  expect rebuilt.contains("1 ●D#5     5")
  for screen in [rebuilt, screen_on(five_writes, "exx x")] {
    expect screen.contains("● current") and not screen.contains("○")
  }
}

test "a marker is only the best so far too" {
  expect screen_on("A=1 A=-", "exx  ").contains("0 ×A#1     1▶○A#2   del")
  rebuilt = after_reading("A=1 A=-", "exx", "0.0 0.1 0.2 1.0 2.0 3.0 4.0 5.0 6.0 7.0")
  expect rebuilt.contains("0 ×A#1     1 ●A#2   del") and rebuilt.contains("A → 0.1     -    - ✓")
}

test "a skip is one step back, and a cut there starts the scan again" {
  back = "exx" + " ".repeat(7) + left
  expect screen_on(five_writes, back).contains("Recovery: reading 1.1")
  expect pointed_at(screen_on(five_writes, back)) == "1.1 1.2 1.3"
  expect screen_on(five_writes, "{back}xx ").contains("Recovery: reading 0.0")
}

test "a block's last page leaves nothing to skip" {
  fourth = screen_on("A=1 B=2 C=3", "exx    ")
  expect pointed_at(fourth) == "0.3"
  expect story_on(fourth) == "This page is erased, so it has no label."
  _ = after_reading("A=1 B=2 C=3", "exx", "0.0 0.1 0.2 0.3 1.0 2.0 3.0 4.0 5.0 6.0 7.0")
}

test "a torn page with no label after it ends its block" {
  second = screen_on("A=1 B=2", "    xx  ")
  expect pointed_at(second) == "0.1 0.2 0.3"
  expect story_on(second).starts_with("This page was torn")
    and story_on(second).ends_with("skips 0.2 and 0.3.")
  rebuilt = after_reading("A=1 B=2", "    xx", "0.0 0.1 1.0 2.0 3.0 4.0 5.0 6.0 7.0")
  expect rebuilt.contains("A → 0.0     1") and rebuilt.contains("B   -       -")
}

test "a write that was acknowledged behind a torn page isn't skipped" {
  typed = "    xxexx"
  expect pointed_at(screen_on("A=1 B=2", "{typed}  ")) == "0.1"
  rebuilt = after_reading("A=1 B=2", typed, "0.0 0.1 0.2 0.3 1.0 2.0 3.0 4.0 5.0 6.0 7.0")
  expect rebuilt.contains("B → 0.2     2    2 ✓")
}

test "a half-erased block is skipped in one step" {
  typed = "n     xx"
  first = screen_after("{typed} ")
  expect first.contains("Recovery: reading 0.0") and pointed_at(first) == "0.0 0.1 0.2 0.3"
  expect story_on(first).starts_with("This page was torn")
    and story_on(first).ends_with("skips 0.1 to 0.3.")
  for at in 4..=30 {
    expect screen_after(typed + " ".repeat(at - 2)).contains("reading {at / 4}.{at % 4}")
  }

  rebuilt = screen_after(typed + " ".repeat(29))
  expect rebuilt.contains("Recovery: the map is rebuilt")
  expect story_on(rebuilt)
    .ends_with("Block 0 holds nothing current, so it's the spare. It has to be erased first.")
}

test "a cut in the scan, or before the spare is erased, does no harm" {
  in_scan = "n   xx x"
  expect story_on(screen_after(in_scan))
    .contains("The scan only reads, so it can simply start again.")
  before_erase = "{in_scan} \rx"
  expect story_on(screen_after(before_erase))
    .contains("Nothing was being written, so the chip is unharmed.")
  screen = screen_after("{before_erase} \re")
  expect screen.contains("40 of 40 writes, 3 power cuts")
  expect screen.contains("13 moved + 0 cut off, so 1.33× in all")
  expect screen.contains("7 erases, max 2 per block, gap 2")
}

test "README.md's example tears a move, and then every page reads back" {
  expect screen_after("n   x").contains("7 ?A#3′   11 ▒▒ torn ▒▒ ·········· ··········    0")
  recovered = screen_after("n   x \r")
  expect recovered.contains("A → 0.2    11   11 ✓") and recovered.count("✓") == 20
}
