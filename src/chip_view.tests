import ./test_window { Window, screen_after, screen_on }

test "each look has a mark and a color of its own" {
  look = each(Look.all)
  expect Look.all.count(other => other.mark == look.mark) == 1
  expect Look.all.count(other => other.style.background == look.style.background) == 1
}

test "a write fills a fresh page in three steps" {
  expect screen_after("").contains("0 ·········· ··········")
  expect screen_after(" ").contains("0▶░ writing░ ··········")
  expect screen_after("  ").contains("0▶?A#1    10 ··········")
  expect screen_after("   ").contains("0▶●A#1    10 ··········")
}

test "the old copy goes stale" {
  expect screen_after("\r\r\r").contains("0▶×A#1    10 ●B#2    20▶●A#3    11 ··········")
}

test "survivors move to the spare, and then their block is erased" {
  expect screen_after("n").contains("0▶×A#1    10▶×B#2    20▶●A#3    11▶●C#4    30    0 clean")
  expect screen_after("n    ").contains("7 ●A#3′   11▶●C#4′   30 ·········· ··········    0 spare")
  expect screen_after("n     ").contains("0▶░ erasing░▶░ erasing░▶░ erasing░▶░ erasing░    1 spare")
}

test "an erase count that's too long for its place shows its last digits" {
  var window = Window()
  for _ in 0..10_012 {
    while window.app.timeline.now.bench.card.phase is not :erasing { window.app.apply(:step) }
    window.app.apply(:switch_power)
  }

  window.draw()
  expect window.screen.contains("▒▒ torn ▒▒ …012")
  expect window.screen.contains("max 10,012 per block")
}

test "a version that's too long for its cell shows its last digits" {
  expect screen_on("A=99 ".repeat(12_345), "e").contains("●A#…345 99")
}

test "a marker's long version leaves room for del" {
  start = "B=1 ".repeat(1202) + "A=1 A=- "
  expect screen_on(start, "e").contains("●A#1204del")
  expect screen_on(start + "B=1 ".repeat(28), "2e").contains("A#…04′del")
}
