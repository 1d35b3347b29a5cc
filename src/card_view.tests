import ./policy { Policy }
import ./test_lists { camera }
import ./test_window { Window, screen_after, screen_on }

// A list within README.md's limit has at most this many writes and deletes, and 999 cuts.
const longest_list = 15_000_000

// None of them causes more than a few erases and a few dozen moves, on average.
const highest_count = 999_999_999

// The largest number of each length, up to a limit.
fn of_each_length(limit: Size) -> List<Size> {
  var numbers: List<Size> = [limit], number = 9
  while number < limit {
    numbers.push(number)
    number = number * 10 + 9
  }

  numbers
}

// The line as it's drawn, in the room that it has on the screen.
fn drawn(line: Str) -> Text {
  var session = ui.Session.new((left_width, 1))
  frame = session.render((edit provider) => with ui.View = edit provider {
    counter("Name", [Run { text: line }])
  })

  frame.text().trim()
}

fn expect_figures(line: Str, figures: Str) {
  shown = drawn(line).replace(",", "")
  expect not shown.contains("…")
  expect shown.words().filter(word => word[0].is_digit()).join(" ") == figures
}

test "a list's long path shows its end, where the file's name is" {
  name = "firmware-course/week-03-flash-translation/exercises/first.txt"
  var window = Window([RequestList(name, [])])
  window.draw()
  expect window.screen.contains("/first.txt policy: Greedy")
  window.press("c")
  expect window.screen.contains("/first.txt: 0 writes under each policy, with no cuts")
}

test "no step or cut of the tour says more than fits on the screen" {
  set_time_limit(120s)
  var window = Window()
  window.app.apply(:use_policy(each(Policy.all)))
  while window.app.timeline.now.bench.pending() is not none {
    window.press(" ")
    expect not window.screen.contains("…")
    uncut = window.app
    window.press("x")
    while not window.app.timeline.now.bench.card.has_map() {
      expect not window.screen.contains("…")
      window.press(" ")
    }

    expect not window.screen.contains("…")
    window.app = uncut
  }
}

test "the counters at the end of the tour" {
  screen = screen_after("e")
  expect screen.contains("the list is finished")
    and screen.contains("40 of 40 writes, 0 power cuts")
  expect screen.contains("11 moved + 0 cut off, so 1.28× in all")
  expect screen.contains("6 erases, max 2 per block, gap 2")
}

test "the counters at the end of the camera's list" {
  screen = screen_on(camera, "e")
  expect screen.contains("70 of 70 writes, 4 of 4 deletes, 0 power cuts")
  expect screen.contains("25 moved + 4 markers + 0 cut off, so 1.41× in all")
  expect screen.contains("18 erases, max 4 per block, gap 3")
}

test "a ratio that ends in a half is rounded up, whatever its digits" {
  // These are 51, 59 and 47 writes for 40, or 1.275, 1.475 and 1.175.
  (key, shown) = each(("1", "1.28×"), ("2", "1.48×"), ("3", "1.18×"))
  expect screen_after("{key}e").contains(shown) and screen_after("c").contains(shown)
}

expect screen_after("\r").contains("so 1.00× in all")

test "moves, cut-off writes and cuts are each shown as their own number" {
  // The cuts come in the second move, in the scan, and in the write after the cleaning is redone.
  screen = screen_after("n   x  x \rn       x")
  expect screen.contains("28 of 40 writes, 3 power cuts")
  expect screen.contains("4 moved + 1 cut off, so 1.18× in all")
}

test "each block shows its own erases, and the wear line sums them up" {
  screen = screen_after("l4e")
  for block, erases in [52, 52, 52, 55, 52, 52, 56, 53] {
    expect screen.lines()[3 + block]
      .contains("   {erases} {if block == 7 { "spare" } else { "     " }}│")
  }

  expect screen.contains("424 erases, max 56 per block, gap 4")
}

test "a long list's counters drop words to fit" {
  (pairs, done, extra) = each(
    (
      100,
      "100 of 100 writes, 100 of 100 deletes, 0 power cuts",
      "0 moved + 100 markers + 0 cut off, so 2.00× in all",
    ),
    (
      1000,
      "1,000 writes, 1,000 deletes, 0 power cuts",
      "0 moved + 1,000 markers + 0 cut off, 2.00×",
    ),
  )
  screen = screen_on("A=1 A=- ".repeat(pairs), "e")
  expect screen.contains(done) and screen.contains(extra)
}

test "the extra writes of millions of deletes still fit, with every count in full" {
  counts = Counters { moves: 25_000_000, markers: 5_000_000, cut_off_writes: 12 }
  line = extras(counts, 7.00, true)
  expect line == "25000000 moved, 5000000 markers, 12 cut off, 7.00×"
  expect unicode.display_width(line) <= counter_width
}

test "the wear of millions of writes still fits, with its gap in full" {
  expect wear(1_049_998, 350_000, 350_000) == "1,049,998 erases, max 350,000, gap 350,000"
  expect wear(2_499_998, 833_333, 833_333) == "2,499,998 erases, max 833,333, gap 833,333"
}

test "the Done line has every figure whole, whatever their lengths" {
  for writes in of_each_length(longest_list) {
    for deletes in of_each_length(longest_list) + [0] {
      for cuts in of_each_length(999) {
        line = progress(
          Progress { done: writes, total: writes },
          Progress { done: deletes, total: deletes },
          cuts,
        )

        // The list's totals may be left out.
        counts = if deletes == 0 {
          "{writes} {writes}"
        } else if line.contains(" of ") {
          "{writes} {writes} {deletes} {deletes}"
        } else {
          "{writes} {deletes}"
        }

        expect_figures(line, "{counts} {cuts}")
      }
    }
  }
}

test "the Extra line has every figure whole, whatever their lengths" {
  ratio: Ratio = each(9.99, 99.99)
  for moves in of_each_length(highest_count) {
    for cut_off_writes in of_each_length(999) {
      expect_figures(
        extras(Counters { moves, cut_off_writes }, ratio, false),
        "{moves} {cut_off_writes} {ratio}×",
      )
      for markers in of_each_length(longest_list / 2) {
        line = extras(Counters { moves, markers, cut_off_writes }, ratio, true)
        expect_figures(line, "{moves} {markers} {cut_off_writes} {ratio}×")
      }
    }
  }
}

test "the Extra line has room for the ratio of one write and many cuts" {
  line = extras(Counters { moves: 9999, markers: 999, cut_off_writes: 999 }, 11998.00, true)
  expect_figures(line, "9999 999 999 11998.00×")
}

test "the Wear line has every figure whole, whatever their lengths" {
  for erases in of_each_length(highest_count) {
    for worst in of_each_length(erases) {
      for gap in of_each_length(worst) {
        expect_figures(wear(erases, worst, gap), "{erases} {worst} {gap}")
      }
    }
  }
}

test "a figure that's too long for any wording ends in an ellipsis" {
  huge = 1_000_000_000_000
  expect drawn(wear(huge, huge, huge)).ends_with("gap 10000…")
}
