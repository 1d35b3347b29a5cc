test "the extra writes of millions of deletes still fit, with every count in full" {
  counts = Counters { moves: 25_000_000, markers: 5_000_000, lost_writes: 12 }
  line = extras(counts, 7.00, true)
  expect line == "25000000 moved, 5000000 markers, 12 cut off, 7.00×"
  expect unicode.display_width(line) <= counter_width
}

test "the wear of millions of writes still fits, with its gap in full" {
  expect wear(1_049_998, 350_000, 350_000) == "1,049,998 erases, max 350,000, gap 350,000"
  expect wear(2_499_998, 833_333, 833_333) == "2,499,998 erases, max 833,333, gap 833,333"
}

// A list within README.md's limit has at most this many writes and deletes, and 999 cuts.
const longest_list = 15_000_000

// None of them causes more than a few erases and a few dozen moves, on average.
const highest_count = 999_999_999

// The largest number of each length, up to a limit.
fn of_each_length(limit: Size) -> List<Size> {
  var numbers: List<Size> = [limit], number = 9
  while number < limit {
    numbers.push(number)
    number = number * 10 + 9
  }

  numbers
}

// The line as it's drawn, in the room that it has on the screen.
fn drawn(line: Str) -> Text {
  var session = ui.Session.new((left_width, 1))
  frame = session.render((edit provider) => with ui.View = edit provider {
    counter("Name", [Run { text: line }])
  })

  frame.text().trim()
}

fn expect_figures(line: Str, figures: Str) {
  shown = drawn(line).replace(",", "")
  expect not shown.contains("…")
  expect shown.words().filter(word => word[0].is_digit()).join(" ") == figures
}

test "the Done line has every figure whole, whatever their lengths" {
  for writes in of_each_length(longest_list) {
    for deletes in of_each_length(longest_list) + [0] {
      for cuts in of_each_length(999) {
        line = progress(
          Progress { done: writes, total: writes },
          Progress { done: deletes, total: deletes },
          cuts,
        )

        // The list's totals may be left out.
        counts = if deletes == 0 {
          "{writes} {writes}"
        } else if line.contains(" of ") {
          "{writes} {writes} {deletes} {deletes}"
        } else {
          "{writes} {deletes}"
        }

        expect_figures(line, "{counts} {cuts}")
      }
    }
  }
}

test "the Extra line has every figure whole, whatever their lengths" {
  ratio: Ratio = each(9.99, 99.99)
  for moves in of_each_length(highest_count) {
    for lost_writes in of_each_length(999) {
      expect_figures(
        extras(Counters { moves, lost_writes }, ratio, false),
        "{moves} {lost_writes} {ratio}×",
      )
      for markers in of_each_length(longest_list / 2) {
        line = extras(Counters { moves, markers, lost_writes }, ratio, true)
        expect_figures(line, "{moves} {markers} {lost_writes} {ratio}×")
      }
    }
  }
}

test "the Extra line has room for the ratio of one write and many cuts" {
  line = extras(Counters { moves: 9999, markers: 999, lost_writes: 999 }, 11998.00, true)
  expect_figures(line, "9999 999 999 11998.00×")
}

test "the Wear line has every figure whole, whatever their lengths" {
  for erases in of_each_length(highest_count) {
    for worst in of_each_length(erases) {
      for gap in of_each_length(worst) {
        expect_figures(wear(erases, worst, gap), "{erases} {worst} {gap}")
      }
    }
  }
}

test "a figure that's too long for any wording ends in an ellipsis" {
  huge = 1_000_000_000_000
  expect drawn(wear(huge, huge, huge)).ends_with("gap 10000…")
}
