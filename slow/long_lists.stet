// Reads the counters and the comparison of lists of up to 15 million, in the built program.
import /test/driver { fill }

fn pairs(count: Size) -> Text { fill + "A=1 A=- ".repeat(count) }

fn wear_lines() {
  var program = driver.start(pairs(2_100_000), fill + "A=1 ".repeat(10_000_000))
  program.press("e", until: "is finished")
  program.expect_shown(["1,049,998 erases, max 350,000, gap 350,000"])
  program.press("le", until: "10,000,020 of")
  program.expect_shown(["2,499,998 erases, max 833,333, gap 833,333"])
  program.quit()
}

fn comparisons() {
  var program = driver.start(pairs(1_000_000), pairs(6_500_000))
  program.press("c", until: "1,000,000 deletes under")
  program.expect_shown(["Round robin 5222218 2111109 6.22× 1555553 194445 1*"])
  program.press("l", until: "6,500,000 deletes under")
  program.expect_shown([
    "Greedy 6500000* 0* 2.00× 3249998* 1083333 1083333",
    "Round robin 33944436 13722218 6.22× 10111107 1263889 1*",
  ])
  program.quit()
}

fn at_the_limit() {
  var program = driver.start(pairs(7_499_990), "")
  program.press("2" + "xx".repeat(999) + "e", until: "is finished")
  program.expect_shown([
    "7,500,010 writes, 7,499,990 deletes, 999 power cuts",
    "31666616 moved, 7499990 markers, 0 cut off, 6.22×",
    "11,666,647 erases, max 1,458,331 per block, gap 1",
  ])
  program.quit()
}

fn main() {
  wear_lines()
  comparisons()
  at_the_limit()
}
