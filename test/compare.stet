// Reads the comparison of a list of a million and a half with no deletes, in the built program.
import ./driver { fill }

fn main() {
  var program = driver.start(fill + "A=1 ".repeat(1_500_000), "")
  program.press("c", until: "1,500,020 writes under each policy")
  program.expect_shown([
    "Greedy 0* 1.00× 374,998* 125,000 125,000",
    "Round robin 3,166,654 3.11× 1,166,662 145,833 1*",
  ])
  program.quit()
}
