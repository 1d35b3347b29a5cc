// Types into the built program, PROGRAM, on a terminal of its own, and checks what it draws.
// It loads a million writes, cuts the power in a cleaning, recovers, and finishes the list. Then it
// does the same with a list of that size that has deletes.
import random
import ./driver

// With deletes, every fifth is one, and so is the last. Without, only the last has the value 99.
fn long_list(has_deletes: Bool) -> Text {
  var rng = random.new(7), text = ""
  for index in 1..1_000_000 {
    page = Char("ABCDEFGHIJKLMNOPQRST"[rng.below(20)])
    value = if has_deletes and index % 5 == 0 { "-" } else { "{rng.below(99)}" }
    text.add("{page}={value}\n")
  }

  text + if has_deletes { "A=-\n" } else { "A=99\n" }
}

fn main() {
  var program = driver.start(long_list(has_deletes: false), long_list(has_deletes: true))
  for (keys, text) in [
    (" ", "Write, step 1 of 3"),
    ("n x", "POWER OFF"),
    ("  ", "Recovery: reading 0.0"),
    ("\r", "the map is rebuilt"),
    ("e", "1,000,000 of 1,000,000 writes, 1 power cut"),
    ("x \r", "the map is rebuilt"),
    ("", "99   99 ✓"),
    ("\x7f", "Recovery: reading 7.3"),
    ("c", "1,000,000 writes under each policy"),
    ("l", "800,000 writes and 200,000 deletes under each policy"),
    ("n x", "POWER OFF"),
    (" \r", "the map is rebuilt"),
    ("e", "800,000 writes, 200,000 deletes, 1 power cut"),
    ("x \r", "the map is rebuilt"),
    ("", "-    - ✓"),
  ] {
    program.press(keys, until: text)
  }

  program.quit()
}
