// Types into the built program, PROGRAM, on a terminal of its own, and checks what it draws.
// It loads a million writes, cuts the power in a cleaning, recovers, and finishes the list. Then it
// does the same with a list of that size that has deletes.
import exec
import io
import net
import random
import settings
import tasks
import extra/tui

// Plays the program's output on `screen`, which is a terminal emulator, until that shows `text`.
fn wait_for(terminal: net.Conn, edit screen: tui.Pane, text: Str) {
  while not screen.frame(0).text().contains(text) {
    output = tasks.limit_waits(30s, () => terminal.next()) catch _ { none }
    _ = screen.push(output else panic("it didn't show {text}, but {screen.frame(0).text()}"))
  }
}

// Only the last write has the value 99.
fn long_list() -> Text {
  var rng = random.new(7), text = ""
  for _ in 1..1_000_000 {
    text.add("{Char("ABCDEFGHIJKLMNOPQRST"[rng.below(20)])}={rng.below(99)}\n")
  }

  text + "A=99\n"
}

// Every fifth is a delete, and so is the last.
fn long_list_with_deletes() -> Text {
  var rng = random.new(7), text = ""
  for index in 1..1_000_000 {
    value = if index % 5 == 0 { "-" } else { "{rng.below(99)}" }
    text.add("{Char("ABCDEFGHIJKLMNOPQRST"[rng.below(20)])}={value}\n")
  }

  text + "A=-\n"
}

fn main() {
  program = settings.program("PROGRAM") else panic("PROGRAM isn't set")
  options = exec.Start {
    input: :terminal,
    output: :terminal,
    rows: 24,
    columns: 80,
    input_permit: exec.any_input(),
  }

  io.save("long.txt", long_list())
  io.save("deletes.txt", long_list_with_deletes())
  :started(child) =
    exec.start("{program} long.txt deletes.txt", options) else panic("it didn't start")
  terminal = Exec.stream(child, :input) else panic("it has no terminal")
  var screen = tui.Pane.new(80, 24, 0)
  wait_for(terminal, edit screen, "A new card")
  for (keys, text) in [
    (" ", "Write, step 1 of 3"),
    ("n x", "POWER OFF"),
    ("  ", "Recovery: reading 0.0"),
    ("\r", "the map is rebuilt"),
    ("e", "1,000,000 of 1,000,000 writes, 1 power cut"),
    ("x \r", "the map is rebuilt"),
    ("", "99   99 ✓"),
    ("\x7f", "Recovery: reading 7.3"),
    ("c", "1,000,000 writes under each policy"),
    ("l", "800,000 writes and 200,000 deletes under each policy"),
    ("n x", "POWER OFF"),
    (" \r", "the map is rebuilt"),
    ("e", "800,000 writes, 200,000 deletes, 1 power cut"),
    ("x \r", "the map is rebuilt"),
    ("", "-    - ✓"),
  ] {
    terminal.add(keys.bytes)
    wait_for(terminal, edit screen, text)
  }

  terminal.add("q".bytes)

  // Read to the end, since it can't end while the terminal's buffer is full.
  while tasks.limit_waits(30s, () => terminal.next()) is not none {}
  if not exec.wait_for_end(child) is :exited(0) { panic("it didn't end cleanly") }
}
