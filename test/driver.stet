// Runs the built program, PROGRAM, on a terminal of 80 by 24, for the scripts in this folder.
import exec
import io
import settings
import tasks
import extra/tui

// One write to each page.
pub const fill = "A=1 B=1 C=1 D=1 E=1 F=1 G=1 H=1 I=1 J=1 K=1 L=1 M=1 N=1 O=1 P=1 Q=1 R=1 S=1 T=1 "

// `screen` is a terminal emulator, on which the program's output is played.
pub type Program { child: exec.Child, screen: tui.Pane }

// Starts it on the first list. The key l goes on to the second.
pub fn start(first_list: Str, second_list: Str) -> Program {
  path = settings.program("PROGRAM") else panic("PROGRAM isn't set")
  options = exec.Start {
    input: :terminal,
    output: :terminal,
    rows: 24,
    columns: 80,
    input_permit: exec.any_input(),
  }

  io.save("first.txt", first_list)
  io.save("second.txt", second_list)
  :started(child) = exec.start("{path} first.txt second.txt", options) else panic("it didn't start")
  var program = Program { child, screen: tui.Pane.new(80, 24, 0) }
  program.press("", until: "A new card")
  program
}

pub fn Program.text(self) -> Text { @screen.frame(0).text() }

// Panics unless the screen has each line, however its words are spaced.
pub fn Program.expect_shown(self, lines: [Str]) {
  screen = @text().replace("│", " ").words().list().join(" ")
  for line in lines {
    if not screen.contains("{line} ") { panic("it didn't show {line}, but {@text()}") }
  }
}

// Types the keys, and waits until a finished screen shows a text.
pub fn Program.press(edit self, keys: Str, until: Str) {
  terminal = Exec.stream(@child, :input) else panic("it has no terminal")
  terminal.add(keys.bytes)
  while @screen.is_updating() or not @text().contains(until) {
    output = tasks.limit_waits(30s, () => terminal.next()) catch _ { none }
    _ = @screen.push(output else panic("it didn't show {until}, but {@text()}"))
  }
}

// Types the keys and then q, and waits until the program has ended.
pub fn Program.quit(take self, keys: Str = "") {
  terminal = Exec.stream(@child, :input) else panic("it has no terminal")
  terminal.add("{keys}q".bytes)

  // Read to the end, since it can't end while the terminal's buffer is full.
  while tasks.limit_waits(30s, () => terminal.next()) is not none {}
  if not exec.wait_for_end(@child) is :exited(0) { panic("it didn't end cleanly") }
}
