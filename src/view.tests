// A Session runs the view with no terminal.
import ./write_list

const left = "\x1b[D"

fn render(edit session: ui.Session, edit app: App) -> Text {
  session.render((edit provider) => with ui.View = edit provider { show(edit app) }).text()
}

fn new_app() -> App { App.new(write_list.built_in()[0]) }

// Returns the text on the screen after these keys are typed.
fn screen_after(typed: Str) -> Text {
  var app = new_app(), session = ui.Session.new((80, 24))
  session.send_keys(typed)
  render(edit session, edit app)
}

test "a write fills a fresh page in three steps" {
  expect screen_after("").contains("0 ·········· ··········")
  expect screen_after(" ").contains("0▶░ writing░ ··········")
  expect screen_after("  ").contains("0▶?A#1    10 ··········")
  expect screen_after("   ").contains("0▶●A#1    10 ··········")
}

test "the old copy goes stale" {
  expect screen_after("\r\r\r").contains("0▶×A#1    10 ●B#2    20▶●A#3    11 ··········")
}

test "survivors move to the spare, and then their block is erased" {
  expect screen_after("n").contains("0▶×A#1    10▶×B#2    20▶●A#3    11▶●C#4    30    0 clean")
  expect screen_after("n    ").contains("7 ●A#3′   11▶●C#4′   30 ·········· ··········    0 spare")
  expect screen_after("n     ").contains("0▶░ erasing░▶░ erasing░▶░ erasing░▶░ erasing░    1 spare")
}

test "a cut tears the page, and the scan judges the others one at a time" {
  expect screen_after("\r\r\r x").contains("0 ?A#1    10 ?B#2    20 ?A#3    11 ▒▒ torn ▒▒")
  expect screen_after("\r\r\r x  ").contains("0▶●A#1    10 ?B#2    20 ?A#3    11 ▒▒ torn ▒▒")
  expect screen_after("\r\r\r x    ").contains("0 ×A#1    10 ●B#2    20▶●A#3    11 ▒▒ torn ▒▒")
}

test "going back undoes a cut, and a restart undoes everything" {
  expect screen_after("n x{left}") == screen_after("n ")
  expect screen_after("n x r") == screen_after("")
}
