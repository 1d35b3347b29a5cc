// What the screen shows, and what each key does.
import extra/term_ui as ui
import extra/tui { Key }
import ./app { App, Command }
import ./card_view

const keys: [(Key, Command)] = [
  (:char(' '), :step),
  (:right, :step),
  (:left, :back),
  (:backspace, :back),
  (:enter, :jump(:next_write)),
  (:char('n'), :jump(:next_cleaning)),
  (:char('e'), :jump(:end)),
  (:char('x'), :switch_power),
  (:char('r'), :restart),
]

// This runs again after every key or timer, so the state changes only inside a handler.
pub fn show(edit app: App) {
  for (key, command) in keys {
    if ui.is_pressed(key) { app.apply(command) }
  }

  if ui.is_pressed(:char('q')) { ui.quit() }

  card_view.show(app)
}
