// What the screen shows, and what each key does.
import extra/term_ui as ui
import extra/tui { Key, Run, Style }
import ./app { App, Command }
import ./card_view
import ./score_view
import ./screen

const keys: [(Key, Command)] = [
  (:char(' '), :step),
  (:right, :step),
  (:left, :back),
  (:backspace, :back),
  (:enter, :jump(:next_request)),
  (:char('n'), :jump(:next_cleaning)),
  (:char('e'), :jump(:end)),
  (:char('x'), :switch_power),
  (:char('r'), :restart),
  (:char('l'), :next_list),
  (:char('p'), :play_or_pause),
  (:char('+'), :faster),
  (:char('='), :faster),
  (:char('-'), :slower),
  (:char('1'), :use_policy(:greedy)),
  (:char('2'), :use_policy(:round_robin)),
  (:char('3'), :use_policy(:cost_benefit)),
  (:char('4'), :use_policy(:even_wear)),
  (:char('c'), :toggle_comparison),
  (:char('?'), :toggle_help),
  (:escape, :close),
]

const key_style = Style { color: :cyan, bold: true }

const key_guide: [(Str, Str)] = [
  ("Space  →", "take one step"),
  ("←  Backspace", "go back one step, even past a cut"),
  ("Enter", "finish this write or delete, or this scan"),
  ("n  e", "run to the next cleaning, or to the end of the list"),
  ("p  +  -", "play or pause, faster, slower"),
  ("x", "cut the power, or restore it"),
  ("c  1 to 4", "compare the policies, or redo the writes so far under one"),
  ("r  l", "start again on a new card, with this list or the next"),
  ("Esc  q", "back to the card, quit"),
]

const glossary: [(Str, Str)] = [
  ("A#7′ 42", "a page's label (letter A, version 7, has been moved) and value"),
  ("del", "a delete's marker, kept while an older value could come back"),
  ("3.2", "a place on the chip: block 3, page 2"),
  ("current", "the mapped copy, but only outside a scan. Any other is stale"),
  ("○ best so far", "a scan's best copy so far, which a later one may replace"),
  ("unknown", "the map doesn't cover this copy yet, as before a scan"),
  ("torn", "caught half written or half erased, and useless until erased"),
  ("spare", "the block that's kept blank for the next cleaning's survivors"),
  ("✓  +", "it reads what was acked, or what a cut caught before its ack"),
  ("1.25× in all", "writes on the chip for each write that was acknowledged"),
  ("gap", "erases of the most worn block, less those of the least worn"),
]

// This runs again after every key or timer, so the state changes only inside a handler. Pausing is
// the exception, since it does no harm to repeat.
//
// The window's size is passed in because `ui.with_size` still gives the old one to a beat of play
// that comes together with a resize.
pub fn show(edit app: App, columns: Int, rows: Int) {
  // Rule 10 of NOTES.md: a window that's too small pauses play, and nothing else changes.
  claim if columns < 80 or rows < 24 { identical(app, (old app).paused()) }

  if ui.is_pressed(:char('q')) { ui.quit() }
  if columns < screen.width or rows < screen.height {
    app.pause()
    return ui.text(
      "Make the window at least {screen.width} by {screen.height}, or press q to quit."
    )
  }

  for (key, command) in keys {
    if ui.is_pressed(key) { app.apply(command) }
  }

  if app.is_playing and ui.every("play", app.pace()) { app.tick() }

  match app.screen {
    :card => card_view.show(app)
    :comparison(results) => score_view.show(app.list(), results, app.policy())
    :help => help()
  }

  key_bar(app)
}

// One panel holds both lists, since a second border wouldn't fit in 24 rows.
fn help() {
  ui.panel("Keys", width: :fixed(screen.width), padding: (1, 0), () => {
    definitions(key_guide)
    ui.label("On the screen", style: Style { bold: true })
    definitions(glossary)
  })
}

fn definitions(entries: [(Str, Str)]) {
  for (term, meaning) in entries {
    ui.styled_text(
      [Run { text: term.pad_end(14), style: key_style }, Run { text: meaning }],
      wraps: false,
    )
  }
}

fn key_bar(app: App) {
  power = if app.is_off() { "power up" } else { "cut power" }
  hints: List<(Str, Str)> = match app.screen {
    :card if app.is_playing => [("p", "pause"), ("+ -", "speed"), ("x", power), ("q", "quit")]
    :card => [
      ("Space", "step"),
      ("←", "back"),
      ("x", power),
      ("p", "play"),
      ("c", "compare"),
      ("l", "list"),
      ("?", "help"),
      ("q", "quit"),
    ]
    :comparison(_) => [("1-4", "use a policy"), ("l", "next list"), ("Esc", "back"), ("q", "quit")]
    :help => [("Esc", "back"), ("q", "quit")]
  }

  runs = hints.flat_map(((key, meaning)) => [
    Run { text: " {key}", style: key_style },
    Run { text: " {meaning} " },
  ])
  ui.styled_text(runs, wraps: false)
}
