// Runs the view with no terminal, for tests that type keys and read the screen.
import extra/term_ui as ui
import extra/tui { Key }
import ./app { App }
import ./request_list { RequestList }
import ./test_lists { list_of }
import ./view

pub const left = "\x1b[D"
pub const right = "\x1b[C"
pub const backspace = "\x7f"

pub type Window {
  pub app: App,
  pub session: ui.Session,
  // A new size takes effect at the next frame.
  pub size: (Int, Int),
  // The text of the last frame.
  pub readonly screen: Text = "",
}

// Starts on the first of the lists, or else on the tour.
pub fn Window.new(lists: [RequestList] = [], size: (Int, Int) = (80, 24)) -> Window {
  Window { app: App.new(lists), session: ui.Session.new(size), size }
}

pub fn Window.draw(edit self) {
  @session.resize(@size)
  frame = @session.render((edit provider) => with ui.View = edit provider {
    view.show(edit @app, @size.0, @size.1)
  })

  @screen = frame.text()
}

pub fn Window.press(edit self, keys: Str) {
  @session.send_keys(keys)
  @draw()
}

pub fn Window.press_key(edit self, key: Key) {
  @session.send_event(:key(key, :plain))
  @draw()
}

// Lets time pass, in frames of 10 ms.
pub fn Window.wait(edit self, time: Duration) {
  @draw()
  for _ in 0..time.ms() / 10 {
    @session.advance(10ms)
    @draw()
  }
}

// Returns the text on the screen after these keys are typed on the tour.
pub fn screen_after(keys: Str) -> Text { screen_from([], keys) }

// The same, on a list of the test's own.
pub fn screen_on(list: Str, keys: Str) -> Text { screen_from([list_of(list)], keys) }

fn screen_from(lists: [RequestList], keys: Str) -> Text {
  var window = Window(lists)
  window.press(keys)
  window.screen
}

pub fn words_on(screen: Str) -> Text { screen.words().list().join(" ") }

// The explanation, as one line.
pub fn story_on(screen: Str) -> Text {
  words_on(screen.lines()[14..18].map(line => line.split_text("│").list()[1]).join(" "))
}
