// memcard [FILE]...
//
// Steps writes through a made-up flash card, whose power can be cut at any moment.
import cli
import io
import screen_io { ScreenIo }
import terminal
import extra/term_ui as ui
import ./app { App }
import ./request_list { RequestList }
import ./view

// Steps writes through a made-up flash card. Press ? for the keys.
data Options {
  files: List<cli.File>,  // lists such as A=42 B=7 A=-, with pages A to T, and values 0 to 99 or -
}

Options is cli.Cli { files as "FILE" }

// How long the program has to finish after a signal such as SIGTERM.
const time_to_stop = 5s

// Takes over the terminal, runs the view until it ends, and then puts the terminal back.
fn run_on_screen(edit app: App) -> ui.Ending {
  // No key uses Alt, so an Esc with another key close behind it is two keys.
  options = ui.Options { uses_alt: false }
  (ending, received) = terminal.full_screen(time_to_stop, screen => with ScreenIo = screen.io() {
    ui.run(edit app, options, (edit draft, edit provider) => with ui.View = edit provider {
      (columns, rows) = ScreenIo.size()
      view.show(edit draft, columns, rows)
    })
  })

  // If a signal stopped the program, it exits by that signal once main has returned.
  if received is some(signal) { Signals.exit_with_signal(signal) }
  ending
}

fn load(path: Path) -> RequestList {
  requests = request_list.parse(io.read_text(path))
  RequestList("{path.display()}", requests)
}

fn main() -> u8 {
  options = cli.read<Options>("memcard") catch e { return cli.report(e) }
  var loaded = List<RequestList>()
  for file in options.files {
    list = load(file.path()) catch e {
      return match e {
        io.Error(reason) => io.report(1, "memcard: {reason}")
        request_list.BadRequest(bad) => io.report(
          1,
          "memcard: {file.path().display()}, line {bad.line_number}: {bad.word} isn't a write such as A=42, with a page from A to T and a value from 0 to 99",
        )
      }
    }

    loaded.push(list)
  }

  var app = App.new(loaded)
  ending = run_on_screen(edit app) catch e {
    return io.report(1, "memcard: can't use the terminal: {e}")
  }

  match ending {
    :quit => 0
    :interrupted => 130  // as a shell reports Ctrl-C
  }
}
