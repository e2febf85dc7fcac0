// peaks VIEWPOINTS
//
// Loads a map's files, and shows which of its summits can be seen from which viewpoints.
import cli
import io
import screen_io { ScreenIo }
import system
import terminal
import extra/term_ui as ui
import ./app { App }
import ./places
import ./view

// Shows which summits can be seen from a trail's viewpoints.
data Options {
  viewpoints: cli.File,  // a CSV file with the columns name, x and y
}

Options is cli.Cli { viewpoints as "VIEWPOINTS" }

type LoadFailure { message: LogLine }

// How long the program has to finish after a signal such as SIGTERM.
const time_to_stop = 5s

fn damaged(file: cli.File, problem: Str) -> LoadFailure {
  LoadFailure { message: "{file}: {system.unquoted_line(problem)}" }
}

fn load_list<T: Owned>(file: cli.File, parse: fn(Str) -> List<T> fails places.BadList) -> List<T> {
  text = io.read_text(file.path()) catch e { fail LoadFailure { message: "{e}" } }
  parse(text) catch e { fail damaged(file, e.message) }
}

// Takes over the terminal, runs the view until it ends, and then puts the terminal back.
fn run_on_screen(edit app: App) -> ui.Ending {
  (ending, received) = terminal.full_screen(time_to_stop, screen => with ScreenIo = screen.io() {
    ui.run(edit app, (edit draft, edit provider) => with ui.View = edit provider {
      view.show(edit draft)
    })
  })

  // If a signal stopped the program, it exits by that signal once main has returned.
  if received is some(signal) { Signals.exit_with_signal(signal) }
  ending
}

fn main() -> u8 {
  options = cli.read<Options>("peaks") catch e { return cli.report(e) }
  viewpoints = load_list(options.viewpoints, text => places.read_viewpoints(text)) catch e {
    return io.report(1, "peaks: {e.message}")
  }

  var app = App { viewpoints }
  ending = run_on_screen(edit app) catch e {
    return io.report(1, "peaks: can't use the terminal: {e}")
  }

  match ending {
    :quit => 0
    :interrupted => 130  // as a shell reports Ctrl-C
  }
}
