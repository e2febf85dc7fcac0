// peaks GRID SUMMITS VIEWPOINTS
//
// Loads a map's files, and shows which of its summits can be seen from which viewpoints.
import cli
import io
import screen_io { ScreenIo }
import system
import terminal
import extra/term_ui as ui
import ./app { App }
import ./ascii_grid
import ./atlas { Atlas }
import ./grid { Grid }
import ./places { SummitList }
import ./saving { Stored }
import ./sight { EyeHeight, Near }
import ./survey { Range, Settings }
import ./view

// Shows which summits can be seen from a trail's viewpoints.
data Options {
  grid: cli.File,  // ground heights, as an Esri ASCII grid in meters
  summits: cli.File,  // a CSV file with the columns name, x, y and, if you like, height
  viewpoints: cli.File,  // a CSV file with the columns name, x and y
  eye: EyeHeight = survey.usual_eye_height,  // the eye's height above the ground, in meters
  range: Range = survey.usual_range,  // leave out summits that are farther than this, in kilometers
  near: Near = 0.0,  // look past ground that's nearer than this to the viewpoint, in meters
  out: cli.File?,  // the folder to save panoramas in, which is otherwise panoramas
}

Options is cli.Cli {
  grid as "GRID", summits as "SUMMITS", viewpoints as "VIEWPOINTS"
}

// No file that's already there is changed. `save_new` writes a whole file under a free name, or
// none.
claim never uses files except [files.read, io.make_folders, io.save_new, io.remove_folder_if_empty]

type LoadFailure { message: LogLine }

// How long the program has to finish after a signal such as SIGTERM.
const time_to_stop = 5s

// Keys pile up while a large map is surveyed, and Esc and then q mustn't be read as Alt-Q.
const screen_options = ui.Options { uses_alt: false }

fn damaged(file: cli.File, problem: Str) -> LoadFailure {
  LoadFailure { message: "{file}: {system.unquoted_line(problem)}" }
}

fn load_list<T: Owned>(file: cli.File, parse: fn(Str) -> T fails places.BadList) -> T {
  text = io.read_text(file.path()) catch e { fail LoadFailure { message: "{e}" } }
  parse(text) catch e { fail damaged(file, e.message) }
}

fn load_grid(file: cli.File) -> Grid {
  {
    var parser = ascii_grid.Parser.new()
    io.reader(file.path()).each_line(line => parser.add_line(line))
    parser.finish()
  } catch e {
    match e {
      ascii_grid.BadGrid(problem) => fail damaged(file, problem.message)
      io.Error(problem) => fail LoadFailure { message: "{problem}" }
    }
  }
}

// The lists come first, so that a mistake in one is reported without the wait for a large grid.
fn load(options: Options) -> Atlas {
  SummitList { summits, has_height_column } =
    load_list(options.summits, text => places.read_summits(text))
  viewpoints = load_list(options.viewpoints, text => places.read_viewpoints(text))
  Atlas { grid: load_grid(options.grid), summits, viewpoints, has_height_column }
}

// Makes the folder if need be, and removes it again if the file can't be saved.
fn store(folder: Path, name: Str, contents: Str) -> Stored {
  had_folder = io.exists(folder) catch e { return :failed(e.unquoted()) }
  io.make_folders(folder) catch e { return :failed(e.unquoted()) }
  path: Path = "{folder}/{name}"
  io.save_new(path, contents.bytes) catch e {
    if e.reason is :exists { return :name_taken }

    // The failure to report is the first one.
    if not had_folder {
      _ = io.remove_folder_if_empty(folder) catch _ { false }
    }

    return :failed(e.unquoted())
  }

  :saved(path.display().replace("//", "/"))  // The folder may be given with a slash at its end.
}

// Takes over the terminal, runs the view until it ends, and then puts the terminal back.
fn run_on_screen(edit app: App, folder: Path) -> ui.Ending {
  (ending, received) = terminal.full_screen(time_to_stop, screen => with ScreenIo = screen.io() {
    ui.run(edit app, screen_options, (edit draft, edit provider) => with ui.View = edit provider {
      view.show(edit draft, (name, contents) => store(folder, name, contents))
    })
  })

  // If a signal stopped the program, it exits by that signal once main has returned.
  if received is some(signal) { Signals.exit_with_signal(signal) }
  ending
}

fn main() -> u8 {
  options = cli.read<Options>("peaks") catch e { return cli.report(e) }
  atlas = load(options) catch e { return io.report(1, "peaks: {e.message}") }

  settings = Settings { eye_height: options.eye, range: options.range, near: options.near }
  var app = App.new(atlas, settings)
  folder: Path = if options.out is some(out) { out.path() } else { "panoramas" }
  ending = run_on_screen(edit app, folder) catch e {
    return io.report(1, "peaks: can't use the terminal: {e}")
  }

  match ending {
    :quit => 0
    :interrupted => 130  // as a shell reports Ctrl-C
  }
}
