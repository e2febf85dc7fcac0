// Types into the view and reads the screen back. A Session runs it with no terminal.
import extra/term_ui as ui
import extra/tui { Frame }
import ./app { App }
import ./atlas { Atlas }
import ./fixtures { hollow, valley }
import ./saving { Stored }
import ./sight { Near }
import ./survey { Settings }
import ./view

pub const up = "\x1b[A"
pub const down = "\x1b[B"
pub const right = "\x1b[C"
pub const left = "\x1b[D"
pub const enter = "\r"
pub const escape = "\x1b"

pub fn no_disk(_name: Str, _contents: Str) -> Stored { :failed("without a disk") }

pub fn render(
  edit session: ui.Session,
  edit app: App,
  store: fn(Str, Str) -> Stored = no_disk,
) -> Frame {
  session.render((edit provider) => with ui.View = edit provider { view.show(edit app, store) })
}

pub fn canvas_after(
  keys: [Str],
  atlas: Atlas = valley(),
  size: (Int, Int) = (80, 24),
  settings: Settings = Settings {},
  store: fn(Str, Str) -> Stored = no_disk,
) -> Frame {
  var app = App.new(atlas, settings), session = ui.Session.new(size)
  for key in keys {
    session.send_keys(key)
    _ = render(edit session, edit app, store)
  }

  render(edit session, edit app, store)
}

// The screen's words, without its borders and padding.
pub fn screen_after(
  keys: [Str],
  atlas: Atlas = valley(),
  settings: Settings = Settings {},
) -> Text {
  canvas_after(keys, atlas, settings: settings)
    .text()
    .replace("│", " ")
    .words()
    .map(word => copy word)
    .join(" ")
}

pub const mark_note = "* The summit's own slope stands above the line."

// Chooses Bench in the hollow, and then types these keys.
pub fn hollow_after(near: Near, keys: [Str]) -> Text {
  screen_after([enter[..]] + keys, hollow(), Settings { near })
}

pub fn profile_in_hollow(near: Near, name: Str) -> Text {
  hollow_after(near, ["/", name, enter, enter])
}
