// What the screen shows, and what each key does.
//
// The view runs again after every key, so it changes the state only inside a handler, or to follow
// a list's selection.
import extra/term_ui as ui
import extra/tui { Run, Style }
import ./app { App, Group, Results }
import ./atlas { Atlas }
import ./chart
import ./grid { Grid }
import ./sight { Line, Verdict }
import ./survey { Settings, Sight }
import ./units { Position }
import ./wording

const muted = Style { dim: true }

pub fn show(edit app: App) {
  ui.row(gap: 2, padding: (1, 0), () => {
    ui.label("Peaks Seen From Here", style: Style { bold: true }, width: :fill)
    ui.label(wording.settings(app.settings), style: muted)
  })

  if edit app.results is some(results) {
    if results.is_open {
      profile(app.atlas.value, app.settings, edit results)
    } else {
      ui.panel("From {app.atlas.viewpoints[app.place].name}, left to right", height: :fill, () => {
        sight_lists(app.atlas.value, app.settings, edit results)
      })

      if ui.is_pressed(:enter, help: "profile") { results.open() }
    }

    if ui.is_pressed(:escape, help: "back") { app.go_back() }
  } else {
    place_list(edit app)
  }

  if ui.is_pressed(:char('q'), help: "quit") { ui.quit() }
  ui.row(gap: 2, () => {
    if app.results is some(results) {
      if results.is_open { arrow_help("↑↓", "next") } else { arrow_help("←→", "lists") }
    }

    ui.key_help()
  })
}

// `key_help` leaves out the widgets' own keys.
fn arrow_help(arrows: Str, help: Str) {
  ui.styled_text(
    [Run { text: arrows, style: Style { bold: true } }, Run { text: " {help}", style: muted }],
    wraps: false,
  )
}

fn number_column(title: Str, width: Size) -> ui.TableColumn {
  ui.TableColumn { title, width: :fixed(width), align: :right }
}

fn place_list(edit app: App) {
  columns = [
    ui.TableColumn { title: "Name" },
    number_column("x", 10),
    number_column("y", 10),
    number_column("Height", 12),
  ]

  ui.panel("Choose a viewpoint", height: :fill, () => {
    places = app.atlas.viewpoints
    app.place = ui.table_list("places", columns, places.size, app.place, (row, column) => {
      place = places[row]
      text = match column {
        0 => copy place.name
        1 => units.meters(place.position.x).to_fixed(0)
        2 => units.meters(place.position.y).to_fixed(0)
        else => ground_text(app.atlas.grid, place.position)
      }

      ui.label(text, align: columns[column].align)
    })
  })

  if ui.is_pressed(:enter, help: "choose") { app.choose_place() }
}

// If a list and the grid have different coordinate systems, this is where the user finds out.
fn ground_text(grid: Grid, position: Position) -> Text {
  spot = grid.spot(position)
  if grid.ground(spot.in_cells()) is some(height) { return wording.height(height) }
  if grid.contains(spot.cell()) { "no data" } else { "off the grid" }
}

fn sight_lists(atlas: Atlas, settings: Settings, edit results: Results) {
  titles = Group.all.map(group => "{group.title} {results.list(group).size}")
  var tab: Size = Int(results.group)
  ui.tabs("groups", titles.map(title => title[..]), edit tab, takes_focus: false)
  results.show_group(Group.all[tab])
  ui.separator()

  sights = results.list(results.group)
  if sights.is_empty() {
    return ui.text("Nothing in range is {results.group.name}.", style: muted)
  }

  columns = [
    ui.TableColumn { title: "Summit" },
    number_column("Bearing", 10),
    number_column("Distance", 9),
    number_column("Height", 8),
    if results.group is :visible { number_column("Angle", 8) } else { number_column("Why", 21) },
  ]

  results.row = ui.table_list("sights", columns, sights.size, results.row, (row, column) => {
    ui.label(sight_cell(atlas, settings, sights[row], column), align: columns[column].align)
  })
}

fn sight_cell(atlas: Atlas, settings: Settings, seen: Sight, column: Size) -> Text {
  summit = atlas.summits[seen.summit]
  line = seen.line(atlas, settings)
  match column {
    0 => summit.name
    1 => if seen.distance == 0.0 { "here" } else { wording.bearing(seen.bearing) }
    2 => wording.distance(seen.distance)
    3 => (summit.height else line.top).map(height => wording.height(height)) else "?"
    _ if seen.verdict is :visible => line.angle().map(angle => wording.angle(angle)) else ""
    else => wording.reason(seen.verdict, seen.distance)
  }
}

fn profile(atlas: Atlas, settings: Settings, edit results: Results) {
  seen = results.selected() else panic("only a selected row is opened")
  line = seen.line(atlas, settings)
  ends = "{atlas.viewpoints[seen.viewpoint].name} → {atlas.summits[seen.summit].name}"
  place = "{results.row + 1} of {results.list(results.group).size} {results.group.name}"
  ui.panel("{ends} ({place})", height: :fill, padding: (1, 0), () => {
    ui.text(wording.explanation(seen.verdict, seen.distance), style: verdict_style(seen.verdict))
    ui.text(profile_facts(seen, line), style: muted)
    ui.canvas((edit frame) => chart.draw(edit frame, atlas.grid, line, seen.verdict))
    legend(line)
  })

  if ui.is_pressed(:up) { results.move_by(-1) }
  if ui.is_pressed(:down) { results.move_by(1) }
}

table verdict_style(verdict: Verdict) -> Style {
  :visible    => Style { color: :green, bold: true }
  :hidden(_)  => Style { color: :red, bold: true }
  :unknown(_) => Style { color: :yellow, bold: true }
}

fn profile_facts(seen: Sight, line: Line) -> Text {
  var facts: List<Text> = [wording.distance(seen.distance)]
  if seen.distance > 0.0 { facts.push(wording.bearing(seen.bearing).trim()) }
  if line.angle() is some(angle) { facts.push("angle {wording.angle(angle)}") }
  if line.eye is some(eye) { facts.push("eye at {wording.height(eye)}") }
  if line.top is some(top) { facts.push("top at {wording.height(top)}") }
  facts.join(" · ")
}

fn legend(line: Line) {
  marks: List<(Str, Style, Text)> = [
    ("●", chart.line_style, "eye"),
    ("▲", chart.line_style, "summit"),
    ("▼", chart.ridge_style, "in the way"),
    ("░", chart.gap_style, "no data"),
    ("█", chart.ground_style, "ground + curve ({wording.height(line.bulge(0.5))})"),
  ]

  var runs = List<Run>()
  for (mark, style, meaning) in marks {
    runs.push(Run { text: mark, style })
    runs.push(Run { text: " {meaning}  ", style: muted })
  }

  ui.styled_text(runs, wraps: false)
}
