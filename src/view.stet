// What the screen shows, and what each key does.
//
// The view runs again after every key, so it changes the state only inside a handler, or to follow
// a list's selection.
import extra/term_ui as ui
import extra/tui { Style }
import ./app { App, Group, Results }
import ./atlas { Atlas }
import ./grid { Grid }
import ./sight
import ./survey { Settings, Sight }
import ./units { Position }
import ./wording

const muted = Style { dim: true }

pub fn show(edit app: App) {
  ui.row(gap: 2, padding: (1, 0), () => {
    ui.label("Peaks Seen From Here", style: Style { bold: true }, width: :fill)
    ui.label(wording.settings(app.settings), style: muted)
  })

  if edit app.results is some(results) {
    ui.panel("From {app.atlas.viewpoints[app.place].name}, left to right", height: :fill, () => {
      sight_lists(app.atlas.value, app.settings, edit results)
    })

    if ui.is_pressed(:escape, help: "back") { app.go_back() }
  } else {
    place_list(edit app)
  }

  if ui.is_pressed(:char('q'), help: "quit") { ui.quit() }
  ui.key_help()
}

fn number_column(title: Str, width: Size) -> ui.TableColumn {
  ui.TableColumn { title, width: :fixed(width), align: :right }
}

fn place_list(edit app: App) {
  columns = [
    ui.TableColumn { title: "Name" },
    number_column("x", 10),
    number_column("y", 10),
    number_column("Height", 12),
  ]

  ui.panel("Choose a viewpoint", height: :fill, () => {
    places = app.atlas.viewpoints
    app.place = ui.table_list("places", columns, places.size, app.place, (row, column) => {
      place = places[row]
      text = match column {
        0 => copy place.name
        1 => units.meters(place.position.x).to_fixed(0)
        2 => units.meters(place.position.y).to_fixed(0)
        else => ground_text(app.atlas.grid, place.position)
      }

      ui.label(text, align: columns[column].align)
    })
  })

  if ui.is_pressed(:enter, help: "choose") { app.choose_place() }
}

// If a list and the grid have different coordinate systems, this is where the user finds out.
fn ground_text(grid: Grid, position: Position) -> Text {
  spot = grid.spot(position)
  if grid.ground(spot.in_cells()) is some(height) { return wording.height(height) }
  if grid.contains(spot.cell()) { "no data" } else { "off the grid" }
}

fn sight_lists(atlas: Atlas, settings: Settings, edit results: Results) {
  titles = Group.all.map(group => "{group.title} {results.list(group).size}")
  var tab: Size = Int(results.group)
  ui.tabs("groups", titles.map(title => title[..]), edit tab, takes_focus: false)
  results.show_group(Group.all[tab])
  ui.separator()

  sights = results.list(results.group)
  if sights.is_empty() {
    return ui.text("Nothing in range is {results.group.name}.", style: muted)
  }

  columns = [
    ui.TableColumn { title: "Summit" },
    number_column("Bearing", 10),
    number_column("Distance", 9),
    number_column("Height", 8),
    if results.group is :visible { number_column("Angle", 8) } else { number_column("Why", 21) },
  ]

  results.row = ui.table_list("sights", columns, sights.size, results.row, (row, column) => {
    ui.label(sight_cell(atlas, settings, sights[row], column), align: columns[column].align)
  })
}

fn sight_cell(atlas: Atlas, settings: Settings, seen: Sight, column: Size) -> Text {
  (viewpoint, summit) = (atlas.viewpoints[seen.viewpoint], atlas.summits[seen.summit])
  line = sight.Line.new(atlas.grid, viewpoint, summit, settings.eye_height)
  match column {
    0 => summit.name
    1 => if seen.distance == 0.0 { "here" } else { wording.bearing(seen.bearing) }
    2 => wording.distance(seen.distance)
    3 => (summit.height else line.top).map(height => wording.height(height)) else "?"
    _ if seen.verdict is :visible => line.angle().map(angle => wording.angle(angle)) else ""
    else => wording.reason(seen.verdict, seen.distance)
  }
}
