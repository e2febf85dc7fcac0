// What the screen shows, and what each key does.
//
// The view runs again after every key, so it changes the state only inside a handler, or to follow
// a list's selection.
import bytes
import extra/term_ui as ui
import extra/tui { Run, Style }
import ./app { App, Group, Prompt, Question, Results, Screen, Side }
import ./atlas { Atlas }
import ./charts
import ./height_check { Suspects }
import ./panorama { Peak }
import ./panorama_chart
import ./profile_chart
import ./saving { Stored }
import ./sight { Line, Verdict }
import ./survey { Settings, Sight }
import ./units
import ./wording

const muted = Style { dim: true }
const caution = Style { color: :yellow }

// `store` is given a new file's name and its contents.
pub fn show(edit app: App, store: fn(Str, Str) -> Stored) {
  ui.with_size(height: :auto, (columns, _) => top_row(app.settings, columns))

  height_width = height_column_width(app)
  screen = app.screen()
  match screen {
    :places => places_screen(edit app)
    :lists => lists_screen(edit app, height_width)
    :profile => profile_screen(edit app)
    :panorama => panorama_screen(edit app)
    :no_panorama => no_panorama_screen(app)
  }

  last_row(edit app, shared_keys(screen))
  prompt_dialog(edit app, store)
}

// Which of the keys that several screens share work on one of them. `arrows` has the arrow keys to
// mention, and what they do.
data SharedKeys { arrows: (Str, Str)?, goes_back: Bool = true, turns_and_finds: Bool = true }

table shared_keys(screen: Screen) -> SharedKeys {
  :places      => SharedKeys { arrows: ("←→", "lists"), goes_back: false }
  :lists       => SharedKeys { arrows: ("←→", "lists") }
  :profile     => SharedKeys { arrows: ("↑↓", "next") }
  :panorama    => SharedKeys { arrows: ("←→", "peaks"), turns_and_finds: false }
  :no_panorama => SharedKeys { arrows: none, turns_and_finds: false }
}

// Handles the shared keys, and lists them after the screen's own.
fn last_row(edit app: App, keys: SharedKeys) {
  if keys.goes_back and ui.is_pressed(:escape, help: "back") { app.go_back() }
  if keys.turns_and_finds {
    if ui.is_pressed(:char('t'), help: "turn around") { app.turn_around() }
    if ui.is_pressed(:char('/'), help: "find") { app.prompt = Prompt { question: :name_to_find } }
  }

  if ui.is_pressed(:char('e'), help: "eye") { app.prompt = Prompt { question: :eye_height } }
  if ui.is_pressed(:char('r'), help: "range") { app.prompt = Prompt { question: :range } }
  if ui.is_pressed(:char('q'), help: "quit") { ui.quit() }
  ui.row(gap: 2, () => {
    if keys.arrows is some((arrows, help)) { key_hint(arrows, help) }
    ui.key_help()
  })
}

// The title gives way to the settings, which may have all but the padding and the gap.
fn top_row(settings: Settings, columns: Size) {
  ui.row(gap: 2, padding: (1, 0), () => {
    ui.label("Peaks Seen From Here", style: Style { bold: true }, width: :fill)
    ui.column(width: :fit, () => {
      for row in rows_of_facts(wording.settings(settings), columns - 4) {
        ui.label(row, style: muted)
      }
    })
  })
}

// Gives the last fact a row of its own, if that keeps a number from being parted from its unit.
fn rows_of_facts(facts: [Text], columns: Int) -> List<Text> {
  (whole, others) = (wording.in_a_row(facts), wording.in_a_row(facts[..facts.size - 1]))
  if others.char_count() <= columns < whole.char_count() {
    [others, facts[facts.size - 1]]
  } else {
    [whole]
  }
}

const frame_hint =
  "Left and right bearings, such as 300 42.5.\nLeave it blank for the whole circle."

const file_hint = "A file's name, ending in .svg for a drawing or .csv for a table of the peaks."

// A title, a hint, and what to say if the answer is unusable.
table prompt_words(question: Question) -> (Str, Str, Str) {
  :eye_height   => ("Eye height", "Meters above the ground.", "Type a number from 0 to 10000.")
  :range        => ("Range", "In kilometers.", "Type a number from 0.001 to 20000.")
  :name_to_find => ("Find", "Part of a name, or Enter for the next match.", "No name has that.")
  :frame        => ("Frame", frame_hint, "Type two bearings, each from 0 to 360.")
  :file_name    => ("Save", file_hint, "The name has to end in .svg or .csv.")
}

fn prompt_dialog(edit app: App, store: fn(Str, Str) -> Stored) {
  edit prompt = app.prompt else return
  (title, hint, advice) = prompt_words(prompt.question)
  var is_submitted = false, is_canceled = false
  ui.dialog("prompt", title, () => {
    is_submitted = ui.text_input("value", edit prompt.typed)
    is_canceled = ui.is_pressed(:escape, help: "cancel")
    match prompt.refusal {
      none => {}
      some(:unusable) => ui.text(advice, style: ui.theme().error)
      some(:has_slash) => ui.text("The name can't have a slash.", style: ui.theme().error)
      some(:name_taken) => ui.text("That name is taken.", style: ui.theme().error)
    }

    ui.text(hint, style: muted)
  })

  if is_submitted { app.submit_prompt(store) }
  if is_canceled { app.prompt = none }
}

// For a key that `key_help` leaves out, as it does the widgets' own.
fn key_hint(key: Str, help: Str) {
  ui.styled_text(
    [Run { text: key, style: Style { bold: true } }, Run { text: " {help}", style: muted }],
    wraps: false,
  )
}

// Returns the tab that's selected.
fn tabs(name: Str, titles: [Text], selected: Size) -> Size {
  var tab = selected
  ui.tabs(name, titles.map(title => title[..]), edit tab, takes_focus: false)
  tab
}

fn number_column(title: Str, width: Size) -> ui.TableColumn {
  ui.TableColumn { title, width: :fixed(width), align: :right }
}

type PlaceColumn = place_name | x | y | height

table place_heading(column: PlaceColumn) -> ui.TableColumn {
  :place_name => ui.TableColumn { title: "Name" }
  :x          => number_column("x", 10)
  :y          => number_column("y", 10)
  :height     => number_column("Height", 12)
}

fn places_screen(edit app: App) {
  if not app.atlas.has_height_column {
    ui.text("Summit heights come from the grid: the list has no column called height.", caution)
  }

  if app.suspects is some(suspects) {
    ui.label(suspects_notice(app.atlas.value, suspects), caution)
  }

  ui.panel("Choose a {app.side.noun}", height: :fill, () => {
    titles = Side.all.map(side => "{side.title} {side.count(app.atlas.value)}")
    ui.row(() => app.show_side(Side.all[tabs("sides", titles, Int(app.side))]))
    ui.separator()

    headings = PlaceColumn.all.map(column => place_heading(column))
    count = app.side.count(app.atlas.value)
    app.place = ui.table_list(app.side.name, headings, count, app.place, (row, i) => {
      cell = place_cell(app.atlas.value, app.side, row, PlaceColumn.all[i])
      ui.label(cell, align: headings[i].align)
    })
  })

  if ui.is_pressed(:enter, help: "choose") { app.choose_place() }
}

// The name comes last, since it's what may be cut short.
fn suspects_notice(atlas: Atlas, suspects: Suspects) -> Text {
  "Check {suspects.count.with_noun("listed height")}, over {height_check.limit_meters} m "
    + "from the grid's. Worst: {atlas.summits[suspects.worst].name}"
}

fn place_cell(atlas: Atlas, side: Side, place: Size, column: PlaceColumn) -> Text {
  position = side.position(atlas, place)
  match column {
    :place_name => side.place_name(atlas, place)
    :x => units.meters(position.x).to_fixed(0)
    :y => units.meters(position.y).to_fixed(0)
    // If a list and the grid have different coordinate systems, this is where the user finds out.
    :height if not atlas.grid.contains(atlas.grid.spot(position).cell()) => "off the grid"
    :height => height_text(atlas, side, place) else "no data"
  }
}

fn height_text(atlas: Atlas, side: Side, place: Size) -> Text? {
  wording.height(try side.height(atlas, place))
}

fn lists_screen(edit app: App, height_width: Size) {
  edit results = app.results else panic("a place is chosen")
  ui.panel(lists_title(app.atlas.value, app.side, app.place), height: :fill, () => {
    group_tabs(edit results, app.side)
    sight_list(app.atlas.value, app.settings, app.side.opposite(), height_width, edit results)
  })

  if has_marks(results.list(results.group)) { ui.text(wording.star_note(app.settings), caution) }
  if ui.is_pressed(:enter, help: "open") { results.open() }
  if app.side is :viewpoints and ui.is_pressed(:char('p')) { app.open_panorama() }
}

fn lists_title(atlas: Atlas, side: Side, place: Size) -> Text {
  match side {
    :viewpoints => "Peaks from {side.place_name(atlas, place)}, left to right"
    :summits => "Viewpoints for {side.place_name(atlas, place)}, nearest first"
  }
}

fn group_tabs(edit results: Results, side: Side) {
  titles = Group.all.map(group => "{group.title} {results.list(group).size}")
  ui.row(() => {
    results.show_group(Group.all[tabs("groups", titles, Int(results.group))])

    // At 80 columns, the last row has no room for another key.
    if side is :viewpoints {
      ui.spacer()
      key_hint("p", "panorama ")
    }
  })

  ui.separator()
}

// Measuring is too slow to repeat for each key, so the width is kept under a name that has all that
// decides which places are listed. It's only kept while it's asked for, so `show` always asks.
fn height_column_width(app: App) -> Size {
  results = app.results else return 0
  name = "{app.side.name} {app.place} {app.settings.range}"
  var width = 0
  ui.with_state(
    "heights",
    name,
    none,
    bytes.try_decode<Size?>,
    bytes.encode_to<Size?>,
    (edit kept) => {
      width = kept else measure_heights(app.atlas.value, app.side.opposite(), results)
      kept = width
    },
  )

  width
}

// Heights only take room from the names if one of the three lists goes down to -10,000 m.
fn measure_heights(atlas: Atlas, listed: Side, results: Results) -> Size {
  heights = Group.all.flat_map(group => {
    results.list(group).filter_map(seen => listed.height(atlas, listed.end_of(seen)))
  })

  max(wording.height(heights.min_by(height => height) else 0.0).size, "-9,999 m".size)
}

type SightColumn = place_name | bearing | distance | height | angle | why | mark

// `listed` is the kind of place that the rows name.
fn sight_list(
  atlas: Atlas,
  settings: Settings,
  listed: Side,
  height_width: Size,
  edit results: Results,
) {
  sights = results.list(results.group)
  farthest = sights.max_by(seen => seen.distance)
    else return ui.text("Nothing in range is {results.group.name}.", style: muted)

  var columns: List<SightColumn> = [:place_name, :bearing, :distance, :height]
  columns.push(if results.group is :visible { :angle } else { :why })
  if has_marks(sights) { columns.push(:mark) }

  // Distances only take room from the names in a list that has a line of 1,000 km or more.
  distance_width = max(wording.distance(farthest.distance).size, "999.99 km".size)
  headings = columns.map(column => match column {
    :place_name => ui.TableColumn { title: "Name" }
    :bearing => number_column(if listed is :summits { "Bearing" } else { "Look to" }, 10)
    :distance => number_column("Distance", distance_width)
    :height => number_column("Height", height_width)
    :angle => number_column("Angle", 8)
    :why => number_column("Why", 12 + distance_width)
    :mark => ui.TableColumn { title: "", width: :fixed(1) }
  })

  results.row = ui.table_list("sights", headings, sights.size, results.row, (row, i) => {
    ui.label(sight_cell(atlas, settings, listed, sights[row], columns[i]), align: headings[i].align)
  })
}

fn sight_cell(
  atlas: Atlas,
  settings: Settings,
  listed: Side,
  seen: Sight,
  column: SightColumn,
) -> Text {
  match column {
    :place_name => listed.place_name(atlas, listed.end_of(seen))
    :bearing => if seen.distance == 0.0 { "here" } else { wording.bearing(seen.bearing) }
    :distance => wording.distance(seen.distance)
    :height => height_text(atlas, listed, listed.end_of(seen)) else "?"
    :angle => seen.line(atlas, settings).angle().map(angle => wording.angle(angle)) else ""
    :why => wording.reason(seen.verdict, seen.distance)
    :mark => if seen.is_starred() { "*" } else { "" }
  }
}

fn has_marks(sights: [Sight]) -> Bool { sights.any(seen => seen.is_starred()) }

fn panorama_title(app: App) -> Text { "Panorama from {app.atlas.viewpoints[app.place].name}" }

fn no_panorama_screen(app: App) {
  ui.panel(panorama_title(app), height: :fill, padding: (1, 0), () => {
    ui.text("The grid has no height for the ground at the viewpoint.", caution)
  })
}

fn panorama_screen(edit app: App) {
  title = panorama_title(app)
  edit results = app.results else panic("a place is chosen")
  edit selection = results.in_panorama else panic("a panorama is open")
  panorama = selection.panorama else panic("the viewpoint's ground is known")
  ui.panel(title, height: :fill, padding: (1, 0), () => {
    ui.canvas((edit canvas) => panorama_chart.draw(edit canvas, panorama.value, selection.peak))
    if selection.selected() is some(peak) {
      ui.with_size(height: :fixed(1), (columns, _) => peak_facts(peak, columns))
    } else {
      ui.label("No peak in this frame is visible.", style: muted)
    }
  })

  if not panorama.skyline.blanks().is_empty() { ui.text(wording.blank_note, caution) }
  if panorama.has_stars() { ui.text(wording.star_note(app.settings), caution) }
  if selection.last_save is some(:saved(path)) {
    ui.text("Saved {path} with {panorama.peaks.size.with_noun("peak", "peaks")}.", Style {
      color: :green,
    })
  } else if selection.last_save is some(:failed(reason)) {
    ui.text("Couldn't save it. {reason}.", ui.theme().error)
  }

  if ui.is_pressed(:left) { selection.move_by(-1) }
  if ui.is_pressed(:right) { selection.move_by(1) }
  if ui.is_pressed(:enter, help: "open") { results.open() }
  if ui.is_pressed(:char('f'), help: "frame") { app.prompt = Prompt { question: :frame } }
  if ui.is_pressed(:char('s'), help: "save") { app.prompt = Prompt { question: :file_name } }
}

// A long name gives way to the numbers.
fn peak_facts(peak: Peak, columns: Size) {
  facts = " · {wording.bearing(peak.seen.bearing).trim()} · {wording.distance(peak.seen.distance)}"
    + " · {wording.height(peak.height)} · {wording.angle(peak.angle)}"
  name = panorama_chart.name_within(peak, columns - facts.char_count())
  ui.styled_text(
    [Run { text: name, style: Style { bold: true } }, Run { text: facts }],
    wraps: false,
  )
}

fn profile_screen(edit app: App) {
  edit results = app.results else panic("a place is chosen")
  seen = results.selected() else panic("only a selected row is opened")
  line = seen.line(app.atlas.value, app.settings)
  ends = "{app.atlas.viewpoints[seen.viewpoint].name} → {app.atlas.summits[seen.summit].name}"
  place = "{results.row + 1} of {results.list(results.group).size} {results.group.name}"
  ui.panel("{ends} ({place})", height: :fill, padding: (1, 0), () => {
    ui.text(wording.explanation(line, seen.verdict), style: verdict_style(seen.verdict))
    ui.with_size(height: :auto, (columns, _) => {
      ui.text(rows_of_facts(profile_facts(seen, line), columns).join("\n"), style: muted)
    })

    ui.canvas((edit canvas) => profile_chart.draw(edit canvas, app.atlas.grid, line, seen.verdict))
    legend(line)
  })

  if ui.is_pressed(:up) { results.move_by(-1) }
  if ui.is_pressed(:down) { results.move_by(1) }
}

table verdict_style(verdict: Verdict) -> Style {
  :visible(_) => Style { color: :green, bold: true }
  :hidden(_)  => Style { color: :red, bold: true }
  :unknown(_) => Style { color: :yellow, bold: true }
}

fn profile_facts(seen: Sight, line: Line) -> List<Text> {
  var facts: List<Text> = [wording.distance(seen.distance)]
  if seen.distance > 0.0 { facts.push(wording.bearing(seen.bearing).trim()) }
  if line.angle() is some(angle) { facts.push("angle {wording.angle(angle)}") }
  if line.eye is some(eye) { facts.push("eye at {wording.height(eye)}") }
  if line.top is some(top) { facts.push("top at {wording.height(top)}") }
  facts
}

fn legend(line: Line) {
  marks: List<(Str, Style, Text)> = [
    ("●", profile_chart.line_style, "eye"),
    ("▲", profile_chart.line_style, "summit"),
    ("▼", profile_chart.ridge_style, "in the way"),
    ("░", profile_chart.gap_style, "no data"),
    ("█", charts.ground_style, "ground + curve ({wording.height(line.bulge(0.5))})"),
  ]

  var runs = List<Run>()
  for (mark, style, meaning) in marks {
    runs.push(Run { text: mark, style })
    runs.push(Run { text: " {meaning}  ", style: muted })
  }

  ui.styled_text(runs, wraps: false)
}
