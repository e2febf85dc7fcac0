// The state of the interface, and what the user can do to it. This module knows nothing about the
// screen.
import ./atlas { Atlas }
import ./survey { Settings, Sight, Survey }

pub table Group | title: Str {
  visible       | "Visible"
  hidden        | "Hidden"
  unknown       | "Unknown"
}

// The three lists for the chosen place, and where the user is in them. The state is copied for
// each key, so what's large is Frozen.
pub data Results {
  survey: Frozen<Survey>,
  group: Group = :visible,
  row: Size = 0,
  // Whether the selected sight line is opened into its profile.
  is_open: Bool = false,
}

pub data App {
  atlas: Frozen<Atlas>,
  settings: Settings,
  // A position in the atlas's viewpoints.
  place: Size = 0,
  // None while a place is being chosen.
  results: Results? = none,
}

pub fn App.new(take atlas: Atlas, settings: Settings) -> App {
  App { atlas: Frozen.of(atlas), settings }
}

pub fn App.choose_place(edit self) {
  if @place >= @atlas.viewpoints.size { return }
  @results = Results { survey: Frozen.of(survey.from_viewpoint(@atlas.value, @place, @settings)) }
}

// Closes the profile if it's open, and otherwise the lists.
pub fn App.go_back(edit self) {
  edit results = @results else return
  if results.is_open { results.is_open = false } else { @results = none }
}

pub fn Results.list(self, group: Group) -> [Sight] {
  match group {
    :visible => @survey.visible
    :hidden => @survey.hidden
    :unknown => @survey.unknown
  }
}

pub fn Results.show_group(edit self, group: Group) {
  if group != @group { (@group, @row) = (group, 0) }
}

pub fn Results.selected(self) -> Sight? { @list(@group).get(@row) }

pub fn Results.open(edit self) { @is_open = @selected() is not none }

// Selects the row that's so many below this one, if there is one.
pub fn Results.move_by(edit self, rows: Int) {
  if 0 <= @row + rows < @list(@group).size { @row += rows }
}
