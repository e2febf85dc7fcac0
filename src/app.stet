// The state of the interface, and what the user can do to it. This module knows nothing about how
// that's laid out or drawn.
import unicode
import ./atlas { Atlas }
import ./directions { Arc }
import ./height_check { Suspects }
import ./panorama { Panorama, Peak }
import ./saving { Stored }
import ./sight { EyeHeight }
import ./survey { Kilometers, Range, Settings, Sight, Survey }
import ./units { Position }

// The kind of place that the user starts from. The lists hold the other kind.
pub table Side | noun: Str   | title: Str {
  viewpoints   | "viewpoint" | "Viewpoints"
  summits      | "summit"    | "Summits"
}

pub table Group | title: Str {
  visible       | "Visible"
  hidden        | "Hidden"
  unknown       | "Unknown"
}

// The three lists for the chosen place, and where the user is in them. The state is copied for
// each key, so what's large is Frozen.
pub data Results {
  survey: Frozen<Survey>,
  group: Group = :visible,
  row: Size = 0,
  // Whether the selected sight line is opened into its profile.
  is_open: Bool = false,
  // The panorama's frame, if one has been chosen.
  frame: Arc? = none,
  // The panorama, if it's open. It's shown in place of the lists, unless a profile is open too.
  in_panorama: PanoramaSelection? = none,
}

// An open panorama, and where the user is in it.
pub data PanoramaSelection {
  // None if the viewpoint's ground isn't known.
  panorama: Frozen<Panorama>?,
  // A position among its peaks.
  peak: Size = 0,
  // It's kept for as long as the panorama is the one that was saved.
  last_save: Stored? = none,
}

// What the user is looking at. There's `no_panorama` from a viewpoint whose ground isn't known.
pub type Screen = places | lists | profile | panorama | no_panorama

pub type Question = eye_height | range | name_to_find | frame | file_name

// Only a file's name is refused for more than one reason.
pub type Refusal = unusable | has_slash | name_taken

// An answer that's being typed.
pub data Prompt { question: Question, typed: Text = "", refusal: Refusal? = none }

pub data App {
  atlas: Frozen<Atlas>,
  suspects: Suspects?,
  settings: Settings,
  side: Side = :viewpoints,
  // A position in the atlas's list for that side.
  place: Size = 0,
  // None while a place is being chosen.
  results: Results? = none,
  prompt: Prompt? = none,
  last_search: Text = "",
}

pub fn App.new(take atlas: Atlas, settings: Settings) -> App {
  suspects = height_check.suspects(atlas)
  App { atlas: Frozen.of(atlas), suspects, settings }
}

pub fn App.screen(self) -> Screen {
  results = @results else return :places
  if results.is_open { return :profile }
  selection = results.in_panorama else return :lists
  if selection.panorama is none { :no_panorama } else { :panorama }
}

pub fn App.choose_place(edit self) {
  if @place < @side.count(@atlas.value) { @results = @survey_place() }
}

fn App.survey_place(self) -> Results {
  found = match @side {
    :viewpoints => survey.from_viewpoint(@atlas.value, @place, @settings)
    :summits => survey.to_summit(@atlas.value, @place, @settings)
  }

  Results { survey: Frozen.of(found) }
}

pub fn App.open_panorama(edit self) { @work_out_panorama(@results?.selected()) }

// Selects the wanted line's peak if the panorama has it, and otherwise the leftmost.
fn App.work_out_panorama(edit self, wanted: Sight?) {
  require @side is :viewpoints

  edit results = @results else return
  frame = results.frame else results.survey.whole_circle()
  found = Panorama.new(@atlas.value, @place, @settings, results.survey.value, frame)
  var selection = PanoramaSelection { panorama: found.map(panorama => Frozen.of(panorama)) }
  if wanted is some(seen) { selection.select(seen) }
  results.in_panorama = selection
}

pub fn App.show_side(edit self, side: Side) {
  if side != @side { (@side, @place) = (side, 0) }
}

// Asks the question from the other end of the selected sight line, and keeps that line selected.
pub fn App.turn_around(edit self) {
  results = @results else return @show_side(@side.opposite())
  seen = results.selected() else return
  @side = @side.opposite()
  @place = @side.end_of(seen)
  var turned = @survey_place()
  if not turned.select(seen) { panic("a line is in range from both of its ends") }
  @results = turned
}

// `store` is given a new file's name and its contents.
pub fn App.submit_prompt(edit self, store: fn(Str, Str) -> Stored) {
  prompt = @prompt else return
  refusal = @answer(prompt.question, unicode.trim(prompt.typed), store)
  @prompt = if refusal is none { none } else { Prompt { ..prompt, refusal } }
}

// Returns why the answer is refused, if it is.
fn App.answer(
  edit self,
  question: Question,
  typed: Str,
  store: fn(Str, Str) -> Stored,
) -> Refusal? {
  match question {
    :name_to_find => if not @find(typed) { return :unusable }
    :frame => if not @choose_frame(typed) { return :unusable }
    :file_name => return @save_panorama(typed, store)
    :eye_height => {
      meters = typed.to_float() else return :unusable
      @settings.eye_height = EyeHeight.of(meters) else return :unusable
      @refresh()
    }
    :range => {
      kilometers = Kilometers.read(typed) else return :unusable
      @settings.range = Range.of(kilometers) else return :unusable
      @refresh()
    }
  }

  none
}

fn App.save_panorama(edit self, name: Str, store: fn(Str, Str) -> Stored) -> Refusal? {
  edit results = @results else panic("a file's name is asked for in a panorama")
  edit selection = results.in_panorama else panic("a file's name is asked for in a panorama")
  panorama = selection.panorama else panic("a panorama with nothing drawn can't be saved")
  selection.last_save = none
  if name.has('/') { return :has_slash }
  stored = store(name, saving.contents(name, @atlas.grid, panorama.value) else return :unusable)
  if stored is :name_taken { return :name_taken }
  selection.last_save = stored
  none
}

// A blank answer goes back to the whole circle.
fn App.choose_frame(edit self, typed: Str) -> Bool {
  frame = Arc.read(typed)
  if frame is none and not typed.is_empty() { return false }
  edit results = @results else panic("a frame is asked for in a panorama")
  results.frame = frame
  @work_out_panorama(results.in_panorama?.selected()?.seen)
  true
}

// Selects the next place whose name contains this text, or the last search's if it's empty. In the
// results, it looks through all three lists.
fn App.find(edit self, typed: Str) -> Bool {
  if not typed.is_empty() { @last_search = unicode.name_key(typed) }
  if edit @results is some(results) {
    listed = @side.opposite()
    sights = Group.all.flat_map(group => copy results.list(group))
    selected = Group.all[..Int(results.group)].sum(group => results.list(group).size) + results.row
    start = if results.selected() is none { selected } else { selected + 1 }
    names = sights.map(seen => listed.place_name(@atlas.value, listed.end_of(seen)))
    found = find_name(names, @last_search, start) else return false
    return results.select(sights[found])
  }

  names = List.filled_by(@side.count(@atlas.value), place => @side.place_name(@atlas.value, place))
  @place = find_name(names, @last_search, @place + 1) else return false
  true
}

// Looks from `start` to the end, and then from the top.
fn find_name(names: [Str], key: Str, start: Size) -> Size? {
  for step in 0..names.size {
    at = (start + step) % names.size
    if unicode.name_key(names[at]).contains(key) { return at }
  }

  none
}

// Works the lists out again. An open profile follows its line into whichever list it's now in, and
// closes if that's out of range. Otherwise the same list stays on the screen.
fn App.refresh(edit self) {
  before = @results else return
  var after = Results { ..@survey_place(), frame: before.frame }
  if before.selected() is some(seen) and after.select(seen) { after.is_open = before.is_open }
  if not after.is_open { after.show_group(before.group) }
  @results = after
  if before.in_panorama is some(selection) { @work_out_panorama(selection.selected()?.seen) }
}

// Closes the profile if it's open, or else the panorama, or else the lists.
pub fn App.go_back(edit self) {
  screen = @screen()
  edit results = @results else return
  match screen {
    :profile => {
      results.is_open = false
      results.follow_profile()
    }
    :panorama | :no_panorama => results.in_panorama = none
    :places | :lists => @results = none
  }
}

pub fn Results.list(self, group: Group) -> [Sight] {
  match group {
    :visible => @survey.visible
    :hidden => @survey.hidden
    :unknown => @survey.unknown
  }
}

pub fn Results.show_group(edit self, group: Group) {
  if group != @group { (@group, @row) = (group, 0) }
}

pub fn Results.selected(self) -> Sight? { @list(@group).get(@row) }

// Selects the line between the same two places, in whichever list it's in. Returns false if it's
// in none.
fn Results.select(edit self, wanted: Sight) -> Bool {
  for group in Group.all {
    row = @list(group)
        .find_where(seen => seen.viewpoint == wanted.viewpoint and seen.summit == wanted.summit)
      else continue
    (@group, @row) = (group, row)
    return true
  }

  false
}

// Opens the selected peak of the panorama, if that's shown, and otherwise the selected row.
pub fn Results.open(edit self) {
  if @in_panorama is some(selection) {
    peak = selection.selected() else return
    if not @select(peak.seen) { panic("a panorama's peaks are in the visible list") }
  }

  @is_open = @selected() is not none
}

// Goes to the profile that's so many after this one, in the panorama or the list, if there is one.
pub fn Results.move_by(edit self, rows: Int) {
  @follow_profile()
  if edit @in_panorama is some(selection) {
    selection.move_by(rows)
    @open()
  } else if 0 <= @row + rows < @list(@group).size {
    @row += rows
  }
}

// A search can take an open profile to another of the panorama's peaks.
fn Results.follow_profile(edit self) {
  if @selected() is some(seen) and edit @in_panorama is some(selection) { selection.select(seen) }
}

pub fn PanoramaSelection.selected(self) -> Peak? { (try @panorama).peaks.get(@peak) }

// Selects the peak that's so many to the right of this one, if there is one.
pub fn PanoramaSelection.move_by(edit self, peaks: Int) {
  panorama = @panorama else return
  if 0 <= @peak + peaks < panorama.peaks.size { @peak += peaks }
}

fn PanoramaSelection.select(edit self, wanted: Sight) {
  panorama = @panorama else return
  @peak = panorama.peaks.find_where(peak => peak.seen.summit == wanted.summit) else return
}

pub fn Side.opposite(self) -> Side {
  if self is :viewpoints { :summits } else { :viewpoints }
}

pub fn Side.count(self, atlas: Atlas) -> Size {
  if self is :viewpoints { atlas.viewpoints.size } else { atlas.summits.size }
}

pub fn Side.place_name(self, atlas: Atlas, place: Size) -> Str {
  if self is :viewpoints { atlas.viewpoints[place].name } else { atlas.summits[place].name }
}

pub fn Side.position(self, atlas: Atlas, place: Size) -> Position {
  if self is :viewpoints { atlas.viewpoints[place].position } else { atlas.summits[place].position }
}

// The height that a list shows for a place.
pub fn Side.height(self, atlas: Atlas, place: Size) -> F64? {
  match self {
    :viewpoints => atlas.grid.ground(atlas.grid.spot(atlas.viewpoints[place].position).in_cells())
    :summits => sight.shown_height(atlas.grid, atlas.summits[place])
  }
}

// The place at this side's end of a sight line.
pub fn Side.end_of(self, seen: Sight) -> Size {
  if self is :viewpoints { seen.viewpoint } else { seen.summit }
}
