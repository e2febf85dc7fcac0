import random
import ./atlas { Atlas }
import ./fixtures { atlas_of, cow, moor, panorama_of, summit_at, viewpoint_at }
import ./model
import ./survey { Settings }

// `group` is the id of the last group that was opened, and `text` is what follows the tag.
data Element { name: Text, group: Text, tag: Text, text: Text }

fn Element.attribute(self, name: Str) -> Str? { (try @tag.cut_text(" {name}=\"").1).cut('"').0 }

fn Element.number(self, name: Str) -> F64 {
  @attribute(name)?.to_float() else panic("{@tag} has a number for {name}")
}

// Reads a drawing back, and fails the test unless its tags match and its text is escaped.
fn read_back(drawing: Str) -> List<Element> {
  var elements = List<Element>(), open = List<Text>(), group = ""
  for piece in drawing.split('<').list()[2..] {
    (tag, some(text)) = piece.cut('>') else panic("every tag ends")
    expect text.count("&")
      == ["&amp;", "&lt;", "&gt;", "&quot;", "&#"].sum(escape => text.count(escape))
    expect text.chars.all(c => c >= ' ' or c is '\n' | '\t' | '\r')
    if tag.strip_prefix("/") is some(name) {
      expect open.pop() == name
      continue
    }

    element = Element {
      name: tag.cut(' ').0,
      group,
      tag,
      text: text
        .replace("&lt;", "<")
        .replace("&gt;", ">")
        .replace("&#39;", "'")
        .replace("&amp;", "&"),
    }

    if element.attribute("id") is some(id) { group = id }
    if not tag.ends_with("/") { open.push(element.name) }
    elements.push(element)
  }

  expect open.is_empty() and elements[0].name == "svg"
  elements
}

fn drawn(atlas: Atlas, frame: Str, settings: Settings = Settings {}) -> List<Element> {
  read_back(svg(atlas.grid, panorama_of(atlas, frame, settings)))
}

fn those(elements: [Element], group: Str, name: Str) -> List<Element> {
  elements.filter(element => element.group == group and element.name == name)
}

// The points of a line or a polyline.
fn Element.points(self) -> List<(F64, F64)> {
  listed = @attribute("points")
    else return [(@number("x1"), @number("y1")), (@number("x2"), @number("y2"))]
  listed.words().map(point => {
    (some(x), some(y)) = (point.cut(',').0.to_float(), point.cut(',').1?.to_float())
      else panic("a point is two numbers")
    (x, y)
  })
}

fn Element.is_orange(self) -> Bool { @attribute("stroke") == "darkorange" }

// The middle of each quarter of a unit that's painted orange, leaving out the gaps between dashes
// and whatever a peak's mark covers.
fn orange_paint(elements: [Element]) -> List<(F64, F64)> {
  var paint = List<(F64, F64)>()
  for element in elements {
    if element.name == "circle" {
      (x, y, radius) = (element.number("cx"), element.number("cy"), element.number("r"))
      paint.retain(point => (point.0 - x).hypot(point.1 - y) > radius)
    }

    if not element.is_orange() { continue }
    pattern =
      (element.attribute("stroke-dasharray") else "1 0").words().filter_map(n => n.to_float())
    offset = element.attribute("stroke-dashoffset")?.to_float() else 0.0
    var start = 0.0, next = 0.125
    points = element.points()
    for i in 1..points.size {
      (from, to) = (points[i - 1], points[i])
      length = (to.0 - from.0).hypot(to.1 - from.1)
      while next < start + length {
        share = (next - start) / length
        if (next + offset) % (pattern[0] + pattern[1]) < pattern[0] {
          paint.push((from.0 + (to.0 - from.0) * share, from.1 + (to.1 - from.1) * share))
        }

        next += 0.25
      }

      start += length
    }
  }

  paint
}

// Where the frame's left edge is across the page, and where the plot's foot is down it.
fn corner_of(elements: [Element]) -> (F64, F64) {
  those(elements, "bearings", "line")[0].points()[0]
}

// Each point of the skyline, and whether the line to it is dashed.
fn skyline_of(elements: [Element]) -> List<(F64, F64, Bool)> {
  var points = List<(F64, F64, Bool)>()
  for polyline in those(elements, "skyline", "polyline") {
    for i, (x, y) in polyline.points() {
      if i == 0 and points.last() is some(joint) {
        expect (joint.0, joint.1) == (x, y)
      } else {
        points.push((x, y, polyline.attribute("stroke-dasharray") is not none))
      }
    }
  }

  points
}

// Reads an angle off the drawing's own scale.
fn angle_at(elements: [Element], y: F64) -> F64 {
  top = those(elements, "angles", "text").last()?.text.trim_suffix("°").to_float()
    else panic("it has a scale")
  top - (y - those(elements, "angles", "line")[0].number("y1")) / 20.0
}

test "a drawing has 20 units to a degree both ways, and only its frame's peaks" {
  elements = drawn(moor(), "315 0")
  points = skyline_of(elements)
  (left, right) = (points[0].0, points[points.size - 1].0)
  expect right - left == 900.0 and not points.any(point => point.2)

  marks = those(elements, "peaks", "circle")
  expect marks.map(mark => mark.number("cx")) == [left, right, right]
  expect (marks[1].number("cy") - marks[2].number("cy") - 163.7).abs() < 0.2
  expect those(elements, "peaks", "text").map(text => copy text.text)
    == ["{cow} · 600 m", "Knoll · 280 m", "Horn · 1,200 m"]
  expect those(elements, "heading", "text").map(text => copy text.text)
    == ["Panorama from Bench", "From 315° to 0° · eye 1.7 m · range 100 km"]

  numbered = those(elements, "bearings", "text").first_where(text => text.text == "340°")
  expect numbered?.number("x") == left + 500.0
}

test "the skyline is at its angles, and is dashed where it's doubtful" {
  elements = drawn(moor(), "0 0")
  points = skyline_of(elements)
  for (degrees, angle) in [
    (0, 16.66),
    (90, 8.47),
    (135, -0.04),
    (180, 5.67),
    (270, 7.08),
    (360, 16.66),
  ] {
    point = points.first_where(found => found.0 == points[0].0 + 20.0 * F64(degrees))
      else panic("it has a point at each degree")
    expect (angle_at(elements, point.1) - angle).abs() < 0.01
  }

  for (x, _, is_dashed) in points {
    expect is_dashed == (243.41 < (x - points[0].0) / 20.0 < 296.61)
  }
}

test "a frame that's too narrow for the scale's numbers has its edges numbered" {
  expect those(drawn(moor(), "26.5 26.75"), "bearings", "text").map(text => copy text.text)
    == ["26.5°", "26.75°"]
}

test "a star and dashes are explained just when they're there" {
  (frame, has_star, has_dashes) =
    each(("170 190", true, false), ("240 250", false, true), ("0 0", true, true))
  notes = those(drawn(moor(), frame), "heading", "text")
  expect notes.any(note => note.text.starts_with("* The summit's own slope")) == has_star
  expect notes.any(note => note.text.contains("orange it's doubtful")) == has_dashes
}

test "a drawing gives the near distance and both reasons for a star, and its skyline goes by it" {
  elements = drawn(fixtures.hollow(), "0 0", Settings { near: 150.0 })
  expect those(elements, "heading", "text")[1..].map(text => copy text.text) == [
    "The whole circle from 0.0° · eye 1.7 m · range 100 km · near 150 m",
    "* Near ground or the summit's own slope stands above the line.",
  ]
  expect those(elements, "peaks", "text").map(text => copy text.text)
    == ["Tor · 40 m", "Horn * · 100 m", "Nub * · 90 m", "Pike · 50 m"]

  points = skyline_of(elements)
  for (degrees, angle) in [(0, 11.12), (90, 12.82), (270, 5.52)] {
    point = points.first_where(found => found.0 == points[0].0 + 20.0 * F64(degrees))
      else panic("it has a point at each degree")
    expect (angle_at(elements, point.1) - angle).abs() < 0.01
  }
}

test "any name is whole in a drawing that's well formed" (name: Text) {
  odd = "<b>&amp; {name}\u{1}"
  atlas = Atlas {
    ..fixtures.hillside([(odd, 4500.0, 1500.0)]),
    viewpoints: [viewpoint_at(odd, 500.0, 500.0)],
  }

  labels = those(drawn(atlas, "89 91"), "peaks", "text")
  expect labels.size == 1 and labels[0].text.starts_with("<b>&amp; ")
  if name.chars.all(c => unicode.is_letter(c)) {
    expect labels[0].text == "<b>&amp; {name}\u{fffd} · 1,500 m"
  }
}

test "however many peaks there are, each has a mark, a line and a label that's apart and on the page" {
  set_time_limit(120s)
  var rng = random.new(16), overfull = 0
  for round in 0..60 {
    atlas = fixtures.crowded_moor(edit rng, if round % 4 == 0 { 3000 } else { rng.below(60) })
    frame = fixtures.random_frame(edit rng)
    (panorama, elements) = (panorama_of(atlas, frame), drawn(atlas, frame))
    (width, height) = (elements[0].number("width"), elements[0].number("height"))
    points = skyline_of(elements)
    expect points.all(((x, y, _)) => 0.0 < x < width and 0.0 < y < height)
    for i in 1..points.size { expect 0.0 <= points[i].0 - points[i - 1].0 < 2.0001 }

    marks = those(elements, "peaks", "circle")
    (lines, labels) = (those(elements, "peaks", "line"), those(elements, "peaks", "text"))
    expect [marks.size, lines.size, labels.size] == [panorama.peaks.size; 3]
    notes_end = those(elements, "heading", "text").last()?.number("y") else panic("it has a title")
    level = angle_at(elements, 0.0)
    for i, peak in panorama.peaks {
      (x, y) = (marks[i].number("cx"), marks[i].number("cy"))
      turn = F64((peak.seen.bearing - panorama.frame.left).floor_mod(360_000_000)) / 1e6
      expect (x - points[0].0 - 20.0 * turn).abs() < 0.001
        and (level - y / 20.0 - peak.angle).abs() < 0.001
      expect points[points.partition_point(point => point.0 < x)].0 == x
      expect (lines[i].number("x1"), lines[i].number("y1")) == (x, y)

      // An upright label reaches 12 units to the left of its baseline, and 3 to the right.
      (baseline, foot) = (labels[i].number("x"), labels[i].number("y"))
      expect labels[i].text.starts_with(peak.name)
        and labels[i].text.contains("*") == peak.seen.is_starred()
      expect baseline - 12.0 < lines[i].number("x2") < baseline
        and lines[i].number("y2") - foot == 3.0
      expect 12.0 < baseline < width - 3.0
        and foot - 12.0 * F64(labels[i].text.char_count()) > notes_end + 3.0
      expect i == 0 or baseline - labels[i - 1].number("x") > 15.0
    }

    if 16 * panorama.peaks.size > 20 * panorama.frame.width / per_degree { overfull += 1 }
  }

  expect overfull > 5
}

// From Eye, its one missing cell is 60 km away, between 90.0° and 90.1°.
fn long_plain() -> Atlas {
  atlas_of(
    fixtures.grid_by(2001, 5, 30.0, (column, row) => {
      if (column, row) == (2000, 0) { fixtures.missing } else { 0.0 }
    }),
    [summit_at("Mast", 3015.0, 75.0, 100.0)],
    [viewpoint_at("Eye", 15.0, 75.0)],
  )
}

test "one missing cell at 60 km has 4 units of orange, and the rest of the skyline is black" {
  elements = drawn(long_plain(), "80 100")
  (left, paint) = (corner_of(elements).0, orange_paint(elements))
  expect paint.size >= 16 and paint.all(((x, _)) => 200.0 <= x - left <= 202.0)
  black = those(elements, "skyline", "polyline").filter(line => not line.is_orange())
  expect black.map(line => (line.points()[0].0 - left, (line.points().last()?.0 else 0.0) - left))
    == [(0.0, 200.0), (202.0, 400.0)]
}

test "a doubtful stretch gets a tick across its middle just if it's under 20 units wide" {
  (frame, width, has_tick) = each(("295.7 310", 18.0, true), ("295.6 310", 20.0, false))
  elements = drawn(moor(), frame)
  left = corner_of(elements).0
  [dashes] = those(elements, "skyline", "polyline").filter(line => line.is_orange())
    else panic("one stretch is doubtful")
  expect dashes.attribute("stroke-dasharray") is not none
  expect dashes.points()[0].0 == left and dashes.points().last()?.0 == left + width

  ticks = those(elements, "skyline", "line")
  expect ticks.size == if has_tick { 1 } else { 0 }
  for tick in ticks {
    expect tick.is_orange() and tick.points().all(((x, _)) => x == left + 9.0)
    expect (tick.number("y2") - tick.number("y1")).is_near(12.0, 1e-9)
  }
}

test "peaks' marks don't cover the orange" {
  summits = List.filled_by(20, i => summit_at("Mast", 3015.0, 72.4, F64(i)))
  expect orange_paint(drawn(Atlas { ..long_plain(), summits }, "80 100")).size >= 16
}

// Where each run of doubtful steps begins and ends, in units from the frame's left edge.
fn doubtful_spans(skyline: Skyline) -> List<(F64, F64)> {
  var spans = List<(F64, F64)>()
  for i, is_doubtful in skyline.is_doubtful {
    if not is_doubtful { continue }
    (from, to) = (F64(skyline.turns[i]) / 50_000.0, F64(skyline.turns[i + 1]) / 50_000.0)
    if spans.last()?.1 == from { spans[spans.size - 1].1 = to } else { spans.push((from, to)) }
  }

  spans
}

test "on any map, every doubtful stretch has 4 units of orange and a note, and nothing else has" {
  set_time_limit(120s)
  var rng = random.new(20), narrow = 0, wide = 0
  for _ in 0..3000 {
    scene = model.random_near_scene(edit rng)
    (atlas, frame) = (Atlas { ..scene.atlas(), summits: [] }, model.random_narrow_frame(edit rng))
    settings = Settings { range: model.random_range(edit rng, scene), near: scene.near }
    panorama = Panorama.new(atlas, 0, settings, survey.from_viewpoint(atlas, 0, settings), frame)
      else continue
    elements = read_back(svg(atlas.grid, panorama))
    left = corner_of(elements).0
    paint = orange_paint(elements).map(((x, _)) => x - left)
    spans = doubtful_spans(Skyline.trace(atlas.grid, panorama.lookout, frame, 100_000))
    for (from, to) in spans {
      expect paint.count(x => from - 0.001 <= x <= to + 0.001) >= 16
      if to - from < 7.0 { narrow += 1 } else { wide += 1 }
    }

    expect paint.all(x => spans.any(((from, to)) => from - 0.001 <= x <= to + 0.001))
    expect those(elements, "heading", "text").any(note => note.text.contains("orange"))
      == not spans.is_empty()
  }

  expect narrow > 30 and wide > 30
}

fn says_blank(elements: [Element]) -> Bool {
  those(elements, "heading", "text").any(note => note.text == "Blank: no known ground")
}

fn lowest_on_scale(elements: [Element]) -> F64 {
  those(elements, "angles", "text")[0].text.trim_suffix("°").to_float() else panic("it's a number")
}

// The first and the last bearing of each piece of a skyline whose frame begins at north.
fn pieces_of(elements: [Element]) -> List<(F64, F64)> {
  left = corner_of(elements).0
  those(elements, "skyline", "polyline").map(line => {
    points = line.points()
    ((points[0].0 - left) / 20.0, (points[points.size - 1].0 - left) / 20.0)
  })
}

test "the skyline breaks where there's no ground, and the scale goes by the rest" {
  (inside, near, from, to) = each((500.0, 1000.0, 210.0, 330.0), (0.0, 0.0, 180.0, 360.0))
  (atlas, settings) = (fixtures.near_the_edge(inside), Settings { near })
  elements = drawn(atlas, "0 0", settings)
  pieces = pieces_of(elements)
  expect pieces.all(((first, last)) => last <= from or first >= to)
  expect pieces.sum(((first, last)) => last - first) > 359.7 - (to - from)
  expect says_blank(elements) and lowest_on_scale(elements) >= -30.0
  expect not says_blank(drawn(atlas, "0 90", settings))
}

test "a drawing with no ground has its peaks, and its doubts along the foot" {
  elements = drawn(fixtures.islet(), "0 0", Settings { near: 1000.0 })
  (left, foot) = corner_of(elements)
  expect says_blank(elements) and pieces_of(elements).is_empty()
  expect those(elements, "peaks", "circle") is [tor]
    and tor.number("cx") == left + 1800.0
    and angle_at(elements, tor.number("cy")).to_fixed(2) == "13.58"
  expect elements.filter(element => element.is_orange()).map(line => line.points())
    == [[(left + 4500.0, foot), (left + 6300.0, foot)]]

  empty = drawn(fixtures.islet(), "0 10", Settings { near: 1000.0 })
  expect says_blank(empty)
    and empty.all(element => element.group != "skyline" or element.name == "g")
}

test "ground with a blank on each side is a dot, which is orange if it's doubtful" {
  (has_gap, color) = each((false, "black"), (true, "darkorange"))
  grid = fixtures.grid_by(1200, 1, 1.0, (column, _) => {
    if has_gap and column == 500 { fixtures.missing } else { 0.0 }
  })

  atlas = atlas_of(grid, [], [viewpoint_at("Eye", 0.5, 0.5)])
  elements = drawn(atlas, "80 100", Settings { near: 1000.0 })
  [spot] = those(elements, "skyline", "polyline") else panic("there's no other ground")
  expect spot.attribute("stroke") == color and spot.attribute("stroke-linecap") == "round"
  expect spot.points() is [from, to]
    and from == to
    and from.0 == corner_of(elements).0 + 200.0
    and angle_at(elements, from.1).to_fixed(2) == "-0.09"
}

test "on any map, the skyline is drawn just where the model has ground, and sets the scale" {
  set_time_limit(120s)
  var rng = random.new(21), mixed = 0, bare = 0
  for _ in 0..500 {
    scene = model.random_low_scene(edit rng)
    (atlas, range) = (Atlas { ..scene.atlas(), summits: [] }, model.random_range(edit rng, scene))
    settings = Settings { eye_height: scene.eye_height, range, near: scene.near }
    frame = Arc {
      left: (rng.below(8) * 45_000_000 - 200_000).floor_mod(360_000_000),
      width: 400_000,
    }

    panorama = Panorama.new(atlas, 0, settings, survey.from_viewpoint(atlas, 0, settings), frame)
      else continue
    elements = read_back(svg(atlas.grid, panorama))
    (left, foot) = corner_of(elements)
    lines = those(elements, "skyline", "polyline").map(line => line.points())
    angles =
      List.filled_by(5, i => scene.top_angle(frame.bearing_at(i * 100_000), F64(range.units)))
    for i, angle in angles {
      x = left + 2.0 * F64(i)
      expect lines.any(line => line[0].0 <= x <= line[line.size - 1].0) == (angle is not none)
    }

    if angles.has(none) { expect says_blank(elements) }
    lowest = angles.filter_map(angle => angle).min_by(angle => angle) else {
      bare += 1
      continue
    }

    expect 0.49 < lowest - angle_at(elements, foot) < 1.51
    if angles.has(none) { mixed += 1 }
  }

  expect mixed > 20 and bare > 20
}

test "a blank that's narrower than a drawing's step is in the drawing if it's on the screen" {
  // Only ground at 1,000 m counts, and a gap cuts that from 90.04° to 90.07°.
  atlas = Atlas {
    ..long_plain(),
    grid: fixtures.grid_by(4010, 8, 0.25, (column, row) => {
      if (column, row) == (4000, 1) { fixtures.missing } else { 0.0 }
    }),
    summits: [],
    viewpoints: [viewpoint_at("Eye", 0.125, 1.375)],
  }

  settings = Settings { range: 1, near: 1000.0 }
  expect not panorama_of(atlas, "89 91", settings).skyline.blanks().is_empty()
  expect says_blank(drawn(atlas, "89 91", settings))
}
