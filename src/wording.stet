// How numbers and verdicts are written on the screen.
import ./directions { Arc, Bearing }
import ./sight { Line, Verdict }
import ./survey { Settings }

const compass_points = [
  "N", "NNE", "NE", "ENE", "E", "ESE", "SE", "SSE", "S", "SSW", "SW", "WSW", "W", "WNW", "NW",
  "NNW",
]

pub const blank_note = "Blank: no known ground"

pub fn star_note(chosen: Settings) -> Str {
  if chosen.near > 0.0 {
    "* Near ground or the summit's own slope stands above the line."
  } else {
    "* The summit's own slope stands above the line."
  }
}

// Distances are always in kilometers and heights in meters, so that neither passes for the other.
pub fn distance(meters: F64) -> Text { "{kilometers(meters)} km" }

pub fn kilometers(meters: F64) -> Text { (meters / 1000.0).to_fixed(2) }

pub fn height(meters: F64) -> Text { "{whole_meters(meters).with_commas()} m" }

pub fn whole_meters(meters: F64) -> Int { meters.round().to_int() else panic("a height is finite") }

// The point of the compass is padded, so that the degrees line up in a column.
pub fn bearing(direction: Bearing) -> Text {
  point = compass_points[(tenths(direction) * 16 + 1800) / 3600 % 16]
  "{bearing_number(direction)}° {point.pad_end(3)}"
}

pub fn bearing_number(direction: Bearing) -> Text {
  "{tenths(direction) / 10}.{tenths(direction) % 10}"
}

fn tenths(direction: Bearing) -> Int {
  (direction * 10 + directions.per_degree / 2) / directions.per_degree % 3600
}

type ExactDegrees = Decimal(6)

// A bearing with as many places as it needs.
pub fn degrees(direction: Bearing) -> Text {
  "{ExactDegrees.units(direction).text().without_trailing_zeros()}°"
}

pub fn frame(arc: Arc) -> Text {
  if arc.left == arc.right() {
    "The whole circle from {bearing_number(arc.left)}°"
  } else {
    "From {degrees(arc.left)} to {degrees(arc.right())}"
  }
}

pub fn angle(above_level: F64) -> Text {
  "{if above_level < 0.0 { "" } else { "+" }}{angle_number(above_level)}°"
}

pub fn angle_number(above_level: F64) -> Text {
  "{if above_level < 0.0 { "-" } else { "" }}{above_level.abs().to_fixed(2)}"
}

// Facts that share a row.
pub fn in_a_row(facts: [Text]) -> Text { facts.join(" · ") }

pub fn settings(chosen: Settings) -> List<Text> {
  var facts: List<Text> = [
    "eye {chosen.eye_height} m",
    "range {chosen.range.text().without_trailing_zeros()} km",
  ]

  if chosen.near > 0.0 { facts.push("near {chosen.near} m") }
  facts
}

// A few words for a table's cell, about a line of this length.
pub fn reason(verdict: Verdict, length: F64) -> Text {
  match verdict {
    :visible(_) => "clear"
    :hidden(ridge) => "ground at {distance(ridge.along * length)}"
    :unknown(:at_viewpoint) => "no data at viewpoint"
    :unknown(:at_summit) => "no data at summit"
    :unknown(:on_the_way(along)) => "no data at {distance(along * length)}"
  }
}

// A sentence for a profile.
pub fn explanation(line: Line, verdict: Verdict) -> Text {
  match verdict {
    :visible(rises) => match (rises.near_ground, rises.own_slope) {
      (none, none) => "Visible. The line clears the ground all the way."
      (some(near_rise), none) => "Visible, but near ground {stands_above(near_rise)}."
      (none, some(own_rise)) => "Visible, but the summit's own slope {stands_above(own_rise)}."
      (some(near_rise), some(own_rise)) => "Visible, but near ground {stands_above(near_rise)},\n"
        + "and the summit's own slope {stands_above(own_rise)}."
    }
    :hidden(ridge) =>
      "Hidden. Ground at {distance(ridge.along * line.length)}, {height(ridge.ground)} high, "
        + "{stands_above(ridge.rise)}."
    :unknown(:at_viewpoint) => "Unknown. The grid has no height for the ground at the viewpoint."
    :unknown(:at_summit) => "Unknown. The grid has no height for the ground at the summit."
    :unknown(:on_the_way(along)) =>
      "Unknown. The line crosses missing heights near {distance(along * line.length)}."
  }
}

fn stands_above(rise: F64) -> Text {
  "stands {if rise < 0.1 { "just" } else { "{rise.to_fixed(1)} m" }} above the line"
}

expect bearing(359_960_000) == "0.0° N  "
expect bearing(347_540_000) == "347.5° NNW"
expect bearing(90_000_000) == "90.0° E  "
expect height(-0.2) == "0 m" and height(4109.6) == "4,110 m"
expect angle(-1.234) == "-1.23°"
expect in_a_row(settings(Settings {})) == "eye 1.7 m · range 100 km"
expect in_a_row(settings(Settings { near: 12.5 })) == "eye 1.7 m · range 100 km · near 12.5 m"
