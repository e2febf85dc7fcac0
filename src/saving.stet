// What's in a saved panorama's file. This module doesn't write it.
import csv
import ./drawing
import ./grid { Grid }
import ./panorama { Panorama, Peak }
import ./wording

// What came of writing a new file. `path` says where it is.
pub type Stored = saved(path: Text) | name_taken | failed(reason: Text)

// Returns none if the name's ending isn't one that can be saved.
pub fn contents(name: Str, grid: Grid, panorama: Panorama) -> Text? {
  if name.ends_with(".svg") { return drawing.svg(grid, panorama) }
  if name.ends_with(".csv") { return peak_table(panorama) }
  none
}

fn peak_table(panorama: Panorama) -> Text {
  var writer = csv.Writer.for_programs(',', line_ending: :lf)
  writer.write_row(["name", "bearing", "angle", "distance_km", "height_m", "note"])
  for peak in panorama.peaks { writer.write_row(cells(peak)) }
  writer.take_text()
}

fn cells(peak: Peak) -> List<Text> {
  [
    peak.name,
    wording.bearing_number(peak.seen.bearing),
    wording.angle_number(peak.angle),
    wording.kilometers(peak.seen.distance),
    "{wording.whole_meters(peak.height)}",
    note(peak),
  ]
}

fn note(peak: Peak) -> Text {
  :visible(rises) = peak.seen.verdict else panic("a panorama's peaks are visible")
  var reasons = List<Text>()
  if rises.near_ground is not none { reasons.push("near ground") }
  if rises.own_slope is not none { reasons.push("own slope") }
  reasons.join("; ")
}
