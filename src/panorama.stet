// All that a viewpoint's panorama shows in one frame. It's worked out once, and not for each key.
import ./atlas { Atlas }
import ./directions { Arc, Turn, per_degree }
import ./lookout { Lookout }
import ./sight
import ./skyline { Skyline, Step }
import ./survey { Settings, Sight, Survey }

// A visible summit, with its row's facts.
pub data Peak { seen: Sight, name: Text, height: F64, angle: F64 }

pub type Panorama {
  pub readonly viewpoint_name: Text,
  pub readonly settings: Settings,
  pub readonly frame: Arc,
  pub readonly lookout: Lookout,
  pub readonly skyline: Skyline,
  // From left to right.
  pub readonly peaks: List<Peak>,
  // Positions among the peaks. Those of one height come from left to right.
  pub readonly highest_first: List<Size>,
}

// `survey` has the viewpoint's lists. Returns none if its ground isn't known.
pub fn Panorama.new(
  atlas: Atlas,
  viewpoint: Size,
  settings: Settings,
  survey: Survey,
  frame: Arc,
) -> Panorama? {
  claim (result is none)
    == (atlas.grid.ground(atlas.grid.spot(atlas.viewpoints[viewpoint].position).in_cells()) is none)
  claim if result is some(panorama) {
    listed = survey.peaks_in(frame, atlas)
    panorama.frame == frame
      and panorama.skyline.frame == frame
      and panorama.peaks.size == listed.size
      and every i in 0..listed.size {
        identical(panorama.peaks[i].seen, listed[i])
          and panorama.peaks[i].name == atlas.summits[listed[i].summit].name
      }
  }

  lookout = try Lookout.new(atlas.grid, atlas.viewpoints[viewpoint], settings)
  peaks = survey.peaks_in(frame, atlas).map(seen => Peak.new(atlas, settings, seen))
  Panorama {
    viewpoint_name: atlas.viewpoints[viewpoint].name,
    settings,
    frame,
    lookout,
    skyline: Skyline.trace(atlas.grid, lookout, frame, step_across(frame)),
    highest_first: List.filled_by(peaks.size, i => Size(i)).sorted_by(i => -peaks[i].height),
    peaks,
  }
}

fn Peak.new(atlas: Atlas, settings: Settings, seen: Sight) -> Peak {
  summit = atlas.summits[seen.summit]
  Peak {
    seen,
    name: summit.name,
    height: sight.shown_height(atlas.grid, summit) else panic("a visible summit has a top"),
    angle: seen.line(atlas, settings).angle() else panic("a visible line has both ends"),
  }
}

// What follows its name.
pub fn Peak.star(self) -> Str {
  if @seen.is_starred() { " *" } else { "" }
}

pub fn Panorama.turn_to(self, peak: Peak) -> Turn {
  directions.from_left(peak.seen.bearing, @frame.left)
}

// The least and the greatest angle of the peaks and of some ground. If there's neither, a scale
// goes by the level.
pub fn Panorama.span_with(self, top_angles: [F64?]) -> (F64, F64) {
  angles = top_angles.filter_map(angle => angle) + @peaks.map(peak => peak.angle)
  (angles.min_by(angle => angle) else 0.0, angles.max_by(angle => angle) else 0.0)
}

pub fn Panorama.has_stars(self) -> Bool { @peaks.any(peak => peak.seen.is_starred()) }

// It's 0.1°, or less if a narrow frame needs that to fill a wide screen.
fn step_across(frame: Arc) -> Step {
  var step = per_degree / 10
  while step > 1 and frame.width / step < 360 { step /= 10 }
  step
}
