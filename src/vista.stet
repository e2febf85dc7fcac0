// All that a viewpoint's panorama shows in one frame. It's worked out once, and not for each key.
import ./atlas { Atlas }
import ./lookout { Lookout }
import ./panorama { Arc, per_degree }
import ./skyline { Skyline, Step }
import ./survey { Settings }

pub type Vista {
  pub readonly frame: Arc,
  pub readonly lookout: Lookout,
  pub readonly skyline: Skyline,
}

// Returns none if the viewpoint's ground isn't known.
pub fn Vista.new(atlas: Atlas, viewpoint: Size, settings: Settings, frame: Arc) -> Vista? {
  lookout = try Lookout.new(atlas.grid, atlas.viewpoints[viewpoint], settings)
  Vista { frame, lookout, skyline: Skyline.trace(atlas.grid, lookout, frame, step_across(frame)) }
}

// It's 0.1°, or less if a narrow frame needs that to fill a wide screen.
fn step_across(frame: Arc) -> Step {
  var step = per_degree / 10
  while step > 1 and frame.width / step < 360 { step /= 10 }
  step
}
