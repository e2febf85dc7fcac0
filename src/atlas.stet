// Everything that was loaded. It doesn't change while the program runs.
import ./grid { Grid }
import ./places { Summit, Viewpoint }

pub data Atlas {
  grid: Grid,
  summits: List<Summit>,
  viewpoints: List<Viewpoint>,
  // Whether the summits' file has one that's read, even if it's blank.
  has_height_column: Bool,
}
