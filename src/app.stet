// The state of the interface. This module knows nothing about the screen.
import ./places { Viewpoint }

pub data App { viewpoints: List<Viewpoint>, selected: Size = 0 }
