// The curve of the Earth, which is taken for a parabola. Distances and heights are in meters.

const radius = 6_371_000.0

// How far the Earth has curved away below the level, at this distance.
pub fn drop(distance: F64) -> F64 { distance * distance / (2.0 * radius) }

// How far the curve lifts the ground between two places, this share of the way from one to the
// other.
pub fn bulge(length: F64, share: F64) -> F64 {
  share * (1.0 - share) * length * length / (2.0 * radius)
}
