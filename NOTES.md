# Notes

## Open questions about the spec
- **Which files does she have?** SPEC.md names no format. The program reads an Esri ASCII grid and
  two CSV lists, all in one projected coordinate system, in meters.
- **Should the air's bending of light count?** SPEC.md names only eye height and the curve of the
  Earth, so it doesn't. Ordinary refraction would lift a summit by about 1 m at 10 km and 25 m at
  50 km, so a far summit that's only just hidden may be seen on some days.
- **What is a line that crosses missing heights and is also blocked by known ground?** SPEC.md only
  rules out visible. It's called hidden, since no missing height could bring the summit into view.
- **Where does a full circle's "left to right" begin?** In the middle of the widest stretch of
  horizon that has no visible peak, so that a view to the north isn't cut in two.
- **How far is "in range"?** 100 km unless she chooses otherwise.

## Rules that must always hold
1. A sight line that crosses missing heights is never called visible.
2. Every summit in range is in exactly one of the visible, hidden and unknown lists.
3. A peak is never called visible when ground stands in the way, allowing for my eye height and the
   curve of the Earth, and never called hidden unless there's known ground to show for it.
4. Visible peaks are listed from left to right.
5. I get the same answer whether I ask from the viewpoint or from the summit.
6. A damaged file is refused, with the place of the damage. It's never read as different ground.
