# Notes

## Open questions about the spec
None.

## Rules that must always hold
1. A sight line that crosses missing heights is never called visible.
2. Every summit in range is in exactly one of the visible, hidden and unknown lists.
3. A peak is never called visible when ground other than its own slope, and at least `--near` from
   the viewpoint, stands in the way, allowing for my eye height and the curve of the Earth. It's
   never called hidden unless there's known ground that far away to show for it. Nor is it hidden or
   marked unless ground really stands above its line, wherever I stand and however high the land is.
4. Visible peaks are listed from left to right.
5. I get the same answer whether I ask from the viewpoint or from the summit.
6. A file that doesn't make sense, such as a grid with too few, too many or impossible heights, is
   refused, and I'm told what's wrong with it. No refusal names anything from inside the program.
7. I'm always told when my summits' file has no height column that's read.
8. A visible row is unmarked only if its line clears all of the ground, whichever end I ask from.
9. On the screen and in both files, a panorama's peaks are exactly the visible list's in that frame,
   but for "here", each once, from left to right.
10. The skyline is never drawn as certain across missing heights. Every doubtful direction in the
    frame can be seen to be doubtful, on the screen and in a drawing.
11. Saving never changes a file that's already there, or leaves half of one.
12. With no near distance, or one of 0, every screen and saved file is as if there were no `--near`.
13. A larger `--near` never takes a peak out of the visible list.
14. Every peak that only `--near` makes visible is marked, whichever end I ask from.
15. Missing heights count however near they are. A gap that's nearer than `--near` still makes a
    line unknown, and the skyline doubtful.
16. I'm always told when a listed height is more than 300 m from the known ground at its spot.

## Other rules
- The files are an Esri ASCII grid and two CSV lists, all in one projected coordinate system, in
  meters.
- In a list, only a blank or -9999 is a missing height. A 0 or a -999 is a real one, which can make
  a summit that's off the grid hidden in place of unknown. In a grid, they're real heights unless
  they're the `NODATA_value`.
- Decimal commas are refused. So is a number such as 914.400 in a list with semicolons, and I'm told
  its file, its line and its column.
- The air's bending of light doesn't count. It would lift a summit by about 1 m at 10 km and 25 m at
  50 km, so a far summit that's only just hidden may be seen on some days.
- The Earth's curve is a parabola. That's a little too kind to a steep line: a summit 4,000 m above
  the eye and 100 km away may be called visible with ground 0.8 m in the way.
- A line that's blocked by known ground is hidden, even if it also crosses missing heights. A gap at
  the summit itself may conceal a higher top than the one that's used.
- "Left to right" begins in the middle of the widest stretch of horizon that has no visible peak, so
  that a view to the north isn't cut in two.
- The range is 100 km unless I choose another.
- Ground that only grazes the line doesn't hide a summit.
- A visible row ends with `*` exactly when its profile says that near ground or the summit's own
  slope stands above the line. A line that explains the mark is shown under any list that has one,
  even if that row is scrolled out of sight. Hidden and unknown rows are never marked.
- With a near distance above 0, the line that explains `*` gives both reasons, whichever the marked
  peaks have.
- The near distance is measured from the viewpoint, even in a summit's lists. Ground at exactly that
  distance counts. It lasts for the whole run, and no key changes it.
- Ground within a cell of the summit is its own slope, however near it is. If near ground runs into
  that slope above the line, the profile gives both amounts, which may be the same.
- The ridge that's named is the ground that stands highest above the line, from the near distance
  on. It may not be the nearest. A profile draws nearer ground, but never marks it as in the way.
- A summit that's off the grid, or in a missing cell, is never visible. It's hidden if its height is
  listed and known ground blocks the line, and otherwise unknown.
- Places are put on the grid to the nearest 1/1024 of a cell, which decides one that's that close to
  a cell's border or the grid's edge.
- From a viewpoint whose ground isn't known, everything in range is unknown.
- Range is measured on the map, and a summit at exactly the range is in it.
- Summits in the same direction are listed nearest first. The hidden and unknown lists begin at the
  same bearing as the visible one, which is north if nothing is visible.
- A summit at the viewpoint's own position has the bearing "here", and is sorted as if due north.
- A list shows a summit's listed height, even where the grid's higher one was used for the line. If
  none is listed, it shows the top that the line uses. A viewpoint's height is the ground at its
  spot.
- Two places may have the same name, and both are listed. A blank name is refused.
- The notice about listed heights compares them with the ground to the nearest millimeter, whatever
  the range. The worst is the one that differs most, or the first in the file if they tie. At 80
  columns, only its name may be cut short.
- A viewpoint stands on the grid's ground, so a height column in that list is ignored.
- Headings aren't guessed at, so a column that's headed `z` or `Height (m)` isn't a height column.
  One that's headed `height` is, even if it's blank or the list is empty.
- A list with two columns for one thing, such as a summit's `ele` and `height`, is refused. So is a
  row of empty cells.
- A grid needn't end with a line break, so one that's cut short within its last height is accepted.
- Heights have to be from -11,000 to 9,000 m, coordinates within 100,000 km of the origin, and cells
  square and at least 1 cm wide. Eye height is from 0 to 10,000 m, and range from 1 m to 20,000 km.
- A grid whose cells are under 0.1 and whose corner could be a longitude and a latitude is taken to
  be in degrees, and refused.
- At 80 columns or more, every distance and height that's allowed is shown whole, with its unit, on
  every screen. Names and the program's title give way to them, and then the words "(no data)" in a
  panorama's legend. Under a profile, a tick has no label if that would run into the one before it.
- In a profile, a gap's shading rises above all the ground, and the ridge's arrow stands on top of
  its column. The arrow never covers the eye or the summit.
- After a new eye height or range, an open profile follows its line into whichever list it's now in,
  and closes if that line is out of range.
- It exits with 0 after q, 1 if a file or the terminal can't be used, 2 for a wrong command line and
  130 after Ctrl-C.

## The panorama
- The skyline in a direction is the greatest angle of any known ground from the near distance to the
  range, by the same ground, eye and curve as a sight line. If there's none but the spot underfoot,
  that direction is blank. That happens when I look out from the grid's very edge, when the grid or
  the range ends short of the near distance, or when all the rest is missing. A grid that ends at
  just the near distance leaves a blank too.
- A column on the screen has ground if any of its directions has. A drawing joins two neighboring
  points only if both have ground, and ground with a blank on each side is a dot.
- The scale of angles goes by the skyline and the peaks, or by the level if the frame has neither.
- Blanks are looked for at the frame's edges and at least every 0.1°. That finds every one that the
  grid's edge makes. A narrower one among missing heights may be shown only as doubtful.
- A direction is doubtful if it passes within half a cell of a missing one, within the range, even
  behind a ridge, short of the near distance or just off the grid. The grid's edge only ends the
  ground.
- A column on the screen, or a step of up to 0.1° in a drawing, is doubtful if any direction in it
  is. So a gap is shown however narrow it is. In a drawing, each doubtful stretch has at least 4
  units of orange, which no peak's mark covers.
- A frame runs clockwise and includes both edges. It goes by a peak's bearing to a millionth of a
  degree, so a peak at 26.57°, which is listed as 26.6°, isn't in the frame `26.6 90`.
- The frame lasts until I leave the viewpoint, by Esc from its lists or by `t`. Until I choose one,
  it begins where the lists do, even when a new eye height or range moves that.
- The panorama opens on the list's selected peak. That stays selected through a new frame, eye
  height or range. If it isn't in the panorama, the leftmost peak is selected.
- In a profile that's opened from the panorama, ↑ and ↓ step through the panorama's peaks. `t` and
  `/` work in that profile, and not in the panorama itself.
- On the screen, the selected peak is named first, and then the others by their row's Height,
  highest first, or from the left if they tie. That stops at the first that has no room, so no peak
  is named before a higher one. A name that's wider than the picture is cut short, and keeps its
  `*`.
- A name is joined to its mark by a line. If there's no room for that, the mark becomes a letter,
  and the name stands in the sky after that letter, as in "a: Horn". Peaks in one cell share a mark.
- A file's name has to end in `.svg` or `.csv`, in small letters. One with a slash is refused, and
  so is one that anything in the folder already has.
- If a save fails, a folder that was made for it is removed, though not any that were made above it.
- A saved `.csv` is UTF-8 with LF line endings. Names are written just as they're listed, so a
  spreadsheet may take one that begins with `=` for a formula.
- A drawing's labels stand upright in one row above the skyline. If they don't fit over the frame,
  the page is made wider.
