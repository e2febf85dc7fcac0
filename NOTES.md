# Notes

## Rules that must always hold
1. Missing heights count however near they are, even within `--near`. A sight line that crosses them
   is never called visible, and the skyline is never drawn as certain across them. Every doubtful
   direction in the frame can be seen to be doubtful, on the screen and in a drawing.
2. Every summit in range is in exactly one of the visible, hidden and unknown lists.
3. A peak is hidden or marked only for known ground that really stands above its line, allowing for
   my eye height and the curve of the Earth, wherever I stand and however high the land is.
   - It's never called visible if that ground is at least `--near` from the viewpoint, and isn't the
     summit's own slope. It's never called hidden unless there's such ground to show for it.
   - A visible row is unmarked only if its line clears all of the ground. So every peak that only
     `--near` makes visible is marked.
4. A larger `--near` never takes a peak out of the visible list.
5. I get the same answer, and the same mark, whether I ask from the viewpoint or from the summit.
6. Visible peaks are listed from left to right. On the screen and in both files, a panorama's peaks
   are exactly the visible list's in that frame, but for "here", each once, from left to right.
7. A file that doesn't make sense, such as a grid with too few, too many or impossible heights, is
   refused, and I'm told what's wrong with it. No refusal names anything from inside the program.
8. I'm always told when my summits' file has no height column that's read, and when a listed height
   is more than 300 m from the known ground at its spot.
9. Saving never changes a file that's already there, or leaves half of one.

## Other rules

### Files and settings
- A height of 0 or -999 is a real one, unless it's a grid's `NODATA_value`. In a list, it can make a
  summit that's off the grid hidden in place of unknown.
- Headings aren't guessed at, so a column that's headed `z` or `Height (m)` isn't a height column.
  One that's headed `height` is, even if it's blank or the list is empty.
- A list with two columns for one thing, such as a summit's `ele` and `height`, is refused. So are a
  row of empty cells and a blank name. Two places may have the same name, and both are listed.
- If a number such as 914.400 is refused between semicolons, I'm told its file, line and column.
- A grid needn't end with a line break, so one that's cut short within its last height is accepted.
- Heights have to be from -11,000 to 9,000 m, coordinates within 100,000 km of the origin, and cells
  square and at least 1 cm wide. Eye height is from 0 to 10,000 m, and range from 1 m to 20,000 km.
- The notice about listed heights compares them with the ground to the nearest millimeter, whatever
  the range. The worst is the one that differs most, or the first in the file if they tie.
- It exits with 0 after q, 1 if a file or the terminal can't be used, 2 for a wrong command line and
  130 after Ctrl-C.

### Sight lines
- Places are put on the grid to the nearest 1/1024 of a cell, which decides one that's that close to
  a cell's border or the grid's edge.
- Range and the near distance are measured on the map from the viewpoint, even in a summit's lists.
  A summit at exactly the range is in it, and ground at exactly the near distance counts.
- Ground that only grazes the line doesn't hide a summit.
- Ground within a cell of the summit is its own slope, however near it is. If near ground runs into
  that slope above the line, the profile gives both amounts, which may be the same.
- A summit that's off the grid, or in a missing cell, is never visible. It's hidden if its height is
  listed and known ground blocks the line, and otherwise unknown. So a gap at the summit may conceal
  a higher top than the one that's used.
- From a viewpoint whose ground isn't known, everything in range is unknown.

### Lists and profiles
- If nothing is visible, a viewpoint's lists begin at north.
- A summit at the viewpoint's own position is sorted as if due north.
- A list shows a summit's listed height, even where the grid's higher one was used for the line. If
  none is listed, it shows the top that the line uses. A viewpoint's height is the ground at its
  spot, so a height column in that list is ignored.
- A line that explains `*` is shown under any list that has one, even if that row is scrolled out of
  sight. With a near distance above 0, it gives both reasons, whichever the marked peaks have.
- In a profile, a gap's shading rises above all the ground, and the ridge's arrow stands on top of
  its column. The arrow never covers the eye or the summit.
- After a new eye height or range, an open profile follows its line into whichever list it's now in,
  and closes if that line is out of range.
- At 80 columns or more, every distance and height that's allowed is shown whole, with its unit, on
  every screen. Names and the program's title give way to them, and then the words "(no data)" in a
  panorama's legend. In the notice about listed heights, only the name may be cut short. Under a
  profile, a tick has no label if that would run into the one before it.

### The panorama
- The skyline has the same ground, eye and curve as a sight line. A grid that ends at just the near
  distance leaves that direction blank.
- Blanks are looked for at the frame's edges and at least every 0.1°. That finds every one that the
  grid's edge makes. A narrower one among missing heights may be shown only as doubtful.
- A column on the screen has ground if any of its directions has. A drawing joins two neighboring
  points only if both have ground, and ground with a blank on each side is a dot.
- A gap within the range makes a direction doubtful even if it's behind a ridge, or the direction
  passes it just off the grid. A step of up to 0.1° in a drawing is doubtful if any direction in it
  is, and no peak's mark covers its orange.
- The scale of angles goes by the skyline and the peaks, or by the level if the frame has neither.
- A frame goes by a peak's bearing to a millionth of a degree, so a peak at 26.57°, which is listed
  as 26.6°, isn't in the frame `26.6 90`.
- The frame lasts until I leave the viewpoint, by Esc from its lists or by `t`. Until I choose one,
  it begins where the lists do, even when a new eye height or range moves that.
- The selected peak stays selected through a new frame, eye height or range. If it isn't in the
  panorama, the leftmost peak is selected.
- In a profile that's opened from the panorama, ↑ and ↓ step through the panorama's peaks. `t` and
  `/` work in that profile, and not in the panorama itself.
- On the screen, the selected peak is named first, and then the others by their row's Height,
  highest first, or from the left if they tie. That stops at the first that has no room, so no peak
  is named before a higher one. A name that's wider than the picture is cut short, and keeps its
  `*`. Peaks in one cell share a mark.

### Saving
- A file's name has to end in `.svg` or `.csv`, in small letters. One with a slash is refused, and
  so is one that anything in the folder already has.
- If a save fails, a folder that was made for it is removed, though not any that were made above it.
- A saved `.csv` is UTF-8 with LF line endings. Names are written just as they're listed, so a
  spreadsheet may take one that begins with `=` for a formula.
- A drawing's labels stand upright in one row above the skyline. If they don't fit over the frame,
  the page is made wider.
