# Peaks Seen From Here

A full-screen terminal program for labeling a panorama. Choose a viewpoint, and it sorts the map's
summits into visible, hidden and unknown, from left to right. Open one to see the ground along the
line of sight, draw the labeled panorama and save it, or turn the question around and list the
viewpoints for a summit.

```
╭ Sawback Cairn → Grey Friar (1 of 1 hidden) ──────────────────────────────────╮
│ Hidden. Ground at 8.88 km, 2,578 m high, stands 476.9 m above the line.      │
│ 13.54 km · 289.0° WNW · angle +2.57° · eye at 1,697 m · top at 2,318 m       │
│                                                     ▼                        │
│  2,500 m ┤                                         ▃▆▂                       │
│          │                                        ▃███▅                      │
│          │                                       ▃█████▃       ⣀⣀⣀⡠⠤⠤⠤⠒⠒⠒⠊▲  │
│          │                                      ▄⣀⣀⣀⠤⠤⠤⠔▃⠒⠒⠉⠉⠉⠉          ▂█  │
│  2,000 m ┤                        ⣀⣀⣀⡠⠤⠤⠤⠒⠒⠒⠊⠉⠉▅█████████▂               ██  │
│          │         ⣀⣀⣀⡠⠤⠤⠤⠔⠒⠒⠒⠉⠉⠉⠉           ▁▆███████████▂             ███  │
│          │●⠤⠒⠒⠒⠊⠉⠉⠉                         ▄██████████████▃           ▇███  │
│          │█▂                              ▄▇████████████████▄         ▇████  │
│  1,500 m ┤██▃                          ▁▅████████████████████▆▁     ▂██████  │
```

## Running it
This builds it, and opens the made-up map in example/. It's best at 80 by 24 or larger.

    stet build
    tmp/main example/ground.asc example/summits.csv example/viewpoints.csv

Add `--eye 12` for an eye 12 m above the ground, or `--range 30` to look no farther than 30 km.
Otherwise they're 1.7 m and 100 km. Add `--out maps` to save in that folder, and not in `panoramas`.

Add `--near 40` to step past the ground at your feet. Lines and the skyline then go only by ground
that's at least 40 m from the viewpoint, though the eye stays where it is. It can be from 0 to
1000, and is otherwise 0. No key changes it. **Missing heights still count, however near they are.**

| Key | What it does |
|-|-|
| ↑ ↓ | Move through a list, or from one profile to the next |
| ← → | Switch between viewpoints and summits, between visible, hidden and unknown, or between a panorama's peaks |
| Enter, Esc | Choose a place or open a profile, and go back |
| t | Turn around: ask from the other end of the selected line |
| / | Find a name |
| p | Open the panorama, from a viewpoint's lists |
| f, s | In the panorama, choose its frame or save it |
| e, r | Change the eye height or the range |
| q | Quit |

Bearings are from the viewpoint toward the summit, clockwise from the grid's north. A summit at the
viewpoint's own position has the bearing "here". The angle is how far above the level the summit
appears. A `*` ends a visible row if the summit's own slope stands above its line, or if it would be
hidden without `--near`.

## The panorama
```
│ From 290° to 20°                                                4 of 4 named │
│         │                    Great Horn                                      │
│    +15° ┤                        │         Little Horn         The Organ     │
│         │                       ░◆░             │                  │         │
│         │      Shepherd's Seat░░░░░░           ░▲                  ▲         │
│         │             │      ░░░░░░░░░        ░░░░               ░░░░        │
│    +10° ┤           ▓▓▲▓▓▓ ░░░░░░░░░░░░░    ░░░░░░░░           ░░░░░░░░      │
│         │        ▓▓▓▓▓▓▓▓▓▓░░░░░░░░░░░░░░░░░░░░░░░░░░         ░░░░░░░░░░     │
│         │      ▓▓▓▓▓▓▓▓▓▓▓▓▓▓▓▒▒▒▒▒▒▒▒▒▒▒▒▒▒▒▒▒▒▒▒▒▒░░░     ░░░░░░░░░░░░░░   │
```

The skyline is the greatest angle of any known ground from the near distance to the range, and
nearer ground has a more solid shade. **The grid's edge only ends the ground, so the real skyline
may lie beyond it.** A `?`, on the skyline and on the scale under it, means that a direction there
passes within half a cell of a missing one, so the skyline is doubtful.

A direction with no such ground, but for the spot underfoot, has no skyline. Nothing is drawn there,
and the screen and a drawing both say "Blank: no known ground". If it's doubtful too, it keeps its
`?` on the scale, and a drawing has orange along the foot of the plot.

Its peaks are the visible summits in the frame, but for one that's "here". `◆` is the selected one.
A name is joined to its mark by a line, or shares a letter with it if there's no room for that. To
select a peak by its name, find it in the list with `/`, and then press `p`.

`f` takes a left and a right bearing, such as `300 42.5`. The frame runs clockwise and includes both.
The same direction twice, or a blank answer, is the whole circle.

`s` takes a file's name, and never replaces a file:
- **`.svg`** is a drawing at 20 units to a degree both ways, with every peak's name and height as
  text. The skyline is in orange dashes where it's doubtful, and a stretch that's under 1° wide has
  an orange tick across it too.
- **`.csv`** is the peaks from left to right, under `name,bearing,angle,distance_km,height_m,note`.
  In place of a `*`, the note is `near ground`, `own slope` or `near ground; own slope`.

## The files
All three have to be in meters, in one projection that keeps distances, such as UTM or a national
grid. The program can't tell if the projection is Web Mercator. A grid in degrees is only noticed,
and refused, when its cells are under 0.1 and its corner could be a longitude and a latitude.

Nor does it guess at units. If any summits' listed heights are more than 300 m above or below the
known ground at their spots, the screen for choosing a place counts them and names the worst.
They're still used as they're listed. **A smaller error isn't noticed, and nor is one that the grid
shares,** as when both are in feet.

- **The ground** is an Esri ASCII grid. A height is missing if it's the `NODATA_value`, -9999 or
  NaN.
- **The summits** are a UTF-8 CSV file with the columns `name`, `x`, `y` and, if you like, `height`.
  A height that's blank or -9999 is left to the grid. If there's no height column, they all are, and
  the screen for choosing a place says so.
- **The viewpoints** are one with `name`, `x` and `y`.

The headings `easting`, `northing`, `elevation` and `ele` work too, and other columns are ignored.

Numbers need a decimal point, as in 914.4, and not a decimal comma. In a list with semicolons, a
number such as 914.400 is refused too, since its point could mark thousands. If it's a decimal
point, put commas between the columns.

## How a line is judged
- The ground slopes evenly between the centers of the cells, on an Earth with a radius of 6,371 km.
  The air's bending of light is left out. It would lift a summit by about 1 m at 10 km and 25 m at
  50 km, so a far summit that's only just hidden may be seen on some days.
- The curve is the usual parabola. For a line of up to 100 km, between ends from 0 to 4,000 m high,
  that's within 1 m of a true sphere. It's less exact for longer lines, and for higher ends. It's a
  little too kind to a steep line, so a summit 4,000 m above the eye and 100 km away may be called
  visible with ground 0.8 m in the way.
- The line runs from the eye to the summit's top. That's its listed height, its cell's or the
  ground's at that spot, whichever is highest.
- The summit is **hidden** if known ground stands above the line. Ground within one cell's width of
  the summit is its own slope, and doesn't count. Nor does ground that's nearer to the viewpoint
  than `--near`. If either stands above a visible line, the row ends with `*`, and the profile says
  by how much.
- Otherwise it's **unknown** if the line leaves the grid or passes within half a cell of a missing
  one, and **visible** if it doesn't.

## What's proved
These hold for every map, whenever the program gives an answer. That it never panics isn't proved.

Two things that the rules share are only tested:
- **The geometry.** A line is judged at a series of points, called its samples. That they include
  the highest ground is only tested, so it isn't proved that a visible peak is really in the clear.
  Nor are these:
  - bearings, angles and the distances that are shown
  - the heights of the ground between cells, of the Earth's curve, of the line and of a summit's top
  - where the near ground ends and the summit's own slope begins
  - the size of the half-cell margin around a missing cell
  - looking up a cell, and placing a line's ends on the grid
- **What goes in and comes out.** The proofs are about the answers that are worked out. Reading the
  files and the settings, keeping the answers up to date, showing them and writing them in a saved
  file are only tested.

**The lists,** both a viewpoint's summits and a summit's viewpoints:
- Everything in range is in exactly one of the three lists, once, and nothing out of range is.
- Each row has the verdict, bearing and distance of the line between its own two places, at the
  chosen eye height and near distance. It's in that verdict's list.
- A line is in the same list, with the same verdict, whichever end it's asked from.
- A viewpoint's three lists all run clockwise, from the direction that's farthest from any visible
  peak. Summits with the same bearing come nearest first.
- A summit's three lists each come nearest first.

**A verdict:**
- A summit is hidden exactly when a sample of known ground stands above its line, leaving out near
  ground and its own slope. The ridge that's named is the one of those that stands highest above it.
- Any other summit is unknown if the height of either end isn't known, or if the line leaves the
  grid or passes within half a cell of a missing one. Otherwise it's visible.
- If samples of near ground or of the summit's own slope stand above a visible line, by more than a
  micrometer, the verdict gives the greatest amount for each. A line with no sample above it has no
  such amount.
- A peak that's visible without `--near` is visible with any. That it also stays visible from one
  near distance to a larger one is only tested.
- A peak that only `--near` makes visible is chosen for a `*`. The amount that's given for its near
  ground is that of the ridge that would hide it.
- A line doesn't end underground, where the ground at the summit is known.

**A profile** marks ground as in the way only if the peak is hidden, and then always marks the ridge
that's named. If the verdict names a gap on the way, that's marked too. That the marks are in the
right columns, and that near ground has none, are only tested.

**A panorama:**
- It has something to draw exactly when the viewpoint's ground is known.
- Its peaks are exactly the visible ones in its frame, edges included, but for any that's "here".
  Each is there once, under its own name. They run from left to right, and those with the same
  bearing come nearest first.
- A stretch of the skyline is doubtful exactly when any direction in it was found to pass missing
  heights. A column on the screen is doubtful if it has any part of such a stretch. Finding those
  directions is only tested, and so are the skyline's heights.
- A drawing's labels are given places at least 0.8° apart, in their peaks' order. That their text
  then doesn't overlap or leave the page is only tested.

**Saving.** The compiler checks that the program changes the disk only by making folders, removing
an empty one and saving a new file. That such a save replaces nothing, and is whole or isn't there,
is the library's promise, and is tested. A crash during one can leave a hidden temporary file.

**A grid that's loaded** has as many heights in all as its header says, and each is missing or from
-11,000 to 9,000 m. That a good file is accepted, and what's said of a bad one, are only tested.

## What's only tested
- The geometry, against known horizons and a slow model on a true sphere. The model tries maps of
  many shapes with cells from 2 m to 5 km, lines of up to 300 km, ends off the grid, near
  distances, and summits whose height is listed or the grid's. It allows for the error of the curve
  that's described above.
- That a line that clears the ground isn't hidden or marked, even from an eye that's on the ground
  at the grid's edge, at heights from -11,000 m up. Rounding still decides for ground that just
  touches the line, to well within a micrometer.
- That no height in a gap could change a visible or hidden verdict, as long as the summit's own
  height stays the same.
- That a profile shows its verdict, its two ends and the ground. 4,000 pictures of many sizes are
  read back and compared with the model.
- What a profile says of the summit's own slope, and which rows are marked from either end, against
  the same model.
- The skyline's angles, to within 0.01°, and which directions are blank or pass missing heights,
  against the model on the same kinds of map. The blanks are read back from both pictures too.
- That on the screen each name is whole and leads to its own mark, and that the selected and the
  highest peaks are the ones named. Some hundreds of pictures are read back.
- That a saved table has the list's numbers, and that a drawing has its scale, marks and labels.
- That every doubtful stretch of a drawing has at least 4 units of orange paint, however narrow.
- Saving with a full or failing disk, a power cut, and several saves under one name at once.
- That the first screen says so just when no height column is read, that a list's refusals are in
  plain words, and that every screen shows its distances and heights whole at 80 columns.
- The count of listed heights that are far from the grid's, and the worst, on 1,000 maps.
- Reading the lists, the screens and the keys, and that the lists and the panorama on the screen are
  never out of date.
- A map of 3,601 by 3,601 cells with 5,000 summits. It loaded in a quarter of a second and 55 MB,
  and a viewpoint took under a second. Its panorama took under half a second more. With 85,000
  visible peaks, an arrow key took 5 ms, and saving a drawing 8 s.

## The code
| In src/ | What it has |
|-|-|
| ascii_grid, places | The file formats |
| units, grid, atlas | The map, and the ground between its heights |
| height_check | Listed heights that are far from the grid's |
| gaps, sight | One line: whether it crosses missing heights, and whether it's blocked |
| proofs/gaps | The lemmas that show a gap to be really under its line |
| panorama, survey | Directions and frames, the three lists, and their order |
| lookout, blind_spots, skyline | The ground's angle in a direction, the doubtful directions, and both across a frame |
| vista | All that one panorama shows |
| saving, drawing | What's in a saved table or drawing |
| app | The state of the interface |
| view, chart, wording | The screens and their keys |
| vista_chart, name_layout | The panorama on the screen, and room for its names |
| main | The command line, loading, saving and the terminal |

The slow model is in src/model.tests.
