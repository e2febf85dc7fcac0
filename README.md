# Peaks Seen From Here

This program tells a trail cartographer which peaks can really be seen from a viewpoint, so that she
can label a panorama. It reads a grid of ground heights, a list of summits and a list of viewpoints.
It runs full-screen in a terminal, and you work it with single keys.

When you choose a viewpoint, it sorts the summits into visible, hidden and unknown, from left to
right. You can open any of them to see the ground along the line of sight, and you can draw the
labeled panorama and save it. You can also turn the question around, and list the viewpoints for one
summit.

## An example
Run these two commands in the project's folder. They build the program, and open the made-up map in
example/. The pictures below are of a terminal with 80 columns and 24 rows, and it's best to have at
least that many.

    stet build
    tmp/main example/ground.asc example/summits.csv example/viewpoints.csv

**1. Choose a viewpoint.** Lake Bench is already selected, so press Enter. The program lists the 11
peaks that can be seen from there.

**2. See why a peak is hidden.** Press → for the hidden list, and then Enter to open Grey Friar.
This picture is its profile, and `▼` points to the ridge that hides it.

```
 Peaks Seen From Here                                  eye 1.7 m · range 100 km
╭ Lake Bench → Grey Friar (1 of 3 hidden) ─────────────────────────────────────╮
│ Hidden. Ground at 4.52 km, 1,320 m high, stands 140.8 m above the line.      │
│ 12.76 km · 311.2° NW · angle +7.80° · eye at 559 m · top at 2,318 m          │
│                                                                              │
│          │                                                             ⣀⡠⠔▲  │
│          │                                                        ⣀⡠⠔⠒⠉  ▂█  │
│  2,000 m ┤                                                   ⣀⠤⠔⠒⠉      ▁██  │
│          │                                              ⣀⠤⠔⠊⠉           ███  │
│          │                                         ⣀⠤⠔⠊⠉               ████  │
│          │                                    ⣀⠤⠒▃▄▅▅▅▄▂             ▁█████  │
│  1,500 m ┤                       ▼       ⣀⠤⠒⠊⠉▃▆█████████▆▃▁        ▃██████  │
│          │                     ▁▄▅▄▁⡠⠤⠒⠉⠉  ▂▅███████████████▆▃▂  ▁▃▆███████  │
│          │                    ▄⡠⠤⠒⠉█▇▅▄▄▄▆█████████████████████████████████  │
│  1,000 m ┤               ⣀⡠⠔▄██████████████████████████████████████████████  │
│          │          ⣀⡠⠔⠒⠉▁▄████████████████████████████████████████████████  │
│          │     ⣀⠤⠔⠒⠉  ▁▃▆██████████████████████████████████████████████████  │
│          │●▁▁▁▁▁▂▂▃▄▅▇█████████████████████████████████████████████████████  │
│    500 m ┤█████████████████████████████████████████████████████████████████  │
│          └┬─────────┬─────────┬─────────┬─────────┬─────────┬──────────┬───  │
│         0 km      2 km      4 km      6 km      8 km      10 km      12 km   │
│ ● eye  ▲ summit  ▼ in the way  ░ no data  █ ground + curve (3 m)             │
╰──────────────────────────────────────────────────────────────────────────────╯
↑↓ next  escape back  t turn around  / find  e eye  r range  q quit
```

**3. Draw the panorama.** Press Esc to close the profile, and `p` to see the whole horizon. To frame
the view to the north-west, press `f`, type `290 20` and press Enter.

```
 Peaks Seen From Here                                  eye 1.7 m · range 100 km
╭ Panorama from Lake Bench ────────────────────────────────────────────────────╮
│ From 290° to 20°                                                4 of 4 named │
│         │                                                                    │
│         │                    Great Horn                                      │
│    +15° ┤                        │         Little Horn         The Organ     │
│         │                       ░▲░             │                  │         │
│         │      Shepherd's Seat░░░░░░           ░▲                  ▲         │
│         │             │      ░░░░░░░░░        ░░░░               ░░░░        │
│    +10° ┤           ▓▓◆▓▓▓ ░░░░░░░░░░░░░    ░░░░░░░░           ░░░░░░░░      │
│         │        ▓▓▓▓▓▓▓▓▓▓░░░░░░░░░░░░░░░░░░░░░░░░░░         ░░░░░░░░░░     │
│         │      ▓▓▓▓▓▓▓▓▓▓▓▓▓▓▓▒▒▒▒▒▒▒▒▒▒▒▒▒▒▒▒▒▒▒▒▒▒░░░     ░░░░░░░░░░░░░░   │
│         │   ▓▓▓▓▓▓▓▓▓▓▓▓▓▓▓▓▓▓▓▓▓▒▒▒▒▒▒▒▒▒▒▒▒▒▒▒▒▒▒▒▒▒▒░░░░░░▒▒▒▒▒▒▒▒▒▒░░░░░ │
│     +5° ┤▓▓▓▓▓▓▓▓▓▓▓▓▓▓▓▓▓▓▓▓▓▓▓▓▓▓▓▓▓▒▒▒▒▒▒▒▒▒▒▒▒▒▒▒▒▒▒▒▒▒▒▒▒▒▒▒▒▒▒▒▒▒▒▒▒▒░ │
│         │▓▓▓▓▓██████████████████▓▓▓▓▓▓▓▓▓▓▓▓▓▓▒▒▒▒▒▒▒▒▒▒▒▒▒▒▒▒▒▒▒▒▒▒▒▒▒▒▒▒▓▓ │
│         │███████████████████████████████▓▓▓▓▓▓▓▓▓▓▓▓▓▓▓▓▓▓▓▒▒▒▒▒▒▓▓▓▓▓▓▓▓▓▓█ │
│         │█████████████████████████████████████████████▓▓▓▓▓▓▓▓▓▓████████████ │
│      0° ┤███████████████████████████████████████████████████████████████████ │
│         └┬──────┬──────┬───────┬──────┬───────┬──────┬───────┬──────┬──────┬ │
│         290°   300°   310°    320°   330°    340°   350°     0°    10°   20° │
│ █ to 3 km  ▓ to 5 km  ▒ to 7 km  ░ to 10 km                                  │
│ Shepherd's Seat · 307.9° NW · 4.56 km · 1,407 m · +10.52°                    │
╰──────────────────────────────────────────────────────────────────────────────╯
←→ peaks  enter open  f frame  s save  escape back  e eye  r range  q quit
```

**4. Save its peaks.** Press `s`, type `lake.csv` and press Enter, and then press `q` to quit. The
new file panoramas/lake.csv holds this table. The name `lake.svg` would have saved a drawing.

```
name,bearing,angle,distance_km,height_m,note
Shepherd's Seat,307.9,10.52,4.56,1407,
Great Horn,322.6,13.56,8.56,2629,
Little Horn,342.5,12.04,7.97,2264,
The Organ,8.1,11.92,8.49,2355,
```

## Options and keys
You can add these options to the command:
- `--eye 12` puts the eye 12 m above the ground. It's otherwise at 1.7 m.
- `--range 30` looks no farther than 30 km. The range is otherwise 100 km.
- `--out maps` saves in that folder, and not in `panoramas`.
- `--near 40` steps past the ground at your feet. Lines and the skyline then go only by ground
  that's at least 40 m from the viewpoint, though the eye stays where it is. This near distance can
  be from 0 to 1000, and is otherwise 0. No key changes it. **Missing heights still count, however
  near they are.**

| Key | What it does |
|-|-|
| ↑ ↓ | Move through a list, or from one profile to the next |
| ← → | Switch between viewpoints and summits, between visible, hidden and unknown, or between a panorama's peaks |
| Enter, Esc | Choose a place or open a profile, and go back |
| t | Turn around: ask from the other end of the selected line |
| / | Find a name |
| p | Open the panorama, from a viewpoint's lists |
| f, s | In the panorama, choose its frame or save it |
| e, r | Change the eye height or the range |
| q | Quit |

Bearings are from the viewpoint toward the summit, clockwise from the grid's north. A summit at the
viewpoint's own position has the bearing "here". The angle is how far above the level the summit
appears. A `*` ends a visible row if the summit's own slope stands above its line, or if it would be
hidden without `--near`.

## The panorama
The skyline is the greatest angle of any known ground from the near distance to the range, and
nearer ground has a more solid shade. **The grid's edge only ends the ground, so the real skyline
may lie beyond it.** A `?`, on the skyline and on the scale under it, means that a direction there
passes within half a cell of a missing one, so the skyline is doubtful.

A direction with no such ground, but for the spot underfoot, has no skyline. That happens if you
look out from the grid's very edge, if the grid or the range ends short of the near distance, or if
all the rest is missing. Nothing is drawn there, and the screen and a drawing both say "Blank: no
known ground". If it's doubtful too, it keeps its `?` on the scale, and a drawing has orange along
the foot of the plot.

The panorama's peaks are the visible summits in its frame, but for one that's "here". A name is
joined to its mark by a line. If there's no room for that, the mark becomes a letter, and the name
stands in the sky after that letter, as in "a: Horn". `◆` is the selected peak, which is at first
the one that's selected in the list. So to select a peak by its name, find it there with `/`, and
then press `p`.

`f` takes a left and a right bearing, such as `300 42.5`. The frame runs clockwise and includes
both. The same direction twice, or a blank answer, is the whole circle.

`s` takes a file's name, and never replaces a file:
- **`.svg`** is a drawing at 20 units to a degree both ways, with every peak's name and height as
  text. The skyline is in orange dashes where it's doubtful, and a stretch that's under 1° wide has
  an orange tick across it too.
- **`.csv`** is the peaks from left to right, under `name,bearing,angle,distance_km,height_m,note`.
  In place of a `*`, the note is `near ground`, `own slope` or `near ground; own slope`.

## The files
All three files have to be in meters, in one projection that keeps distances, such as UTM or a
national grid. The program can't tell if the projection is Web Mercator. A grid in degrees is only
noticed, and refused, when its cells are under 0.1 and its corner could be a longitude and a
latitude.

Nor does it guess at units. If any summits' listed heights are more than 300 m above or below the
known ground at their spots, the screen for choosing a place counts them and names the worst.
They're still used as they're listed. **A smaller error isn't noticed, and nor is one that the grid
shares,** as when both are in feet.

- **The ground** is an Esri ASCII grid. A height is missing if it's the `NODATA_value`, -9999 or
  NaN.
- **The summits** are a UTF-8 CSV file with the columns `name`, `x`, `y` and, if you like, `height`.
  A height that's blank or -9999 is left to the grid. If there's no height column, they all are, and
  the screen for choosing a place says so.
- **The viewpoints** are a CSV file with the columns `name`, `x` and `y`.

The headings `easting`, `northing`, `elevation` and `ele` work too, and other columns are ignored.

Numbers need a decimal point, as in 914.4, and not a decimal comma. In a list with semicolons, a
number such as 914.400 is refused too, since its point could mark thousands. If it's a decimal
point, put commas between the columns.

## How a line is judged
- The ground slopes evenly between the centers of the cells, on an Earth with a radius of 6,371 km.
  The air's bending of light is left out. It would lift a summit by about 1 m at 10 km and 25 m at
  50 km, so a far summit that's only just hidden may be seen on some days.
- The curve is the usual parabola. For a line of up to 100 km, between ends from 0 to 4,000 m high,
  that's within 1 m of a true sphere. It's less exact for longer lines, and for higher ends. It's a
  little too kind to a steep line, so a summit 4,000 m above the eye and 100 km away may be called
  visible with ground 0.8 m in the way.
- The line runs from the eye to the summit's top. That's its listed height, its cell's or the
  ground's at that spot, whichever is highest.
- The summit is **hidden** if known ground stands above the line. Ground within one cell's width of
  the summit is its own slope, and doesn't count. Nor does ground that's nearer to the viewpoint
  than `--near`. If either stands above a visible line, the row ends with `*`, and the profile says
  by how much.
- A profile names the ground that stands highest above a hidden line, which may not be the nearest.
  It draws the ground within `--near` too, but never marks that as in the way.
- A summit that isn't hidden is **unknown** if the line leaves the grid or passes within half a cell
  of a missing one, and **visible** if it doesn't.

## What's proved
The compiler has proved these rules for every map, whenever the program gives an answer. Some of
them speak of a line's samples, which are the points at which the line is judged. They rely on the
geometry, which is in the next section.

**The lists** keep these rules, both for a viewpoint's summits and for a summit's viewpoints:
- Everything in range is in exactly one of the three lists, once, and nothing out of range is.
- Each row has the verdict, bearing and distance of the line between its own two places, at the
  chosen eye height and near distance. It's in that verdict's list.
- A line is in the same list, with the same verdict, whichever end it's asked from.
- A viewpoint's three lists all run clockwise, from the direction that's farthest from any visible
  peak. Summits with the same bearing come nearest first.
- A summit's three lists each come nearest first.

**A verdict** keeps these:
- A summit is hidden exactly when a sample of known ground stands above its line, leaving out near
  ground and its own slope. The ridge that's named is the one of those that stands highest above it.
- Any other summit is unknown if the height of either end isn't known, or if the line leaves the
  grid or passes within half a cell of a missing one. Otherwise it's visible.
- If samples of near ground or of the summit's own slope stand above a visible line, by more than a
  micrometer, the verdict gives the greatest amount for each. A line with no sample above it has no
  such amount.
- A peak that's visible without `--near` is visible with any.
- A peak that only `--near` makes visible is chosen for a `*`. The amount that's given for its near
  ground is that of the ridge that would hide it.
- A line doesn't end underground, where the ground at the summit is known.

**A profile** marks ground as in the way only if the peak is hidden, and then always marks the ridge
that's named. If the verdict names a gap on the way, that's marked too.

**A panorama** keeps these:
- It has something to draw exactly when the viewpoint's ground is known.
- Its peaks are exactly the visible ones in its frame, edges included, but for any that's "here".
  Each is there once, under its own name. They run from left to right, and those with the same
  bearing come nearest first.
- A stretch of the skyline is doubtful exactly when any direction in it was found to pass missing
  heights. A column on the screen is doubtful if it has any part of such a stretch.
- A drawing's labels are given places at least 0.8° apart, in their peaks' order.

**The disk** is changed only by making folders, removing an empty one and saving a new file.

**A grid that's loaded** has as many heights in all as its header says, and each is missing or from
-11,000 to 9,000 m.

## What's only tested
The proofs are about the answers that are worked out. Everything else is only tested, from reading
the files to showing and saving the answers, and so is that the program never panics.

- **The geometry** is tested against known horizons, and against a slow model on a true sphere. That
  a line's samples include its highest ground is part of this, so **it isn't proved that a visible
  peak is really in the clear.** The model tries maps of many shapes with cells from 2 m to 5 km,
  lines of up to 300 km, ends off the grid, near distances, and summits whose height is listed or
  the grid's. It allows for the error of the curve that's described above. The geometry also takes
  in these:
  - the bearings, angles and distances that are shown
  - the heights of the ground between cells, of the Earth's curve, of the line and of a summit's top
  - where the near ground ends and the summit's own slope begins
  - the size of the half-cell margin around a missing cell
  - looking up a cell, and placing a line's ends on the grid
- **Three more rules about verdicts** are tested on random maps:
  - A line that clears the ground isn't hidden or marked, even from an eye that's on the ground at
    the grid's edge, at heights from -11,000 m up. Rounding still decides for ground that just
    touches the line, to well within a micrometer.
  - No height in a gap could change a visible or hidden verdict, as long as the summit's own height
    stays the same.
  - A peak stays visible from one near distance to a larger one.
- **Profiles** are read back from 4,000 pictures of many sizes, and compared with the model. That
  checks their ground and their two ends, that their marks are in the right columns, and that near
  ground has none. The model also checks what a profile says of the summit's own slope, and which
  rows have a `*` from either end.
- **The skyline** is compared with the model for its angles, to within 0.01°, and for which
  directions are blank or pass missing heights. The blanks are read back from the screen and from
  drawings too.
- **The panorama's names** are read back from some hundreds of screens. Each has to be whole and
  lead to its own mark, and the selected and the highest peaks have to be the ones named.
- **The saved files** are read back. A table has to have the list's numbers. A drawing has to have
  its scale, its marks, labels that don't overlap or leave the page, and at least 4 units of orange
  paint on every doubtful stretch, however narrow.
- **A save** replaces nothing, and is whole or isn't there. That's the library's promise, and it's
  tested with a full or failing disk, a power cut, and several saves under one name at once. A crash
  during a save can leave a hidden temporary file.
- **Reading the files and the settings** is tested with good and bad ones, and a list's refusals
  have to be in plain words. The first screen's two notices about heights are tested too, and the
  count and the worst of the far-off heights are checked on 1,000 maps.
- **The screens and the keys** are tested by typing at them. The lists and the panorama must never
  be out of date, and every screen has to show its distances and heights whole at 80 columns. One
  test follows the example above, and compares its pictures and its table.
- **Speed** is tried on a map of 3,601 by 3,601 cells with 5,000 summits. On one machine, that
  loaded in a quarter of a second and 55 MB, and a viewpoint took under a second. Its panorama took
  under half a second more. With 85,000 visible peaks, an arrow key took 5 ms, and saving a drawing
  took 8 s.

## The code
`stet prove` proves the claims, and `stet test --scripts` runs the tests. NOTES.md has the rules
that must always hold.

| In src/ | What it has |
|-|-|
| ascii_grid, places | The file formats |
| units, grid, atlas | The map, the ground between its heights, and where a line crosses its cells |
| earth | The Earth's curve |
| height_check | Listed heights that are far from the grid's |
| gaps, sight | One line: whether it crosses missing heights, and whether it's blocked |
| proofs/gaps | The lemmas that show a gap to be really under its line |
| directions | Bearings, arcs of the horizon, and where "left to right" begins |
| survey | The settings, the three lists, and their order |
| lookout, blind_spots, skyline | The ground's angle in a direction, the doubtful directions, and both across a frame |
| panorama | All that one panorama shows |
| saving, drawing | What's in a saved table or drawing |
| app | The state of the interface, and which screen is up |
| view, wording | The screens, their keys and their words |
| profile_chart | A profile's picture |
| panorama_chart, name_layout | The panorama's picture, and room for its names |
| charts | The styles and scales that those two pictures share |
| main | The command line, loading, saving and the terminal |

A module's own tests are beside it, in a .tests file of the same name. These are the others:

| Tests | What they have |
|-|-|
| src/view/ | The tests of the screens, in one file for each subject |
| src/readme.tests | The example on this page |
| src/fixtures.tests, src/screens.tests | Small maps, and helpers that type keys and read the screen |
| src/model.tests | The slow model, and random maps for it |
| test/large_map.stet | A script that runs the built program on the large map |
