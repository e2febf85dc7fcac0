# Peaks Seen From Here

A full-screen terminal program for labeling a panorama. Choose a viewpoint, and it sorts the map's
summits into visible, hidden and unknown, from left to right. Open one to see the ground along the
line of sight, or turn the question around and list the viewpoints for a summit.

```
╭ Sawback Cairn → Grey Friar (1 of 1 hidden) ──────────────────────────────────╮
│ Hidden. Ground at 8.88 km, 2,578 m high, stands 476.9 m above the line.      │
│ 13.54 km · 289.0° WNW · angle +2.57° · eye at 1,697 m · top at 2,318 m       │
│                                                     ▼                        │
│  2,500 m ┤                                         ▃▆▂                       │
│          │                                        ▃███▅                      │
│          │                                       ▃█████▃       ⣀⣀⣀⡠⠤⠤⠤⠒⠒⠒⠊▲  │
│          │                                      ▄⣀⣀⣀⠤⠤⠤⠔▃⠒⠒⠉⠉⠉⠉          ▂█  │
│  2,000 m ┤                        ⣀⣀⣀⡠⠤⠤⠤⠒⠒⠒⠊⠉⠉▅█████████▂               ██  │
│          │         ⣀⣀⣀⡠⠤⠤⠤⠔⠒⠒⠒⠉⠉⠉⠉           ▁▆███████████▂             ███  │
│          │●⠤⠒⠒⠒⠊⠉⠉⠉                         ▄██████████████▃           ▇███  │
│          │█▂                              ▄▇████████████████▄         ▇████  │
│  1,500 m ┤██▃                          ▁▅████████████████████▆▁     ▂██████  │
```

## Running it
This builds it, and opens the made-up map in example/. It's best at 80 by 24 or larger.

    stet build
    tmp/main example/ground.asc example/summits.csv example/viewpoints.csv

Add `--eye 12` for an eye 12 m above the ground, or `--range 30` to look no farther than 30 km.
Otherwise they're 1.7 m and 100 km.

| Key | What it does |
|-|-|
| ↑ ↓ | Move through a list, or from one profile to the next |
| ← → | Switch between viewpoints and summits, or between visible, hidden and unknown |
| Enter, Esc | Choose a place or open a profile, and go back |
| t | Turn around: ask from the other end of the selected line |
| / | Find a name |
| e, r | Change the eye height or the range |
| q | Quit |

Bearings are from the viewpoint toward the summit, clockwise from the grid's north. The angle is how
far above the level the summit appears.

## The files
All three have to be in meters, in one projection that keeps distances, such as UTM or a national
grid. The program can't tell if heights are in feet, or if the projection is Web Mercator.

- **The ground** is an Esri ASCII grid. A height is missing if it's the `NODATA_value`, -9999 or NaN.
- **The summits** are a UTF-8 CSV file with the columns `name`, `x`, `y` and, if you like, `height`.
- **The viewpoints** are one with `name`, `x` and `y`.

The headings `easting`, `northing`, `elevation` and `ele` work too, and other columns are ignored.

## How a line is judged
- The ground slopes evenly between the centers of the cells, on an Earth with a radius of 6,371 km.
  Refraction is left out.
- The line runs from the eye to the summit's listed height or its cell's, whichever is higher.
- The summit is **hidden** if known ground stands above the line. Ground within one cell's width of
  the summit is its own slope, and doesn't count.
- Otherwise it's **unknown** if the line leaves the grid or passes within half a cell of a missing
  one, and **visible** if it doesn't.

## What's proved
These hold for every map, both for a viewpoint's summits and for a summit's viewpoints.
- Everything in range is in exactly one of the three lists, once, and nothing out of range is.
- A line in the visible list has both ends on the grid, and no point of it is in a missing cell or
  within half a cell of one. Placing its ends on the grid, to 1/1024 of a cell, and looking up a
  cell's height are only tested.

A viewpoint's visible peaks are also proved to be in clockwise order of their bearings. Working out
the bearings, and where the order begins, is only tested.

## What's only tested
- Whether ground is in the way, with eye height and the Earth's curve. This is compared with known
  horizons, and with a slow model on a true sphere.
- That a line is only unknown when a height is missing, and that no height in a gap could change a
  visible or hidden verdict, as long as the summit's own height stays the same.
- That the answer is the same from either end.
- Reading the files, the screens and the drawing.
- A map of 3,601 by 3,601 cells with 5,000 summits. It loaded in a quarter of a second and 55 MB, and
  a viewpoint took under a second.

## The code
| In src/ | What it has |
|-|-|
| ascii_grid, places | The file formats |
| units, grid, atlas | The map, and the ground between its heights |
| gaps, sight | One line: whether it crosses missing heights, and whether it's blocked |
| panorama, survey | The three lists, and their order |
| app | The state of the interface |
| view, chart, wording | The screens and their keys |
| main | The command line, loading and the terminal |
