# Reviews

## 2027-01-09, after `--near` (45d5f58)
One small bug was found. No verdict or saved file was wrong, and nothing panicked.

### Bug: the panorama's legend cuts off its last distance at 80 columns
- **Input.** At 80 by 24, run this, choose Horn Saddle, and press `p`. The range is 10 miles.

      tmp/main example/ground.asc example/summits.csv example/viewpoints.csv --range 16.093

- **The right answer.** The legend ends with `░ to 16.093 km`, as it does at 81 columns. NOTES.md
  says that at 80 columns or more, every distance that the range allows is shown whole, with its
  unit.
- **What it did.** The unit is cut short:

      │ ? doubtful (no data)  █ to 0.01 km  ▓ to 0.02 km  ▒ to 0.7 km  ░ to 16.093 k │

### For the owner to decide
Each of these was seen, and looks deliberate.
1. **A gap that's nearer than `--near` still keeps a peak out of the visible list.** Take flat
   ground with 100 m cells, one missing cell 100 m from the viewpoint, and a 100 m summit 500 m away
   behind it. With `--near 350`, the summit is unknown, and half of the skyline is doubtful. The
   ticket says that nothing nearer counts, and SPEC.md that such a line is never visible. It's the
   open question in NOTES.md.
2. **A viewpoint within `--near` of the grid's edge gets a squashed panorama.** On the example map,
   add a viewpoint at (410500, 5157700), and give `--near 1000`. The skyline drops to -90° in the
   west, with no `?` or note. That takes half of the picture's rows, and a saved drawing is twice as
   tall. Should those directions be left blank?
3. **A file that's cut short within its last number is accepted.** Take one row of 100 m cells,
   `0 0 50 0 300`, with the viewpoint on the first and a summit with no listed height on the last.
   Cut to `0 0 50 0 30`, the summit goes from visible to hidden. A list's last height can be cut in
   the same way. Should a missing final line break bring a warning?
4. **Only a grid's total of heights is checked.** One whose `ncols` and `nrows` are swapped loads
   without a word. So does one with a short line and a long one, which shifts the ground between
   them and changes verdicts. The format does let lines break anywhere.
5. **A -999 that the header doesn't declare is a pit, and not a gap.** A summit behind it is visible
   and unmarked.
6. **A name such as `=1+1` is saved in a table as it is,** so a spreadsheet may run it as a formula.

### What was tried
All of it was on the built program, in a terminal.
- 600 random maps, with gaps, places on cell borders, and various eye heights, ranges and near
  distances. Some 6,700 lines in the saved tables, and points on the saved skylines, were compared
  with a separate slow model. The few differences were at the grid's very edge or beside gaps.
- 400 runs of 50 random keys or answers, at sizes from 30 by 16 to 500 by 9, with saves among them.
- About 45 odd or damaged lists and grids: other separators and encodings, stray quotes, a file
  that's doubled, and one that's cut short. Odd numbers for `--near`, the eye height and the range.
- Saving through links, into nested folders and a broken link, under long and odd file names, and
  with control characters, markup and other scripts in peaks' names.
- 3,601 by 3,601 cells with 20,000 summits, also on one line, and with every other cell missing. No
  run took more than 5 s, even with a drawing saved.
