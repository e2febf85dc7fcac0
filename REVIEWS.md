# Reviews
Nothing here is still open. Both bugs are fixed, heights in feet bring a notice, a narrow doubtful
stretch has a tick, and a direction with no ground is blank. The owner has settled that the other
points stand as built.

## 2027-01-09, a second look after `--near` (56da606)
One small bug was found, on rare input. Nothing panicked, and no data was lost. The code hasn't
changed since the review below, so its bug and its choices are still open.

### Bug: flat ground below sea level hides a summit from an eye on the grid's edge
- **Input.** The grid has 3 columns and 4 rows of 100 m cells, with its corner at (0, 0), and every
  height is -400. The viewpoint is `Shore,50,0`, and the summit is `Tower,100,300,-365`. Give
  `--eye 0`.
- **The right answer.** Tower is visible and unmarked, since its line climbs at 6.56° over flat
  ground. Rule 3 of NOTES.md says that a peak is never called hidden without ground to show for it.
  The program does call it visible from (50, 1), or if everything is 400 m higher.
- **What it did.** It put Tower in the hidden list, and its profile says:

      Hidden. Ground at 0.00 km, -400 m high, stands just above the line.

  On a map like it, `--near 50` gave such a peak a `*` for near ground that isn't in the way.

### For the owner to decide
Each of these was seen, and looks deliberate or isn't ruled out.
1. **Summits' heights in feet uncover hidden peaks, with no warning.** README.md names this gap.
   With the example's heights in feet, and without Border Peak, which is then too high, its 72
   visible lines become 88. Grey Friar is hidden from Sawback Cairn by 477 m, but then "clears the
   ground all the way", to a top that's 5 km above the grid. Should a listed height that's far above
   the grid's bring a notice?
2. **In a list with tabs or bars, a height of `2.629` is 3 m.** Between semicolons it's refused,
   since the point could mark thousands. With tabs, Great Horn is saved with a height of 3.
3. **A narrow doubtful stretch has no dash in a drawing.** One missing 30 m cell at 60 km gives a
   stretch that's 2 units long, and the dashes begin with a gap of 3. So there's only a small break
   in the black line, and nothing orange, while the drawing's note says to look for dashes.
4. **A long viewpoint's name leaves a profile without its summit's.** At 80 columns, a name of 74
   characters fills the title, and the summit isn't named anywhere else, as ↑ and ↓ step through.
5. **Ground within 5 m is "at 0.00 km".** On a grid of 1 m cells, a rock 3 m away is shown so, in
   the list and the profile. That doesn't tell me what `--near` would step past it.

### What was tried
All of it was on the built program, in a terminal.
- 4,000 profiles, opened from the summit's end, against a separate model in exact fractions. The 250
  small maps had gaps, ground below sea level, and most places on a cell's center, its border or the
  grid's edge. Their verdicts, amounts, arrows and gap shading agreed, but for the bug above.
- 100 runs of keys, clicks and the mouse's wheel, each sent once slowly and once all together. Their
  last screens and saved tables were the same.
- Pasting, clicking behind a prompt, scrolling and finding in 2,000 summits, resizing down to 1 by
  1, Ctrl-Z and `fg`, closing the terminal, and SIGTERM during a long survey.
- Input through pipes and a link, 12 odd ways to give `--out`, and moving that folder between saves.
- 36 more odd lists, and names with line breaks, tabs, wide letters and emoji on the screen.
- 10,000 by 10,000 cells with 5,000 summits and 20,000 viewpoints. The slowest step was listing one
  summit's viewpoints, in 8 s.

Drawings were read as text, and not looked at as pictures.

## 2027-01-09, after `--near` (45d5f58)
One small bug was found. No verdict or saved file was wrong, and nothing panicked.

### Bug: the panorama's legend cuts off its last distance at 80 columns
- **Input.** At 80 by 24, run this, choose Horn Saddle, and press `p`. The range is 10 miles.

      tmp/main example/ground.asc example/summits.csv example/viewpoints.csv --range 16.093

- **The right answer.** The legend ends with `░ to 16.093 km`, as it does at 81 columns. NOTES.md
  says that at 80 columns or more, every distance that the range allows is shown whole, with its
  unit.
- **What it did.** The unit is cut short:

      │ ? doubtful (no data)  █ to 0.01 km  ▓ to 0.02 km  ▒ to 0.7 km  ░ to 16.093 k │

### For the owner to decide
Each of these was seen, and looks deliberate.
1. **A gap that's nearer than `--near` still keeps a peak out of the visible list.** Take flat
   ground with 100 m cells, one missing cell 100 m from the viewpoint, and a 100 m summit 500 m away
   behind it. With `--near 350`, the summit is unknown, and half of the skyline is doubtful. The
   ticket says that nothing nearer counts, and SPEC.md that such a line is never visible. It's the
   open question in NOTES.md.
2. **A viewpoint within `--near` of the grid's edge gets a squashed panorama.** On the example map,
   add a viewpoint at (410500, 5157700), and give `--near 1000`. The skyline drops to -90° in the
   west, with no `?` or note. That takes half of the picture's rows, and a saved drawing is twice as
   tall. Should those directions be left blank?
3. **A file that's cut short within its last number is accepted.** Take one row of 100 m cells,
   `0 0 50 0 300`, with the viewpoint on the first and a summit with no listed height on the last.
   Cut to `0 0 50 0 30`, the summit goes from visible to hidden. A list's last height can be cut in
   the same way. Should a missing final line break bring a warning?
4. **Only a grid's total of heights is checked.** One whose `ncols` and `nrows` are swapped loads
   without a word. So does one with a short line and a long one, which shifts the ground between
   them and changes verdicts. The format does let lines break anywhere.
5. **A -999 that the header doesn't declare is a pit, and not a gap.** A summit behind it is visible
   and unmarked.
6. **A name such as `=1+1` is saved in a table as it is,** so a spreadsheet may run it as a formula.

### What was tried
All of it was on the built program, in a terminal.
- 600 random maps, with gaps, places on cell borders, and various eye heights, ranges and near
  distances. Some 6,700 lines in the saved tables, and points on the saved skylines, were compared
  with a separate slow model. The few differences were at the grid's very edge or beside gaps.
- 400 runs of 50 random keys or answers, at sizes from 30 by 16 to 500 by 9, with saves among them.
- About 45 odd or damaged lists and grids: other separators and encodings, stray quotes, a file
  that's doubled, and one that's cut short. Odd numbers for `--near`, the eye height and the range.
- Saving through links, into nested folders and a broken link, under long and odd file names, and
  with control characters, markup and other scripts in peaks' names.
- 3,601 by 3,601 cells with 20,000 summits, also on one line, and with every other cell missing. No
  run took more than 5 s, even with a drawing saved.
