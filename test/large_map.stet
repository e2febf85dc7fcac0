// Types into the built program, PROGRAM, on a terminal of its own. The map is as large as a whole
// tile of a 30 m survey, with thousands of summits and viewpoints.
import exec
import io
import net
import random
import tasks
import extra/tui

const cells = 3601
const cell_size = 30
const summit_count = 5000
const viewpoint_count = 2000

fn write_grid() {
  hills =
    List.filled_by(cells, i => (600.0 + 500.0 * (F64(i) / 90.0).sin()).to_int_clamped(0, 1100))
  io.save_with("ground.asc", add => {
    add("ncols {cells}\nnrows {cells}\nxllcorner 0\nyllcorner 0\ncellsize {cell_size}\n")
    for row in 0..cells {
      var line = ""
      for column in 0..cells {
        is_void = row % 400 < 9 and column % 400 < 9
        line.add_int(if is_void { -9999 } else { hills[row] + hills[column] })
        line.push(if column == cells - 1 { '\n' } else { ' ' })
      }

      add(line)
    }
  })
}

// The first place is on a hill in the middle, which has all the others in range.
fn write_list(path: Path, noun: Str, count: Int) {
  var rng = random.new(u64(count)), text = "name,x,y\n{noun} 0,55140,52930\n"
  for number in 1..count {
    text.add("{noun} {number},{rng.below(cells * cell_size)},{rng.below(cells * cell_size)}\n")
  }

  io.save(path, text)
}

// Plays the program's output on `screen`, which is a terminal emulator, until that shows `text`.
fn wait_for(terminal: net.Conn, edit screen: tui.Pane, text: Str) {
  start = Clock.monotonic()
  while not screen.frame(0).text().contains(text) {
    output = tasks.limit_waits(60s, () => terminal.next()) catch _ { none }
    _ = screen.push(output else panic("it didn't show {text}, but {screen.frame(0).text()}"))
  }

  Console.print("{text}: {(Clock.monotonic() - start).ms()} ms")
}

// Adds up the counts on the three tabs.
fn total_listed(screen: tui.Pane) -> Int {
  text = screen.frame(0).text()
  tabs = text.lines().first_where(line => line.contains("Unknown")) else panic("there are no tabs")
  tabs.words().filter_map(word => word.to_int()).sum()
}

// Reads the second number of "9 of 34 named".
fn peak_count(screen: tui.Pane) -> Int {
  text = screen.frame(0).text()
  text.cut_text(" named").0.words().last()?.to_int() else panic("there's no count")
}

fn main() {
  write_grid()
  write_list("summits.csv", "Peak", summit_count)
  write_list("viewpoints.csv", "Bench", viewpoint_count)
  for near in [0, 1000] { explore(near) }
}

fn explore(near: Int) {
  program = Env.get("PROGRAM") else panic("PROGRAM isn't set")
  options = exec.Start {
    input: :terminal,
    output: :terminal,
    rows: 24,
    columns: 80,
    input_permit: exec.any_input(),
  }

  :started(child) = exec.start(
    "{program} ground.asc summits.csv viewpoints.csv --near {near}",
    options,
  ) else panic("it didn't start")
  terminal = Exec.stream(child, :input) else panic("it has no terminal")
  var screen = tui.Pane.new(80, 24, 0)
  wait_for(terminal, edit screen, "Choose a viewpoint")
  wait_for(terminal, edit screen, "the list has no column called height.")
  if near > 0 { wait_for(terminal, edit screen, "near {near} m") }

  terminal.add("\r".bytes)
  wait_for(terminal, edit screen, "Bearing")
  if total_listed(screen) != summit_count { panic("some summits aren't listed") }

  // From an aircraft, thousands of peaks are visible.
  terminal.add("pe9000\r".bytes)
  wait_for(terminal, edit screen, "eye 9000 m")
  wait_for(terminal, edit screen, " named")
  peaks = peak_count(screen)
  if peaks < 1000 { panic("only {peaks} peaks are visible") }

  // If each of these keys took as long as working the panorama out, they'd take minutes.
  start = Clock.monotonic()
  terminal.add("{"\x1b[C".repeat(500)}\r".bytes)
  wait_for(terminal, edit screen, "Bench 0 → Peak")
  if Clock.monotonic() - start > 30s { panic("the arrows are slow") }

  terminal.add("\x1bs{near}.svg\rs{near}.csv\r".bytes)
  wait_for(terminal, edit screen, "Saved panoramas/{near}.csv with {peaks.with_commas()} peaks.")
  if io.read_text("panoramas/{near}.svg").count("<circle") != peaks { panic("some marks are lost") }
  if io.read_text("panoramas/{near}.csv").lines().size != peaks + 1 { panic("some rows are lost") }

  terminal.add("\x1be1.7\r/Peak 0\rt".bytes)
  wait_for(terminal, edit screen, "Look to")
  if total_listed(screen) != viewpoint_count { panic("some viewpoints aren't listed") }

  terminal.add("/Bench 1999\r\r".bytes)
  wait_for(terminal, edit screen, "Bench 1999 → Peak 0")
  terminal.add("q".bytes)

  // Read to the end, since it can't end while the terminal's buffer is full.
  while tasks.limit_waits(10s, () => terminal.next()) is not none {}
  if not exec.wait_for_end(child) is :exited(0) { panic("it didn't end cleanly") }
}
