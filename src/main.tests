// These tests run the real main on a fake terminal. Time is simulated, so waiting takes no time.
import sockets { FakeSignals }
import system { FakeDisk, FakeEnv, FakeLog, FakeStdin, FakeStdout }
import unix { FakeTerminal }
import ./screens { enter, escape, frame_after, right, screen_after }

fn disk_with_map() -> FakeDisk {
  var disk = FakeDisk.new()
  disk.files["viewpoints.csv"] = copy "name,x,y\nBench,5,5\n".bytes
  disk.files["summits.csv"] = copy "name,x,y,height\nTor,250,50,41\n".bytes
  disk.files["ground.asc"] =
    copy "ncols 3\nnrows 1\nxllcorner 0\nyllcorner 0\ncellsize 100\n10 20 40\n".bytes
  disk
}

with Env = FakeEnv { arguments: ["ground.asc", "summits.csv", "viewpoints.csv"] },
  Fs, Disk, FileInfo, FileControl = disk_with_map(),
  Log = FakeLog.new(),
  Signals = FakeSignals.new(),
  Stdin = FakeStdin { input: [], stays_open: true },
  Stdout, Console = FakeStdout.new(),
  Terminal = FakeTerminal.new()

test "q quits, and the terminal is put back" {
  // If the q were lost, the program would rightly keep running.
  run_as_written()
  Stdin.after(2s, "q")
  expect main() == 0 and Terminal.mode is :normal
  expect Stdout.out.contains("Bench")
}

test "Ctrl-C isn't a success" {
  run_as_written()
  Stdin.after(1s, "\x03")
  expect main() == 130
}

test "the terminal is put back after SIGTERM" {
  run_as_written()  // If the signal were lost, the program would rightly keep running.
  Signals.after(1s, :term)
  _ = main()
  expect Terminal.mode is :normal and Signals.exit_signal == :term
}

test "it says so if there's no terminal" {
  Terminal.attached = false
  expect main() == 1 and Log.lines.any(line => line.contains("can't use the terminal"))
}

test "a damaged list is refused by its name and line" {
  Fs.files["viewpoints.csv"] = copy "name,x,y\n,5,5\n".bytes
  expect main() == 1 and Log.lines == ["peaks: viewpoints.csv: line 2: the name is blank"]
}

test "a file that's missing is named" {
  _ = Fs.files.swap_remove("viewpoints.csv")
  expect main() == 1 and Log.lines == ["peaks: \"viewpoints.csv\": no such file or folder"]
}

test "a damaged grid is refused before the screen opens" {
  Fs.files["ground.asc"] = copy "ncols three\n".bytes
  expect main() == 1 and Log.lines == [`peaks: ground.asc: line 1: "three" isn't a number`]
  expect Stdout.out.is_empty()
}

test "the eye height and the range can be given" {
  run_as_written()
  Env.arguments = Env.arguments + ["--eye", "12.5", "--range", "0.75"]
  Stdin.after(1s, "q")
  expect main() == 0 and Stdout.out.contains("eye 12.5 m · range 0.75 km")
}

test "a setting that's out of range is refused" {
  Env.arguments = Env.arguments + [each("--eye=-1", "--eye=nan", "--range=0", "--range=far")]
  expect main() == 2
}

test "Esc and a key that's typed right after it are two keys" {
  run_as_written()
  Stdin.after(1s, "\r\x1bq")
  Stdin.after(2s, "\x03")
  expect main() == 0
}

// Loads this file of summits with a row of five 1,000 m cells, as main would.
fn load_with_summits(text: Str) -> Atlas {
  Fs.files["summits.csv"] = copy text.bytes
  Fs.files["viewpoints.csv"] = copy "name,x,y\nBench,500,500\nBend,2900,500\n".bytes
  Fs.files["ground.asc"] =
    copy "ncols 5\nnrows 1\nxllcorner 0\nyllcorner 0\ncellsize 1000\n0 0 0 300 100\n".bytes
  load(cli.read<Options>("peaks"))
}

const height_notice = "Summit heights come from the grid: the list has no column called height."

test "summits with no height column are judged by the grid, and both tabs say so" {
  atlas =
    load_with_summits(each("name,x,y,Height (m)\nTor,4500,500,500\n", "name,x,y\nTor,4500,500\n"))
  expect screen_after([enter, right], atlas).contains("Tor 90.0° E 4.00 km 100 m ground at 3.00 km")
  expect screen_after([], atlas).contains(height_notice)
  expect screen_after([right], atlas).contains(height_notice)
}

test "a height column brings no notice" {
  atlas = load_with_summits("name,x,y,{each("height", "Ele")}\nTor,4500,500,500\n")
  expect not screen_after([each("", right)], atlas).contains("Summit heights")
  expect screen_after([enter], atlas).contains("Tor 90.0° E 4.00 km 500 m +7.08° ╰")
}

test "a height column that's blank brings no notice" {
  atlas = load_with_summits("name,x,y,height\nTor,4500,500,\n")
  expect not screen_after([each("", right)], atlas).contains("Summit heights")
  expect screen_after([enter], atlas).contains("Visible 0 Hidden 1 Unknown 0")
}

// Whether the heading is read is found out from what its column does to a summit's height.
test "I'm told just when a column's heights aren't used, however many summits there are" (
  count: u8,
  extra_columns: u8,
  extra_rows: u8,
) {
  heading = each("height", " ELEVATION ", "\"Ele\"", "Height (m)", "heights", "z", "Höhe", "")
  separator = each(",", ";")
  header = "{["name", heading, "x", "y"].join(separator)}\n"
  row = "{["Tor", "777", "4500", "500"].join(separator)}\n"
  is_used = screen_after([right], load_with_summits(header + row)).contains("Tor 4500 500 777 m")

  atlas = load_with_summits(header + row.repeat(count % 40))
  size = (80 + extra_columns % 40, 4 + extra_rows % 40)
  tabs: List<List<Str>> = [[], [right], [enter, escape], [right, "\x1b[F"]]
  for keys in tabs {
    expect frame_after(keys, atlas, size).text().contains(height_notice) == not is_used
  }
}

test "a point that could mark thousands is refused, with advice that I can follow" {
  Fs.files["summits.csv"] = copy "name;x;y;height\nTor;4500;500;914.400\n".bytes
  expect main() == 1
    and Log.lines == [
      "peaks: summits.csv: line 2: height has a point that could mark thousands. "
        + "If it's a decimal point, put commas between the columns",
    ]

  atlas = load_with_summits("name,x,y,height\nTor,4500,500,914.400\n")
  expect screen_after([right], atlas).contains("Tor 4500 500 914 m")
}
