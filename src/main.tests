// These tests run the real main on a fake terminal. Time is simulated, so waiting takes no time.
import file_details
import sockets { FakeSignals }
import system { FakeDisk, FakeEnv, FakeLog, FakeStdin, FakeStdout }
import tasks
import unix { FakeTerminal }
import ./fixtures { moor }
import ./screens { canvas_after, down, enter, escape, right, screen_after }

fn disk_with_map() -> FakeDisk {
  var disk = FakeDisk.new()
  disk.files["viewpoints.csv"] = copy "name,x,y\nBench,5,5\n".bytes
  disk.files["summits.csv"] = copy "name,x,y,height\nTor,250,50,41\n".bytes
  disk.files["ground.asc"] =
    copy "ncols 3\nnrows 1\nxllcorner 0\nyllcorner 0\ncellsize 100\n10 20 40\n".bytes
  disk
}

with Env = FakeEnv { arguments: ["ground.asc", "summits.csv", "viewpoints.csv"] },
  Fs, Disk, FileInfo, FileControl = disk_with_map(),
  Log = FakeLog.new(),
  Signals = FakeSignals.new(),
  Stdin = FakeStdin { input: [], stays_open: true },
  Stdout, Console = FakeStdout.new(),
  Terminal = FakeTerminal.new()

test "q quits, and the terminal is put back" {
  // If the q were lost, the program would rightly keep running.
  run_as_written()
  Stdin.after(2s, "q")
  expect main() == 0 and Terminal.mode is :normal
  expect Stdout.out.contains("Bench")
}

test "Ctrl-C isn't a success" {
  run_as_written()
  Stdin.after(1s, "\x03")
  expect main() == 130
}

test "the terminal is put back after SIGTERM" {
  run_as_written()  // If the signal were lost, the program would rightly keep running.
  Signals.after(1s, :term)
  _ = main()
  expect Terminal.mode is :normal and Signals.exit_signal == :term
}

test "it says so if there's no terminal" {
  Terminal.attached = false
  expect main() == 1 and Log.lines.any(line => line.contains("can't use the terminal"))
}

test "a damaged list is refused by its name and line" {
  Fs.files["viewpoints.csv"] = copy "name,x,y\n,5,5\n".bytes
  expect main() == 1 and Log.lines == ["peaks: viewpoints.csv: line 2: the name is blank"]
}

test "a file that's missing is named" {
  _ = Fs.files.swap_remove("viewpoints.csv")
  expect main() == 1 and Log.lines == ["peaks: \"viewpoints.csv\": no such file or folder"]
}

test "a damaged grid is refused before the screen opens" {
  Fs.files["ground.asc"] = copy "ncols three\n".bytes
  expect main() == 1 and Log.lines == [`peaks: ground.asc: line 1: "three" isn't a number`]
  expect Stdout.out.is_empty()
}

test "the eye height and the range can be given" {
  run_as_written()
  Env.arguments = Env.arguments + ["--eye", "12.5", "--range", "0.75"]
  Stdin.after(1s, "q")
  expect main() == 0 and Stdout.out.contains("eye 12.5 m · range 0.75 km")
}

test "a setting that's out of range is refused" {
  Env.arguments = Env.arguments + [each("--eye=-1", "--eye=nan", "--range=0", "--range=far")]
  expect main() == 2
}

test "a near distance can be given, and is shown if it's above 0" {
  run_as_written()
  (meters, is_shown) = each(("12.5", true), ("1000", true), ("0", false), ("-0", false))
  Env.arguments = Env.arguments + ["--near", meters]
  Stdin.after(1s, "q")
  expect main() == 0 and Stdout.out.contains("near") == is_shown
  expect Stdout.out.contains("range 100 km · near {meters} m") == is_shown
}

test "any other near distance is a wrong command line, and I'm told why" {
  (meters, problem) = each(
    ("-1", "has to be from 0 to 1000 m"),
    ("1001", "has to be from 0 to 1000 m"),
    ("1000.001", "has to be from 0 to 1000 m"),
    ("far", "number"),
    ("nan", "number"),
    ("", "number"),
  )
  Env.arguments = Env.arguments + ["--near={meters}"]
  expect main() == 2 and Log.lines[0].contains("--near") and Log.lines[0].contains(problem)
}

test "Esc and a key that's typed right after it are two keys" {
  run_as_written()
  Stdin.after(1s, "\r\x1bq")
  Stdin.after(2s, "\x03")
  expect main() == 0
}

// Loads this file of summits with a row of five 1,000 m cells, as main would.
pub fn load_with_summits(text: Str) -> Atlas {
  Fs.files["summits.csv"] = copy text.bytes
  Fs.files["viewpoints.csv"] = copy "name,x,y\nBench,500,500\nBend,2900,500\n".bytes
  Fs.files["ground.asc"] =
    copy "ncols 5\nnrows 1\nxllcorner 0\nyllcorner 0\ncellsize 1000\n0 0 0 300 100\n".bytes
  load(cli.read<Options>("peaks"))
}

test "a point that could mark thousands is refused, with advice that I can follow" {
  Fs.files["summits.csv"] = copy "name;x;y;height\nTor;4500;500;914.400\n".bytes
  expect main() == 1
    and Log.lines == [
      "peaks: summits.csv: line 2: height has a point that could mark thousands. "
        + "If it's a decimal point, put commas between the columns",
    ]

  atlas = load_with_summits("name,x,y,height\nTor,4500,500,914.400\n")
  expect screen_after([right], atlas).contains("Tor 4500 500 914 m")
}

// Types these keys at the moor, saving to the fake disk, and returns what the screen then shows.
fn saving_screen(keys: [Str], folder: Path = "panoramas", size: (Int, Int) = (80, 24)) -> Text {
  canvas_after(keys, moor(), size, store: (name, contents) => store(folder, name, contents)).text()
}

const bench_table = """
  name,bearing,angle,distance_km,height_m,note
  Nub,180.0,4.09,3.60,260,own slope
  "Cow & Calf, West",315.0,8.01,4.24,600,
  Knoll,0.0,8.47,2.00,280,
  Horn,0.0,16.66,4.00,1200,
  Pike,26.6,6.34,4.47,500,

  """

test "saving says what was saved, where, and with how many peaks" {
  screen = saving_screen([enter, "p", "sbench.csv", enter])
  expect screen.contains("Saved panoramas/bench.csv with 5 peaks.")
  expect io.read_text("panoramas/bench.csv") == bench_table
  expect screen.lines().last()
    == "←→ peaks  enter open  f frame  s save  escape back  e eye  r range  q quit"
}

test "what's saved follows the frame and the eye height" {
  screen = saving_screen([enter, "p", "f60 120\r", "slow.csv\r", "e1000\r", "shigh.csv\r"])
  expect screen.contains("Saved panoramas/high.csv with 1 peak.")
  expect io.read_text("panoramas/low.csv").lines().size == 1
  expect io.read_text("panoramas/high.csv").lines()[1..] == ["Shy,90.0,-8.55,4.00,400,"]
}

test "a name that's taken is refused, and its file is as it was" {
  keys: List<Str> = [enter, "p", "sbench.csv\r", "f315 0\r", "sbench.csv\r"]
  screen = saving_screen(keys)
  expect screen.contains("That name is taken.") and not screen.contains("Saved")
  expect io.read_text("panoramas/bench.csv") == bench_table
}

test "a name that a folder or a broken link has is taken too" {
  io.make_folders("panoramas/folder.csv")
  file_details.make_symlink("nowhere.csv", "panoramas/link.csv")
  expect saving_screen([enter, "p", each("sfolder.csv\r", "slink.csv\r")]).contains("is taken.")
  expect io.list_names("panoramas") == ["folder.csv", "link.csv"]
}

test "any other ending, or a slash, is refused, and nothing is written" {
  (name, refusal) = each(
    ("bench.png", "has to end in"),
    ("bench.CSV", "has to end in"),
    ("csv", "has to end in"),
    ("", "has to end in"),
    ("../bench.csv", "can't have a slash"),
    ("/tmp/bench.csv", "can't have a slash"),
  )
  expect saving_screen([enter, "p", "s", name, enter]).contains(refusal)
  expect Fs.changes_tried == 0
}

test "if saving fails, I'm told why, and the panorama is still open" {
  before = io.read("summits.csv")
  screen = saving_screen([enter, "p", "sbench.csv\r", right], "summits.csv")
  expect screen.contains("Couldn't save it. summits.csv: it isn't a folder.")
  expect screen.contains("Cow & Calf, West · 315.0°") and io.read("summits.csv") == before
}

test "a full disk leaves no part of a file, and no folder that wasn't there" {
  had_folder = each(false, true)
  if had_folder { io.make_folders("panoramas") }
  Fs.free_bytes = each(0, 100)
  expect saving_screen([enter, "p", "sbench.csv\r"]).contains("Couldn't save it.")
  expect io.exists("panoramas") == had_folder and Fs.files.size == 3
}

test "whichever step of a save fails, the file is whole or isn't there" {
  Fs.failing_changes = [each(0..12)]
  stored = store("panoramas", "bench.csv", bench_table)
  saved = Fs.files.get("panoramas/bench.csv")
  expect saved is none or saved == bench_table.bytes
  expect stored is :failed(_) or saved is not none
}

test "whenever the power fails, the file is whole or isn't there" {
  Disk.power_loss_after = each(0..12)
  stored = store("panoramas", "bench.csv", bench_table)
  Disk.restart(each(0..10))
  saved = Fs.files.get("panoramas/bench.csv")
  expect saved is none or saved == bench_table.bytes
  expect stored is :failed(_) or saved is not none
}

test "of several saves under one name at once, just one is kept, and the others are refused" {
  texts = ["one", "two", "three"]
  stored = tasks.map(texts, text => store("panoramas", "bench.csv", text))
  winner = stored.find(:saved("panoramas/bench.csv")) else panic("one of them is saved")
  expect stored.count(other => other is :name_taken) == 2
  expect io.read_text("panoramas/bench.csv") == texts[winner]
}

test "nothing can be saved from a viewpoint whose ground isn't known" {
  expect saving_screen([down, enter, "p", "sbog.csv", enter]).contains("The grid has no height")
  expect Fs.changes_tried == 0
}

test "a panorama is saved in the folder that --out gives, or else in panoramas" {
  run_as_written()
  is_given = each(false, true)
  if is_given { Env.arguments = Env.arguments + ["--out", "maps/north/"] }
  Stdin.after(1s, "\rpstor.csv\rq")
  expect main() == 0 and Fs.files.size == 4
  expect Fs.files.has(if is_given { "maps/north/tor.csv" } else { "panoramas/tor.csv" })
}

test "a run that saves nothing makes no folder" {
  run_as_written()
  Stdin.after(1s, "\rpstor.png\r\x1bq")
  expect main() == 0 and Fs.changes_tried == 0
}

test "a drawing is the same file whatever the terminal's size" {
  keys: List<Str> = [enter, "p", "f315 0\r", "snorth.svg\r"]
  expect saving_screen(keys).contains("Saved panoramas/north.svg with 3 peaks.")
  _ = saving_screen(keys + [right], "wide", (200, 60))
  expect io.read_text("panoramas/north.svg") == io.read_text("wide/north.svg")
  expect io.read_text("wide/north.svg").contains(">Horn · 1,200 m</text>")
}
