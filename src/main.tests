// These tests run the real main on a fake terminal. Time is simulated, so waiting takes no time.
import json
import sim
import sockets { FakeSignals }
import system { FakeDisk, FakeEnv, FakeLog, FakeStdin, FakeStdout }
import tasks
import unix { FakeTerminal }
import extra/tui
import ./driver { Driver }
import ./edits
import ./room { Room }
import ./sample

with Env = FakeEnv.new(),
  Fs, Disk, FileInfo, FileControl = FakeDisk.new(),
  Log = FakeLog.new(),
  Signals = FakeSignals.new(),
  Stdin = FakeStdin { input: [], stays_open: true },
  Stdout, Console = FakeStdout.new(),
  Terminal = FakeTerminal.new()

// What the operator has at one moment: the screen's rows, and the files.
data Seen { rows: List<Text>, files: Map<Text, List<u8>> }

fn Seen.title(self) -> Text { @rows[0] }
fn Seen.bottom_row(self) -> Text { @rows[@rows.size - 1].trim() }
fn Seen.shows(self, text: Str) -> Bool { @rows.any(row => row.contains(text)) }

fn Seen.lines_of(self, file: Str) -> List<Text> {
  @files[file].utf8_lossy().lines().map(line => Text(line))
}

// Returns the room that's in room.json, or none if there's no such file.
fn Seen.saved_room(self) -> Room? { json.decode_saved<Room>(try @files.get("room.json")) }

// The operator presses some keys, or something else changes room.json.
type Step = press(Text) | replace_file(Text) | remove_file

// `seen` has an entry for each step.
data Played { seen: List<Seen>, exit_code: u8 }

// Runs the planner, takes one step at each beat, looks halfway to the next, and then quits.
fn play(steps: [Step], beat: Duration = 2s, quit_key: Str = "q") -> Played {
  run_as_written()
  Stdout.out.clear()

  // The fake keyboard has to be given its keys before the planner waits for them.
  for at, step in steps {
    if step is :press(keys) { Stdin.after(beat * (at + 1), keys) }
  }

  Stdin.after(beat * (steps.size + 1), quit_key)
  (exit_code, seen) = tasks.all(() => main(), () => watch(steps, beat))
  Played { seen, exit_code }
}

fn watch(steps: [Step], beat: Duration) -> List<Seen> {
  _ = tasks.sleep(beat / 2)
  steps.map(step => {
    _ = tasks.sleep(beat / 2)
    match step {
      :press(_) => {}
      :replace_file(text) => io.save("room.json", text)
      :remove_file => io.remove("room.json")
    }

    _ = tasks.sleep(beat / 2)
    look()
  })
}

fn look() -> Seen {
  var screen = tui.Pane.new(Terminal.columns, Terminal.rows, 0)
  _ = screen.push(Stdout.out)
  Seen { rows: screen.frame(0).text().lines().map(row => Text(row)), files: Fs.files }
}

// Plays bursts of keys, after which the planner has to quit cleanly from the main screen.
fn session(bursts: [Str]) -> List<Seen> {
  played = play(bursts.map(keys => Step.press(keys)))
  expect played.exit_code == 0
  played.seen
}

test "q quits, and the terminal is put back" {
  // If the q were lost, the program would rightly keep running.
  run_as_written()
  Stdin.after(2s, "q")
  expect main() == 0 and Terminal.mode is :normal
  expect Stdout.out.contains("web-1")
}

test "Ctrl-C isn't a success" {
  run_as_written()
  Stdin.after(1s, "\x03")
  expect main() == 130
}

test "the terminal is put back after SIGTERM" {
  run_as_written()  // If the signal were lost, the program would rightly keep running.
  Signals.after(1s, :term)
  _ = main()
  expect Terminal.mode is :normal and Signals.exit_signal == :term
}

test "it says so if there's no terminal" {
  Terminal.attached = false
  expect main() == 1 and Log.lines.any(line => line.contains("can't use the terminal"))
}

fn has_saved_device(name: Str) -> Bool { storage.open("room.json").1.room.devices.has(name) }

test "a change is saved by itself, and is there next time" {
  run_as_written()
  Stdin.after(1s, "d")
  Stdin.after(2s, "q")
  expect main() == 0 and Stdout.out.contains("saved in room.json")
  Stdin.after(1s, "jdq")
  expect main() == 0
  expect not has_saved_device("pdu-1a")
    and not has_saved_device("pdu-1b")
    and has_saved_device("dns")
}

test "a change just before a hangup is saved" {
  run_as_written()
  Stdin.after(1s, "d")
  Signals.after(1100ms, :hup)
  _ = main()
  expect not has_saved_device("pdu-1a")
}

// All but the last two are edits, if the cursor is in the right place.
const editing_keys: List<Text> = ["d", "F", "r", "u", "U", "Ny", "a\r\r", "Ex\r", "\tf\t", "j", "l"]

type FewSteps = List<u8> where it.size <= 8

test "whatever the edits, they're in the file as soon as they're on the screen" (
  choices: FewSteps,
) {
  set_time_limit(120s)
  sim.set_max_delay(0ms)
  bursts = choices.map(choice => copy editing_keys[choice % editing_keys.size])

  // The keys may leave a dialog open, so it takes Ctrl-C to quit.
  played = play(bursts.map(keys => Step.press(keys)), beat: 10ms, quit_key: "\x03")
  var driver = Driver.new()
  for at, seen in played.seen {
    expect seen.rows[1..].join("\n") == driver.press(bursts[at]).lines()[1..].join("\n")
    expect (seen.saved_room() else sample.made_up_room()) == driver.state.work.plan.room.value
  }
}

test "testing neither creates the file nor changes it" {
  run_as_written()
  Stdin.after(1s, "\tjjjjcdf")
  Stdin.after(2s, "q")
  expect main() == 0 and Stdout.out.contains("OVERLOAD") and Fs.files.is_empty()

  Stdin.after(1s, "sq")
  expect main() == 0
  before = copy Fs.files["room.json"]
  Stdin.after(1s, "\tjjjjcdfs")
  Stdin.after(2s, "q")
  expect main() == 0 and Fs.files["room.json"] == before
}

test "s and S in a form are just letters" {
  run_as_written()
  Stdin.after(1s, "esS")
  Stdin.after(2s, "\x1b")
  Stdin.after(3s, "q")
  expect main() == 0 and Stdout.out.contains("sS") and Fs.files.is_empty()
}

test "while the screen is too small, no key writes the file, and q still quits" {
  run_as_written()
  Terminal.rows = 13
  Stdin.after(1s, each("s", "S", "d", "Ny", "p"))
  Stdin.after(2s, "q")
  expect main() == 0 and Fs.files.is_empty()
}

test "the screen's size stops neither the save of an earlier change, nor Ctrl-C" {
  run_as_written()
  Stdin.after(1s, "d")
  Terminal.after(1100ms, 80, 13)
  Stdin.after(2s, "\x03")
  expect main() == 130 and not has_saved_device("pdu-1a")
}

test "a failed save doesn't put off the next edit's" {
  sim.set_max_delay(0ms)
  Fs.failing_changes = [0]
  seen = play([:press("d"), :press("jd")], beat: 20ms).seen
  expect seen[0].title().starts_with(" NOT SAVED")
  expect seen[1].title().contains("saved in room.json")
  expect seen[1].saved_room() is some(saved) and not saved.devices.has("pdu-1b")
}

test "a failed save is tried again by itself" {
  Fs.failing_changes = [0]
  expect session(["d"])[0].shows("saved in room.json") and Stdout.out.contains("NOT SAVED")
}

test "a room that can't be saved is printed at the end" {
  run_as_written()
  Fs.free_bytes = 0
  Stdin.after(1s, "d")
  Stdin.after(2s, "q")
  expect main() == 1 and Stdout.out.contains("NOT SAVED") and Stdout.out.contains(`"racks"`)
}

test "a refused save doesn't hide a test, or its counts" {
  other_room = storage.to_json(edits.empty_room().room)
  Played { seen, exit_code } =
    play([:press("s"), :replace_file(other_room), :press("ex\r"), :press("\tjjjjc")])
  expect seen[2].title()
    .starts_with(" NOT SAVED: the file was changed elsewhere, and S overwrites it")
  expect seen[3].title()
    .starts_with(" NOT SAVED · FAILURE TEST · 3 dark, 0 on one cord, 1 overload · cut A3")
  expect exit_code == 1 and Fs.files["room.json"] == other_room
}

test "a file that isn't a room is left alone" {
  run_as_written()
  Fs.files["room.json"] = copy "shopping list".bytes
  expect main() == 1 and Fs.files["room.json"] == "shopping list"
  expect Log.lines.any(line => line.contains("doesn't hold a room"))
}

test "a file that it may not read isn't taken for a missing one" {
  run_as_written()
  Fs.files["room.json"] = copy "private".bytes
  Fs.denied = ["room.json"]
  expect main() == 1 and Fs.files["room.json"] == "private"
  expect Log.lines.any(line => line.contains("can't read"))
}

test "f in the racks adds nothing, and says where it works" {
  seen = session(["lf", "F"])
  expect seen[0].bottom_row() == "Point at a feed to add one below it. F adds a mains feed."
  expect seen[0].shows("▶pdu-2a") and seen[0].shows("3 problems") and seen[0].files.is_empty()
  expect seen[1].shows("▶1 Feed 1")
  expect storage.open("room.json").1.room.feeds.keys()
    == sample.made_up_room().feeds.keys() + ["Feed 1"]
}

test "f on a feed adds one below it" {
  _ = session(["\tjjjjjjf"])
  expect storage.open("room.json").1.room.feeds["C1"].upstream == "UPS B"
}

const problems_report = """
  Rack and Power Planner report on room.json
  3 problems

  gpu-2's network cable is too short: 2 m, and sw-core is 2.05 m away.
  B3 would trip at 4950 W, over its 4600 W limit, if Feed A is cut.
  billing isn't redundant: both cords lead to UPS A.

  """

const a3_report = """
  Rack and Power Planner report on room.json
  3 dark, 0 on one cord, 1 overload · cut A3

  OVERLOAD: B3 trips at 4950 W, over its 4600 W limit. Cause: load shifted from A3 (cut) by gpu-1, gpu-2.
  DARK: gpu-1, gpu-2 (lost A3 and B3).
  DARK: console (lost B3).

  """

test "p writes the plan's problems, and no other file" {
  seen = session(["p", "j"])
  expect seen[0].bottom_row() == "Wrote room.txt" and seen[1].bottom_row().starts_with("? help")
  expect Fs.files.keys() == ["room.txt"] and Fs.files["room.txt"] == problems_report
}

test "p writes what a test found over the last report, at any size, and the test stays on" {
  (Terminal.columns, Terminal.rows) = each((80, 24), (44, 14))
  seen = session(["p", "\tjjjjcp", "vpq"])
  expect seen[1].title().starts_with(" FAILURE TEST · 3 dark") and seen[1].shows("CUT")
  expect seen[1].files["room.txt"] == a3_report
  expect Fs.files.keys() == ["room.txt"] and Fs.files["room.txt"] == a3_report
}

test "p works in the full report, which stays open" {
  (Terminal.columns, Terminal.rows) = each((80, 24), (44, 14))
  seen = session(["\tjjjjc\tlljcv", "p", "\x1b"])
  expect seen[0].files.is_empty()
  expect seen[1].shows("PgUp") and seen[1].bottom_row() == "Wrote room.txt"
  lines = seen[1].lines_of("room.txt")
  expect lines.size == 7 and lines[6] == "Cuts, in order: A3, pdu-3b."
  expect lines[1] == "3 dark, 0 on one cord, 1 overload · cut A3, pdu-3b"
  expect seen[2].bottom_row().starts_with("c cut or restore")
}

test "the file has the lists of machines, and is the same on a small screen" {
  _ = session(["p"])
  (Terminal.columns, Terminal.rows) = (44, 14)
  small = session(["\tjjjjjcp"])[0]
  lines = small.lines_of("room.txt")
  expect lines.size == 16 and lines[15] == "  Rack Compute, slots 1-4: gpu-2"
  expect lines[3..8] == [
    "DARK: dns, console (lost Feed B).",
    "On one cord: 9 machines.",
    "",
    "On one cord (9 machines):",
    "  Rack Web, slot 7: web-1",
  ]

  (Terminal.columns, Terminal.rows) = (80, 24)
  expect session(["p", "\tjjjjjcp"])[1].files == small.files
}

test "the report goes beside the file that's named" {
  (room_file, report, name) =
    each(("plans/hall.v2.json", "plans/hall.v2.txt", "hall.v2.json"), ("east", "east.txt", "east"))
  io.make_folders("plans")
  Env.arguments = [room_file]
  seen = session(["p"])[0]
  expect seen.files.size == 1 and seen.lines_of(report)[0].ends_with(" report on {name}")
}

test "a report that can't be written says why, and isn't a failed save" {
  Env.arguments = ["missing/hall.json"]
  Terminal.columns = each(80, 44)
  seen = session(["\tjjjjcp"])[0]
  expect seen.bottom_row() == "Report not written: no such file or folder"
  expect seen.title().starts_with(" FAILURE TEST · 3 dark") and seen.files.is_empty()
}

test "p is just a letter in a form, and writes nothing with something in hand or a list open" {
  seen = session(["jjjjj" + each(" ", "1", "w", "?", "a", "N") + "p", "\x1b", "ep\r"])
  expect seen[1].files.is_empty()
  expect has_saved_device("web-1p") and Fs.files.keys() == ["room.json"]
}

test "the file is of the moment when p was pressed, whatever is typed straight after" {
  expect session(["p\tjjjjc"])[0].files["room.txt"] == problems_report
  expect session(["\tjjjjcvpqc"])[0].files["room.txt"] == a3_report
}

test "a room that's kept in a .txt file comes back after p" {
  Env.arguments = ["hall.txt"]
  for seen in session(["p", "dp", "p"]) {
    expect seen.bottom_row() == "Report not written: it may replace your room"
  }

  expect storage.open("hall.txt").1 == edits.remove(storage.open("none.json").1, "pdu-1a")
}

const unsaved_line = "NOT SAVED: room.json may not hold this plan.\n"

const unsaved_report = """
  Rack and Power Planner report on room.json
  2 problems
  NOT SAVED: room.json may not hold this plan.

  gpu-2's network cable is too short: 2 m, and sw-core is 2.05 m away.
  B3 would trip at 4950 W, over its 4600 W limit, if Feed A is cut.

  """

test "a report says that its plan wasn't saved, even of an edit just before p, until it is" {
  Played { seen, exit_code } = play([
    :press("s"),
    :replace_file(storage.to_json(sample.made_up_room()).replace("Spare", "Extra")),
    :press("j".repeat(10) + each("dp", "dvpq")),
    :press("Sp"),
  ])
  expect seen[2].files["room.txt"] == unsaved_report
  expect exit_code == 0 and io.read_text("room.txt") == unsaved_report.replace(unsaved_line, "")
}

// Has the next save fail or work, in one of the ways that it can.
fn meddling(choice: u8) -> Step {
  match choice % 5 {
    0 => :replace_file(storage.to_json(edits.empty_room().room))
    1 => :replace_file("shopping list")
    2 => :remove_file
    else => :press("")
  }
}

const saving_keys: List<Text> = ["F", "r", "Fu", "s", "S"]

type FewRounds = List<(u8, u8)> where it.size <= 6

test "after any save, a report warns exactly if the file doesn't hold its plan" (
  rounds: FewRounds,
) {
  set_time_limit(120s)
  bursts = rounds.map(((_, choice)) => copy saving_keys[choice % saving_keys.size])
  var steps = List<Step>()
  for at, keys in bursts { steps += [meddling(rounds[at].0), :press(keys + "p")] }
  played = play(steps)

  var driver = Driver.new()
  for at, keys in bursts {
    driver.press(keys)
    seen = played.seen[2 * at + 1]
    is_saved = seen.files["room.json"] == storage.to_json(driver.state.work.plan.room)
    expect seen.lines_of("room.txt")[2] + "\n" == if is_saved { "\n" } else { unsaved_line }
  }
}
