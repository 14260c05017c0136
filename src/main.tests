// These tests run the real main on a fake terminal. Time is simulated, so waiting takes no time.
import sockets { FakeSignals }
import system { FakeDisk, FakeEnv, FakeLog, FakeStdin, FakeStdout }
import tasks
import unix { FakeTerminal }
import extra/tui
import ./edits

with Env = FakeEnv.new(),
  Fs, Disk, FileInfo, FileControl = FakeDisk.new(),
  Log = FakeLog.new(),
  Signals = FakeSignals.new(),
  Stdin = FakeStdin { input: [], stays_open: true },
  Stdout, Console = FakeStdout.new(),
  Terminal = FakeTerminal.new()

test "q quits, and the terminal is put back" {
  // If the q were lost, the program would rightly keep running.
  run_as_written()
  Stdin.after(2s, "q")
  expect main() == 0 and Terminal.mode is :normal
  expect Stdout.out.contains("web-1")
}

test "Ctrl-C isn't a success" {
  run_as_written()
  Stdin.after(1s, "\x03")
  expect main() == 130
}

test "the terminal is put back after SIGTERM" {
  run_as_written()  // If the signal were lost, the program would rightly keep running.
  Signals.after(1s, :term)
  _ = main()
  expect Terminal.mode is :normal and Signals.exit_signal == :term
}

test "it says so if there's no terminal" {
  Terminal.attached = false
  expect main() == 1 and Log.lines.any(line => line.contains("can't use the terminal"))
}

fn has_saved_device(name: Str) -> Bool { storage.open("room.json").1.room.devices.has(name) }

test "a change is saved by itself, and is there next time" {
  run_as_written()
  Stdin.after(1s, "d")
  Stdin.after(2s, "q")
  expect main() == 0 and Stdout.out.contains("saved in room.json")
  Stdin.after(1s, "jdq")
  expect main() == 0
  expect not has_saved_device("pdu-1a")
    and not has_saved_device("pdu-1b")
    and has_saved_device("dns")
}

test "a change just before a hangup is saved" {
  run_as_written()
  Stdin.after(1s, "d")
  Signals.after(1100ms, :hup)
  _ = main()
  expect not has_saved_device("pdu-1a")
}

test "testing neither creates the file nor changes it" {
  run_as_written()
  Stdin.after(1s, "\tjjjjcdf")
  Stdin.after(2s, "q")
  expect main() == 0 and Stdout.out.contains("OVERLOAD") and Fs.files.is_empty()

  Stdin.after(1s, "sq")
  expect main() == 0
  before = copy Fs.files["room.json"]
  Stdin.after(1s, "\tjjjjcdfs")
  Stdin.after(2s, "q")
  expect main() == 0 and Fs.files["room.json"] == before
}

test "s and S in a form are just letters" {
  run_as_written()
  Stdin.after(1s, "esS")
  Stdin.after(2s, "\x1b")
  Stdin.after(3s, "q")
  expect main() == 0 and Stdout.out.contains("sS") and Fs.files.is_empty()
}

test "while the screen is too small, no key writes the file, and q still quits" {
  run_as_written()
  Terminal.rows = 13
  Stdin.after(1s, each("s", "S", "d", "Ny"))
  Stdin.after(2s, "q")
  expect main() == 0 and Fs.files.is_empty()
}

test "the screen's size stops neither the save of an earlier change, nor Ctrl-C" {
  run_as_written()
  Stdin.after(1s, "d")
  Terminal.after(1100ms, 80, 13)
  Stdin.after(2s, "\x03")
  expect main() == 130 and not has_saved_device("pdu-1a")
}

test "a room that can't be saved is printed at the end" {
  run_as_written()
  Fs.free_bytes = 0
  Stdin.after(1s, "d")
  Stdin.after(2s, "q")
  expect main() == 1 and Stdout.out.contains("NOT SAVED") and Stdout.out.contains(`"racks"`)
}

// Returns the top row of the screen, as it is just now.
fn title() -> Text {
  var screen = tui.Pane.new(80, 24, 0)
  _ = screen.push(Stdout.out)
  screen.frame(0).text().cut('\n').0
}

test "a refused save doesn't hide a test, or its counts" {
  run_as_written()
  Stdin.after(1s, "s")
  Stdin.after(3s, "ex\r")
  Stdin.after(5s, "\tjjjjc")
  Stdin.after(7s, "q")
  other_room = storage.to_json(edits.empty_room().room)
  (exit_code, _) = tasks.all(
    () => main(),
    () => {
      _ = tasks.sleep(2s)
      Fs.files["room.json"] = copy other_room.bytes
      _ = tasks.sleep(2s)
      expect title().starts_with(" NOT SAVED: the file was changed elsewhere, and S overwrites it")
      _ = tasks.sleep(2s)
      expect title()
        .starts_with(" NOT SAVED · FAILURE TEST · 3 dark, 0 on one cord, 1 overload · cut A3")
    },
  )
  expect exit_code == 1 and Fs.files["room.json"] == other_room
}

test "a file that isn't a room is left alone" {
  run_as_written()
  Fs.files["room.json"] = copy "shopping list".bytes
  expect main() == 1 and Fs.files["room.json"] == "shopping list"
  expect Log.lines.any(line => line.contains("doesn't hold a room"))
}

test "a file that it may not read isn't taken for a missing one" {
  run_as_written()
  Fs.files["room.json"] = copy "private".bytes
  Fs.denied = ["room.json"]
  expect main() == 1 and Fs.files["room.json"] == "private"
  expect Log.lines.any(line => line.contains("can't read"))
}
