// Runs the real main on a fake terminal and disk, for the tests of a file that says `with main`.
// Time is simulated, so waiting takes no time.
import io
import json
import sockets { FakeSignals }
import system { FakeDisk, FakeEnv, FakeLog, FakeStdin, FakeStdout }
import tasks
import unix { FakeTerminal }
import extra/tui
import ./room { Room }
import ./storage

with Env = FakeEnv.new(),
  Fs, Disk, FileInfo, FileControl = FakeDisk.new(),
  Log = FakeLog.new(),
  Signals = FakeSignals.new(),
  Stdin = FakeStdin { input: [], stays_open: true },
  Stdout, Console = FakeStdout.new(),
  Terminal = FakeTerminal.new()

// For a test that sets its own keys and signals going, and only looks once the planner has ended.
pub fn run_planner() -> u8 { main() }

// What the operator has at one moment: the screen's rows, and the files.
pub data Seen { rows: List<Text>, files: Map<Text, List<u8>> }

pub fn Seen.title(self) -> Text { @rows[0] }
pub fn Seen.bottom_row(self) -> Text { @rows[@rows.size - 1].trim() }
pub fn Seen.shows(self, text: Str) -> Bool { @rows.any(row => row.contains(text)) }

pub fn Seen.lines_of(self, file: Str) -> List<Text> {
  @files[file].utf8_lossy().lines().map(line => Text(line))
}

// Returns the room that's in room.json, or none if there's no such file.
pub fn Seen.saved_room(self) -> Room? { json.decode_saved<Room>(try @files.get("room.json")) }

// The operator presses some keys, or something else changes room.json.
pub type Step = press(Text) | replace_file(Text) | remove_file

// `seen` has an entry for each step.
pub data Played { seen: List<Seen>, exit_code: u8 }

// Runs the planner, takes one step at each beat, looks halfway to the next, and then quits.
pub fn play(steps: [Step], beat: Duration = 2s, quit_key: Str = "q") -> Played {
  run_as_written()
  Stdout.out.clear()

  // The fake keyboard has to be given its keys before the planner waits for them.
  for at, step in steps {
    if step is :press(keys) { Stdin.after(beat * (at + 1), keys) }
  }

  Stdin.after(beat * (steps.size + 1), quit_key)
  (exit_code, seen) = tasks.all(() => main(), () => watch(steps, beat))
  Played { seen, exit_code }
}

fn watch(steps: [Step], beat: Duration) -> List<Seen> {
  _ = tasks.sleep(beat / 2)
  steps.map(step => {
    _ = tasks.sleep(beat / 2)
    match step {
      :press(_) => {}
      :replace_file(text) => io.save("room.json", text)
      :remove_file => io.remove("room.json")
    }

    _ = tasks.sleep(beat / 2)
    look()
  })
}

fn look() -> Seen {
  var screen = tui.Pane.new(Terminal.columns, Terminal.rows, 0)
  _ = screen.push(Stdout.out)
  Seen { rows: screen.frame(0).text().lines().map(row => Text(row)), files: Fs.files }
}

// Plays bursts of keys, after which the planner has to quit cleanly from the main screen.
pub fn type_keys(bursts: [Str]) -> List<Seen> {
  played = play(bursts.map(keys => Step.press(keys)))
  expect played.exit_code == 0
  played.seen
}

pub fn has_saved_device(name: Str) -> Bool { storage.open("room.json").1.room.devices.has(name) }
