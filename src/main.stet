// rackplan [FILE]
//
// Plans a machine room on the terminal, and keeps it in FILE.
import cli
import io
import screen_io { ScreenIo }
import system
import tasks
import terminal
import extra/term_ui as ui
import ./app { App }
import ./plan { Refusal }
import ./report_file
import ./storage { RoomFile }
import ./view

// Plans racks, and shows what goes dark when a feed is cut. The room is kept in FILE, or room.json.
data Options { file: cli.File? }

Options is cli.Cli { file as "FILE" }

// How long the program has to finish after a signal such as SIGTERM.
const time_to_stop = 5s

// How often a save that failed is tried again.
const retry_interval = 300ms

// Nothing else writes, so nothing gets round the checks that these two make.
claim never uses files except [files.read, storage.RoomFile.save, report_file.write]

type State { app: App, file: RoomFile }

// This runs several times for each key or timer, and its steps have to stay in this order.
fn show(room_file: system.Setting, edit state: State) {
  // A frame is only painted once this has returned. So however the planner ends, each edit that was
  // shown is in the file, unless its own save failed.
  claim not state.file.is_save_due(state.app.work.plan)

  path: Path = "{room_file}"
  quit_if_signaled()

  // This comes before the view, which takes every key that's left.
  request = save_request(state.file)
  view.show(edit state.app, save_status(path, state))
  save_if_needed(path, request, edit state)

  // This comes after the save, since a report says whether that failed.
  if state.app.wants_report { write_report(room_file, edit state) }
}

// A signal is only noticed at a wait, and there may be minutes of keys before the next one.
fn quit_if_signaled() {
  if not tasks.yield_now() { ui.quit() }
}

// A save that's wanted even though the plan hasn't changed.
type SaveRequest = save | overwrite

fn save_request(file: RoomFile) -> SaveRequest? {
  is_time_to_retry = file.problem is not none and ui.every("retry", retry_interval)
  if ui.is_pressed(:char('S')) { return :overwrite }
  if ui.is_pressed(:char('s')) or is_time_to_retry { :save } else { none }
}

fn save_if_needed(path: Path, request: SaveRequest?, edit state: State) {
  current = state.app.work.plan
  if request is not none or state.file.is_save_due(current) {
    state.file.save(path, current, overwrites: request == :overwrite)
  }
}

fn write_report(room_file: system.Setting, edit state: State) {
  is_unsaved = state.file.problem is not none
  notice = report_file.write(room_file, state.app.current_analysis(), is_unsaved)
  state.app.tell_of_report(notice)
}

fn save_status(path: Path, state: State) -> view.SaveStatus {
  if state.file.problem is some(problem) { return :failed(problem) }
  :fine(if state.file.exists() { "saved in {path.display()}" } else { "made-up room" })
}

// Takes over the terminal, runs the view until it ends, and then puts the terminal back.
fn run_on_screen(room_file: system.Setting, edit state: State) -> ui.Ending {
  options = ui.Options { uses_mouse: false, uses_alt: false }
  (ending, received) = terminal.full_screen(time_to_stop, screen => with ScreenIo = screen.io() {
    ui.run(edit state, options, (edit draft, edit provider) => with ui.View = edit provider {
      show(room_file, edit draft)
    })
  })

  // If a signal stopped the program, it exits by that signal once main has returned.
  Signals.exit_with_signal(received else return ending)
  :interrupted
}

// Tries a failed save once more. If that fails, it prints the room so that it isn't lost, and
// fails.
fn finish_saving(path: Path, edit state: State) {
  current = state.app.work.plan
  if state.file.problem is not none { state.file.save(path, current) }
  if state.file.problem is some(problem) {
    Console.print(storage.to_json(current.room))
    fail Refusal { reason: problem }
  }
}

fn main() -> u8 {
  options = cli.read<Options>("rackplan") catch e { return cli.report(e) }
  room_file: system.Setting = if options.file is some(named) {
    named.setting()
  } else {
    "room.json"
  }

  path: Path = "{room_file}"
  (file, opened) = storage.open(path) catch e {
    return match e {
      io.Error(error) => io.report(1, "rackplan: can't read {error}")
      Refusal(refusal) => io.report(
        1,
        "rackplan: {path.display()} doesn't hold a room: {system.unquoted_line(refusal.reason)}",
      )
    }
  }

  var state = State { app: App.new(opened), file }
  ending: ui.Ending? = run_on_screen(room_file, edit state) catch e {
    _ = io.report(1, "rackplan: can't use the terminal: {e}")
    none
  }

  finish_saving(path, edit state) catch refusal {
    return io.report(
      1,
      "rackplan: the room is printed above, as it wasn't saved: {system.unquoted_line(refusal.reason)}",
    )
  }

  match ending {
    some(:quit) => 0
    some(:interrupted) => 130  // as a shell reports Ctrl-C
    none => 1
  }
}
