// When the running planner saves its room, and what it does if that fails.
import sim
import ./driver { Driver }
import ./edits
import ./main { Played, Step, has_saved_device, play, run_planner, type_keys }
import ./plan { Plan }
import ./sample
import ./storage

with main

// All but the last two are edits, if the cursor is in the right place.
const editing_keys: List<Text> = ["d", "F", "r", "u", "U", "Ny", "a\r\r", "Ex\r", "\tf\t", "j", "l"]

type FewSteps = List<u8> where it.size <= 8

test "a change is saved by itself, and is there next time" {
  run_as_written()
  Stdin.after(1s, "d")
  Stdin.after(2s, "q")
  expect run_planner() == 0 and Stdout.out.contains("saved in room.json")
  Stdin.after(1s, "jdq")
  expect run_planner() == 0
  expect not has_saved_device("pdu-1a")
    and not has_saved_device("pdu-1b")
    and has_saved_device("dns")
}

test "a change just before a hangup is saved" {
  run_as_written()
  Stdin.after(1s, "d")
  Signals.after(1100ms, :hup)
  _ = run_planner()
  expect not has_saved_device("pdu-1a")
}

test "whatever the edits, they're in the file as soon as they're on the screen" (
  choices: FewSteps,
) {
  set_time_limit(120s)
  sim.set_max_delay(0ms)
  bursts = choices.map(choice => copy editing_keys[choice % editing_keys.size])

  // The keys may leave a dialog open, so it takes Ctrl-C to quit.
  played = play(bursts.map(keys => Step.press(keys)), beat: 10ms, quit_key: "\x03")
  var driver = Driver.new()
  for at, seen in played.seen {
    expect seen.rows[1..].join("\n") == driver.press(bursts[at]).lines()[1..].join("\n")
    expect (seen.saved_room() else sample.made_up_room()) == driver.state.work.plan.room.value
  }
}

test "testing neither creates the file nor changes it" {
  run_as_written()
  Stdin.after(1s, "\tjjjjcdf")
  Stdin.after(2s, "q")
  expect run_planner() == 0 and Stdout.out.contains("OVERLOAD") and Fs.files.is_empty()

  Stdin.after(1s, "sq")
  expect run_planner() == 0
  before = copy Fs.files["room.json"]
  Stdin.after(1s, "\tjjjjcdfs")
  Stdin.after(2s, "q")
  expect run_planner() == 0 and Fs.files["room.json"] == before
}

test "a device in hand changes the problems, but not the file" {
  seen = type_keys(["jjjjj l", "\x1b"])
  expect seen[0].title().contains("· 6 problems") and seen[0].files.is_empty()
  expect seen[1].title().contains("· 3 problems") and seen[1].files.is_empty()
}

test "s and S in a form are just letters" {
  run_as_written()
  Stdin.after(1s, "esS")
  Stdin.after(2s, "\x1b")
  Stdin.after(3s, "q")
  expect run_planner() == 0 and Stdout.out.contains("sS") and Fs.files.is_empty()
}

test "while the screen is too small, no key writes the file, and q still quits" {
  run_as_written()
  Terminal.rows = 13
  Stdin.after(1s, each("s", "S", "d", "Ny", "p"))
  Stdin.after(2s, "q")
  expect run_planner() == 0 and Fs.files.is_empty()
}

test "the screen's size stops neither the save of an earlier change, nor Ctrl-C" {
  run_as_written()
  Stdin.after(1s, "d")
  Terminal.after(1100ms, 80, 13)
  Stdin.after(2s, "\x03")
  expect run_planner() == 130 and not has_saved_device("pdu-1a")
}

test "a failed save doesn't put off the next edit's" {
  sim.set_max_delay(0ms)
  Fs.failing_changes = [0]
  seen = play([:press("d"), :press("jd")], beat: 20ms).seen
  expect seen[0].title().starts_with(" NOT SAVED")
  expect seen[1].title().contains("saved in room.json")
  expect seen[1].saved_room() is some(saved) and not saved.devices.has("pdu-1b")
}

test "a failed save is tried again by itself" {
  Fs.failing_changes = [0]
  expect type_keys(["d"])[0].shows("saved in room.json") and Stdout.out.contains("NOT SAVED")
}

test "S leaves what isn't a room alone, and once that's gone the edit is saved with no key" {
  seen =
    play([:press("s"), :replace_file("shopping list"), :press("d"), :press("S"), :remove_file]).seen
  for refused in seen[2..4] {
    expect refused.title().trim() == "NOT SAVED: the file no longer holds a room"
    expect refused.files["room.json"] == "shopping list"
  }

  expect seen[4].title().contains("· 7 problems · saved in room.json")
  expect seen[4].saved_room() == edits.remove(Plan.new(sample.made_up_room()), "pdu-1a").room.value
}

test "a room that can't be saved is printed at the end" {
  run_as_written()
  Fs.free_bytes = 0
  Stdin.after(1s, "d")
  Stdin.after(2s, "q")
  expect run_planner() == 1 and Stdout.out.contains("NOT SAVED") and Stdout.out.contains(`"racks"`)
}

test "a refused save doesn't hide a test, or its counts" {
  other_room = storage.to_json(edits.empty_room().room)
  Played { seen, exit_code } =
    play([:press("s"), :replace_file(other_room), :press("ex\r"), :press("\tjjjjc")])
  expect seen[2].title()
    .starts_with(" NOT SAVED: the file was changed elsewhere, and S overwrites it")
  expect seen[3].title()
    .starts_with(" NOT SAVED · FAILURE TEST · 3 dark, 0 on one cord, 1 overload · cut A3")
  expect exit_code == 1 and Fs.files["room.json"] == other_room
}
