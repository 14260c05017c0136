// Writing the report with p in the running planner.
import io
import ./driver { Driver }
import ./edits
import ./main { Played, Step, has_saved_device, play, type_keys }
import ./sample
import ./storage

with main

const problems_report = """
  Rack and Power Planner report on room.json
  3 problems

  gpu-2's network cable is too short: 2 m, and sw-core is 2.05 m away.
  B3 would trip at 4950 W, over its 4600 W limit, if Feed A is cut.
  billing isn't redundant: both cords lead to UPS A.

  """

const a3_report = """
  Rack and Power Planner report on room.json
  3 dark, 0 on one cord, 1 overload · cut A3

  OVERLOAD: B3 trips at 4950 W, over its 4600 W limit. Cause: load shifted from A3 (cut) by gpu-1, gpu-2.
  DARK: gpu-1, gpu-2 (lost A3 and B3).
  DARK: console (lost B3).

  """

const unsaved_line = "NOT SAVED: room.json may not hold this plan.\n"

const unsaved_report = """
  Rack and Power Planner report on room.json
  2 problems
  NOT SAVED: room.json may not hold this plan.

  gpu-2's network cable is too short: 2 m, and sw-core is 2.05 m away.
  B3 would trip at 4950 W, over its 4600 W limit, if Feed A is cut.

  """

// Has the next save fail or work, in one of the ways that it can.
fn meddling(choice: u8) -> Step {
  match choice % 5 {
    0 => :replace_file(storage.to_json(edits.empty_room().room))
    1 => :replace_file("shopping list")
    2 => :remove_file
    else => :press("")
  }
}

const saving_keys: List<Text> = ["F", "r", "Fu", "s", "S"]

type FewRounds = List<(u8, u8)> where it.size <= 6

test "p writes the plan's problems, and no other file" {
  seen = type_keys(["p", "j"])
  expect seen[0].bottom_row() == "Wrote room.txt" and seen[1].bottom_row().starts_with("? help")
  expect Fs.files.keys() == ["room.txt"] and Fs.files["room.txt"] == problems_report
}

test "s and S leave the notice from p, and another key clears it" {
  seen = type_keys(["psS", "j"])
  expect seen[0].title().contains("saved in room.json") and seen[0].bottom_row() == "Wrote room.txt"
  expect seen[1].bottom_row().starts_with("? help")
}

test "p writes what a test found over the last report, at any size, and the test stays on" {
  (Terminal.columns, Terminal.rows) = each((80, 24), (44, 14))
  seen = type_keys(["p", "\tjjjjcp", "vpq"])
  expect seen[1].title().starts_with(" FAILURE TEST · 3 dark") and seen[1].shows("CUT")
  expect seen[1].files["room.txt"] == a3_report
  expect Fs.files.keys() == ["room.txt"] and Fs.files["room.txt"] == a3_report
}

test "p works in the full report, which stays open" {
  (Terminal.columns, Terminal.rows) = each((80, 24), (44, 14))
  seen = type_keys(["\tjjjjc\tlljcv", "p", "\x1b"])
  expect seen[0].files.is_empty()
  expect seen[1].shows("PgUp") and seen[1].bottom_row() == "Wrote room.txt"
  lines = seen[1].lines_of("room.txt")
  expect lines.size == 7 and lines[6] == "Cuts, in order: A3, pdu-3b."
  expect lines[1] == "3 dark, 0 on one cord, 1 overload · cut A3, pdu-3b"
  expect seen[2].bottom_row().starts_with("c cut or restore")
}

test "the file has the lists of machines, and is the same on a small screen" {
  _ = type_keys(["p"])
  (Terminal.columns, Terminal.rows) = (44, 14)
  small = type_keys(["\tjjjjjcp"])[0]
  lines = small.lines_of("room.txt")
  expect lines.size == 16 and lines[15] == "  Rack Compute, slots 1-4: gpu-2"
  expect lines[3..8] == [
    "DARK: dns, console (lost Feed B).",
    "On one cord: 9 machines.",
    "",
    "On one cord (9 machines):",
    "  Rack Web, slot 7: web-1",
  ]

  (Terminal.columns, Terminal.rows) = (80, 24)
  expect type_keys(["p", "\tjjjjjcp"])[1].files == small.files
}

test "the file has no line for a lone cut, even while a narrow screen has" {
  (Terminal.columns, Terminal.rows) = (50, 40)
  seen = type_keys(["\tjjjjjcvp", "\x1b"])[0]
  expect seen.shows("Cuts, in order: Feed B.")
  expect seen.lines_of("room.txt")[1].ends_with("cut Feed B")
  expect not seen.files["room.txt"].contains("Cuts, in order")
}

test "the report goes beside the file that's named" {
  (room_file, report, name) =
    each(("plans/hall.v2.json", "plans/hall.v2.txt", "hall.v2.json"), ("east", "east.txt", "east"))
  io.make_folders("plans")
  Env.arguments = [room_file]
  seen = type_keys(["p"])[0]
  expect seen.files.size == 1 and seen.lines_of(report)[0].ends_with(" report on {name}")
}

test "a report that can't be written says why, and isn't a failed save" {
  Env.arguments = ["missing/hall.json"]
  Terminal.columns = each(80, 44)
  seen = type_keys(["\tjjjjcp"])[0]
  expect seen.bottom_row() == "Report not written: no such file or folder"
  expect seen.title().starts_with(" FAILURE TEST · 3 dark") and seen.files.is_empty()
}

test "p is just a letter in a form, and writes nothing with something in hand or a list open" {
  seen = type_keys(["jjjjj" + each(" ", "1", "w", "?", "a", "N") + "p", "\x1b", "ep\r"])
  expect seen[1].files.is_empty()
  expect has_saved_device("web-1p") and Fs.files.keys() == ["room.json"]
}

test "the file is of the moment when p was pressed, whatever is typed straight after" {
  expect type_keys(["p\tjjjjc"])[0].files["room.txt"] == problems_report
  expect type_keys(["\tjjjjcvpqc"])[0].files["room.txt"] == a3_report
}

test "a room that's kept in a .txt file comes back after p" {
  Env.arguments = ["hall.txt"]
  for seen in type_keys(["p", "dp", "p"]) {
    expect seen.bottom_row() == "Report not written: it may replace your room"
  }

  expect storage.open("hall.txt").1 == edits.remove(storage.open("none.json").1, "pdu-1a")
}

test "a report says that its plan wasn't saved, even of an edit just before p, until it is" {
  Played { seen, exit_code } = play([
    :press("s"),
    :replace_file(storage.to_json(sample.made_up_room()).replace("Spare", "Extra")),
    :press("j".repeat(10) + each("dp", "dvpq")),
    :press("Sp"),
  ])
  expect seen[2].files["room.txt"] == unsaved_report
  expect exit_code == 0 and io.read_text("room.txt") == unsaved_report.replace(unsaved_line, "")
}

test "after any save, a report warns exactly if the file doesn't hold its plan" (
  rounds: FewRounds,
) {
  set_time_limit(120s)
  bursts = rounds.map(((_, choice)) => copy saving_keys[choice % saving_keys.size])
  var steps = List<Step>()
  for at, keys in bursts { steps += [meddling(rounds[at].0), :press(keys + "p")] }
  played = play(steps)

  var driver = Driver.new()
  for at, keys in bursts {
    driver.press(keys)
    seen = played.seen[2 * at + 1]
    is_saved = seen.files["room.json"] == storage.to_json(driver.state.work.plan.room)
    expect seen.lines_of("room.txt")[2] + "\n" == if is_saved { "\n" } else { unsaved_line }
  }
}
