import file_details
import random
import sim
import system { FakeDisk }
import tasks
import ./driver { Driver }
import ./edits
import ./hall { twelve_racks }
import ./random_room { random_cuts, wordy_room }
import ./room { Name, Room }
import ./sample { made_up_room }
import ./screen { Screen }
import ./storage

with Fs, Disk, FileInfo, FileControl = FakeDisk.new()

// These are for a plan whose save hasn't failed.
fn saved_text(shown: Analysis) -> Text { text_of("room.json", shown, is_unsaved: false) }

fn write_saved(room_file: system.Setting, shown: Analysis) -> Text {
  write(room_file, shown, is_unsaved: false)
}

fn Driver.report_text(edit self) -> Text { saved_text(@state.current_analysis()) }

test "with no problems, there's the one line None." {
  var driver = Driver.new(edits.empty_room().room)
  expect driver.report_text() == "Rack and Power Planner report on room.json\n0 problems\n\nNone.\n"
  expect driver.press("v").contains("│ None. ")
}

// Compares the text with what's read off a screen that's large enough to cut nothing short.
fn check_against_screen(made: Room, cuts: [Name], rows: Int) {
  var driver = Driver.new(made, (44, 14))
  driver.cut(cuts)
  driver.press("v")
  text = driver.report_text()

  driver.session.resize((600, rows))
  seen = Screen.new(driver.frame())
  title = screen.text_of(seen.rows[0])
  counts = title.split_text(" · ").list()[1..].filter(part => part.trim() != "saved").join(" · ")
  inside = seen.dialog_rows("").map(row => screen.text_of(row))
  lines = inside[..inside.find_where(row => row.contains("PgUp")) else panic("it has a foot")]
  expect text
    == "Rack and Power Planner report on room.json\n{counts.trim()}\n\n{lines.join("\n").trim_end()}\n"
}

test "the text has the title's counts and the full report's lines, whole" (seed: Int) {
  set_time_limit(120s)
  var rng = random.new(seed)
  made = wordy_room(edit rng)
  check_against_screen(made, random_cuts(edit rng, made, [0, 1, 2, 3, 4]), 70)
}

test "it has the lists of machines too, however long" {
  check_against_screen(twelve_racks(), each(["UPS A"], ["A1", "B1", "UPS A"]), 700)
}

fn after_cuts(cuts: [Name]) -> Frozen<Analysis> {
  var driver = Driver.new()
  driver.cut(cuts)
  driver.state.current_analysis()
}

test "the report takes the room's name, with its last ending changed" {
  (room_file, folder, room_name, name): (system.Setting, Text, Text, Text) = each(
    ("plans/hall.v2.json", "plans/", "hall.v2.json", "hall.v2.txt"),
    ("east", "", "east", "east.txt"),
    ("v1.2/east", "v1.2/", "east", "east.txt"),
    (".hall", "", ".hall", ".hall.txt"),
    ("Zé 1.json", "", "Zé 1.json", "Zé 1.txt"),
  )
  io.make_folders("plans")
  io.make_folders("v1.2")
  expect write_saved(room_file, after_cuts([])) == "Wrote {name}" and Fs.files.size == 1
  expect Fs.files["{folder}{name}"].starts_with("Rack and Power Planner report on {room_name}\n")
}

test "a file's name can't add a line or a color" {
  expect write_saved("a\nb\x1b[31m.json", after_cuts([])) == "Wrote a�b�[31m.txt"
  expect Fs.files["a\nb\x1b[31m.txt"].starts_with("{heading}a�b�[31m.json\n3 problems\n")
}

test "the warning of an unsaved plan names the room as the first line does" {
  expect write("./a\nb.json", after_cuts(["A3"]), is_unsaved: true) == "Wrote a�b.txt"
  expect io.read_text("a\nb.txt").lines()[..4] == [
    "{heading}a�b.json",
    "3 dark, 0 on one cord, 1 overload · cut A3",
    "NOT SAVED: a�b.json may not hold this plan.",
    "",
  ]
}

test "nothing is left of a longer report, and an empty file is replaced too" {
  Fs.files["room.txt"] = []
  for shown in [after_cuts(["Feed B"]), after_cuts(["pdu-4"])] {
    expect write_saved("room.json", shown) == "Wrote room.txt"
    expect Fs.files["room.txt"] == saved_text(shown)
  }
}

test "a file that isn't a report is left alone" {
  contents = each("shopping list", "Rack and Power", storage.to_json(made_up_room()))
  Fs.files["room.txt"] = copy contents.bytes
  expect write_saved("room.json", after_cuts([])) == "Report not written: room.txt isn't a report"
  expect Fs.files["room.txt"] == contents
}

test "neither a folder, a pipe nor a device takes the report" {
  match each(0..3) {
    0 => io.make_folders("room.txt")
    1 => file_details.make_pipe("room.txt", 0o644)
    else => file_details.make_symlink("/dev/null", "room.txt")
  }

  expect write_saved("room.json", after_cuts([])) == "Report not written: room.txt isn't a report"
}

test "the report never takes the place of the room, even of one that's not yet saved" {
  var room_file: system.Setting = "room.json"
  match each(0..4) {
    0 => room_file = "room.txt"
    1 => (room_file, Fs.ignores_case) = ("room.TXT", true)
    2 => file_details.make_symlink("room.json", "room.txt")
    else => file_details.make_symlink("room.txt", "room.json")
  }

  if each(false, true) { io.save("{room_file}", storage.to_json(made_up_room())) }
  before = copy Fs.files
  expect write_saved(room_file, after_cuts([])) == "Report not written: it may replace your room"
  expect Fs.files == before
}

test "a saved room gets its report if it's behind a link, or differs from it only in case" {
  io.save("hall.TXT", storage.to_json(made_up_room()))
  file_details.make_symlink("hall.TXT", "room.json")
  expect write_saved("room.json", after_cuts([])) == "Wrote room.txt"
  expect write_saved("hall.TXT", after_cuts([])) == "Wrote hall.txt"
}

test "it says why a report can't be written, and the last one stays whole" {
  shown = after_cuts(["A3"])
  expect write_saved("missing/hall.json", shown) == "Report not written: no such file or folder"
  expect write_saved("missing/..", shown) == "Report not written: the room's file has no name"
  expect write_saved("room.json", after_cuts([])) == "Wrote room.txt"
  before = copy Fs.files
  Fs.free_bytes = 10
  expect write_saved("room.json", shown) == "Report not written: the disk is full"
    and Fs.files == before
}

test "whatever fails, the file has one whole report, and the new one if it said so" {
  (earlier, later) = (after_cuts(["Feed B"]), after_cuts(["A3"]))
  io.save("room.txt", saved_text(earlier))
  notice = simulate(() => sim.with_crashes(() => write_saved("room.json", later)))
  Disk.restart(Sim.below(9))
  found = Fs.files["room.txt"]
  expect found == saved_text(later)
    or (found == saved_text(earlier) and notice.starts_with("Report not written: "))
}

test "two planners that write at once leave one whole report" {
  findings = [after_cuts(["Feed B"]), after_cuts(["A3"])]
  notices = tasks.map(findings, shown => write_saved("room.json", shown))
  expect notices == ["Wrote room.txt", "Wrote room.txt"] and Fs.files.size == 1
  expect findings.any(shown => Fs.files["room.txt"] == saved_text(shown))
}
