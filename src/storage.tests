import file_details
import sim
import system { FakeDisk }
import tasks
import ./edits

with Fs, Disk, FileInfo, FileControl = FakeDisk.new()

fn write(text: Str) { Fs.files["room.json"] = copy text.bytes }

test "a saved room comes back as it was, in the same order" {
  var (file, opened) = open("room.json")
  edited = edits.rename(opened, "UPS A", "Zé \"1\"")
  file.save("room.json", edited)
  expect file.problem is none and not file.is_save_due(edited)
  (_, reopened) = open("room.json")
  expect reopened == edited and reopened.room.feeds.keys() == edited.room.feeds.keys()
}

test "a file that's damaged, or breaks a rule, isn't opened" {
  (right, wrong) = each(
    (`"slot": 7`, `"slot": 6`),
    (`"slot": 7`, `"slot": 0`),
    (`"rack": 3`, `"rack": 4`),
    (`"to": "A1"`, `"to": "A9"`),
    (`"upstream": "Feed A"`, `"upstream": "A1"`),
    (`"upstream"`, `"upstraem"`),
    (`"web-2"`, `"web-1"`),
    (`"dns"`, `"\u001b[2J"`),
    (`"racks"`, ""),
  )
  write(to_json(sample.made_up_room()).replace(right, wrong))
  expect open("room.json") fails Refusal { .. }
}

test "of two planners that save at once, one wins and the other is told" {
  (file, opened) = open("room.json")
  plans = [edits.remove(opened, "dns"), edits.remove(opened, "db-1")]
  saves = tasks.map(plans, edited => {
    var own = copy file
    own.save("room.json", edited)
    own.problem is none
  })

  expect saves.count(is_saved => is_saved) == 1
  expect open("room.json").1 == plans[if saves[0] { 0 } else { 1 }]
}

test "another's room is overwritten when asked, but not what isn't a room" {
  var (file, opened) = open("room.json")
  write(to_json(edits.empty_room().room))
  file.save("room.json", opened)
  expect file.problem is not none and open("room.json").1 == edits.empty_room()
  file.save("room.json", opened, overwrites: true)
  expect file.problem is none and open("room.json").1 == opened

  write("shopping list")
  file.save("room.json", opened, overwrites: true)
  expect file.problem is not none and Fs.files["room.json"] == "shopping list"
}

test "a save that fails at its very end doesn't hold up the next edit's" {
  var (file, opened) = open("room.json")
  file.save("room.json", opened)
  edited = edits.remove(opened, "dns")
  Fs.failing_changes = [5]
  file.save("room.json", edited)
  expect file.problem is not none and open("room.json").1 == edited

  file.save("room.json", edits.empty_room())
  expect file.problem is none and open("room.json").1 == edits.empty_room()
}

test "whatever fails during a save, the file has the old room or the new one" {
  var (first, opened) = open("room.json")
  first.save("room.json", opened)
  edited = edits.empty_room()
  is_saved = simulate(() => sim.with_crashes(() => {
    var file = copy first
    file.save("room.json", edited)
    file.problem is none
  }))

  Disk.restart(Sim.below(9))
  found = from_json(Fs.files["room.json"])
  expect found == edited or (found == opened and not is_saved)
}

// Saves one of a few rooms, and fails the disk after each number of changes in turn.
fn save_on_a_bad_disk(edit file: RoomFile, opened: Plan, failures: [(u8, u8)]) {
  plans = [copy opened, edits.remove(opened, "dns"), edits.remove(opened, "db-1")]
  for (choice, changes) in failures {
    Fs.failing_changes = [Int(changes % 8)]
    file.save("room.json", plans[choice % plans.size])
  }

  Fs.failing_changes = []
}

test "whichever saves have failed, the next one works once the disk does" (
  failures: List<(u8, u8)>,
) {
  var (file, opened) = open("room.json")
  save_on_a_bad_disk(edit file, opened, failures)
  file.save("room.json", edits.empty_room())
  expect file.problem is none and open("room.json").1 == edits.empty_room()
}

test "whichever saves have failed, another's room is still left alone" (
  before: List<(u8, u8)>,
  after: List<(u8, u8)>,
) {
  var (file, opened) = open("room.json")
  save_on_a_bad_disk(edit file, opened, before)
  write(to_json(edits.empty_room().room))
  save_on_a_bad_disk(edit file, opened, after)
  file.save("room.json", opened)
  expect file.problem is not none and open("room.json").1 == edits.empty_room()
}

test "a file that's marked read-only is replaced for root, and for nobody else" {
  is_root = each(true, false)
  Fs.ignores_modes = is_root
  var (file, opened) = open("room.json")
  file.save("room.json", opened)
  file_details.chmod("room.json", 0o444)
  edited = edits.remove(opened, "dns")
  file.save("room.json", edited, overwrites: each(false, true))
  expect (file.problem is none) == is_root
  expect open("room.json").1 == if is_root { edited } else { opened }
}
