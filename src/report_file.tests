import random
import ./driver { Driver }
import ./edits
import ./hall { twelve_racks }
import ./model
import ./random_room { wordy_room }
import ./room { Name, Room }
import ./screen { Screen }

fn Driver.report_text(self) -> Text { text_of("room.json", Scene.new(@state)) }

test "with no problems, there's the one line None." {
  var driver = Driver.new(edits.empty_room().room)
  expect driver.report_text() == "Rack and Power Planner report on room.json\n0 problems\n\nNone.\n"
  expect driver.press("v").contains("│ None. ")
}

// Compares the text with what's read off a screen that's large enough to cut nothing short.
fn check_against_screen(made: Room, cuts: [Name], rows: Int) {
  var driver = Driver.new(made, (44, 14))
  driver.cut(cuts)
  driver.press("v")
  text = driver.report_text()

  driver.session.resize((600, rows))
  seen = Screen.new(driver.frame()).rows.map(row => screen.text_of(row))
  counts = seen[0].split_text(" · ").list()[1..].filter(part => part.trim() != "saved").join(" · ")
  top = seen.find_where(row => row.contains("╭ ")) else panic("the report is open")
  foot = seen.find_where(row => row.contains("PgUp")) else panic("it has a foot")
  left = seen[top].char_list().find('╭') else panic("it has a corner")
  lines = Screen.new(driver.frame()).rows[top + 1..foot]
    .map(row => Text(screen.text_of(row[left + 2..left + 530]).trim_end()))
  expect text
    == "Rack and Power Planner report on room.json\n{counts.trim()}\n\n{lines.join("\n").trim_end()}\n"
}

test "the text has the title's counts and the full report's lines, whole" (seed: Int) {
  set_time_limit(120s)
  var rng = random.new(seed)
  made = wordy_room(edit rng)
  var cuts = model.limits(made).keys()
  rng.shuffle(edit cuts)
  check_against_screen(made, cuts.first_items(rng.below(5)), 70)
}

test "it has the lists of machines too, however long" {
  check_against_screen(twelve_racks(), each(["UPS A"], ["A1", "B1", "UPS A"]), 700)
}
