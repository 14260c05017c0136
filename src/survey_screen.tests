// Opens the survey from the keyboard, reads its rows back, and makes cuts from it.
import random
import ./driver { Driver, screen_after }
import ./hall { twelve_racks }
import ./model { Row }
import ./random_room { random_room }
import ./room { Name, Room }
import ./sample { made_up_room }
import ./screen { Screen, text_of }

// Every row is in view at this size.
const tall = (80, 70)

// Opens the survey, and leaves it open. Its rows lie between the headings and the keys.
fn read_survey(edit driver: Driver) -> List<Row> {
  var rows = List<Row>()
  for cells in Screen.new(driver.frame("w")).dialog_rows("Weak points")[1..] {
    text = text_of(cells)
    words = text.words().list()
    [dark, survivors, overloads] = words.last_items(3).filter_map(word => word.to_int()) else break
    rows.push((words[..words.size - 3].join(" "), dark, survivors, overloads))
  }

  rows
}

const made_up_rows: List<Row> = [
  ("Feed A", 5, 7, 1),
  ("UPS A", 5, 7, 1),
  ("A3", 3, 0, 1),
  ("pdu-3a", 3, 0, 1),
  ("Feed B", 2, 9, 0),
  ("UPS B", 2, 9, 0),
  ("A1", 1, 4, 0),
  ("pdu-1a", 1, 4, 0),
  ("B1", 1, 3, 0),
  ("pdu-1b", 1, 3, 0),
  ("B3", 1, 2, 0),
  ("pdu-4", 1, 0, 0),
  ("A2", 0, 5, 0),
  ("pdu-2a", 0, 5, 0),
  ("B2", 0, 4, 0),
  ("pdu-2b", 0, 4, 0),
  ("pdu-3b", 0, 2, 0),
]

test "w lists every cut with the worst first, and Enter makes the one that's chosen" {
  var driver = Driver.new()
  expect read_survey(edit driver) == made_up_rows
  expect not driver.press().contains("your cuts")
  text = driver.press(each("jj", "kjjjk", "\x1b[B\x1b[Bj\x1b[A") + "\r")
  expect text == screen_after("\tjjjjc")
  expect driver.state.work.cuts == ["A3"] and driver.state.cursor.feed == "A3"
}

test "the choice stops at the last row, and the cursor goes to a strip too" {
  var driver = Driver.new(size: each((80, 24), (44, 14)))
  expect driver.press("\tw" + "j".repeat(20))
    .lines()
    .any(row => row.words().list().join(" ").contains("pdu-3b 0 2 0"))
  driver.press("\r")
  expect driver.state.work.cuts == ["pdu-3b"]
  expect driver.state.cursor.target(made_up_room()) == "pdu-3b"
}

test "the survey follows an edit, its undo and its redo" {
  var driver = Driver.new()
  driver.set_limit("B3", 4950)
  rows = read_survey(edit driver)
  expect rows[..4]
    == [("Feed A", 2, 9, 0), ("UPS A", 2, 9, 0), ("Feed B", 2, 9, 0), ("UPS B", 2, 9, 0)]
  expect rows[14..] == [("A3", 0, 2, 0), ("pdu-3a", 0, 2, 0), ("pdu-3b", 0, 2, 0)]
  driver.press("\x1bu")
  expect read_survey(edit driver) == made_up_rows
  driver.press("\x1bU")
  expect read_survey(edit driver) == rows
}

test "during a test, each row is one more cut, and Enter makes it last" {
  var driver = Driver.new()
  driver.cut(["pdu-3b"])
  rows = read_survey(edit driver)
  expect rows.size == 16 and rows[0] == ("Feed A", 4, 7, 0) and rows[4] == ("A3", 2, 0, 0)
  driver.session.resize((44, 14))
  expect driver.press().contains("Weak points, your cuts included")
  driver.session.resize((80, 24))
  expect driver.press("jjjj\r").contains("console  B •")
  expect driver.state.work.cuts == ["pdu-3b", "A3"]
}

test "it leaves out what's cut or tripped, and Esc leaves the test on" {
  var driver = Driver.new()
  before = driver.cut(["A3"])
  rows = read_survey(edit driver)
  expect rows.size == 15 and not rows.any(row => row.0 is "A3" | "B3")
  expect rows.has(("pdu-3b", 3, 0, 1))
  expect driver.press("\x1b") == before and driver.state.work.cuts == ["A3"]
}

test "a row counts every wave of trips" {
  var driver = Driver.new()
  driver.set_limit("UPS B", 5000)
  driver.set_limit("A2", 3000)
  expect read_survey(edit driver)[2] == ("A1", 11, 2, 2)
}

test "an overload from before counts in each row but those that relieve it" {
  var driver = Driver.new()
  driver.set_limit("B3", 2500)
  rows = read_survey(edit driver)
  expect rows[4] == ("A1", 2, 6, 1) and rows[8] == ("Feed B", 2, 9, 0)
  expect rows.has(("pdu-4", 1, 0, 0))
}

test "in the hall, four cuts darken everything" {
  var driver = Driver.new(twelve_racks(), tall)
  rows = read_survey(edit driver)
  expect rows.size == 52
  expect rows[..4] == [
    ("Utility A", 228, 0, 1),
    ("UPS A", 228, 0, 1),
    ("Utility B", 228, 0, 1),
    ("UPS B", 228, 0, 1),
  ]
}

test "with nothing to list, it says so" {
  var driver = Driver.new(each(Room { racks: made_up_room().racks }, made_up_room()))
  before = driver.cut(driver.state.work.plan.room.sources())
  expect driver.press("wjk\r").contains("There's no feed or strip left to cut.")
  expect driver.press("\x1b") == before
}

test "the help and the key hints tell of w" {
  expect screen_after("?").contains("Survey the weak points")
  text = screen_after(each("", "\t", "c"))
  expect text.contains("w survey") and text.contains("q quit")
}

test "the rows are the model's, and each is what the title then says" (seed: Int) {
  set_time_limit(120s)
  var rng = random.new(seed)
  made = random_room(edit rng)
  var driver = Driver.new(made), cuts = List<Name>()
  for _ in 0..4 {
    before = driver.press()
    rows = read_survey(edit driver)
    expect rows == model.survey(made, cuts)

    // No key that edits or cuts gets past the survey.
    expect driver.press("jcdFu \x1b") == before
    expect driver.state.work.cuts == cuts and driver.state.work.plan.room.value == made
    if rows.is_empty() { break }
    at = rng.below(rows.size)
    (source, dark, survivors, overloads) = rows[at]
    expect driver.press("w{"j".repeat(at)}\r")
      .starts_with(" FAILURE TEST · {dark} dark, {survivors} on one cord, {overloads} overload")
    cuts.push(source)
    expect driver.state.work.cuts == cuts and driver.state.cursor.target(made) == source
  }
}
