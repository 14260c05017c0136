// Holds the question that's asked before a room is replaced to its word.
import ./driver { Driver }
import ./screen { Screen, text_of }

// A rack of 60 servers takes this many edits, if each is added, named and plugged in.
const long_session = 300

// Replaces the room. Returns the most edits after which, by the question, u still brings it back.
fn replace_room(edit driver: Driver) -> Int {
  question = Screen.new(driver.frame("N")).dialog_rows("Start").map(row => text_of(row)).join(" ")
  driver.press("y")
  expect question.contains("u can bring this one back")
  (before, some(_)) = question.cut_text(" more edits") else return long_session
  (before.words().last()?.to_int() else panic("it says how many")) - 1
}

test "a replaced room can be brought back for as long as the question says" {
  var driver = Driver.new()
  replaced = copy driver.state.work.plan
  allowed = replace_room(edit driver)
  for key in "F".repeat(allowed).chars { driver.state.press(:char(key)) }
  for key in "u".repeat(allowed + 1).chars { driver.state.press(:char(key)) }
  expect driver.state.work.plan == replaced
}
