// Holds the question that's asked before a room is replaced to its word.
import random
import ./app { App }
import ./catalog { Model }
import ./driver { Driver }
import ./random_room { random_room }
import ./screen { Screen, text_of }

// A rack of 60 servers takes this many edits, if each is added, named and plugged in.
const long_session = 300

// Replaces the room. Returns the most edits after which, by the question, u still brings it back.
fn replace_room(edit driver: Driver) -> Int {
  question = Screen.new(driver.frame("N")).dialog_lines("Start").map(row => text_of(row)).join(" ")
  driver.press("y")
  expect question.contains("u can bring this one back")
  (before, some(_)) = question.cut_text(" more edits") else return long_session
  (before.words().last()?.to_int() else panic("it says how many")) - 1
}

test "a replaced room can be brought back for as long as the question says" {
  var driver = Driver.new()
  replaced = copy driver.state.work.plan
  allowed = replace_room(edit driver)
  for key in "F".repeat(allowed).chars { driver.state.press(:char(key)) }
  for key in "u".repeat(allowed + 1).chars { driver.state.press(:char(key)) }
  expect driver.state.work.plan == replaced
}

// Works at random until there are this many more edits to undo, and ends with nothing in hand.
fn make_edits(edit rng: random.Rng, edit state: App, count: Int) {
  keys = "hjjkl  123+xrfFdduUcaN".char_list()
  var made = 0
  while made < count {
    (before, key) = (copy state.work.plan, keys[rng.below(keys.size)])
    if key == 'u' and made == 0 { continue }
    if key == 'N' and state.mode is :browsing {
      state.start_new_room()
    } else if key == 'a' and state.mode is :browsing {
      state.add_device(Model.all[rng.below(Model.all.size)])
    } else {
      state.press(:char(key))
    }

    if state.work.plan != before {
      made += if key == 'u' { -1 } else { 1 }
    }

    if state.work.is_testing() { state.press(:escape) }
  }
}

test "that holds of any room, whatever was done before and after" (seed: Int) {
  set_time_limit(120s)
  var rng = random.new(seed), driver = Driver.new(random_room(edit rng))
  make_edits(edit rng, edit driver.state, rng.below(10))
  driver.state.press(:char('r'))  // So that the room isn't an empty one already.
  replaced = copy driver.state.work.plan
  allowed = replace_room(edit driver)
  make_edits(edit rng, edit driver.state, allowed)
  for _ in 0..=allowed { driver.state.press(:char('u')) }
  expect driver.state.work.plan == replaced
}
