// Presses keys at random on the whole screen, and checks the rules after each.
import json
import random
import ./app { Dialog }
import ./cursor { Cursor }
import ./driver { Driver }
import ./room { Name, Room }
import ./storage
import ./survey

// The common keys are there more than once, so that a run gets somewhere.
const keys: List<Text> = "h j j j k k l l c c 1 2 3 + - x a r f F d e E u u U N y v w p ? 7".words()
    .map(key => Text(key))
  + [" ", " ", " ", "\r", "\r", "\t", "\t", "\x1b", "\x1b", "\x1b", "\x7f"]

fn mains_in(built: Room) -> Set<Name> {
  Set.of(built.feeds.keys().filter(name => built.feeds[name].upstream is none))
}

// A supply that the operator didn't ask for could make a machine look redundant. These are the only
// ways to ask: F, a feed's own form, a new room, and undo or redo.
fn asks_for_mains(dialog: Dialog?, key: Str) -> Bool {
  match dialog {
    none => key == "F" or key == "u" or key == "U"
    some(:form(typed)) => typed.subject is :feed(_)
    some(:confirm_new_room) => key == "y"
    else => false
  }
}

fn press_all(choices: [u8], size: (Int, Int)) -> Int {
  var driver = Driver.new(size: size), edit_count = 0
  for choice in choices {
    before = copy driver.state.work
    was_shown = driver.state.shown().room
    key = keys[choice % keys.size]
    may_add_mains = asks_for_mains(driver.state.dialog, key)
    driver.press(key)
    now = driver.state.work

    // The analysis that's kept is up to date, so no frame has to make it again.
    kept = app.kept_analysis(driver.state)
    expect kept.room == driver.state.shown().room and kept.outage.cuts == now.cuts
    if kept.room != was_shown or now.plan != before.plan {
      expect kept.survey.rows == survey.rows(kept.room, [])
    }

    if now.plan == before.plan { continue }
    expect not before.is_testing() and not now.is_testing()
    expect json.decode_saved<Room>(storage.to_json(now.plan.room)) == now.plan.room.value
    expect may_add_mains or mains_in(before.plan.room).has_all(mains_in(now.plan.room))
    edit_count += 1
  }

  edit_count
}

test "no keys crash it, change the plan during a test, or add a mains feed unasked" (
  choices: List<u8>,
) {
  set_time_limit(120s)
  _ = press_all(choices, (80, 24))
}

test "nor do long runs of keys, on a small screen or a large one" {
  set_time_limit(120s)
  var rng = random.new(each(0..4))
  expect press_all(List.filled_by(1500, _ => u8(rng.below(256))), each((44, 14), (130, 50))) > 20
}

type FewKeys = List<u8> where it.size <= 20

// Returns all that keys can change, short of quitting.
fn state_of(driver: Driver) -> (Room, Room, List<Name>, Cursor, Dialog?) {
  state = driver.state
  (
    state.work.plan.room.value,
    state.shown().room.value,
    state.work.cuts,
    state.cursor,
    state.dialog,
  )
}

test "whatever was under way, keys do nothing while the screen is too small" (
  seen: FewKeys,
  unseen: FewKeys,
) {
  set_time_limit(120s)
  var driver = Driver.new()
  for choice in seen { driver.press(keys[choice % keys.size]) }
  before = state_of(driver)
  driver.session.resize(each((43, 24), (80, 13), (12, 1)))
  for choice in unseen {
    expect driver.press(keys[choice % keys.size]).starts_with("Needs")
    expect state_of(driver) == before
  }

  driver.session.resize((80, 24))
  expect not driver.press().starts_with("Needs") and state_of(driver) == before
}
