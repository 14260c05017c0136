// The claims say what an edit changes if it's made. These check that fair edits aren't refused, and
// that the keys and forms ask for the right ones.
import json
import random
import ./app { App }
import ./form { Form, Subject }
import ./model
import ./offers
import ./random_room { random_room }

fn random_plan(seed: Int) -> Plan {
  var rng = random.new(seed)
  Plan.new(random_room(edit rng))
}

fn fits(built: Room, name: Name, place: Place) -> Bool {
  (low, high) = (place.slot, place.slot + built.devices[name].units - 1)
  high <= built.racks[place.rack].units
    and built.devices.all(
      (other, device) => other == name
        or device.place.rack != place.rack
        or model.top_slot(device) < low
        or high < device.place.slot
    )
}

test "a device can be moved to just the places where it fits" (seed: Int) {
  start = random_plan(seed)
  name = start.room.devices.keys().last() else panic("a random room has a device")
  for rack, cabinet in start.room.racks {
    offered = offers.free_places(start.room, rack, start.room.devices[name].units, name)
    for slot in 1..=cabinet.units {
      place = Place { rack, slot }
      moved: Plan? = move(start, name, place) catch _ { none }
      expect (moved is not none) == fits(start.room, name, place)
      expect offered.has(place) == fits(start.room, name, place)
    }
  }
}

test "a rack can be added anywhere, and deleting it gives the room back" (seed: Int) {
  start = random_plan(seed)
  for rack in 0..start.room.racks.size {
    expect remove_rack(add_rack(start, rack), rack + 1) == start
  }
}

test "anything can be deleted but a feed that others hang from" (seed: Int) {
  start = random_plan(seed)
  for name in start.room.feeds.keys() + start.room.devices.keys() {
    removed: Plan? = remove(start, name) catch _ { none }
    expect (removed is none) == start.room.feeds.any((_, feed) => feed.upstream == name)
  }
}

fn renamed_in_form(start: Plan, from: Name, to: Name) -> Plan {
  subject: Subject = if start.room.feeds.has(from) { :feed(from) } else { :device(from) }
  var typed = Form.new(start.room, subject)
  typed.entries[:name] = to
  typed.applied_to(start)
}

test "a form can rename anything, and that's all that it changes" (seed: Int) {
  start = random_plan(seed)
  for name in start.room.feeds.keys() + start.room.devices.keys() {
    expected = json.encode(start.room.value).replace("\"{name}\"", "\"new name\"")
    expect json.encode(renamed_in_form(start, name, "new name").room.value) == expected
  }
}

// Returns each device with the name of its rack, and with no position in the row.
fn by_rack_name(built: Room) -> List<(Name, Name, Device)> {
  built.devices.map(
    (name, device) => (
      copy name,
      copy built.racks[device.place.rack].name,
      Device { ..device, place: Place { ..device.place, rack: 0 } },
    )
  )
}

// Checks an edit that a key made, against what the operator had in hand.
fn check_key(before: App, key: Char, now: Room) {
  var expected = copy before.work.plan.room.value
  match before.mode {
    :carrying(name, _) => {
      // The cursor is on the top slot of what's carried.
      Place { rack, slot } = before.cursor.place
      expected.devices[name].place = Place { rack, slot: slot - expected.devices[name].units + 1 }
    }
    :plugging(lead) => {
      to = if key == 'x' { none } else { before.cursor.target(expected) }
      expected.devices[lead.device].set_cable(lead.jack, Cable { cm: lead.cm, to })
    }
    :browsing if key == 'd' and before.cursor.target(expected) is some(name) =>
      expected = copy remove(before.work.plan, name).room.value
    :browsing => {
      at = before.cursor.place.rack
      if key == 'r' {
        expected.racks.insert(at + 1, now.racks[at + 1])
      } else {
        _ = expected.racks.remove(at)
      }

      expect now.racks == expected.racks
      expect by_rack_name(now) == by_rack_name(before.work.plan.room)
        and now.feeds == expected.feeds
      return
    }
  }

  expect now == expected
}

test "keys change just what's in hand, and undo takes back each edit in turn" (seed: Int) {
  set_time_limit(120s)
  var state = App.new(random_plan(seed)), rng = random.new(seed), history = List<Plan>()
  keys = "hjjjjkkll    123+-xrd\t".char_list()
  for _ in 0..200 {
    (before, key) = (copy state, keys[rng.below(keys.size)])
    state.press(if key == '\t' { :tab } else { :char(key) })
    if state.work.is_testing() { state.press(:escape) }
    if state.work.plan == before.work.plan { continue }
    check_key(before, key, state.work.plan.room)
    history.push(before.work.plan)
  }

  state.press(:escape)
  last = copy state.work.plan
  for _, earlier in reverse history {
    state.press(:char('u'))
    expect state.work.plan == earlier
  }

  for _ in history { state.press(:char('U')) }
  expect state.work.plan == last
}
