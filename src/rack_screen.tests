// Compares what the screen says of racks and cables with the slow model, on random rooms.
import random
import ./driver { Driver }
import ./model
import ./random_room { random_room }
import ./room { Device, Name, Room }
import ./screen { Cell, Face, Screen, text_of }

// Any random room is all in view at this size.
const large = (200, 60)

fn check_gauge(cells: [Cell], load: Int, limit: Int, unit: Str) {
  expect text_of(cells).starts_with("{load}/{limit} {unit}{if load > limit { "!" } else { " " }}")
  expect cells[0].is_red() == (load > limit)
}

fn check_racks(made: Room, seen: Screen) {
  for at, rack in made.racks {
    box = seen.rack(rack.name) else panic("{rack.name} isn't drawn")
    (kg, watts) = model.rack_load(made, at)
    check_gauge(seen.rows[box.bottom + 1][box.left..], kg, rack.limit_kg, "kg")
    check_gauge(seen.rows[box.bottom + 2][box.left..], watts, rack.limit_watts, "W")
    is_over = kg > rack.limit_kg or watts > rack.limit_watts
    expect seen.rows[box.top..box.bottom + 1].all(row => row[box.left].is_red() == is_over)
  }
}

fn face_of(made: Room, seen: Screen, name: Name) -> Face {
  seen.face(made.racks[made.devices[name].place.rack].name, name) else panic("{name} isn't drawn")
}

// Returns the column and row of each cell on a cable's route. The tray is below the title.
fn route(made: Room, seen: Screen, from: Name, to: Name) -> List<(Int, Int)> {
  start = face_of(made, seen, from)
  var corners: List<(Int, Int)> = [(start.edge, start.row), (start.edge + 1, start.row)]
  if made.feeds.has(to) {
    corners.push((start.edge + 1, 1))
  } else {
    end = face_of(made, seen, to)
    if end.edge != start.edge { corners.append([(start.edge + 1, 1), (end.edge + 1, 1)]) }
    corners.append([(end.edge + 1, end.row), (end.edge, end.row)])
  }

  var cells = List<(Int, Int)>()
  for at in 1..corners.size {
    (a, b) = (corners[at - 1], corners[at])
    for column in min(a.0, b.0)..=max(a.0, b.0) {
      for row in min(a.1, b.1)..=max(a.1, b.1) { cells.push((column, row)) }
    }
  }

  cells
}

fn check_cables(made: Room, seen: Screen) {
  var expected = Set<(Int, Int)>()
  for name, device in made.devices {
    face = face_of(made, seen, name)
    expect face.slot == model.top_slot(device)
    for at, cable in model.cables(device) {
      is_short = model.is_short(made, device, cable)
      if is_short and cable?.to is some(target) { expected.extend(route(made, seen, name, target)) }
      expect face.cells.last_items(3)[at].is_red() == (is_short or is_overloaded(made, name))
    }
  }

  var heavy = Set<(Int, Int)>()
  for row, cells in seen.rows[..gauges_row(made, seen)] {
    for column, cell in cells {
      if cell.is_red() and heavy_lines.has(cell.char) { heavy.add((column, row)) }
    }
  }

  expect heavy == expected
}

const heavy_lines = "╹╻┃╸┛┓┫╺┗┏┣━┻┳╋".char_list()

fn gauges_row(made: Room, seen: Screen) -> Int {
  (seen.rack(made.racks[0].name) else panic("the first rack isn't drawn")).bottom + 1
}

fn is_overloaded(made: Room, source: Name) -> Bool {
  model.limits(made).get(source) is some(limit) and model.carried(made, source, []) > limit
}

// Returns how each alarm in the list of problems should begin.
fn alarms(made: Room) -> List<Text> {
  var starts = List<Text>()
  for source, limit in model.limits(made) {
    load = model.carried(made, source, [])
    if load > limit { starts.push("{source} carries {load} W, over its {limit} W") }
  }

  for at, rack in made.racks {
    (kg, watts) = model.rack_load(made, at)
    if kg > rack.limit_kg {
      starts.push("Rack {rack.name} holds {kg} kg, over its {rack.limit_kg} kg")
    }

    if watts > rack.limit_watts {
      starts.push("Rack {rack.name} draws {watts} W, over its {rack.limit_watts} W")
    }
  }

  for name, device in made.devices {
    for at, title in ["cord 1", "cord 2", "network cable"] {
      if model.is_short(made, device, model.cables(device)[at]) {
        starts.push("{name}'s {title} is too short")
      }
    }
  }

  starts
}

// Returns how each warning about a device's power should begin, if it has one.
fn warning(made: Room, name: Name, device: Device) -> Text? {
  cords = model.live_cords(made, device, []).size
  if cords == 0 { return "{name} has no power." }
  if device.second_cord is none { return none }
  if cords == 1 { return "{name} has power on only one" }
  if model.survives_any_loss(made, device) { none } else { "{name} isn't redundant" }
}

// Returns the line for each source that's within its limit, but trips in some single cut's test.
fn would_trip(made: Room) -> List<Text> {
  tests = model.single_cuts(made)
  model.limits(made).filter_map((source, limit) => {
    trips = tests.any(((_, tested)) => tested.overloads.any(overload => overload.source == source))
    if not trips or is_overloaded(made, source) { return none }
    (load, cut) = model.worst(made, source, tests) else panic("its load has to rise")
    "{source} would trip at {load} W, over its {limit} W limit, if {cut} is cut."
  })
}

fn check_problems(made: Room, seen: Screen) {
  red = alarms(made)
  expected =
    red + would_trip(made) + made.devices.filter_map((name, device) => warning(made, name, device))
  expect text_of(seen.rows[0]).contains(" · {expected.size} problem")
  if expected.is_empty() { return }
  rows = seen.dialog_lines("Problems")
  expect rows.size == expected.size
  for at, row in rows {
    expect text_of(row).starts_with(expected[at]) and row[0].is_red() == (at < red.size)
  }
}

fn check(seed: Int) -> Room {
  var rng = random.new(seed)
  made = random_room(edit rng)
  var driver = Driver.new(made, large)
  seen = Screen.new(driver.frame())
  check_racks(made, seen)
  check_cables(made, seen)
  check_problems(made, Screen.new(driver.frame("v")))
  made
}

test "just the racks that are over a limit and the cables that are short are red, and listed" (
  seed: Int,
) {
  set_time_limit(120s)
  _ = check(seed)
}

test "that holds of rooms that have each kind of alarm" {
  set_time_limit(120s)
  var found = List<Text>()
  for seed in 0..40 {
    made = check(seed)
    found += alarms(made) + would_trip(made)
  }

  for kind in ["carries", "would trip", "holds", "draws", "cord 1", "cord 2", "network cable"] {
    expect found.count(alarm => alarm.contains(kind)) >= 5
  }
}

fn verdict(made: Room, machine: Device) -> Str {
  match model.live_cords(made, machine, []).size {
    0 => "no power"
    1 => "one cord"
    else => if model.survives_any_loss(made, machine) { "redundant" } else { "NOT redundant" }
  }
}

fn check_details(seed: Int) {
  var rng = random.new(seed)
  made = random_room(edit rng)
  var driver = Driver.new(made, (100, 24))
  for name, device in made.devices {
    driver.go_to(name)
    seen = Screen.new(driver.frame())
    (_, top) = seen.find("─ {name} · ") else panic("{name} isn't described")
    if device.kind is not :strip {
      expect text_of(seen.rows[top]).contains(" · {verdict(made, device)}")
    }

    for at, cable in model.cables(device).filter(cable => cable is not none) {
      expect seen.rows[top + 1 + at].any(cell => cell.is_red())
        == model.is_short(made, device, cable)
    }
  }
}

test "a device's details call it redundant, or a cable short, just when it is" {
  set_time_limit(120s)
  for seed in 0..20 { check_details(seed) }
}
