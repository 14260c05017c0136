// Checks that long names and large figures aren't lost from the screen without a sign.
import random
import ./driver { Driver }
import ./model
import ./random_room { random_cuts, wordy_room }
import ./room { Rack, Room }
import ./screen { Screen, text_of }

// Returns the rows of text that aren't wrapped: the title, the details of what's selected, and the
// keys.
fn unwrapped_rows(edit driver: Driver, columns: Int, detail_rows: Int) -> List<Text> {
  driver.session.resize((columns, 24))
  rows = Screen.new(driver.frame()).rows.map(row => Text(text_of(row).trim_end()))
  top = rows.find_where(row => row.starts_with("─ ")) else panic("something is described")
  [rows[0]] + rows[top..top + detail_rows] + [rows[rows.size - 1]]
}

// Drops the line that follows a heading.
fn words_of(row: Str) -> Text { row.replace("─", "").trim() }

test "each row is as on a very wide screen, or else ends in an ellipsis" (seed: Int) {
  set_time_limit(120s)
  var rng = random.new(seed)
  made = wordy_room(edit rng)
  var driver = Driver.new(made)
  for name in made.feeds.keys() + made.devices.keys() {
    driver.go_to(name)
    lines = if made.devices.get(name) is some(device) {
      model.cables(device).count(cable => cable is not none)
    } else {
      1
    }

    whole = unwrapped_rows(edit driver, 400, 1 + lines)
    for at, row in unwrapped_rows(edit driver, 44 + rng.below(60), 1 + lines) {
      (seen, wanted) = (words_of(row), words_of(whole[at]))
      expect seen == wanted or (seen.strip_suffix("…") is some(start) and wanted.starts_with(start))
    }
  }
}

test "from 80 columns up, each face that's in view has its whole name" (seed: Int) {
  set_time_limit(120s)
  var rng = random.new(seed)
  made = wordy_room(edit rng)
  var driver = Driver.new(made)
  for columns in 80..200 by 7 {
    driver.session.resize((columns, 40))
    seen = Screen.new(driver.frame())
    expect seen.rack(made.racks[0].name) is not none
    for name, device in made.devices {
      rack = made.racks[device.place.rack].name
      expect seen.rack(rack) is none or seen.face(rack, name) is not none
    }
  }
}

test "the title has each warning that applies, and from 80 columns up a test's counts" (seed: Int) {
  set_time_limit(120s)
  var rng = random.new(seed)
  made = wordy_room(edit rng)
  cuts = random_cuts(edit rng, made, [0, 1, 2, 3, 4])
  (dark, survivors, overloads) = model.counts(made, cuts)
  counts = "{dark} dark, {survivors} on one cord, {overloads.with_noun("overload", "overloads")}"

  var driver = Driver.new(made)
  driver.cut(cuts)
  for has_failed in [false, true] {
    if has_failed { driver.saving = :failed("why ".repeat(rng.below(40) + 1)) }
    for columns in [44, 44 + rng.below(36), 80, 80 + rng.below(120)] {
      driver.session.resize((columns, 24))
      title = text_of(Screen.new(driver.frame()).rows[0])
      expect title.contains("NOT SAVED") == has_failed
      expect title.contains("FAILURE TEST") == not cuts.is_empty()
      expect title.contains(counts) or cuts.is_empty() or columns < 80
    }
  }
}

// Returns what's written on a rack's foot, where its line parts one label from the next.
fn foot_labels(seen: Screen, rack: screen.Outline) -> List<Text> {
  text_of(seen.rows[rack.bottom][rack.left + 1..rack.right])
    .replace("▼", "─")
    .split_text("─")
    .map(label => Text(label.trim()))
    .filter(label => not label.is_empty())
}

test "the counts of racks out of view are right, whole and apart, at any size" (seed: Int) {
  set_time_limit(120s)
  var rng = random.new(seed)
  (left, right) = (rng.below(10.pow(rng.below(4)) * 2), rng.below(10.pow(rng.below(4)) * 2))
  racks = List.filled_by(left + 1 + right, at => Rack {
    name: "R{at}",
    units: 12,
    limit_kg: 1,
    limit_watts: 1,
  })

  var driver = Driver.new(Room { racks })
  for _ in 0..left { driver.state.press(:right) }
  for columns in [44, 45 + rng.below(20), 65 + rng.below(100)] {
    driver.session.resize((columns, 14 + rng.below(20)))
    seen = Screen.new(driver.frame())
    in_view = List.filled_by(21, at => left - 10 + at).filter(at => seen.rack("R{at}") is not none)
    (before, beyond) = (in_view[0], racks.size - 1 - in_view[in_view.size - 1])
    var wanted = List<Text>()
    if before > 0 { wanted.push("◀ {before}") }
    if beyond > 0 { wanted.push("{beyond} ▶") }
    labels =
      in_view.flat_map(at => foot_labels(seen, seen.rack("R{at}") else panic("it's in view")))
    expect labels.map(label => label.replace(" more", "")) == wanted
  }
}
