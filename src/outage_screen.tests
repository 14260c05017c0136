// Cuts feeds and strips from the keyboard in random rooms, and compares what the operator then
// reads with the slow model.
import random
import ./driver { Driver }
import ./model { Outcome, Overload }
import ./outage { Fate }
import ./random_room { random_cuts, random_room }
import ./room { Cable, Device, Name, Room }
import ./screen { Cell, Face, Screen, text_of }

// Any random room is all in view at the large size. At the standard one, the racks scroll.
const large = (200, 60)
const standard = (80, 24)

// A room, what's cut in it, and what the model says comes of that.
data Case { made: Room, cuts: List<Name>, outcome: Outcome }

fn Case.new(seed: Int) -> Case {
  var rng = random.new(seed)
  made = random_room(edit rng)
  cuts = random_cuts(edit rng, made, [1, 2, 3])
  Case { outcome: model.outcome(made, cuts), made, cuts }
}

fn Case.fate(self, name: Name) -> Fate { model.fate(@made, @made.devices[name], @outcome.off) }

fn Case.machines(self, fates: [Fate]) -> List<Name> {
  @made.devices.keys()
    .filter(name => @made.devices[name].kind is not :strip and fates.has(@fate(name)))
}

fn Case.has_dark_switch(self, machine: Device) -> Bool {
  machine.network?.to is some(switch) and @fate(switch) is :dark
}

fn Case.has_tripped(self, source: Name) -> Bool {
  @outcome.overloads.any(overload => overload.source == source)
}

// Returns the word for a feed or a strip that has lost its power.
fn Case.word(self, source: Name) -> Text? {
  if @has_tripped(source) { return "TRIP" }
  if @cuts.has(source) { return "CUT" }
  is_lost = model.has_power(@made, source, []) and not model.has_power(@made, source, @outcome.off)
  if is_lost { "dead" } else { none }
}

fn Case.cord_mark(self, cord: Cable?) -> Text {
  plug = (cord else return " ").to else return "-"
  if model.has_power(@made, plug, @outcome.off) {
    model.mains_of(@made, plug).last_bytes(1)
  } else {
    "×"
  }
}

fn Case.marks(self, device: Device) -> Text {
  network = match device.network {
    none => " "
    some(Cable { to: none, .. }) => "-"
    some(Cable { to: some(switch), .. }) => if model.live_cords(
      @made,
      @made.devices[switch],
      @outcome.off,
    ).is_empty() {
      "×"
    } else {
      "•"
    }
  }

  @cord_mark(device.first_cord) + @cord_mark(device.second_cord) + network
}

fn Case.check_face(self, name: Name, device: Device, face: Face) {
  (text, style) = (text_of(face.cells), face.cells[0].style)
  if device.kind is :strip {
    expect text.ends_with(@word(name) else @marks(device))
    expect (style.background is :red) == @outcome.off.has(name)
    return
  }

  fate = @fate(name)
  expect text.ends_with(if fate is :dark { "DARK" } else { @marks(device) })
  expect (style.background is :numbered(220)) == (fate is :lost_cord)
  expect (style.color is :numbered(167)) == (fate is :dark) and style.dim == (fate is :never_on)
}

fn Case.check_screen(self, seen: Screen, shows_all: Bool) {
  (dark, survivors) = (@machines([:dark]).size, @machines([:lost_cord]).size)
  expect text_of(seen.rows[0]).starts_with(
    " FAILURE TEST · {dark} dark, {survivors} on one cord, {@outcome.overloads.size} overload"
  )
  if shows_all {
    expect text_of(seen.rows[0]).trim().ends_with(" · cut {@cuts.join(", ")}")
  }

  for name, device in @made.devices {
    face = seen.face(@made.racks[device.place.rack].name, name)
    expect face is not none or not shows_all
    if face is some(found) { @check_face(name, device, found) }
  }

  for name, feed in @made.feeds {
    status = seen.feed_status(name) else panic("{name} isn't in the tree")
    load = model.carried(@made, name, @outcome.off)
    expect text_of(status) == (@word(name) else "{load}/{feed.limit_watts}")
    expect status[0].is_red() == (@word(name) is not none)
  }
}

fn mention(machines: [Name]) -> Text {
  if machines.size > 8 { "{machines.size} machines" } else { machines.join(", ") }
}

// The causes may come in any order.
fn Case.check_overload(self, overload: Overload, text: Str) {
  Overload { source, after, load, before, .. } = overload
  (limit, normal) = (model.limits(@made)[source], model.carried(@made, source, []))
  (figures, blame) = text.cut_text(" Cause: load shifted from ")
  when = if @cuts == [after] { "" } else { " after {after} is cut," }
  start = if after == @cuts[0] { "the cut" } else { "the first cut" }
  expect figures
    == "OVERLOAD: {source} trips{when} at {load} W, over its {limit} W limit."
      + if normal > limit { " It already carried {normal} W before {start}." } else { "" }

  causes = model.causes(@made, overload)
    .map(cause => "{cause} ({if @has_tripped(cause) { "tripped" } else { "cut" }})")
  expect (blame is none) == causes.is_empty() and (blame is not none or normal > limit)
  (named, machines) = (blame else return).cut_text(" by ")
  expect named.split_text(" and ").map(cause => Text(cause)).sorted() == causes.sorted()
  expect machines == "{mention(model.movers(@made, source, before))}."
}

// Returns the lines of the report that should follow the overloads.
fn Case.lists(self) -> List<Text> {
  var lines = List<Text>()
  for lost, names in @machines([:dark]).group_by(name => @losses(@made.devices[name])) {
    lines.push("DARK: {mention(names)} (lost {lost.join(" and ")}).")
  }

  if lines.is_empty() and @outcome.overloads.is_empty() { lines.push("Nothing goes dark.") }
  running = @machines([:unaffected, :lost_cord])
  real = model.without_short_cords(@made)
  lists: List<(Text, List<Name>)> = [
    (
      "Running only if a short cord is replaced",
      running.filter(name => model.live_cords(real, real.devices[name], @outcome.off).is_empty()),
    ),
    ("On one cord", @machines([:lost_cord])),
    (
      "Running, but the switch is dark",
      running.filter(name => @has_dark_switch(@made.devices[name])),
    ),
    ("Had no power before the cut", @machines([:never_on])),
  ]
  for (title, names) in lists {
    if not names.is_empty() { lines.push("{title}: {mention(names)}.") }
  }

  if @cuts.size > 1 { lines.push("Cuts, in order: {@cuts.join(", ")}.") }
  lines
}

// Returns each thing that's off, and by itself would take a cord from the machine.
fn Case.losses(self, machine: Device) -> List<Name> {
  cords = model.live_cords(@made, machine, []).size
  @outcome.off.filter(lost => model.live_cords(@made, machine, [lost]).size < cords).sorted()
}

fn Case.check_report(self, rows: [List<Cell>]) {
  overloads = @outcome.overloads
  for at, overload in overloads { @check_overload(overload, text_of(rows[at])) }
  expect rows[overloads.size..].map(row => text_of(row)) == @lists()
  for row in rows {
    if text_of(row).starts_with("OVERLOAD") or text_of(row).starts_with("DARK") {
      expect row[0].is_red()
    }
  }
}

fn Case.check(self) {
  var driver = Driver.new(@made, standard)
  driver.cut(@cuts)
  @check_screen(Screen.new(driver.frame()), shows_all: false)
  panel = driver.press().words().list().join(" ")
  driver.session.resize(large)
  @check_screen(Screen.new(driver.frame()), shows_all: true)
  report = Screen.new(driver.frame("v")).dialog_lines("{@machines([:dark]).size} dark")
  @check_report(report)

  // The panel below the racks never drops a finding without saying so.
  expect panel.contains("v shows all") != report.all(row => panel.contains(text_of(row)))
  expect driver.state.work.plan.room.value == @made
}

test "the title, the faces, the feeds and the report agree with the model" (seed: Int) {
  set_time_limit(120s)
  Case.new(seed).check()
}

test "they agree where a finding is too long for one row" { Case.new(each(250, -29124980)).check() }

// Few rooms have one trip that causes another, so those are sought out.
test "they agree where there's each kind of finding, and where one trip causes another" {
  set_time_limit(120s)
  var lines = List<Text>(), cascades = 0
  for seed in 0..400 {
    case = Case.new(seed)
    if seed >= 40 and case.outcome.waves < 2 { continue }
    case.check()
    lines += case.lists()
    if case.outcome.waves > 1 { cascades += 1 }
  }

  expect cascades >= 5
  for start in ["DARK", "Nothing", "Running only", "On one", "Running, but", "Had no"] {
    expect lines.count(line => line.starts_with(start)) >= 2
  }
}
