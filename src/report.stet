// Puts a plan's problems, and the result of a failure test, into words.
import ./cables
import ./loads { Grid }
import ./outage { Fate, Outage, Trip, is_running }
import ./power
import ./room { Device, Jack, Name, Room, is_over }
import ./survey { Survey }

pub type Tone = alarm | caution | good | plain
pub data Line { tone: Tone, text: Text, counted: Counted? = none }

// The machines that a finding had too many of to name, for the full report to list under `title`.
pub data Counted { title: Text, machines: List<Name> }

const max_names = 8

fn alarm(take text: Text) -> Line { Line { tone: :alarm, text } }
fn caution(take text: Text) -> Line { Line { tone: :caution, text } }

// Returns what's wrong with a plan while nothing is cut, with the alarms first.
pub fn problems(built: Room, grid: Grid, surveyed: Survey) -> List<Line> {
  proved require surveyed.tried_on == grid
  claim every source: Name {
    if surveyed.is_at_risk(source) { result.size > 0 }
  }

  var lines = grid.limits.filter_map((source, limit) => load_problem(surveyed, source, limit))
  prove every source: Name {
    if surveyed.is_at_risk(source) { lines.size > 0 }
  }

  for position, rack in built.racks {
    load = built.rack_load(position)
    if is_over(load.kg, rack.limit_kg) {
      lines.push(alarm("Rack {rack.name} holds {load.kg} kg, over its {rack.limit_kg} kg limit."))
    }

    if is_over(load.watts, rack.limit_watts) {
      lines.push(
        alarm("Rack {rack.name} draws {load.watts} W, over its {rack.limit_watts} W limit.")
      )
    }
  }

  for name, device in built.devices {
    lines.extend(short_cables(built, name, device))
    if power_problem(built, grid, name, device) is some(line) { lines.push(line) }
  }

  lines.sorted_by(line => Int(line.tone))
}

fn load_problem(surveyed: Survey, source: Name, limit: Int) -> Line? {
  claim if surveyed.tried_on.limits.get(source) == limit {
    (result is not none) == surveyed.is_at_risk(source)
  }

  load = surveyed.normal.on(source)
  if is_over(load, limit) {
    return alarm("{source} carries {load} W, over its {limit} W limit.")
  }

  worst = try surveyed.worst.get(source)
  if not is_over(worst.load, limit) { return none }
  caution("{source} would trip at {worst.load} W, over its {limit} W limit, if {worst.cut} is cut.")
}

// The plan never has "0 problems" if a single cut would trip something.
pub proof fn a_trip_is_always_a_problem(built: Room, grid: Grid, surveyed: Survey, source: Name) {
  require surveyed.tried_on == grid, grid.limits.has(source)
  claim if outage.cut(surveyed.tried_on, []) returns _
      and outage.cut(surveyed.tried_on, [source]) returns found
      and problems(built, grid, surveyed) returns lines {
    found.trips.size == 0 or lines.size > 0
  }

  survey.no_trip_is_unforeseen(surveyed, source)
}

fn short_cables(built: Room, name: Name, device: Device) -> List<Line> {
  var lines = List<Line>()
  for jack in Jack.all {
    cable = device.cable(jack) else continue
    if cable.to is some(target) and cables.is_short(built, device, cable) {
      needed = cables.meters(cables.needed_cm(built, device, target))
      lines.push(
        alarm(
          "{name}'s {jack.title} is too short: {cables.meters(cable.cm)}, and {target} is {needed} away."
        )
      )
    }
  }

  lines
}

fn power_problem(built: Room, grid: Grid, name: Name, device: Device) -> Line? {
  supply = grid.supplies.get(name) else {
    return if power.chain_from(built, name).is_empty() {
      caution("{name} has no power.")
    } else {
      none
    }
  }

  match supply.redundancy() {
    :unpowered => caution("{name} has no power.")
    :one_cord if device.second_cord is not none =>
      caution("{name} has power on only one of its two cords.")
    :shared(source) => caution("{name} isn't redundant: both cords lead to {source}.")
    :one_cord | :redundant => none
  }
}

spec fn has_fate(name: Name, fate: Fate, grid: Grid, outcome: Outage) -> Bool {
  grid.supplies.get(name) is some(supply) and outage.fate_of(supply, outcome.off) == fate
}

fn machines_that(fate: Fate, grid: Grid, outcome: Outage) -> List<Name> {
  claim every name: Name { result.has(name) == has_fate(name, fate, grid, outcome) }
  claim result.size == outage.count_of(fate, grid, outcome.off)

  grid.supplies.filter_map((name, supply) => if outage.fate_of(supply, outcome.off) == fate {
    copy name
  } else {
    none
  })
}

pub fn headline(grid: Grid, outcome: Outage) -> Text {
  claim result
    == signed_decimal(outage.count_of(:dark, grid, outcome.off))
      + " dark, "
      + signed_decimal(outage.count_of(:lost_cord, grid, outcome.off))
      + " on one cord, "
      + outcome.trips.size.with_noun("overload", "overloads")

  dark = machines_that(:dark, grid, outcome).size
  survivors = machines_that(:lost_cord, grid, outcome).size
  "{dark} dark, {survivors} on one cord, {outcome.trips.size.with_noun("overload", "overloads")}"
}

// Returns what a test found, with the worst first.
pub fn findings(built: Room, grid: Grid, outcome: Outage) -> List<Line> {
  // Every trip has an alarm, and so has every group of dark machines.
  claim every trip in outcome.trips { result.has(trip_line(trip, outcome)) }
  claim every causes, names in dark_by_cause(grid, outcome) { result.has(dark_line(causes, names)) }
  claim if machines_that(:lost_cord, grid, outcome) returns names and names.size > 0 {
    result.has(names_line(:caution, "On one cord", names))
  }

  claim if outcome.cuts.size > 1 { result.has(cuts_line(outcome)) }

  // The all clear is given just when nothing trips or dies.
  claim result.any(line => line.tone is :good)
    == (outcome.trips.size == 0 and every name: Name { not has_fate(name, :dark, grid, outcome) })

  var lines = outcome.trips.map(trip => trip_line(trip, outcome))
  for causes, names in dark_by_cause(grid, outcome) { lines.push(dark_line(causes, names)) }

  prove every causes, names in dark_by_cause(grid, outcome) { lines.has(dark_line(causes, names)) }
  prove lines.is_empty()
    == (outcome.trips.size == 0 and every name: Name { not has_fate(name, :dark, grid, outcome) })
  if lines.is_empty() { lines.push(Line { tone: :good, text: "Nothing goes dark." }) }
  add_names(
    edit lines,
    :alarm,
    "Running only if a short cord is replaced",
    on_short_cords(built, grid, outcome),
  )
  add_names(edit lines, :caution, "On one cord", machines_that(:lost_cord, grid, outcome))
  add_names(
    edit lines,
    :caution,
    "Running, but the switch is dark",
    on_dark_switches(built, grid, outcome),
  )
  add_names(
    edit lines,
    :plain,
    "Had no power before the cut",
    machines_that(:never_on, grid, outcome),
  )
  if outcome.cuts.size > 1 { lines.push(cuts_line(outcome)) }
  lines
}

// A title has only the cuts that fit in it, and this has them all.
fn cuts_line(outcome: Outage) -> Line {
  Line { tone: :plain, text: "Cuts, in order: {outcome.cuts.join(", ")}." }
}

// Names the machines, or counts them if there are too many. Then they're kept to be listed later.
fn mention(title: Str, machines: [Name]) -> (Text, Counted?) {
  if machines.size <= max_names { return (machines.join(", "), none) }
  ("{machines.size} machines", Counted { title, machines })
}

fn dark_line(causes: Str, names: [Name]) -> Line {
  (machines, counted) = mention("Dark, having lost {causes}", names)
  Line { tone: :alarm, text: "DARK: {machines} (lost {causes}).", counted }
}

fn names_line(tone: Tone, title: Str, names: [Name]) -> Line {
  (machines, counted) = mention(title, names)
  Line { tone, text: "{title}: {machines}.", counted }
}

fn add_names(edit lines: List<Line>, tone: Tone, title: Str, names: [Name]) {
  if not names.is_empty() { lines.push(names_line(tone, title, names)) }
}

fn trip_line(trip: Trip, outcome: Outage) -> Line {
  (machines, counted) = mention("Shifted load onto {trip.source}", trip.shift.machines)
  when = if outcome.cuts.size > 1 { " after {outcome.cuts[trip.turn]} is cut," } else { "" }
  var text = "OVERLOAD: {trip.source} trips{when} at {trip.load} W, over its {trip.limit} W limit."
  if is_over(trip.normal_load, trip.limit) {
    first_cut = if trip.turn == 0 { "the cut" } else { "the first cut" }
    text.add(" It already carried {trip.normal_load} W before {first_cut}.")
  }

  if not trip.shift.causes.is_empty() {
    causes = trip.shift.causes.map(
      cause => "{cause} ({if outcome.has_tripped(cause) { "tripped" } else { "cut" }})"
    )
    text.add(" Cause: load shifted from {causes.join(" and ")} by {machines}.")
  }

  Line { tone: :alarm, text, counted }
}

// The findings leave a lone cut for a title to name, so `with_cuts` is for under one that can't.
pub data FullReport { lines: Frozen<List<Line>>, with_cuts: Frozen<List<Line>> }

// Returns the full report, for the screen and for its file.
pub fn in_full(built: Room, found: [Line], outcome: Outage) -> FullReport {
  // It begins with every finding or problem, in order.
  claim result.lines.size >= found.size and result.lines[..found.size] == found
  claim result.with_cuts.size >= found.size and result.with_cuts[..found.size] == found

  ending = if found.is_empty() {
    [Line { tone: :good, text: "None." }]
  } else {
    listings(built, found)
  }

  lines = Frozen.of(found + ending)
  if outcome.cuts.size != 1 { return FullReport { lines, with_cuts: lines } }
  FullReport { lines, with_cuts: Frozen.of(found + [cuts_line(outcome)] + ending) }
}

// Lists the machines of each finding that only counted them, with where they are.
fn listings(built: Room, found: [Line]) -> List<Line> {
  var lines = List<Line>()
  for finding in found {
    Counted { title, machines } = finding.counted else continue
    lines.push(Line { tone: :plain, text: "" })
    lines.push(Line { tone: finding.tone, text: "{title} ({machines.size} machines):" })
    for name in built.rack_by_rack(machines) {
      lines.push(Line { tone: :plain, text: "  {whereabouts(built, built.devices[name])}: {name}" })
    }
  }

  lines
}

fn whereabouts(built: Room, device: Device) -> Text {
  room.Place { rack, slot } = device.place
  slots = if device.units == 1 { "slot {slot}" } else { "slots {slot}-{device.top_slot()}" }
  "Rack {built.racks[rack].name}, {slots}"
}

// Groups the dark machines by what went off upstream of them.
fn dark_by_cause(grid: Grid, outcome: Outage) -> Map<Text, List<Name>> {
  claim every _, names in result {
    names.size > 0 and every name in names { has_fate(name, :dark, grid, outcome) }
  }

  claim every name: Name {
    if has_fate(name, :dark, grid, outcome) {
      any _, names in result { names.has(name) }
    }
  }

  var groups = Map<Text, List<Name>>()
  dark = machines_that(:dark, grid, outcome)
  for at, name in dark {
    invariant every done in dark[..at] {
      any causes: Text { groups.get(causes) is some(names) and names.has(done) }
    }

    supply = grid.supplies[name]
    var lost = (supply.first + supply.second).filter(source => outcome.off.has(source)).sorted()
    lost.dedup()
    key = lost.join(" and ")
    groups.get_or_insert(key, []).push(name)
    prove groups.get(key) is some(names) and names.has(name)
  }

  groups
}

// Returns the running machines that have a short cord on every path that's still live.
fn on_short_cords(built: Room, grid: Grid, outcome: Outage) -> List<Name> {
  grid.supplies.filter_map((name, supply) => {
    machine = built.devices[name]
    reaches = (loads.is_live(supply.first, outcome.off)
        and all_reach(built, machine, :first_cord, supply.first))
      or (loads.is_live(supply.second, outcome.off)
        and all_reach(built, machine, :second_cord, supply.second))
    if is_running(supply, outcome.off) and not reaches { copy name } else { none }
  })
}

// Whether a machine's cord is long enough, and so is that of each strip upstream of it.
fn all_reach(built: Room, machine: Device, jack: Jack, chain: power.Chain) -> Bool {
  if machine.cable(jack) is some(cord) and cables.is_short(built, machine, cord) { return false }
  not chain.any(
    source => built.devices.get(source) is some(strip)
      and cables.is_short(built, strip, strip.first_cord)
  )
}

// Whether a machine's network cable goes to a switch that the test has darkened.
fn has_dark_switch(machine: Device, grid: Grid, off: Set<Name>) -> Bool {
  machine.network?.to is some(switch) and outage.fate_of(grid.supplies[switch], off) is :dark
}

// Returns the running machines whose switch is dark.
fn on_dark_switches(built: Room, grid: Grid, outcome: Outage) -> List<Name> {
  grid.supplies.filter_map((name, supply) => {
    if is_running(supply, outcome.off) and has_dark_switch(built.devices[name], grid, outcome.off) {
      copy name
    } else {
      none
    }
  })
}
