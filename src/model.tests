// A slow model of the room's rules, for tests to compare the program with. It's written from the
// words of SPEC.md, README.md and NOTES.md, and calls none of the program's functions.
import ./outage { Fate }
import ./room { Cable, Device, Name, Room }

pub fn has_power(made: Room, plug: Name?, off: [Name]) -> Bool {
  source = plug else return false
  if off.has(source) { return false }
  match made.feeds.get(source) {
    some(feed) => feed.upstream is none or has_power(made, feed.upstream, off)
    none => has_power(made, made.devices[source].first_cord.to, off)
  }
}

pub fn live_cords(made: Room, machine: Device, off: [Name]) -> List<Name> {
  [machine.first_cord.to, machine.second_cord?.to].filter_map(
    plug => if has_power(made, plug, off) { plug } else { none }
  )
}

// A source carries what its own sockets draw.
pub fn carried(made: Room, source: Name, off: [Name]) -> Int {
  var total = 0
  for name, feed in made.feeds {
    if feed.upstream == source { total += carried(made, name, off) }
  }

  for name, device in made.devices {
    if device.kind is :strip {
      if device.first_cord.to == source { total += carried(made, name, off) }
      continue
    }

    cords = live_cords(made, device, off)
    for at, plug in cords {
      if plug == source { total += (device.watts + cords.size - 1 - at) / cords.size }
    }
  }

  total
}

// Returns the machines that would load a source more while these are off, if each were by itself.
pub fn movers(made: Room, source: Name, off: [Name]) -> List<Name> {
  made.devices.keys().filter(name => {
    var alone = copy made
    alone.devices.retain((other, device) => other == name or device.kind is :strip)
    carried(alone, source, off) > carried(alone, source, [])
  })
}

// Returns each feed and strip, with its limit.
pub fn limits(made: Room) -> Map<Name, Int> {
  var found = Map<Name, Int>()
  for name, feed in made.feeds { found[name] = feed.limit_watts }
  for name, device in made.devices {
    if device.kind is :strip { found[name] = device.watts }
  }

  found
}

// `after` is the latest cut, and `before` is all that had gone off by then.
pub data Overload { source: Name, after: Name, wave: Int, load: Int, before: List<Name> }

// `waves` is the most that followed any one cut.
pub data Outcome { overloads: List<Overload>, off: List<Name>, waves: Int }

// After each cut, all that it overloads trips, wave after wave, before the next cut is made.
pub fn outcome(made: Room, cuts: [Name]) -> Outcome {
  var off = List<Name>(), overloads = List<Overload>(), waves = 0
  for after in cuts {
    off.push_unique(after)
    var wave = 1
    loop {
      before = copy off
      for source, limit in limits(made) {
        load = carried(made, source, before)
        if load > limit {
          overloads.push(Overload { source, after, wave, load, before })
          off.push(source)
        }
      }

      if off == before { break }
      waves = max(waves, wave)
      wave += 1
    }
  }

  Outcome { overloads, off, waves }
}

// Returns each thing that was off, and by itself takes a cord from a machine that moved.
pub fn causes(made: Room, overload: Overload) -> List<Name> {
  moved = movers(made, overload.source, overload.before)
  overload.before.filter(
    lost => moved.any(name => live_cords(made, made.devices[name], [lost]).size == 1)
  )
}

pub fn fate(made: Room, machine: Device, off: [Name]) -> Fate {
  match (live_cords(made, machine, []).size, live_cords(made, machine, off).size) {
    (0, _) => :never_on
    (_, 0) => :dark
    (2, 1) => :lost_cord
    else => :unaffected
  }
}

// Returns a rack's weight, and the full draw of its machines.
pub fn rack_load(made: Room, rack: Int) -> (Int, Int) {
  inside = made.devices.values().filter(device => device.place.rack == rack)
  machines = inside.filter(device => device.kind is not :strip)
  (inside.sum(device => device.kg), machines.sum(machine => machine.watts))
}

pub fn top_slot(device: Device) -> Int { device.place.slot + device.units - 1 }

// Walks a cable's route a slot and a rack at a time, and returns its length in millimeters.
pub fn route_mm(made: Room, from: Device, target: Name) -> Int {
  end = made.devices.get(target)
  var rack: Int = from.place.rack, slot = top_slot(from), mm = 400
  if end?.place.rack != from.place.rack {
    mm += 300
    loop {
      while slot < made.racks[rack].units { (slot, mm) = (slot + 1, mm + 45) }
      goal = end?.place.rack else return mm
      if rack == goal { break }
      (rack, mm) = (rack + (goal - rack).sign(), mm + 600)
    }

    mm += 300
  }

  mm + 45 * (slot - top_slot(made.devices[target])).abs()
}

pub fn is_short(made: Room, from: Device, cable: Cable?) -> Bool {
  some(Cable { cm, to: some(target) }) = cable else return false
  10 * cm < route_mm(made, from, target)
}

pub fn cables(device: Device) -> [Cable?; 3] {
  [device.first_cord, device.second_cord, device.network]
}

// Returns the mains feed that a live cord leads to.
pub fn mains_of(made: Room, plug: Name) -> Name {
  next = if made.feeds.get(plug) is some(feed) {
    feed.upstream
  } else {
    made.devices[plug].first_cord.to
  }

  if next is some(upstream) { mains_of(made, upstream) } else { plug }
}

// Returns the room as it would be if no cable that's too short were plugged in.
pub fn without_short_cords(made: Room) -> Room {
  var real = copy made
  for _, edit device in real.devices {
    if is_short(made, device, device.first_cord) { device.first_cord.to = none }
    if is_short(made, device, device.second_cord) { device.second_cord = none }
  }

  real
}

// Whether a machine would keep a live cord, whichever one feed or strip were off.
pub fn survives_any_loss(made: Room, machine: Device) -> Bool {
  limits(made).all((lost, _) => not live_cords(made, machine, [lost]).is_empty())
}

// Returns the machines that a test leaves dark and on one cord, and its overloads.
pub fn counts(made: Room, cuts: [Name]) -> (Int, Int, Int) {
  Outcome { overloads, off, .. } = outcome(made, cuts)
  fates = made.devices.values()
    .filter(device => device.kind is not :strip)
    .map(machine => fate(made, machine, off))
  (fates.count(met => met is :dark), fates.count(met => met is :lost_cord), overloads.size)
}

// Returns the most that a source carries straight after one cut, or after any wave of its trips.
pub fn peak(made: Room, source: Name, tested: Outcome) -> Int {
  var most = carried(made, source, tested.off)
  for overload in tested.overloads { most = max(most, carried(made, source, overload.before)) }
  most
}

// Returns the feeds below this one, each followed by its own.
fn feeds_below(made: Room, upstream: Name?) -> List<Name> {
  var found = List<Name>()
  for name, feed in made.feeds {
    if feed.upstream == upstream { found += [name] + feeds_below(made, name) }
  }

  found
}

// Returns the devices rack by rack, from the top down.
pub fn walk_racks(made: Room) -> List<Name> {
  var found = List<Name>()
  for at, rack in made.racks {
    for slot in reverse 1..rack.units + 1 {
      for name, device in made.devices {
        if device.place.rack == at and device.place.slot == slot { found.push(name) }
      }
    }
  }

  found
}

// A source, and the dark machines, those on one cord and the overloads once it's cut.
pub type Row = (Text, Int, Int, Int)

// Each row goes in below all that are as bad or worse.
pub fn survey(made: Room, cuts: [Name]) -> List<Row> {
  off = outcome(made, cuts).off
  strips = walk_racks(made).filter(name => made.devices[name].kind is :strip)
  var rows = List<Row>()
  for source in feeds_below(made, none) + strips {
    if off.has(source) { continue }
    (dark, survivors, overloads) = counts(made, cuts + [source])
    at = rows.count(row => (row.1, row.3, row.2) >= (dark, overloads, survivors))
    rows.insert(at, (source, dark, survivors, overloads))
  }

  rows
}

// Returns the test of each single cut, in the survey's order.
pub fn single_cuts(made: Room) -> List<(Text, Outcome)> {
  survey(made, []).map(row => (row.0, outcome(made, [Name.of(row.0) else panic("it's a name")])))
}

// Returns a source's worst load and the first cut that brings it, if any cut raises its load.
pub fn worst(made: Room, source: Name, tests: [(Text, Outcome)]) -> (Int, Text)? {
  peaks = tests.map(((_, tested)) => peak(made, source, tested))
  most = try peaks.max()
  if most <= carried(made, source, []) { return none }
  (most, tests[try peaks.find(most)].0)
}

// Returns the last letter or digit that has only a space, a hyphen, an underscore or an end of the
// name on each side.
fn lone_letter(name: Name) -> Char? {
  chars = " {name.upper_ascii()} ".char_list()
  for at in reverse 1..chars.size - 1 {
    is_alone = [chars[at - 1], chars[at + 1]].all(char => char is ' ' | '-' | '_')
    if is_alone and chars[at] is 'A'..='Z' | '0'..='9' { return chars[at] }
  }

  none
}

// Returns the letters of the mains feeds, in the room's order.
pub fn letters(made: Room) -> List<Char> {
  mains = made.feeds.keys().filter(name => made.feeds[name].upstream is none)
  lone = mains.map(name => lone_letter(name))
  var given = List<Char>()
  for at, name in mains {
    if lone[at] is some(letter) and not lone[..at].has(letter) {
      given.push(letter)
      continue
    }

    choices = "{name.cut_last(' ').1 else name}ABCDEFGHIJKLMNOPQRSTUVWXYZ".upper_ascii().char_list()
    left = choices.filter(
      char => char is 'A'..='Z' | '0'..='9' and not lone.has(char) and not given.has(char)
    )
    given.push(left.first() else '#')
  }

  given
}
