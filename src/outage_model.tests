// Compares the failure test with a slow model on generated rooms. The model is written from the
// spec's words, and calls none of the program's functions.
import random
import ./catalog { Model }
import ./loads { Grid }
import ./outage
import ./room { Cable, Device, Feed, Name, Place, Rack, Room }

type Pick = Int where 0 <= it < 12
type Load = Int where 0 <= it <= 9
type Limit = Int where 0 <= it <= 30

data Source { upstream: Pick, limit: Limit, is_cut: Pick }
data Machine { watts: Load, first: Pick, second: Pick }

// Sources s0 to s4 are feeds, and s5 to s9 are strips. A pick beyond those is left unplugged.
fn room_of(sources: [Source; 10], machines: [Machine]) -> Room {
  var made = Room { racks: [Rack { name: "rack", units: 1, limit_kg: 0, limit_watts: 0 }] }
  place = Place { rack: 0, slot: 1 }
  for at, source in sources {
    upstream: Name? = if at < 2 or source.upstream == 11 { none } else { "s{source.upstream % at}" }
    if at < 5 {
      made.feeds["s{at}"] = Feed { limit_watts: source.limit, upstream }
    } else {
      made.devices["s{at}"] = Device {
        ..Model.strip_16a.device(place),
        watts: source.limit,
        first_cord: Cable { cm: 1, to: upstream },
      }
    }
  }

  for at, machine in machines {
    made.devices["m{at}"] = Device {
      ..Model.web.device(place),
      watts: machine.watts,
      first_cord: cord(machine.first),
      second_cord: cord(machine.second),
    }
  }

  made
}

fn cord(pick: Pick) -> Cable {
  Cable { cm: 1, to: if pick < 10 { "s{5 + pick % 5}" } else { none } }
}

fn has_power(made: Room, plug: Name?, off: [Name]) -> Bool {
  source = plug else return false
  if off.has(source) { return false }
  match made.feeds.get(source) {
    some(feed) => feed.upstream is none or has_power(made, feed.upstream, off)
    none => has_power(made, made.devices[source].first_cord.to, off)
  }
}

fn live_cords(made: Room, machine: Device, off: [Name]) -> List<Name> {
  [machine.first_cord.to, machine.second_cord?.to].filter_map(
    plug => if has_power(made, plug, off) { plug } else { none }
  )
}

// A source carries what its own sockets draw.
fn carried(made: Room, source: Name, off: [Name]) -> Int {
  var total = 0
  for name, feed in made.feeds {
    if feed.upstream == source { total += carried(made, name, off) }
  }

  for name, device in made.devices {
    if device.kind is :strip {
      if device.first_cord.to == source { total += carried(made, name, off) }
      continue
    }

    cords = live_cords(made, device, off)
    for at, plug in cords {
      if plug == source { total += (device.watts + cords.size - 1 - at) / cords.size }
    }
  }

  total
}

// Returns the machines that would load a source more while these are off, if each were by itself.
fn movers(made: Room, source: Name, off: [Name]) -> List<Name> {
  made.devices.keys().filter(name => {
    var alone = copy made
    alone.devices.retain((other, device) => other == name or device.kind is :strip)
    carried(alone, source, off) > carried(alone, source, [])
  })
}

// `off` is what had gone off before the trip.
fn compare_causes(made: Room, trip: outage.Trip, off: [Name]) {
  moved = movers(made, trip.source, off)
  causes =
    off.filter(lost => moved.any(name => live_cords(made, made.devices[name], [lost]).size == 1))
  expect trip.shift.machines == moved and trip.shift.causes == Set.of(causes)
  expect trip.normal_load == carried(made, trip.source, [])

  // An operator who puts back all that's blamed is rid of the extra load.
  expect carried(made, trip.source, off.filter(lost => not trip.shift.causes.has(lost)))
    <= trip.normal_load
}

fn compare(sources: [Source; 10], machines: [Machine]) -> Int {
  made = room_of(sources, machines)
  names: List<Name> = List.filled_by(10, at => "s{at}")
  var off = List<Name>()
  for at, source in sources {
    if source.is_cut == 1 { off.push(names[at]) }
  }

  grid = Grid.new(made)
  found = outage.cut(grid, Set.of(off))

  var trips = List<(Name, Int, Int)>(), waves = 0
  loop {
    before = copy off
    for at, name in names {
      load = carried(made, name, before)
      if load > sources[at].limit {
        trips.push((name, waves + 1, load))
        off.push(name)
      }
    }

    if off == before { break }
    waves += 1
    for trip in found.trips {
      if trip.wave == waves { compare_causes(made, trip, before) }
    }
  }

  expect found.trips.map(trip => (trip.source, trip.wave, trip.load)) == trips
  for name in names { expect found.loads.on(name) == carried(made, name, off) }
  for name, supply in grid.supplies {
    machine = made.devices[name]
    expected: outage.Fate = match (
      live_cords(made, machine, []).size,
      live_cords(made, machine, off).size,
    ) {
      (0, _) => :never_on
      (_, 0) => :dark
      (2, 1) => :lost_cord
      else => :unaffected
    }

    expect outage.fate_of(supply, found.off) == expected
    survives_any_cut = names.all(lost => not live_cords(made, machine, [lost]).is_empty())
    expect (supply.redundancy() is :redundant) == survives_any_cut
  }

  // A cause went off before the trip that it explains, and took a cord from a machine that's named.
  for trip in found.trips {
    for cause in trip.shift.causes {
      expect found.cuts.has(cause)
        or found.trips.any(other => other.source == cause and other.wave < trip.wave)
      expect trip.shift.machines.any(
        name => live_cords(made, made.devices[name], [cause]).size == 1
      )
    }
  }

  waves
}

test "the failure test agrees with the model" (sources: [Source; 10], machines: List<Machine>) {
  _ = compare(sources, machines)
}

// Generated values lean toward zero, so few of those rooms have one trip that causes another.
test "it agrees on evenly drawn rooms, some of which trip in several waves" {
  var rng = random.new(1), cascades = 0
  for _ in 0..500 {
    var sources = [Source { upstream: 0, limit: 0, is_cut: 0 }; 10]
    for edit source in sources {
      source = Source { upstream: rng.below(12), limit: rng.below(26) + 5, is_cut: rng.below(12) }
    }

    machines = List.filled_by(7, _ => Machine {
      watts: rng.below(10),
      first: rng.below(12),
      second: rng.below(12),
    })

    if compare(sources, machines) > 1 { cascades += 1 }
  }

  expect cascades >= 20
}
