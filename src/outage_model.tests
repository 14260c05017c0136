// Compares the failure test with a slow model on generated rooms.
import random
import ./catalog { Model }
import ./loads { Grid }
import ./model { carried, live_cords }
import ./outage
import ./room { Cable, Device, Feed, Name, Place, Rack, Room }

type Pick = Int where 0 <= it < 12
type Load = Int where 0 <= it <= 9
type Limit = Int where 0 <= it <= 30

// A source is cut if its turn is 1, 2 or 3, and the lowest go first.
data Source { upstream: Pick, limit: Limit, turn: Pick }
data Machine { watts: Load, first: Pick, second: Pick }

// Sources s0 to s4 are feeds, and s5 to s9 are strips. A pick beyond those is left unplugged.
fn room_of(sources: [Source; 10], machines: [Machine]) -> Room {
  var made = Room { racks: [Rack { name: "rack", units: 1, limit_kg: 0, limit_watts: 0 }] }
  place = Place { rack: 0, slot: 1 }
  for at, source in sources {
    upstream: Name? = if at < 2 or source.upstream == 11 { none } else { "s{source.upstream % at}" }
    if at < 5 {
      made.feeds["s{at}"] = Feed { limit_watts: source.limit, upstream }
    } else {
      made.devices["s{at}"] = Device {
        ..Model.strip_16a.device(place),
        watts: source.limit,
        first_cord: Cable { cm: 1, to: upstream },
      }
    }
  }

  for at, machine in machines {
    made.devices["m{at}"] = Device {
      ..Model.web.device(place),
      watts: machine.watts,
      first_cord: cord(machine.first),
      second_cord: cord(machine.second),
    }
  }

  made
}

fn cord(pick: Pick) -> Cable {
  Cable { cm: 1, to: if pick < 10 { "s{5 + pick % 5}" } else { none } }
}

fn compare_causes(made: Room, trip: outage.Trip, expected: model.Overload) {
  expect trip.shift.machines == model.movers(made, trip.source, expected.before)
  expect trip.shift.causes == Set.of(model.causes(made, expected))
  expect trip.normal_load == carried(made, trip.source, [])

  // An operator who puts back all that's blamed is rid of the extra load.
  still_off = expected.before.filter(lost => not trip.shift.causes.has(lost))
  expect carried(made, trip.source, still_off) <= trip.normal_load
}

fn compare(sources: [Source; 10], machines: [Machine]) -> Int {
  made = room_of(sources, machines)
  names: List<Name> = List.filled_by(10, at => "s{at}")
  var cuts = List<Name>()
  for turn in 1..=3 {
    for at, source in sources {
      if source.turn == turn { cuts.push(names[at]) }
    }
  }

  grid = Grid.new(made)
  found = outage.cut(grid, cuts)
  model.Outcome { overloads, off, waves } = model.outcome(made, cuts)
  expect found.trips.map(trip => (trip.source, cuts[trip.turn], trip.wave, trip.load))
    == overloads.map(overload => (overload.source, overload.after, overload.wave, overload.load))
  for at, trip in found.trips { compare_causes(made, trip, overloads[at]) }
  for name in names { expect found.loads.on(name) == carried(made, name, off) }
  for name, supply in grid.supplies {
    machine = made.devices[name]
    expect outage.fate_of(supply, found.off) == model.fate(made, machine, off)
    expect (supply.redundancy() is :redundant) == model.survives_any_loss(made, machine)
  }

  // A cause went off before the trip that it explains, and took a cord from a machine that's named.
  for trip in found.trips {
    for cause in trip.shift.causes {
      expect cuts[..trip.turn + 1].has(cause)
        or found.trips.any(
          other => other.source == cause and (other.turn, other.wave) < (trip.turn, trip.wave)
        )
      expect trip.shift.machines.any(
        name => live_cords(made, made.devices[name], [cause]).size == 1
      )
    }
  }

  waves
}

test "the failure test agrees with the model" (sources: [Source; 10], machines: List<Machine>) {
  _ = compare(sources, machines)
}

// Generated values lean toward zero, so few of those rooms have one trip that causes another.
test "it agrees on evenly drawn rooms, some of which trip in several waves" {
  var rng = random.new(1), cascades = 0
  for _ in 0..1000 {
    var sources = [Source { upstream: 0, limit: 0, turn: 0 }; 10]
    for edit source in sources {
      source = Source { upstream: rng.below(12), limit: rng.below(26) + 5, turn: rng.below(12) }
    }

    machines = List.filled_by(7, _ => Machine {
      watts: rng.below(10),
      first: rng.below(12),
      second: rng.below(12),
    })

    if compare(sources, machines) > 1 { cascades += 1 }
  }

  expect cascades >= 20
}
