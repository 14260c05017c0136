// The failure test: what happens to a room when some of its feeds or strips are cut.
import ./loads { Grid, Loads, is_live, load_on, watts_through }
import ./power { Supply }
import ./room { Name, Room, Watts }

// `lost_cord` is a machine that had two live cords, and survives on one. `never_on` had no power
// to lose.
pub type Fate = unaffected | lost_cord | dark | never_on

pub fn fate_of(supply: Supply, off: Set<Name>) -> Fate {
  claim (result is :unaffected | :lost_cord)
    == (is_live(supply.first, off) or is_live(supply.second, off))
  claim (result is :lost_cord)
    == (supply.first.size > 0
      and supply.second.size > 0
      and is_live(supply.first, off) != is_live(supply.second, off))
  claim (result is :never_on) == (supply.first.size == 0 and supply.second.size == 0)

  cords = [supply.first.size, supply.second.size].count(size => size > 0)
  live = [is_live(supply.first, off), is_live(supply.second, off)].count(is_on => is_on)
  if cords == 0 {
    :never_on
  } else if live == 0 {
    :dark
  } else if live < cords {
    :lost_cord
  } else {
    :unaffected
  }
}

pub fn is_running(supply: Supply, off: Set<Name>) -> Bool {
  fate_of(supply, off) is :unaffected | :lost_cord
}

// A feed or a strip that went off because it was overloaded.
pub data Trip {
  source: Name,
  wave: Int,  // 1 follows the cuts, 2 follows the trips of wave 1, and so on.
  limit: Watts,
  load: Int,
  normal_load: Int,  // With nothing off.
  shift: Shift,
}

// The machines whose load moved, and the cut or tripped sources that it moved from.
pub data Shift { machines: List<Name> = [], causes: Set<Name> = Set() }

// Returns what has gone off upstream of the cord that a surviving machine lost.
fn lost_sources(supply: Supply, off: Set<Name>) -> List<Name> {
  dead = if is_live(supply.first, off) { supply.second[..] } else { supply.first[..] }
  dead.filter(source => off.has(source))
}

// Whether a machine draws more through a source than it did with nothing off.
pub spec fn moves_onto(supply: Supply, source: Name, off: Set<Name>) -> Bool {
  watts_through(supply, source, off) > watts_through(supply, source, Set())
}

// Whether `cause` is off, and took a cord from a machine whose load then moved onto the source.
pub spec fn is_blamed(cause: Name, supply: Supply, source: Name, off: Set<Name>) -> Bool {
  off.has(cause)
    and (supply.first.has(cause) or supply.second.has(cause))
    and moves_onto(supply, source, off)
}

// Whether a shift names all the machines that moved and all the causes, and no others.
pub spec fn is_exact(shift: Shift, grid: Grid, source: Name, off: Set<Name>) -> Bool {
  has_machines = every name: Name {
    shift.machines.has(name)
      == (grid.supplies.get(name) is some(supply) and moves_onto(supply, source, off))
  }

  has_machines and every cause: Name {
    shift.causes.has(cause)
      == any _, supply in grid.supplies { is_blamed(cause, supply, source, off) }
  }
}

fn shift_onto(grid: Grid, source: Name, off: Set<Name>) -> Shift {
  claim is_exact(result, grid, source, off)
  claim every cause in result.causes { off.has(cause) }
  claim if load_on(grid, source, off) > load_on(grid, source, Set()) { result.causes.size > 0 }

  var shift = Shift {}
  for name, supply in grid.supplies {
    invariant shift.causes.size > 0 or every done, other in grid.supplies {
      _rest.has(done) or watts_through(other, source, off) <= watts_through(other, source, Set())
    }

    invariant every other: Name {
      shift.machines.has(other)
        == (not _rest.has(other)
          and grid.supplies.get(other) is some(done)
          and moves_onto(done, source, off))
    }

    invariant every cause: Name {
      shift.causes.has(cause) == any other, done in grid.supplies {
        not _rest.has(other) and is_blamed(cause, done, source, off)
      }
    }

    if watts_through(supply, source, off) > watts_through(supply, source, Set()) {
      causes = lost_sources(supply, off)
      prove causes.size > 0 and off.has(causes[0])
      prove every cause: Name { causes.has(cause) == is_blamed(cause, supply, source, off) }
      shift.machines.push(name)
      shift.causes.extend(causes)
      prove shift.causes.has(causes[0])
    }
  }

  shift
}

// A trip is real if its load was above its limit. It's explained if that was so from the start, or
// if it names something that went off.
pub spec fn is_explained(trip: Trip, off: Set<Name>) -> Bool {
  trip.load > trip.limit
    and (trip.normal_load > trip.limit or trip.shift.causes.size > 0)
    and every cause in trip.shift.causes { off.has(cause) }
}

// Whether a trip has the real figures and causes of its source, while these are off.
pub spec fn is_true_to(trip: Trip, grid: Grid, off: Set<Name>) -> Bool {
  grid.limits.get(trip.source) == trip.limit
    and trip.load == load_on(grid, trip.source, off)
    and trip.normal_load == load_on(grid, trip.source, Set())
    and is_exact(trip.shift, grid, trip.source, off)
}

// Whether each source that's overloaded while these are off has a trip in this wave.
pub spec fn misses_none(trips: [Trip], wave: Int, grid: Grid, off: Set<Name>) -> Bool {
  every source, limit in grid.limits {
    load_on(grid, source, off) <= limit
      or trips.any(trip => trip.source == source and trip.wave == wave)
  }
}

pub spec fn is_each_once(trips: [Trip]) -> Bool {
  every later in 0..trips.size {
    every earlier in 0..later { trips[earlier].source != trips[later].source }
  }
}

// Returns a trip for each source that's overloaded while these are off.
fn overloads(grid: Grid, off: Set<Name>, wave: Int) -> List<Trip> {
  claim misses_none(result, wave, grid, off)
  claim is_each_once(result) and every trip in result { not off.has(trip.source) }
  claim every trip in result {
    trip.wave == wave and is_explained(trip, off) and is_true_to(trip, grid, off)
  }

  now = grid.loads(off)
  normal = grid.loads(Set())
  var trips = List<Trip>()
  for source, limit in grid.limits {
    invariant is_each_once(trips) and every trip in trips { not _rest.has(trip.source) }

    load = now.on(source)
    if not room.is_over(load, limit) { continue }
    proof loads.what_is_off_carries_nothing(grid, source, off)
    shift = shift_onto(grid, source, off)
    trips.push(Trip { source, wave, limit, load, normal_load: normal.on(source), shift })
  }

  trips
}

// `off` has the cuts and the trips, and `loads` is what the other sources are left carrying.
pub data Outage { cuts: Set<Name>, trips: List<Trip>, off: Set<Name>, loads: Loads }

// Whether `off` has just the cuts, and the trips that came before this wave.
pub spec fn is_off_before(wave: Int, off: Set<Name>, cuts: Set<Name>, trips: [Trip]) -> Bool {
  every name: Name {
    off.has(name) == (cuts.has(name) or trips.any(trip => trip.source == name and trip.wave < wave))
  }
}

// Whether a trip is what the cuts and the earlier trips bring about, and all else that they
// overload trips with it.
pub spec fn follows(trip: Trip, grid: Grid, cuts: Set<Name>, trips: [Trip]) -> Bool {
  any off: Set<Name> {
    is_off_before(trip.wave, off, cuts, trips)
      and is_true_to(trip, grid, off)
      and misses_none(trips, trip.wave, grid, off)
  }
}

// Makes the cuts together, and then trips all that's overloaded, until nothing is.
pub fn cut(grid: Grid, cuts: Set<Name>) -> Outage {
  // No overload is missed, nothing goes off unreported, and every report has its cause.
  claim every source, limit in grid.limits { load_on(grid, source, result.off) <= limit }
  claim every name: Name {
    result.off.has(name) == (cuts.has(name) or result.trips.any(trip => trip.source == name))
  }

  claim every trip in result.trips { is_explained(trip, result.off) }
  claim every trip in result.trips { grid.limits.get(trip.source) == trip.limit }
  claim every source: Name { result.loads.on(source) == load_on(grid, source, result.off) }

  // Nothing is made up: neither a cut, nor a trip, nor a trip's figures or causes.
  claim identical(result.cuts, cuts)
  claim every trip in result.trips { follows(trip, grid, cuts, result.trips) }

  // Nothing is reported as both cut and tripped, or as tripping twice.
  claim every trip in result.trips { not cuts.has(trip.source) }
  claim is_each_once(result.trips)
  claim terminates

  var off = copy cuts, trips = List<Trip>(), wave = 1
  loop {
    invariant every trip in trips { is_explained(trip, off) }
    invariant every trip in trips { trip.wave < wave and follows(trip, grid, cuts, trips) }
    invariant is_off_before(wave, off, cuts, trips)
    decreases grid.limits.keys().count(source => not off.has(source))

    tripped = overloads(grid, off, wave)
    if tripped.is_empty() { return Outage { cuts, trips, loads: grid.loads(off), off } }

    // A source that's off carries nothing, so none trips twice and this ends.
    off.extend(tripped.map(trip => trip.source))
    trips.extend(tripped)
    wave += 1
  }
}

// A machine is never shown as running if both of its cords lead to something that's off. An
// unplugged cord counts as one that does.
pub proof fn no_power_is_never_running(
  wiring: Room,
  machine: room.Device,
  off: Set<Name>,
  first_off: Name,
  second_off: Name,
  steps: Int,
) {
  require off.has(first_off), off.has(second_off)
  require if machine.first_cord.to is some(plug) { power.leads_to(wiring, plug, first_off, steps) }
  require if machine.second_cord?.to is some(plug) {
    power.leads_to(wiring, plug, second_off, steps)
  }

  claim fate_of(power.supply_of(wiring, machine), off) is :dark | :never_on

  if machine.first_cord.to is some(plug) {
    power.nothing_upstream_is_missed(
      wiring,
      power.trace_upstream(wiring, plug),
      plug,
      first_off,
      steps,
    )
  }

  if machine.second_cord?.to is some(plug) {
    power.nothing_upstream_is_missed(
      wiring,
      power.trace_upstream(wiring, plug),
      plug,
      second_off,
      steps,
    )
  }
}

// It takes more than one feed or strip going off to darken a machine that's called redundant. One
// cut can do that, by way of a trip.
pub proof fn redundant_survives_any_one_loss(supply: Supply, off: Set<Name>, lost: Name) {
  require supply.redundancy() is :redundant
  require every name in off { name == lost }
  claim fate_of(supply, off) is :unaffected | :lost_cord
}

// If one cut darkens a machine that's called redundant, the test lists a trip upstream of it.
pub proof fn redundant_only_dies_of_a_listed_trip(
  grid: Grid,
  supply: Supply,
  cuts: Set<Name>,
  lost: Name,
) {
  require supply.redundancy() is :redundant
  require every name in cuts { name == lost }
  claim if cut(grid, cuts) returns found {
    fate_of(supply, found.off) is :unaffected | :lost_cord
      or found.trips.any(trip => supply.first.has(trip.source) or supply.second.has(trip.source))
  }
}
