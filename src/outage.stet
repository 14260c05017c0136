// The failure test: what happens to a room when some of its feeds or strips are cut.
import ./loads { Grid, Loads, is_live, load_on, watts_through }
import ./power { Supply }
import ./room { Name, Room, Watts }

// `lost_cord` is a machine that had two live cords, and survives on one. `never_on` had no power
// to lose.
pub type Fate = unaffected | lost_cord | dark | never_on

pub fn fate_of(supply: Supply, off: Set<Name>) -> Fate {
  claim (result is :unaffected | :lost_cord)
    == (is_live(supply.first, off) or is_live(supply.second, off))
  claim (result is :lost_cord)
    == (supply.first.size > 0
      and supply.second.size > 0
      and is_live(supply.first, off) != is_live(supply.second, off))
  claim (result is :never_on) == (supply.first.size == 0 and supply.second.size == 0)

  cords = [supply.first.size, supply.second.size].count(size => size > 0)
  live = [is_live(supply.first, off), is_live(supply.second, off)].count(is_on => is_on)
  if cords == 0 {
    :never_on
  } else if live == 0 {
    :dark
  } else if live < cords {
    :lost_cord
  } else {
    :unaffected
  }
}

// A feed or a strip that went off because it was overloaded.
pub data Trip {
  source: Name,
  wave: Int,  // 1 follows the cuts, 2 follows the trips of wave 1, and so on.
  limit: Watts,
  load: Int,
  normal_load: Int,  // With nothing off.
  shift: Shift,
}

// The machines whose load moved, and the cut or tripped sources that it moved from.
pub data Shift { machines: List<Name> = [], causes: Set<Name> = Set() }

// Returns what has gone off upstream of the cord that a surviving machine lost.
fn lost_sources(supply: Supply, off: Set<Name>) -> List<Name> {
  dead = if is_live(supply.first, off) { supply.second[..] } else { supply.first[..] }
  dead.filter(source => off.has(source))
}

fn shift_onto(grid: Grid, source: Name, off: Set<Name>) -> Shift {
  claim every cause in result.causes { off.has(cause) }
  claim if load_on(grid, source, off) > load_on(grid, source, Set()) { result.causes.size > 0 }

  var shift = Shift {}
  for name, supply in grid.supplies {
    invariant shift.causes.size > 0 or every done, other in grid.supplies {
      _rest.has(done) or watts_through(other, source, off) <= watts_through(other, source, Set())
    }

    if watts_through(supply, source, off) > watts_through(supply, source, Set()) {
      causes = lost_sources(supply, off)
      prove causes.size > 0 and off.has(causes[0])
      shift.machines.push(name)
      shift.causes.extend(causes)
      prove shift.causes.has(causes[0])
    }
  }

  shift
}

// A trip is real if its load was above its limit. It's explained if that was so from the start, or
// if it names something that went off.
pub spec fn is_explained(trip: Trip, off: Set<Name>) -> Bool {
  trip.load > trip.limit
    and (trip.normal_load > trip.limit or trip.shift.causes.size > 0)
    and every cause in trip.shift.causes { off.has(cause) }
}

// Returns a trip for each source that's overloaded while these are off.
fn overloads(grid: Grid, off: Set<Name>, wave: Int) -> List<Trip> {
  claim every source, limit in grid.limits {
    if load_on(grid, source, off) > limit { result.any(trip => trip.source == source) }
  }

  claim every trip in result {
    is_explained(trip, off)
      and grid.limits.get(trip.source) == trip.limit
      and trip.load == load_on(grid, trip.source, off)
      and trip.normal_load == load_on(grid, trip.source, Set())
  }

  now = grid.loads(off)
  normal = grid.loads(Set())
  var trips = List<Trip>()
  for source, limit in grid.limits {
    load = now.on(source)
    if not room.is_over(load, limit) { continue }
    shift = shift_onto(grid, source, off)
    trips.push(Trip { source, wave, limit, load, normal_load: normal.on(source), shift })
  }

  trips
}

// `off` has the cuts and the trips, and `loads` is what the other sources are left carrying.
pub data Outage { cuts: Set<Name>, trips: List<Trip>, off: Set<Name>, loads: Loads }

// Makes the cuts together, and then trips all that's overloaded, until nothing is.
pub fn cut(grid: Grid, cuts: Set<Name>) -> Outage {
  // No overload is missed, nothing goes off unreported, and every report has its cause.
  claim every source, limit in grid.limits { load_on(grid, source, result.off) <= limit }
  claim every name: Name {
    result.off.has(name) == (cuts.has(name) or result.trips.any(trip => trip.source == name))
  }

  claim every trip in result.trips { is_explained(trip, result.off) }
  claim every trip in result.trips { grid.limits.get(trip.source) == trip.limit }
  claim every source: Name { result.loads.on(source) == load_on(grid, source, result.off) }

  var off = copy cuts, trips = List<Trip>(), wave = 1
  loop {
    invariant every trip in trips { is_explained(trip, off) }

    tripped = overloads(grid, off, wave)
    if tripped.is_empty() { return Outage { cuts, trips, loads: grid.loads(off), off } }

    // A source that's off carries nothing, so none trips twice and this ends.
    off.extend(tripped.map(trip => trip.source))
    trips.extend(tripped)
    wave += 1
  }
}

// A machine is never shown as running if both of its cords lead to something that's off. An
// unplugged cord counts as one that does.
pub proof fn no_power_is_never_running(
  wiring: Room,
  machine: room.Device,
  off: Set<Name>,
  first_off: Name,
  second_off: Name,
  steps: Int,
) {
  require off.has(first_off), off.has(second_off)
  require if machine.first_cord.to is some(plug) { power.leads_to(wiring, plug, first_off, steps) }
  require if machine.second_cord?.to is some(plug) {
    power.leads_to(wiring, plug, second_off, steps)
  }

  claim fate_of(power.supply_of(wiring, machine), off) is :dark | :never_on

  if machine.first_cord.to is some(plug) {
    power.nothing_upstream_is_missed(
      wiring,
      power.trace_upstream(wiring, plug),
      plug,
      first_off,
      steps,
    )
  }

  if machine.second_cord?.to is some(plug) {
    power.nothing_upstream_is_missed(
      wiring,
      power.trace_upstream(wiring, plug),
      plug,
      second_off,
      steps,
    )
  }
}

// It takes more than one feed or strip going off to darken a machine that's called redundant.
pub proof fn redundant_survives_any_one_loss(supply: Supply, off: Set<Name>, lost: Name) {
  require supply.redundancy() is :redundant
  require every name in off { name == lost }
  claim fate_of(supply, off) is :unaffected | :lost_cord
}
