// The failure test: what happens to a room when some of its feeds or strips are cut.
import ./cascade
import ./loads { Grid, Loads, is_live, load_on, watts_through }
import ./power { Supply }
import ./room { Name, Room, Watts }

// `lost_cord` is a machine that had two live cords, and survives on one. `never_on` had no power
// to lose.
pub type Fate = unaffected | lost_cord | dark | never_on

pub fn fate_of(supply: Supply, off: Set<Name>) -> Fate {
  claim (result is :unaffected | :lost_cord)
    == (is_live(supply.first, off) or is_live(supply.second, off))
  claim (result is :lost_cord)
    == (supply.first.size > 0
      and supply.second.size > 0
      and is_live(supply.first, off) != is_live(supply.second, off))
  claim (result is :never_on) == (supply.first.size == 0 and supply.second.size == 0)

  cords = [supply.first.size, supply.second.size].count(size => size > 0)
  live = [is_live(supply.first, off), is_live(supply.second, off)].count(is_on => is_on)
  if cords == 0 {
    :never_on
  } else if live == 0 {
    :dark
  } else if live < cords {
    :lost_cord
  } else {
    :unaffected
  }
}

pub fn is_running(supply: Supply, off: Set<Name>) -> Bool {
  fate_of(supply, off) is :unaffected | :lost_cord
}

// How many machines meet this fate while these are off.
pub spec fn count_of(fate: Fate, grid: Grid, off: Set<Name>) -> Int {
  grid.supplies.values().count(supply => fate_of(supply, off) == fate)
}

// A feed or a strip that went off because it was overloaded.
pub data Trip {
  source: Name,
  turn: Size,  // The position of the cut that it came after.
  wave: Int,   // 1 follows that cut, 2 follows the trips of wave 1, and so on.
  limit: Watts,
  load: Int,
  normal_load: Int,  // With nothing off.
  shift: Shift,
}

// The machines whose load moved, and the cut or tripped sources that it moved from.
pub data Shift { machines: List<Name> = [], causes: Set<Name> = Set() }

// Returns what has gone off upstream of the cord that a surviving machine lost.
fn lost_sources(supply: Supply, off: Set<Name>) -> List<Name> {
  dead = if is_live(supply.first, off) { supply.second[..] } else { supply.first[..] }
  dead.filter(source => off.has(source))
}

// Whether a machine draws more through a source than it did with nothing off.
pub spec fn moves_onto(supply: Supply, source: Name, off: Set<Name>) -> Bool {
  watts_through(supply, source, off) > watts_through(supply, source, Set())
}

// Whether `cause` is off, and took a cord from a machine whose load then moved onto the source.
pub spec fn is_blamed(cause: Name, supply: Supply, source: Name, off: Set<Name>) -> Bool {
  off.has(cause)
    and (supply.first.has(cause) or supply.second.has(cause))
    and moves_onto(supply, source, off)
}

// Whether a shift names all the machines that moved and all the causes, and no others.
pub spec fn is_exact(shift: Shift, grid: Grid, source: Name, off: Set<Name>) -> Bool {
  has_machines = every name: Name {
    shift.machines.has(name)
      == (grid.supplies.get(name) is some(supply) and moves_onto(supply, source, off))
  }

  has_machines and every cause: Name {
    shift.causes.has(cause)
      == any _, supply in grid.supplies { is_blamed(cause, supply, source, off) }
  }
}

fn shift_onto(grid: Grid, source: Name, off: Set<Name>) -> Shift {
  claim is_exact(result, grid, source, off)
  claim every cause in result.causes { off.has(cause) }
  claim if load_on(grid, source, off) > load_on(grid, source, Set()) { result.causes.size > 0 }

  var shift = Shift {}
  for name, supply in grid.supplies {
    invariant shift.causes.size > 0 or every done, other in grid.supplies {
      _rest.has(done) or watts_through(other, source, off) <= watts_through(other, source, Set())
    }

    invariant every other: Name {
      shift.machines.has(other)
        == (not _rest.has(other)
          and grid.supplies.get(other) is some(done)
          and moves_onto(done, source, off))
    }

    invariant every cause: Name {
      shift.causes.has(cause) == any other, done in grid.supplies {
        not _rest.has(other) and is_blamed(cause, done, source, off)
      }
    }

    if watts_through(supply, source, off) > watts_through(supply, source, Set()) {
      causes = lost_sources(supply, off)
      prove causes.size > 0 and off.has(causes[0])
      prove every cause: Name { causes.has(cause) == is_blamed(cause, supply, source, off) }
      shift.machines.push(name)
      shift.causes.extend(causes)
      prove shift.causes.has(causes[0])
    }
  }

  shift
}

// A trip is real if its load was above its limit. It's explained if that was so from the start, or
// if it names something that went off.
pub spec fn is_explained(trip: Trip, off: Set<Name>) -> Bool {
  trip.load > trip.limit
    and (trip.normal_load > trip.limit or trip.shift.causes.size > 0)
    and every cause in trip.shift.causes { off.has(cause) }
}

// Whether a trip has the real figures and causes of its source, while these are off.
pub spec fn is_true_to(trip: Trip, grid: Grid, off: Set<Name>) -> Bool {
  grid.limits.get(trip.source) == trip.limit
    and trip.load == load_on(grid, trip.source, off)
    and trip.normal_load == load_on(grid, trip.source, Set())
    and is_exact(trip.shift, grid, trip.source, off)
}

// Whether each source that's overloaded while these are off has a trip in this wave.
pub spec fn misses_none(trips: [Trip], turn: Int, wave: Int, grid: Grid, off: Set<Name>) -> Bool {
  every source, limit in grid.limits {
    load_on(grid, source, off) <= limit
      or trips.any(trip => trip.source == source and trip.turn == turn and trip.wave == wave)
  }
}

pub spec fn is_each_once(trips: [Trip]) -> Bool {
  every later in 0..trips.size {
    every earlier in 0..later { trips[earlier].source != trips[later].source }
  }
}

// Returns a trip for each source that's overloaded while these are off.
fn overloads(
  grid: Grid,
  off: Set<Name>,
  now: Loads,
  normal: Loads,
  turn: Size,
  wave: Int,
) -> List<Trip> {
  proved require now.is_true_to(grid, off), normal.is_true_to(grid, Set())
  claim misses_none(result, turn, wave, grid, off)
  claim is_each_once(result) and every trip in result { not off.has(trip.source) }
  claim every trip in result {
    trip.turn == turn
      and trip.wave == wave
      and is_explained(trip, off)
      and is_true_to(trip, grid, off)
  }

  var trips = List<Trip>()
  for source, limit in grid.limits {
    invariant is_each_once(trips) and every trip in trips { not _rest.has(trip.source) }
    invariant every trip in trips { trip.turn == turn and trip.wave == wave }
    invariant every done, most in grid.limits {
      _rest.has(done) or now.on(done) <= most or trips.any(trip => trip.source == done)
    }

    load = now.on(source)
    if not room.is_over(load, limit) { continue }
    proof loads.what_is_off_carries_nothing(grid, source, off)
    shift = shift_onto(grid, source, off)
    trips.push(Trip { source, turn, wave, limit, load, normal_load: normal.on(source), shift })
  }

  trips
}

pub data Outage {
  cuts: List<Name>,  // In the order that they were made.
  trips: List<Trip>,
  off: Set<Name>,  // The cuts and the trips.
  loads: Loads,    // What the other sources are left carrying.
  normal: Loads,   // What they carry with nothing off.
}

// Something that's cut after it has tripped still counts as tripped.
pub fn Outage.has_tripped(self, source: Name) -> Bool { @trips.any(trip => trip.source == source) }

pub spec fn is_before(trip: Trip, turn: Int, wave: Int) -> Bool {
  trip.turn < turn or (trip.turn == turn and trip.wave < wave)
}

// Whether `off` has just the cuts up to this turn's, and the trips that came before this wave.
pub spec fn is_off_before(
  turn: Int,
  wave: Int,
  off: Set<Name>,
  cuts: [Name],
  trips: [Trip],
) -> Bool {
  0 <= turn < cuts.size and every name: Name {
    off.has(name)
      == (cuts[..turn + 1].has(name)
        or trips.any(trip => trip.source == name and is_before(trip, turn, wave)))
  }
}

// Whether a trip is what the cuts until then and the earlier trips bring about, and all else that
// they overload trips with it.
pub spec fn follows(trip: Trip, grid: Grid, cuts: [Name], trips: [Trip]) -> Bool {
  any off: Set<Name> {
    is_off_before(trip.turn, trip.wave, off, cuts, trips)
      and is_true_to(trip, grid, off)
      and is_explained(trip, off)
      and misses_none(trips, trip.turn, trip.wave, grid, off)
  }
}

// Whether nothing goes off unreported, nothing is made up, and every trip has its cause.
pub spec fn is_sound(found: Outage, grid: Grid) -> Bool {
  has_all_off = every name: Name {
    found.off.has(name) == (found.cuts.has(name) or found.trips.any(trip => trip.source == name))
  }

  has_real_trips = every trip in found.trips {
    trip.turn < found.cuts.size
      and not found.cuts[..trip.turn + 1].has(trip.source)
      and grid.limits.get(trip.source) == trip.limit
      and is_explained(trip, found.off)
      and follows(trip, grid, found.cuts, found.trips)
  }

  has_all_off
    and has_real_trips
    and is_each_once(found.trips)
    and found.loads.is_true_to(grid, found.off)
    and found.normal.is_true_to(grid, Set())
}

// Whether all that was off is still off, and each trip is still there, as it was.
pub spec fn keeps_all(later: Outage, earlier: Outage) -> Bool {
  later.off.has_all(earlier.off)
    and earlier.trips.size <= later.trips.size
    and identical(later.trips[..earlier.trips.size], earlier.trips[..])
    and every trip in later.trips[earlier.trips.size..] { trip.turn >= earlier.cuts.size }
}

// Whether one more cut after `earlier` ends with just these off, and this many trips in all.
pub spec fn is_end(
  off: Set<Name>,
  overloads: Int,
  grid: Grid,
  earlier: Outage,
  source: Name,
) -> Bool {
  start = earlier.off.keys() + [source]
  cascade.has_just(off, start + cascade.trips(grid, start))
    and overloads == earlier.trips.size + cascade.trips(grid, start).size
}

// With nothing cut, nothing trips.
fn before_any_cut(grid: Grid) -> Outage {
  normal = grid.loads(Set())
  Outage { cuts: [], trips: [], off: Set(), loads: normal, normal }
}

// Makes one more cut, and then trips all that's overloaded, until nothing is.
fn after_cut(grid: Grid, take found: Outage, source: Name) -> Outage {
  proved require is_sound(found, grid)
  claim result.cuts == old found.cuts + [source]
  claim is_sound(result, grid) and keeps_all(result, old found)
  claim every name, limit in grid.limits { load_on(grid, name, result.off) <= limit }
  claim is_end(result.off, result.trips.size, grid, old found, source)
  claim terminates

  spec start = found.off.keys() + [source]
  spec var gone: [Name] = start
  turn = found.cuts.size
  found.cuts.push(source)
  found.loads.switch_off(grid, edit found.off, [source])
  var wave = 1
  loop {
    invariant is_sound(found, grid) and keeps_all(found, old found)
    invariant every trip in found.trips { is_before(trip, turn, wave) }
    invariant cascade.has_just(found.off, gone)
    invariant gone + cascade.trips(grid, gone) == start + cascade.trips(grid, start)
    invariant found.trips.size - gone.size == (old found).trips.size - start.size
    decreases cascade.trips(grid, gone).size

    tripped = overloads(grid, found.off, found.loads, found.normal, turn, wave)
    proof trips_are_a_wave(tripped, grid, found.off, turn, wave)
    proof cascade.waves_agree(tripped.map(trip => trip.source), grid, found.off, gone)
    if tripped.is_empty() { return found }
    proof cascade.a_wave_later(grid, gone)
    spec gone = gone + cascade.wave(grid, gone)

    // A source that's off carries nothing, so none trips twice and this ends.
    prove grid.limits.has(tripped[0].source) and not found.off.has(tripped[0].source)
    found.loads.switch_off(grid, edit found.off, tripped.map(trip => trip.source))
    found.trips.extend(tripped)
    wave += 1
  }
}

proof fn trips_are_a_wave(tripped: [Trip], grid: Grid, off: Set<Name>, turn: Int, wave: Int) {
  require misses_none(tripped, turn, wave, grid, off), is_each_once(tripped)
  require every trip in tripped { is_explained(trip, off) and is_true_to(trip, grid, off) }
  claim cascade.is_wave(tripped.map(trip => trip.source), grid, off)
}

// What `cut` has found once it has made these cuts, for comparing one test with another.
spec fn found_after(grid: Grid, cuts: [Name]) -> Outage {
  last = cuts.last() else return before_any_cut(grid)
  earlier = found_after(grid, cuts[..cuts.size - 1])
  if is_sound(earlier, grid) { after_cut(grid, earlier, last) } else { earlier }
}

// Makes the cuts in turn.
pub fn cut(grid: Grid, cuts: [Name]) -> Outage {
  claim result.cuts == cuts and is_sound(result, grid)
  claim if cuts.size > 0 {
    every source, limit in grid.limits { load_on(grid, source, result.off) <= limit }
  }

  claim identical(result, found_after(grid, cuts))
  claim if cuts.size > 0 { keeps_all(result, found_after(grid, cuts[..cuts.size - 1])) }
  claim if cuts.size > 0 {
    is_end(
      result.off,
      result.trips.size,
      grid,
      found_after(grid, cuts[..cuts.size - 1]),
      cuts[cuts.size - 1],
    )
  }

  claim terminates

  var found = before_any_cut(grid)
  for turn, source in cuts {
    invariant found.cuts == cuts[..turn] and is_sound(found, grid)
    invariant identical(found, found_after(grid, cuts[..turn]))
    invariant if turn > 0 { keeps_all(found, found_after(grid, cuts[..turn - 1])) }
    invariant if turn > 0 {
      is_end(found.off, found.trips.size, grid, found_after(grid, cuts[..turn - 1]), cuts[turn - 1])
    }

    found = after_cut(grid, found, source)
  }

  found
}

pub proof fn a_further_cut_ends_as_foreseen(grid: Grid, cuts: [Name]) {
  require cuts.size > 0
  claim if cut(grid, cuts[..cuts.size - 1]) returns earlier and cut(grid, cuts) returns later {
    is_end(later.off, later.trips.size, grid, earlier, cuts[cuts.size - 1])
  }
}

// A further cut never brings a machine back, removes a trip, or changes its figures or causes.
pub proof fn a_further_cut_takes_nothing_back(grid: Grid, cuts: [Name], supply: Supply) {
  require cuts.size > 0
  claim if cut(grid, cuts[..cuts.size - 1]) returns earlier and cut(grid, cuts) returns later {
    keeps_all(later, earlier)
      and (is_running(supply, earlier.off) or not is_running(supply, later.off))
  }
}

// A machine is never shown as running if both of its cords lead to something that's off. An
// unplugged cord counts as one that does.
pub proof fn no_power_is_never_running(
  wiring: Room,
  machine: room.Device,
  off: Set<Name>,
  first_off: Name,
  second_off: Name,
  steps: Int,
) {
  require off.has(first_off), off.has(second_off)
  require if machine.first_cord.to is some(plug) { power.leads_to(wiring, plug, first_off, steps) }
  require if machine.second_cord?.to is some(plug) {
    power.leads_to(wiring, plug, second_off, steps)
  }

  claim fate_of(power.supply_of(wiring, machine), off) is :dark | :never_on

  if machine.first_cord.to is some(plug) {
    power.nothing_upstream_is_missed(
      wiring,
      power.trace_upstream(wiring, plug),
      plug,
      first_off,
      steps,
    )
  }

  if machine.second_cord?.to is some(plug) {
    power.nothing_upstream_is_missed(
      wiring,
      power.trace_upstream(wiring, plug),
      plug,
      second_off,
      steps,
    )
  }
}

// It takes more than one feed or strip going off to darken a machine that's called redundant. One
// cut can do that, by way of a trip.
pub proof fn redundant_survives_any_one_loss(supply: Supply, off: Set<Name>, lost: Name) {
  require supply.redundancy() is :redundant
  require every name in off { name == lost }
  claim fate_of(supply, off) is :unaffected | :lost_cord
}

// If one cut darkens a machine that's called redundant, the test lists a trip upstream of it.
pub proof fn redundant_only_dies_of_a_listed_trip(
  grid: Grid,
  supply: Supply,
  cuts: [Name],
  lost: Name,
) {
  require supply.redundancy() is :redundant
  require every name in cuts { name == lost }
  claim if cut(grid, cuts) returns found {
    fate_of(supply, found.off) is :unaffected | :lost_cord
      or found.trips.any(trip => supply.first.has(trip.source) or supply.second.has(trip.source))
  }
}
