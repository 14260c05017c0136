// What follows a cut, wave after wave, written just for proofs. The failure test and the survey's
// trials work it out in different ways, and each is proved to agree with this.
import ./loads { Grid, load_on }
import ./power { Supply }
import ./room { Name }

pub spec fn is_up(chain: [Name], off: [Name]) -> Bool {
  chain.size > 0 and every source in chain { not off.has(source) }
}

pub spec fn through(supply: Supply, source: Name, off: [Name]) -> Int {
  (first, second) = loads.split(supply.watts, is_up(supply.first, off), is_up(supply.second, off))
  (if supply.first.has(source) { first } else { 0 })
    + (if supply.second.has(source) { second } else { 0 })
}

pub spec fn carried(grid: Grid, source: Name, off: [Name]) -> Int {
  grid.supplies.values().sum(supply => through(supply, source, off))
}

// The sources that trip while these are off.
pub spec fn wave(grid: Grid, off: [Name]) -> [Name] {
  claim result.all_distinct(name => name)
  claim every name: Name {
    result.has(name)
      == (not off.has(name)
        and grid.limits.get(name) is some(limit)
        and carried(grid, name, off) > limit)
  }

  grid.limits.keys()
    .filter(name => not off.has(name) and carried(grid, name, off) > (grid.limits.get(name) else 0))
}

spec fn left_on(grid: Grid, off: [Name]) -> Int {
  grid.limits.keys().count(name => not off.has(name))
}

// All that trips once these are off.
pub spec fn trips(grid: Grid, off: [Name]) -> [Name] {
  decreases left_on(grid, off)

  next = wave(grid, off)
  if next.size == 0 { return [] }
  prove grid.limits.has(next[0]) and not off.has(next[0])
  next + trips(grid, off + next)
}

// The most that a source carries once these are off: at once, or after any wave of trips.
pub spec fn peak(grid: Grid, source: Name, off: [Name]) -> Int {
  claim result >= carried(grid, source, off)
  decreases left_on(grid, off)

  next = wave(grid, off)
  if next.size == 0 { return carried(grid, source, off) }
  prove grid.limits.has(next[0]) and not off.has(next[0])
  max(carried(grid, source, off), peak(grid, source, off + next))
}

pub spec fn has_just(off: Set<Name>, names: [Name]) -> Bool {
  every name: Name { off.has(name) == names.has(name) }
}

pub proof fn loads_agree(grid: Grid, off: Set<Name>, names: [Name]) {
  require has_just(off, names)
  claim every source: Name { carried(grid, source, names) == load_on(grid, source, off) }
  claim every source in names { carried(grid, source, names) == 0 }

  prove every source: Name { carried(grid, source, names) == load_on(grid, source, off) } by {
    prove every supply in grid.supplies.values() {
      through(supply, source, names) == loads.watts_through(supply, source, off)
    }
  }
}

// Whether a list has each source that's overloaded while these are off, once.
pub spec fn is_wave(names: [Name], grid: Grid, off: Set<Name>) -> Bool {
  names.all_distinct(name => name) and every name: Name {
    names.has(name) == (grid.limits.get(name) is some(limit) and load_on(grid, name, off) > limit)
  }
}

pub proof fn waves_agree(found: [Name], grid: Grid, off: Set<Name>, names: [Name]) {
  require has_just(off, names), is_wave(found, grid, off)
  claim every name: Name { found.has(name) == wave(grid, names).has(name) }
  claim found.size == wave(grid, names).size

  loads_agree(grid, off, names)
  pigeonhole(found, name => name, wave(grid, names))
  pigeonhole(wave(grid, names), name => name, found)
}

pub proof fn a_wave_later(grid: Grid, off: [Name]) {
  claim (off + wave(grid, off)) + trips(grid, off + wave(grid, off)) == off + trips(grid, off)
}
