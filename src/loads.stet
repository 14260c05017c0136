// Works out the load on each feed and strip, when some of them are off.
import ./power { Chain, Supply }
import ./room { Name, Room, Watts }

// A room's wiring, traced once: each feed's and strip's limit, and each machine's supply.
pub data Grid { limits: Map<Name, Watts>, supplies: Map<Name, Supply> }

pub fn Grid.new(wiring: Room) -> Grid {
  claim every name, feed in wiring.feeds {
    wiring.devices.has(name) or result.limits.get(name) == feed.limit_watts
  }

  claim every name, _ in result.limits { wiring.is_source(name) }
  claim every name, _ in result.supplies {
    wiring.devices.get(name) is some(device) and device.is_machine()
  }

  claim every name, device in wiring.devices {
    if device.is_machine() {
      result.supplies.get(name) == power.supply_of(wiring, device)
    } else {
      result.limits.get(name) == device.watts
    }
  }

  var limits = Map<Name, Watts>(), supplies = Map<Name, Supply>()
  for name, feed in wiring.feeds { limits[name] = feed.limit_watts }
  for name, device in wiring.devices {
    if device.is_machine() {
      supplies[name] = power.supply_of(wiring, device)
    } else {
      limits[name] = device.watts
    }
  }

  Grid { limits, supplies }
}

pub fn is_live(chain: Chain, off: Set<Name>) -> Bool {
  claim result == (chain.size > 0 and every source in chain { not off.has(source) })

  not chain.is_empty() and not chain.any(source => off.has(source))
}

// Whether power comes from the mains to a source within so many steps, through nothing that's off.
pub spec fn is_fed(wiring: Room, source: Name, off: Set<Name>, steps: Int) -> Bool {
  if off.has(source) { return false }
  next = wiring.upstream(source) else return wiring.feeds.has(source)
  steps > 0 and is_fed(wiring, next, off, steps - 1)
}

// A cord is live if the wiring brings it power, so no machine is called dark by mistake.
pub proof fn what_is_fed_is_live(wiring: Room, plug: Name, off: Set<Name>, steps: Int) {
  require is_fed(wiring, plug, off, steps)
  claim is_live(power.chain_from(wiring, plug), off)

  chain = power.trace_upstream(wiring, plug)
  prove every at in 0..chain.size { is_fed(wiring, chain[at], off, steps - at) }
  fed_chain_reaches_the_mains(wiring, chain, off, steps, 0)
}

proof fn fed_chain_reaches_the_mains(
  wiring: Room,
  chain: [Name],
  off: Set<Name>,
  steps: Int,
  at: Int,
) {
  require 0 <= at < chain.size, power.is_complete(wiring, chain)
  require every i in 1..chain.size { wiring.upstream(chain[i - 1]) == chain[i] }
  require is_fed(wiring, chain[at], off, steps)
  claim wiring.is_mains(chain[chain.size - 1])
  decreases steps

  if wiring.upstream(chain[at]) is some(next) and chain.find(next) is some(further) {
    fed_chain_reaches_the_mains(wiring, chain, off, steps - 1, further)
  }
}

// Nor is a cord live unless the wiring brings it power.
pub proof fn what_is_live_is_fed(wiring: Room, plug: Name, off: Set<Name>) {
  require is_live(power.chain_from(wiring, plug), off)
  claim is_fed(wiring, plug, off, power.chain_from(wiring, plug).size)

  chain = power.chain_from(wiring, plug)
  live_chain_is_fed(wiring, chain, off, 0)
}

proof fn live_chain_is_fed(wiring: Room, chain: [Name], off: Set<Name>, at: Int) {
  require 0 <= at < chain.size, wiring.is_mains(chain[chain.size - 1])
  require every i in 1..chain.size { wiring.upstream(chain[i - 1]) == chain[i] }
  require every source in chain { not off.has(source) }
  claim is_fed(wiring, chain[at], off, chain.size - at)
  decreases chain.size - at

  if at + 1 < chain.size { live_chain_is_fed(wiring, chain, off, at + 1) }
}

// Returns the watts on each of a machine's cords. Two live cords take half each.
pub fn shares(supply: Supply, off: Set<Name>) -> (Watts, Watts) {
  // A machine that runs draws all of its power, and none of it through a dead cord.
  claim if is_live(supply.first, off) or is_live(supply.second, off) {
    result.0 + result.1 == supply.watts
  }

  claim is_live(supply.first, off) or result.0 == 0
  claim is_live(supply.second, off) or result.1 == 0
  claim if is_live(supply.first, off) and is_live(supply.second, off) {
    0 <= result.0 - result.1 <= 1
  }

  split(supply.watts, is_live(supply.first, off), is_live(supply.second, off))
}

pub fn split(watts: Watts, is_first_live: Bool, is_second_live: Bool) -> (Watts, Watts) {
  match (is_first_live, is_second_live) {
    (true, true) => (watts - watts / 2, watts / 2)
    (true, false) => (watts, 0)
    (false, true) => (0, watts)
    (false, false) => (0, 0)
  }
}

// Returns the part of one machine's power that passes through a feed or a strip.
pub fn watts_through(supply: Supply, source: Name, off: Set<Name>) -> Int {
  (first, second) = shares(supply, off)
  (if supply.first.has(source) { first } else { 0 })
    + (if supply.second.has(source) { second } else { 0 })
}

pub spec fn load_on(grid: Grid, source: Name, off: Set<Name>) -> Int {
  grid.supplies.values().sum(supply => watts_through(supply, source, off))
}

pub proof fn what_is_off_carries_nothing(grid: Grid, source: Name, off: Set<Name>) {
  claim if off.has(source) { load_on(grid, source, off) == 0 }
}

// A source that no machine depends on has no entry.
pub type Loads { by_source: Map<Name, Int> }

pub fn Loads.on(self, source: Str) -> Int { @by_source.get(source) else 0 }

pub spec fn Loads.is_true_to(self, grid: Grid, off: Set<Name>) -> Bool {
  every source: Name { @on(source) == load_on(grid, source, off) }
}

fn Loads.add(edit self, chain: Chain, watts: Int) {
  claim every source: Name {
    @on(source) == (old self).on(source) + if chain.has(source) { watts } else { 0 }
  }

  for at, source in chain {
    invariant every other: Name {
      @on(other) == (old self).on(other) + if chain[..at].has(other) { watts } else { 0 }
    }

    @by_source.get_or_insert(source, 0) += watts
  }
}

pub fn Grid.loads(self, off: Set<Name>) -> Loads {
  claim every source: Name { result.on(source) == load_on(self, source, off) }

  var loads = Loads { by_source: Map() }
  for _, supply in @supplies {
    (first, second) = shares(supply, off)
    loads.add(supply.first, first)
    loads.add(supply.second, second)
  }

  loads
}

// Adds these sources to `off`, and moves the load of just the machines that depend on them. A test
// does this for each of its cuts, which would be slow if it added up the whole room each time.
pub fn Loads.switch_off(edit self, grid: Grid, edit off: Set<Name>, sources: [Name]) {
  proved require @is_true_to(grid, off)
  claim every name: Name { off.has(name) == ((old off).has(name) or sources.has(name)) }
  claim @is_true_to(grid, off)

  before = copy off
  off.extend(sources)
  for _, supply in grid.supplies {
    invariant every name: Name {
      @on(name)
        == load_on(grid, name, off)
          - _rest.entry_list().sum(left => watts_through(left.value, name, off))
          + _rest.entry_list().sum(left => watts_through(left.value, name, before))
    }

    if not sources.any(source => supply.first.has(source) or supply.second.has(source)) {
      prove is_live(supply.first, off) == is_live(supply.first, before)
      prove is_live(supply.second, off) == is_live(supply.second, before)
      prove shares(supply, off) == shares(supply, before)
      prove every name: Name {
        watts_through(supply, name, off) == watts_through(supply, name, before)
      }

      continue
    }

    (was, now) = (shares(supply, before), shares(supply, off))
    @add(supply.first, now.0 - was.0)
    @add(supply.second, now.1 - was.1)
  }
}
