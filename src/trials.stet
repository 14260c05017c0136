// Tries each feed and strip as one more cut.
//
// The failure test goes through the whole room for each wave and each trip, which is too slow to do
// hundreds of times for an edit. This numbers the sources, visits only the machines below what goes
// off, and doesn't look for causes.
import ./loads { Grid, is_live }
import ./outage { Fate, Outage }
import ./power { Chain, Supply }
import ./room { Name, Watts }

// What a test would show with this source as its last cut.
pub data Trial {
  source: Name,
  dark: Size,
  on_one_cord: Size,
  overloads: Size,
  off: Set<Name>,
  peaks: Map<Name, Int>,  // The most that a source carries on the way, if its load ever rises.
}

// A machine's supply, where each source is known by its position in the grid's limits.
data Machine { watts: Watts, first: List<Size>, second: List<Size> }

// `below` has, for each source, the positions of the machines that depend on it.
data Wiring { machines: List<Machine>, below: List<List<Size>> }

fn Wiring.new(grid: Grid) -> Wiring {
  machines = grid.supplies.map((_, supply) => Machine {
    watts: supply.watts,
    first: numbered(grid, supply.first),
    second: numbered(grid, supply.second),
  })

  var below = List.filled(grid.limits.size, List<Size>())
  for at, machine in machines {
    for source in machine.first { below[source].push(at) }
    for source in machine.second { below[source].push(at) }
  }

  Wiring { machines, below }
}

fn numbered(grid: Grid, chain: Chain) -> List<Size> {
  chain.map(name => Size(grid.limits.position(name) else panic("a chain has only sources")))
}

// Which of a machine's cords are live.
data Cords { first: Bool, second: Bool, fate: Fate }

fn cords_of(supply: Supply, off: Set<Name>) -> Cords {
  Cords {
    first: is_live(supply.first, off),
    second: is_live(supply.second, off),
    fate: outage.fate_of(supply, off),
  }
}

// One moment of a test, with the cords of each machine and the load on each source.
data Flow { cords: List<Cords>, loads: List<Int> }

fn Flow.new(grid: Grid, found: Outage) -> Flow {
  Flow {
    cords: grid.supplies.map((_, supply) => cords_of(supply, found.off)),
    loads: grid.limits.map((name, _) => found.loads.on(name)),
  }
}

fn Flow.switch_off(edit self, wiring: Wiring, source: Size) {
  for at in wiring.below[source] { @cut_cords(at, wiring.machines[at], source) }
}

// Takes the power from those of a machine's cords that depend on the source.
fn Flow.cut_cords(edit self, at: Size, machine: Machine, source: Size) {
  was = @cords[at]
  first = was.first and not machine.first.has(source)
  second = was.second and not machine.second.has(source)
  if first == was.first and second == was.second { return }
  before = loads.split(machine.watts, was.first, was.second)
  now = loads.split(machine.watts, first, second)
  add_load(edit @loads, machine.first, now.0 - before.0)
  add_load(edit @loads, machine.second, now.1 - before.1)
  @cords[at] = Cords { first, second, fate: if first or second { :lost_cord } else { :dark } }
}

fn add_load(edit totals: List<Int>, chain: [Size], watts: Int) {
  for source in chain { totals[source] += watts }
}

fn Flow.overloaded(self, grid: Grid) -> List<Size> {
  var sources = List<Size>()
  for source, load in @loads {
    if room.is_over(load, grid.limits.value_at(source)) { sources.push(source) }
  }

  sources
}

// Cuts a source, and then trips all that's overloaded, until nothing is.
fn try_cut(grid: Grid, wiring: Wiring, found: Outage, start: Flow, cut: Size) -> Trial {
  var flow = copy start, off = copy found.off, highest = copy start.loads
  var wave: List<Size> = [cut], overloads = found.trips.size
  while not wave.is_empty() {
    for source in wave {
      flow.switch_off(wiring, source)
      off.add(grid.limits.key_at(source))
    }

    for source, load in flow.loads { highest[source] = max(highest[source], load) }
    wave = flow.overloaded(grid)
    overloads += wave.size
  }

  var peaks = Map<Name, Int>()
  for source, load in highest {
    if load > start.loads[source] { peaks[grid.limits.key_at(source)] = load }
  }

  Trial {
    source: grid.limits.key_at(cut),
    dark: flow.cords.count(cords => cords.fate is :dark),
    on_one_cord: flow.cords.count(cords => cords.fate is :lost_cord),
    overloads,
    off,
    peaks,
  }
}

// Returns a trial of each source that these cuts leave neither cut nor tripped.
pub fn try_each(grid: Grid, cuts: [Name]) -> List<Frozen<Trial>> {
  found = outage.cut(grid, cuts)
  wiring = Wiring.new(grid)
  start = Flow.new(grid, found)
  var tried = List<Frozen<Trial>>()
  for source in 0..grid.limits.size {
    if found.off.has(grid.limits.key_at(source)) { continue }
    tried.push(Frozen.of(try_cut(grid, wiring, found, start, source)))
  }

  tried
}
