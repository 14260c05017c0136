// Tries each feed and strip as one more cut.
//
// The failure test goes through the whole room for each wave and each trip, which is too slow to do
// hundreds of times for an edit. This numbers the sources, visits only the machines below what goes
// off, and doesn't look for causes.
part proofs/trials

import ./cascade
import ./loads { Grid, is_live, load_on }
import ./outage { Fate, Outage }
import ./power { Chain, Supply }
import ./room { Name, Watts }

// What a test would show with this source as its last cut.
pub data Trial {
  source: Name,
  dark: Size,
  on_one_cord: Size,
  overloads: Size,
  off: Set<Name>,
  peaks: Map<Name, Int>,  // The most that a source carries on the way, if its load ever rises.
}

// Whether a trial has what the test finds when its source is cut after those of `earlier`.
pub spec fn is_true_to(trial: Trial, grid: Grid, earlier: Outage) -> Bool {
  outage.is_end(trial.off, trial.overloads, grid, earlier, trial.source)
    and trial.dark == outage.count_of(:dark, grid, trial.off)
    and trial.on_one_cord == outage.count_of(:lost_cord, grid, trial.off)
    and every name: Name {
      most = cascade.peak(grid, name, earlier.off.keys() + [trial.source])
      is_raised = grid.limits.has(name) and most > load_on(grid, name, earlier.off)
      if trial.peaks.get(name) is some(load) { is_raised and load == most } else { not is_raised }
    }
}

// A true trial has just what the test finds once that cut is made.
pub proof fn a_trial_is_what_the_cut_shows(trial: Trial, grid: Grid, cuts: [Name]) {
  require cuts.size > 0, cuts[cuts.size - 1] == trial.source
  claim if outage.cut(grid, cuts[..cuts.size - 1]) returns earlier
      and is_true_to(trial, grid, earlier)
      and outage.cut(grid, cuts) returns shown {
    trial.dark == outage.count_of(:dark, grid, shown.off)
      and trial.on_one_cord == outage.count_of(:lost_cord, grid, shown.off)
      and trial.overloads == shown.trips.size
      and every name: Name { trial.off.has(name) == shown.off.has(name) }
  }

  outage.a_further_cut_ends_as_foreseen(grid, cuts)
  if outage.cut(grid, cuts[..cuts.size - 1]) returns earlier
      and is_true_to(trial, grid, earlier)
      and outage.cut(grid, cuts) returns shown {
    prove every supply: Supply {
      outage.fate_of(supply, trial.off) == outage.fate_of(supply, shown.off)
    }
  }
}

// A machine's supply, where each source is known by its position in the grid's limits.
data Machine { watts: Watts, first: List<Size>, second: List<Size> }

// `below` has, for each source, the positions of the machines that depend on it.
data Wiring { machines: List<Machine>, below: List<List<Size>> }

fn Wiring.new(grid: Grid) -> Wiring {
  claim result.is_of(grid)

  var machines = List<Machine>(), below = List.filled(grid.limits.size, List<Size>())
  for at in 0..grid.supplies.size {
    invariant machines.size == at and below.size == grid.limits.size

    supply = grid.supplies.value_at(at)
    (first, second) = (numbered(grid, supply.first), numbered(grid, supply.second))
    list_below(edit below, first, at)
    list_below(edit below, second, at)
    machines.push(Machine { watts: supply.watts, first, second })
  }

  Wiring { machines, below }
}

fn numbered(grid: Grid, chain: Chain) -> List<Size> {
  claim is_numbered(result, chain, grid)

  var numbers = List<Size>()
  for name in chain {
    numbers.push(grid.limits.position(name) else panic("a chain has only sources"))
  }

  numbers
}

fn list_below(edit below: List<List<Size>>, chain: [Size], machine: Size) {
  claim below.size == old below.size
  claim every source in 0..below.size {
    every other: Size {
      below[source].has(other)
        == ((old below)[source].has(other) or (other == machine and chain.has(source)))
    }
  }

  for source in chain { below[source].push(machine) }
}

// Which of a machine's cords are live.
data Cords { first: Bool, second: Bool, fate: Fate }

fn cords_of(supply: Supply, off: Set<Name>) -> Cords {
  Cords {
    first: is_live(supply.first, off),
    second: is_live(supply.second, off),
    fate: outage.fate_of(supply, off),
  }
}

// One moment of a test, with the cords of each machine and the load on each source.
data Flow { off: Set<Name>, cords: List<Cords>, loads: List<Int> }

fn Flow.new(grid: Grid, found: Outage) -> Flow {
  claim identical(result.off, found.off)
  claim if found.loads.is_true_to(grid, found.off) { result.is_true_to(grid) }

  Flow {
    off: found.off,
    cords: grid.supplies.map((_, supply) => cords_of(supply, found.off)),
    loads: grid.limits.map((name, _) => found.loads.on(name)),
  }
}

fn Flow.switch_off(edit self, grid: Grid, wiring: Wiring, source: Size) {
  proved require wiring.is_of(grid), @is_true_to(grid), source < grid.limits.size
  claim every name: Name {
    @off.has(name) == ((old @off).has(name) or name == grid.limits.key_at(source))
  }

  claim @is_true_to(grid)

  spec before = self
  for done, at in wiring.below[source] {
    invariant every i in 0..@cords.size {
      @cords[i]
        == if wiring.below[source][..done].has(i) {
          after_loss(before.cords[i], wiring.machines[i], source)
        } else {
          before.cords[i]
        }
    }

    @cut_cords(wiring.machines, at, source)
  }

  @off.add(grid.limits.key_at(source))

  prove every i in 0..@cords.size { @cords[i] == cords_of(grid.supplies.value_at(i), @off) } by {
    a_loss_is_followed(
      wiring.machines[i],
      grid.supplies.value_at(i),
      grid,
      source,
      before.off,
      @off,
    )
  }

  proof loads_follow_cords(self, wiring, grid)
}

// Takes the power from those of a machine's cords that depend on the source.
fn Flow.cut_cords(edit self, machines: [Machine], at: Size, source: Size) {
  proved require @is_balanced(machines)
  proved require every machine in machines {
    is_each_once(machine.first) and is_each_once(machine.second)
  }

  claim identical(@off, old @off) and @loads.size == old @loads.size
  claim at < machines.size
    and @cords == (old @cords).with_item_at(at, after_loss((old @cords)[at], machines[at], source))
  claim @is_balanced(machines)

  (machine, was) = (machines[at], @cords[at])
  first = was.first and not machine.first.has(source)
  second = was.second and not machine.second.has(source)
  if first == was.first and second == was.second { return }
  before = loads.split(machine.watts, was.first, was.second)
  now = loads.split(machine.watts, first, second)
  add_load(edit @loads, machine.first, now.0 - before.0)
  add_load(edit @loads, machine.second, now.1 - before.1)
  @cords[at] = Cords { first, second, fate: if first or second { :lost_cord } else { :dark } }
}

fn add_load(edit totals: List<Int>, chain: [Size], watts: Int) {
  proved require is_each_once(chain)
  claim totals.size == old totals.size
  claim every source in 0..totals.size {
    totals[source] == (old totals)[source] + if chain.has(source) { watts } else { 0 }
  }

  for source in chain { totals[source] += watts }
}

fn Flow.overloaded(self, grid: Grid) -> List<Size> {
  proved require @is_true_to(grid)
  claim every source in result { source < grid.limits.size }
  claim cascade.is_wave(names_of(result, grid), grid, @off)

  var sources = List<Size>()
  for source, load in @loads {
    invariant is_each_once(sources)
    invariant every other: Size {
      sources.has(other) == (other < source and @loads[other] > grid.limits.value_at(other))
    }

    if room.is_over(load, grid.limits.value_at(source)) { sources.push(source) }
  }

  sources
}

fn Flow.switch_all_off(edit self, grid: Grid, wiring: Wiring, sources: [Size]) {
  proved require wiring.is_of(grid),
    @is_true_to(grid),
    every source in sources { source < grid.limits.size }
  claim every name: Name {
    @off.has(name) == ((old @off).has(name) or names_of(sources, grid).has(name))
  }

  claim @is_true_to(grid)

  for source in sources { @switch_off(grid, wiring, source) }
}

fn Flow.count(self, fate: Fate) -> Size { @cords.count(cords => cords.fate == fate) }

fn raise_to(edit highest: List<Int>, now: [Int]) {
  claim highest.size == old highest.size
  claim every source in 0..highest.size {
    highest[source] == max((old highest)[source], now[source])
  }

  for source, edit load in highest { load = max(load, now[source]) }
}

// Returns the loads that are higher than they were, by name.
fn raised(grid: Grid, was: [Int], highest: [Int]) -> Map<Name, Int> {
  proved require was.size == grid.limits.size, highest.size == was.size
  claim every name: Name {
    result.get(name)
      == if grid.limits.position(name) is some(at) and highest[at] > was[at] {
        highest[at]
      } else {
        none
      }
  }

  var peaks = Map<Name, Int>()
  for source, load in highest {
    invariant every name: Name {
      peaks.get(name)
        == if grid.limits.position(name) is some(at) and at < source and highest[at] > was[at] {
          highest[at]
        } else {
          none
        }
    }

    if load > was[source] { peaks[grid.limits.key_at(source)] = load }
  }

  peaks
}

// Cuts a source, and then trips all that's overloaded, until nothing is.
fn try_cut(grid: Grid, wiring: Wiring, found: Outage, start: Flow, cut: Size) -> Trial {
  proved require wiring.is_of(grid),
    start.is_true_to(grid),
    identical(start.off, found.off),
    cut < grid.limits.size
  claim result.source == grid.limits.key_at(cut) and is_true_to(result, grid, found)

  spec first = found.off.keys() + [grid.limits.key_at(cut)]
  spec var gone: [Name] = first
  var flow = copy start, highest = copy start.loads, overloads = found.trips.size
  flow.switch_off(grid, wiring, cut)
  loop {
    invariant flow.is_true_to(grid) and cascade.has_just(flow.off, gone)
    invariant gone + cascade.trips(grid, gone) == first + cascade.trips(grid, first)
    invariant overloads - gone.size == found.trips.size - first.size
    invariant highest.size == grid.limits.size
    invariant every at in 0..highest.size {
      max(highest[at], cascade.peak(grid, grid.limits.key_at(at), gone))
        == max(start.loads[at], cascade.peak(grid, grid.limits.key_at(at), first))
    }

    raise_to(edit highest, flow.loads)
    wave = flow.overloaded(grid)
    proof cascade.loads_agree(grid, flow.off, gone)
    proof cascade.waves_agree(names_of(wave, grid), grid, flow.off, gone)
    if wave.is_empty() { break }
    flow.switch_all_off(grid, wiring, wave)
    overloads += wave.size
    proof cascade.a_wave_later(grid, gone)
    spec gone = gone + cascade.wave(grid, gone)
  }

  prove every at in 0..highest.size {
    highest[at] == max(start.loads[at], cascade.peak(grid, grid.limits.key_at(at), first))
  }

  prove outage.is_end(flow.off, overloads, grid, found, grid.limits.key_at(cut))
  proof fates_are_counted(flow, grid, :dark)
  proof fates_are_counted(flow, grid, :lost_cord)
  Trial {
    source: grid.limits.key_at(cut),
    dark: flow.count(:dark),
    on_one_cord: flow.count(:lost_cord),
    overloads,
    peaks: raised(grid, start.loads, highest),
    off: flow.off,
  }
}

// Whether there's a true trial of each source that's still on after `earlier`, and of no other.
pub spec fn are_true_to(tried: [Frozen<Trial>], grid: Grid, earlier: Outage) -> Bool {
  (every trial in tried {
    is_true_to(trial, grid, earlier)
      and grid.limits.has(trial.source)
      and not earlier.off.has(trial.source)
  })
    and every name, _ in grid.limits {
      earlier.off.has(name) or tried.any(trial => trial.source == name)
    }
}

// Returns a trial of each source that these cuts leave neither cut nor tripped.
pub fn try_each(grid: Grid, cuts: [Name]) -> List<Frozen<Trial>> {
  claim are_true_to(result, grid, outage.cut(grid, cuts))

  found = outage.cut(grid, cuts)
  wiring = Wiring.new(grid)
  start = Flow.new(grid, found)
  var tried = List<Frozen<Trial>>()
  for source in 0..grid.limits.size {
    invariant every trial in tried {
      is_true_to(trial, grid, found)
        and grid.limits.has(trial.source)
        and not found.off.has(trial.source)
    }

    invariant every done in 0..source {
      found.off.has(grid.limits.key_at(done))
        or tried.any(trial => trial.source == grid.limits.key_at(done))
    }

    if found.off.has(grid.limits.key_at(source)) { continue }
    tried.push(Frozen.of(try_cut(grid, wiring, found, start, source)))
  }

  tried
}
