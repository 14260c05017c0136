// Ties the trials' numbered sources and running totals to the grid.
part of trials

spec fn is_each_once(sources: [Size]) -> Bool {
  every i in 0..sources.size { not sources[..i].has(sources[i]) }
}

spec fn names_of(sources: [Size], grid: Grid) -> [Name] {
  sources.map(source => grid.limits.keys().get(source) else "?")
}

spec fn is_numbered(numbers: [Size], chain: [Name], grid: Grid) -> Bool {
  is_each_once(numbers) and every source in 0..grid.limits.size {
    numbers.has(source) == chain.has(grid.limits.key_at(source))
  }
}

spec fn Machine.is_of(self, supply: Supply, grid: Grid) -> Bool {
  @watts == supply.watts
    and is_numbered(@first, supply.first, grid)
    and is_numbered(@second, supply.second, grid)
}

// Whether a machine is listed below each source that it depends on.
spec fn is_listed(below: [List<Size>], machine: Machine, at: Size) -> Bool {
  every source in 0..below.size {
    if machine.first.has(source) or machine.second.has(source) { below[source].has(at) }
  }
}

spec fn Wiring.is_of(self, grid: Grid) -> Bool {
  @machines.size == grid.supplies.size
    and @below.size == grid.limits.size
    and (every at in 0..@machines.size { @machines[at].is_of(grid.supplies.value_at(at), grid) })
    and every at in 0..@machines.size { is_listed(@below, @machines[at], at) }
}

spec fn Flow.has_true_cords(self, grid: Grid) -> Bool {
  @cords.size == grid.supplies.size
    and every at in 0..@cords.size { @cords[at] == cords_of(grid.supplies.value_at(at), @off) }
}

spec fn Flow.is_true_to(self, grid: Grid) -> Bool {
  @has_true_cords(grid)
    and @loads.size == grid.limits.size
    and every at in 0..@loads.size { @loads[at] == load_on(grid, grid.limits.key_at(at), @off) }
}

spec fn draw(machine: Machine, cords: Cords, source: Size) -> Int {
  (first, second) = loads.split(machine.watts, cords.first, cords.second)
  (if machine.first.has(source) { first } else { 0 })
    + (if machine.second.has(source) { second } else { 0 })
}

// What the first `count` machines draw through a source.
spec fn total(machines: [Machine], cords: [Cords], source: Size, count: Int) -> Int {
  if count <= 0 or count > machines.size or count > cords.size { return 0 }
  total(machines, cords, source, count - 1) + draw(machines[count - 1], cords[count - 1], source)
}

// This holds even partway through switching a source off.
spec fn Flow.is_balanced(self, machines: [Machine]) -> Bool {
  @cords.size == machines.size and every source in 0..@loads.size {
    @loads[source] == total(machines, @cords, source, machines.size)
  }
}

proof fn total_is_load(
  flow: Flow,
  wiring: Wiring,
  grid: Grid,
  source: Size,
  name: Name,
  count: Int,
) {
  require wiring.is_of(grid), flow.has_true_cords(grid), 0 <= count <= grid.supplies.size
  require source < grid.limits.size, name == grid.limits.key_at(source)
  claim total(wiring.machines, flow.cords, source, count)
    == grid.supplies.values()[..count].sum(supply => loads.watts_through(supply, name, flow.off))
  decreases count

  if count > 0 { total_is_load(flow, wiring, grid, source, name, count - 1) }
}

proof fn loads_follow_cords(flow: Flow, wiring: Wiring, grid: Grid) {
  require wiring.is_of(grid), flow.has_true_cords(grid), flow.loads.size == grid.limits.size
  claim flow.is_balanced(wiring.machines) == flow.is_true_to(grid)

  prove every source in 0..grid.limits.size {
    total(wiring.machines, flow.cords, source, wiring.machines.size)
      == load_on(grid, grid.limits.key_at(source), flow.off)
  } by {
    total_is_load(flow, wiring, grid, source, grid.limits.key_at(source), grid.supplies.size)
  }
}

spec fn after_loss(was: Cords, machine: Machine, source: Size) -> Cords {
  first = was.first and not machine.first.has(source)
  second = was.second and not machine.second.has(source)
  if first == was.first and second == was.second { return was }
  Cords { first, second, fate: if first or second { :lost_cord } else { :dark } }
}

proof fn a_loss_is_followed(
  machine: Machine,
  supply: Supply,
  grid: Grid,
  source: Size,
  before: Set<Name>,
  off: Set<Name>,
) {
  require machine.is_of(supply, grid), source < grid.limits.size
  require every name: Name {
    off.has(name) == (before.has(name) or name == grid.limits.key_at(source))
  }

  claim after_loss(cords_of(supply, before), machine, source) == cords_of(supply, off)
}

proof fn fates_are_counted(flow: Flow, grid: Grid, fate: Fate) {
  require flow.has_true_cords(grid)
  claim flow.cords.count(cords => cords.fate == fate) == outage.count_of(fate, grid, flow.off)
}
