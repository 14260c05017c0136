// Follows power upstream from each machine, to find what it depends on.
import ./room { Device, Name, Room, Watts }

// Feeds and strips, in order from a cord's plug to the mains. None is there twice.
pub type Chain = List<Name> where every i in 0..it.size { not it[..i].has(it[i]) }

// Whether going upstream from `source` comes to `target` within this many steps.
pub spec fn leads_to(wiring: Room, source: Name, target: Name, steps: Int) -> Bool {
  source == target
    or (steps > 0
      and wiring.upstream(source) is some(next)
      and leads_to(wiring, next, target, steps - 1))
}

// Whether going upstream from `source` comes to an end within this many steps.
pub spec fn ends_within(wiring: Room, source: Name, steps: Int) -> Bool {
  next = wiring.upstream(source) else return true
  steps > 0 and ends_within(wiring, next, steps - 1)
}

// Whether nothing is left out upstream of these sources.
pub spec fn is_complete(wiring: Room, sources: [Name]) -> Bool {
  every source in sources {
    if wiring.upstream(source) is some(next) { sources.has(next) }
  }
}

// Returns `source` and all that's upstream of it. If the wiring has a loop, this goes round once.
pub fn trace_upstream(wiring: Room, source: Name) -> Chain {
  claim result.size > 0 and result[0] == source
  claim every i in 1..result.size { wiring.upstream(result[i - 1]) == result[i] }
  claim is_complete(wiring, result)

  var chain: List<Name> = [source]
  while wiring.upstream(chain[chain.size - 1]) is some(next) and not chain.has(next) {
    chain.push(next)
  }

  chain  // allow(slow-guard): a chain has a handful of sources.
}

// Returns the chain that powers a cord, which is empty if the cord doesn't lead to the mains.
pub fn chain_from(wiring: Room, plug: Name?) -> Chain {
  claim result.size == 0 or wiring.is_mains(result[result.size - 1])
  claim result.size == 0 or plug == result[0]

  source = plug else return []
  chain = trace_upstream(wiring, source)
  if wiring.is_mains(chain[chain.size - 1]) { chain } else { [] }
}

// How one machine gets its power, with a chain for each cord.
pub data Supply { watts: Watts, first: Chain, second: Chain }

pub fn supply_of(wiring: Room, machine: Device) -> Supply {
  claim result.watts == machine.watts
  claim result.first == chain_from(wiring, machine.first_cord.to)
  claim result.second == chain_from(wiring, machine.second_cord?.to)

  Supply {
    watts: machine.watts,
    first: chain_from(wiring, machine.first_cord.to),
    second: chain_from(wiring, machine.second_cord?.to),
  }
}

// `shared` has the nearest feed or strip that both cords depend on.
pub type Redundancy = unpowered | one_cord | shared(Name) | redundant

pub fn Supply.redundancy(self) -> Redundancy {
  claim (result is :redundant)
    == (@first.size > 0 and @second.size > 0 and every name in @first { not @second.has(name) })
  claim (result is :unpowered) == (@first.size == 0 and @second.size == 0)
  claim (result is :one_cord) == ((@first.size == 0) != (@second.size == 0))
  claim if result is :shared(name) { @first.has(name) and @second.has(name) }

  if @first.is_empty() and @second.is_empty() { return :unpowered }
  if @first.is_empty() or @second.is_empty() { return :one_cord }
  if @first.first_where(name => @second.has(name)) is some(name) {
    :shared(name)
  } else {
    :redundant
  }
}

pub proof fn nothing_upstream_is_missed(
  wiring: Room,
  chain: [Name],
  source: Name,
  target: Name,
  steps: Int,
) {
  require is_complete(wiring, chain), chain.has(source), leads_to(wiring, source, target, steps)
  claim chain.has(target)
  decreases steps

  if source != target and wiring.upstream(source) is some(next) {
    nothing_upstream_is_missed(wiring, chain, next, target, steps - 1)
  }
}

// Two cords that lead to the same feed never count as redundant, however far upstream they meet.
pub proof fn same_feed_is_never_redundant(
  wiring: Room,
  machine: Device,
  first: Name,
  second: Name,
  feed: Name,
  steps: Int,
) {
  require machine.first_cord.to == first, machine.second_cord?.to == second
  require leads_to(wiring, first, feed, steps), leads_to(wiring, second, feed, steps)
  claim supply_of(wiring, machine).redundancy() is not :redundant

  nothing_upstream_is_missed(wiring, trace_upstream(wiring, first), first, feed, steps)
  nothing_upstream_is_missed(wiring, trace_upstream(wiring, second), second, feed, steps)
}

// A cord that leads to the mains is never taken for unpowered.
pub proof fn a_way_to_the_mains_is_found(wiring: Room, plug: Name, mains: Name, steps: Int) {
  require leads_to(wiring, plug, mains, steps), wiring.is_mains(mains)
  claim chain_from(wiring, plug) == trace_upstream(wiring, plug)

  nothing_upstream_is_missed(wiring, trace_upstream(wiring, plug), plug, mains, steps)
}

// A trace stops at a source that has something upstream only if the wiring goes round in a loop.
pub proof fn a_trace_ends_unless_it_loops(wiring: Room, source: Name) {
  claim if trace_upstream(wiring, source) returns chain {
    (wiring.upstream(chain[chain.size - 1]) is none)
      == any steps: Int { ends_within(wiring, source, steps) }
  }

  if trace_upstream(wiring, source) returns chain {
    if wiring.upstream(chain[chain.size - 1]) is none {
      a_path_ends(wiring, chain, 0)
    } else {
      prove every steps: Int { not ends_within(wiring, source, steps) } by {
        a_loop_never_ends(wiring, chain, source, steps)
      }
    }
  }
}

proof fn a_path_ends(wiring: Room, chain: [Name], at: Int) {
  require 0 <= at < chain.size, wiring.upstream(chain[chain.size - 1]) is none
  require every i in 1..chain.size { wiring.upstream(chain[i - 1]) == chain[i] }
  claim ends_within(wiring, chain[at], chain.size - at)
  decreases chain.size - at

  if at + 1 < chain.size { a_path_ends(wiring, chain, at + 1) }
}

proof fn a_loop_never_ends(wiring: Room, chain: [Name], source: Name, steps: Int) {
  require is_complete(wiring, chain), chain.has(source)
  require every name in chain { wiring.upstream(name) is not none }
  claim not ends_within(wiring, source, steps)
  decreases steps

  if steps > 0 and wiring.upstream(source) is some(next) {
    a_loop_never_ends(wiring, chain, next, steps - 1)
  }
}
