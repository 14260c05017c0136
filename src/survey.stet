// The survey: what each single cut would do, with the worst first.
import ./cascade
import ./loads { Grid, Loads }
import ./outage
import ./power { Supply }
import ./room { Name, Room }
import ./trials { Trial }

// Returns a row for each source that could be cut after these.
pub fn rows(built: Room, cuts: [Name]) -> List<Frozen<Trial>> {
  claim trials.are_true_to(result, Grid.new(built), outage.cut(Grid.new(built), cuts))
  claim is_worst_first(result)

  ranked(built, trials.try_each(Grid.new(built), cuts))
}

pub spec fn is_worst_first(tried: [Frozen<Trial>]) -> Bool {
  every at in 1..tried.size {
    (above, below) = (tried[at - 1], tried[at])
    (above.dark, above.overloads, above.on_one_cord)
      >= (below.dark, below.overloads, below.on_one_cord)
  }
}

fn ranked(built: Room, tried: [Frozen<Trial>]) -> List<Frozen<Trial>> {
  claim is_permutation(result, tried) and is_worst_first(result)

  order = Set.of(built.sources())
  tried.sorted_by(
    trial => (
      -trial.dark,
      -trial.overloads,
      -trial.on_one_cord,
      order.position(trial.source) else panic("only sources are tried"),
    )
  )
}

// The most that a source carries in any single cut's test, and the first cut that brings it.
pub data Worst { load: Int, cut: Name }

// Whether this is a source's highest peak in any of the trials, and the first trial that has it.
spec fn is_worst(worst: Worst?, source: Name, tried: [Frozen<Trial>]) -> Bool {
  found = worst else return every trial in tried { not trial.peaks.has(source) }
  (every trial in tried {
    if trial.peaks.get(source) is some(load) { load <= found.load }
  }) and tried.first_where(trial => trial.peaks.get(source) == found.load)?.source == found.cut
}

// The survey of a room with nothing cut. It's slow to make, so the room's analysis keeps it.
pub type Survey {
  pub readonly tried_on: ProofOnly<Grid>,  // Only for claims, to say what this is a survey of.
  pub readonly normal: Loads,
  pub readonly rows: List<Frozen<Trial>>,
  pub readonly worst: Map<Name, Worst>,  // A source whose load no cut raises has no entry.
}
  claim @normal.is_true_to(@tried_on, Set())
  claim trials.are_true_to(@rows, @tried_on, outage.cut(@tried_on, [])) and is_worst_first(@rows)
  claim every source: Name { is_worst(@worst.get(source), source, @rows) }

pub fn Survey.new(built: Room, grid: Grid) -> Frozen<Survey> {
  claim identical(result.tried_on, grid)

  sorted = ranked(built, trials.try_each(grid, []))
  Frozen.of(Survey {
    tried_on: proof_only(grid),
    normal: grid.loads(Set()),
    worst: worst_loads(sorted),
    rows: sorted,
  })
}

// Returns the survey of another room that has the same wiring. Sliding a device can change the
// order of the rows, but not what's in them.
pub fn Survey.ranked_for(self, built: Room) -> Frozen<Survey> {
  claim identical(result.tried_on, @tried_on)

  sorted = ranked(built, @rows)
  Frozen.of(Survey { ..self, worst: worst_loads(sorted), rows: sorted })
}

fn worst_loads(tried: [Frozen<Trial>]) -> Map<Name, Worst> {
  claim every source: Name { is_worst(result.get(source), source, tried) }

  var worst = Map<Name, Worst>()
  for at, trial in tried {
    invariant every source: Name { is_worst(worst.get(source), source, tried[..at]) }

    add_peaks(edit worst, trial)
  }

  worst
}

spec fn worse(known: Worst?, source: Name, trial: Trial) -> Worst? {
  load = trial.peaks.get(source) else return known
  if known is some(other) and other.load >= load {
    known
  } else {
    Worst { load, cut: trial.source }
  }
}

fn add_peaks(edit worst: Map<Name, Worst>, trial: Trial) {
  claim every source: Name {
    worst.get(source) == worse((old worst).get(source), source, trial)
  }

  for source, load in trial.peaks {
    invariant every name: Name {
      worst.get(name)
        == if _rest.has(name) {
          (old worst).get(name)
        } else {
          worse((old worst).get(name), name, trial)
        }
    }

    if worst.get(source) is some(known) and known.load >= load { continue }
    worst[source] = Worst { load, cut: trial.source }
  }
}

// Whether a source is over its limit now, or would be after some single cut.
pub spec fn Survey.is_at_risk(self, source: Name) -> Bool {
  @tried_on.limits.get(source) is some(limit)
    and (@normal.on(source) > limit or (@worst.get(source) is some(worst) and worst.load > limit))
}

// If a single cut would trip anything, the survey has a source at risk.
pub proof fn no_trip_is_unforeseen(surveyed: Survey, source: Name) {
  require surveyed.tried_on.limits.has(source)
  claim if outage.cut(surveyed.tried_on, []) returns _
      and outage.cut(surveyed.tried_on, [source]) returns found
      and found.trips.size > 0 {
    any name: Name { surveyed.is_at_risk(name) }
  }

  grid = surveyed.tried_on
  cuts: [Name] = [source]
  if outage.cut(grid, []) returns uncut
      and outage.cut(grid, cuts) returns found
      and found.trips.size > 0 {
    prove uncut.trips.size == 0 and every name: Name { not uncut.off.has(name) }

    // The first thing to trip was over its limit already, or this cut's trial has it peak there.
    start = uncut.off.keys() + [source]
    first = cascade.wave(grid, start)[0]
    prove cascade.wave(grid, start).has(first)
    cascade.loads_agree(grid, uncut.off, [])
    cascade.loads_agree(grid, Set(), [])
    prove surveyed.rows.any(trial => trial.source == source)
    if surveyed.rows.first_where(trial => trial.source == source) is some(trial) {
      prove trials.is_true_to(trial, grid, uncut)
      prove is_worst(surveyed.worst.get(first), first, surveyed.rows)
      prove surveyed.is_at_risk(first)
    }
  }
}

// Returns the first single cut that would darken a machine.
pub fn Survey.darkening_cut(self, supply: Supply) -> Name? {
  claim (result is none) == every trial in @rows { outage.fate_of(supply, trial.off) is not :dark }
  claim if result is some(cut) {
    any trial in @rows {
      trial.source == cut and outage.fate_of(supply, trial.off) is :dark
    }
  }

  @rows.first_where(trial => outage.fate_of(supply, trial.off) is :dark)?.source
}
