// The survey: what each single cut would do, with the worst first.
import ./loads { Grid }
import ./outage
import ./power { Supply }
import ./room { Name, Room }
import ./trials { Trial }

// Returns a row for each source that could be cut after these.
pub fn rows(built: Room, cuts: [Name]) -> List<Frozen<Trial>> {
  ranked(built, trials.try_each(Grid.new(built), cuts))
}

fn ranked(built: Room, tried: [Frozen<Trial>]) -> List<Frozen<Trial>> {
  order = Set.of(built.sources())
  tried.sorted_by(
    trial => (
      -trial.dark,
      -trial.overloads,
      -trial.on_one_cord,
      order.position(trial.source) else panic("only sources are tried"),
    )
  )
}

// The most that a source carries in any single cut's test, and the first cut that brings it.
pub data Worst { load: Int, cut: Name }

// The survey of a room with nothing cut. It's kept between frames, since it's slow to make.
pub type Survey {
  pub readonly room: Frozen<Room>,
  pub readonly grid: Grid,
  pub readonly rows: List<Frozen<Trial>>,
  pub readonly worst: Map<Name, Worst>,  // A source whose load no cut raises has no entry.
}

pub fn Survey.new(built: Frozen<Room>, grid: Grid) -> Frozen<Survey> {
  from_trials(built, grid, trials.try_each(grid, []))
}

// Returns the survey of a room, and reuses what it can of an earlier one. Sliding a device can
// change the order of the rows, but not what's in them.
pub fn updated(earlier: Frozen<Survey>, built: Frozen<Room>, grid: Grid) -> Frozen<Survey> {
  if grid != earlier.grid { return Survey.new(built, grid) }
  if built == earlier.room { earlier } else { from_trials(built, grid, earlier.rows) }
}

fn from_trials(built: Frozen<Room>, grid: Grid, tried: [Frozen<Trial>]) -> Frozen<Survey> {
  sorted = ranked(built, tried)
  Frozen.of(Survey { room: built, grid, worst: worst_loads(sorted), rows: sorted })
}

fn worst_loads(tried: [Frozen<Trial>]) -> Map<Name, Worst> {
  var worst = Map<Name, Worst>()
  for trial in tried {
    for source, load in trial.peaks {
      if worst.get(source) is some(known) and known.load >= load { continue }
      worst[source] = Worst { load, cut: trial.source }
    }
  }

  worst
}

// Returns the first single cut that would darken a machine.
pub fn Survey.darkening_cut(self, supply: Supply) -> Name? {
  @rows.first_where(trial => outage.fate_of(supply, trial.off) is :dark)?.source
}
