// All that follows from a room and its cuts. It's slow to work out, so it's kept between frames.
import ./letters { Badge }
import ./loads { Grid }
import ./outage { Outage }
import ./power
import ./report { FullReport, Line }
import ./room { Name, Room }
import ./survey { Survey }

pub type Analysis {
  pub readonly room: Frozen<Room>,
  pub readonly grid: Frozen<Grid>,
  pub readonly outage: Frozen<Outage>,
  pub readonly survey: Frozen<Survey>,
  pub readonly counts: Text,               // Of what the test found.
  pub readonly lines: Frozen<List<Line>>,  // What the test found, or else the plan's problems.
  pub readonly full_report: FullReport,
  pub readonly badges: Map<Name, Badge>,
}
  claim identical(@grid.value, Grid.new(@room))
  claim identical(@outage.value, outage.cut(@grid, @outage.cuts))
  claim @survey.tried_on == @grid.value
  claim @counts == report.headline(@grid, @outage)
  claim if @outage.cuts.is_empty() {
    @outage.off.is_empty() and @lines.value == report.problems(@room, @grid, @survey)
  } else {
    @lines.value == report.findings(@room, @grid, @outage)
  }

  claim @full_report == report.in_full(@room, @lines.value, @outage)
  claim identical(@badges, letters.badges_of(@room))

// It reuses what it can of an earlier analysis's survey.
pub fn Analysis.new(
  built: Frozen<Room>,
  cuts: [Name],
  earlier: Frozen<Analysis>?,
) -> Frozen<Analysis> {
  claim identical(result.room, built) and result.outage.cuts == cuts

  grid = Grid.new(built)
  surveyed = survey_of(built, grid, earlier)

  // Outside a test nothing trips, so that an overload can be seen and mended.
  outcome = outage.cut(grid, cuts)
  prove if cuts.is_empty() { outcome.trips.is_empty() and outcome.off.is_empty() }
  lines = if cuts.is_empty() {
    report.problems(built, grid, surveyed)
  } else {
    report.findings(built, grid, outcome)
  }

  Frozen.of(Analysis {
    room: built,
    counts: report.headline(grid, outcome),
    full_report: report.in_full(built, lines, outcome),
    lines: Frozen.of(lines),
    outage: Frozen.of(outcome),
    grid: Frozen.of(grid),
    survey: surveyed,
    badges: letters.badges_of(built),
  })
}

fn survey_of(built: Frozen<Room>, grid: Grid, earlier: Frozen<Analysis>?) -> Frozen<Survey> {
  claim result.tried_on == grid

  if earlier is some(kept) and kept.grid.value == grid {
    if built == kept.room { kept.survey } else { kept.survey.ranked_for(built) }
  } else {
    Survey.new(built, grid)
  }
}

// Returns the analysis of a room and its cuts, which is the earlier one unless they've changed.
pub fn updated(earlier: Frozen<Analysis>, built: Frozen<Room>, cuts: [Name]) -> Frozen<Analysis> {
  claim result.room == built and result.outage.cuts == cuts
  claim if built == earlier.room and cuts == earlier.outage.cuts { identical(result, earlier) }
  claim identical(result, earlier) or identical(result.room, built)

  if built == earlier.room and cuts == earlier.outage.cuts { return earlier }
  Analysis.new(built, cuts, earlier)
}

pub fn Analysis.is_testing(self) -> Bool { not @outage.cuts.is_empty() }

// `dead` is a source that lost its power because of something upstream.
pub type SourceState = carrying(load: Int, limit: Int) | cut | tripped | dead

pub fn Analysis.state_of(self, source: Name) -> SourceState {
  claim (result is :tripped) == @outage.trips.any(trip => trip.source == source)
  claim (result is :cut) == (@outage.cuts.has(source) and result is not :tripped)
  claim if result is :carrying(load, limit) {
    load == @outage.loads.on(source) and @grid.limits.get(source) == limit
  }

  // Of those that had power, just the ones that still have it show a load.
  claim if power.chain_from(@room, source) returns chain and chain.size > 0 {
    (result is :carrying(_, _))
      == (loads.is_live(chain, @outage.off)
        and not @outage.cuts.has(source)
        and not @outage.has_tripped(source))
  }

  if @outage.has_tripped(source) { return :tripped }
  if @outage.cuts.has(source) { return :cut }
  if power.chain_from(@room, source).any(name => @outage.off.has(name)) { return :dead }
  :carrying(@outage.loads.on(source), @grid.limits[source])
}

pub fn Analysis.headline(self) -> Text {
  if not @is_testing() { return @lines.size.with_noun("problem", "problems") }
  "{@counts} · cut {@outage.cuts.join(", ")}"
}

// Returns the badge of the mains feed at the end of a chain, or none if the chain is empty.
pub fn Analysis.badge(self, chain: [Name]) -> Badge? { @badges[try chain.last()] }
