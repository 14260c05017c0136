// All that follows from a room and its cuts. It's slow to work out, so it's kept between frames.
import ./loads { Grid }
import ./outage { Outage }
import ./report { Line }
import ./room { Name, Room }
import ./survey { Survey }

pub type Analysis {
  pub readonly room: Frozen<Room>,
  pub readonly grid: Frozen<Grid>,
  pub readonly outage: Frozen<Outage>,
  pub readonly survey: Frozen<Survey>,
  pub readonly counts: Text,               // Of what the test found.
  pub readonly lines: Frozen<List<Line>>,  // What the test found, or else the plan's problems.
  pub readonly full_report: Frozen<List<Line>>,
}
  claim identical(@grid.value, Grid.new(@room))
  claim identical(@outage.value, outage.cut(@grid, @outage.cuts))
  claim @survey.tried_on == @grid.value
  claim @counts == report.headline(@grid, @outage)
  claim if @outage.cuts.is_empty() {
    @outage.off.is_empty() and @lines.value == report.problems(@room, @grid, @survey)
  } else {
    @lines.value == report.findings(@room, @grid, @outage)
  }

  claim @full_report.value == report.in_full(@room, @lines.value)

// It reuses what it can of an earlier analysis's survey.
pub fn Analysis.new(
  built: Frozen<Room>,
  cuts: [Name],
  earlier: Frozen<Analysis>?,
) -> Frozen<Analysis> {
  claim identical(result.room, built) and result.outage.cuts == cuts

  grid = Grid.new(built)
  surveyed = survey_of(built, grid, earlier)

  // Outside a test nothing trips, so that an overload can be seen and mended.
  outcome = outage.cut(grid, cuts)
  prove if cuts.is_empty() { outcome.trips.is_empty() and outcome.off.is_empty() }
  lines = if cuts.is_empty() {
    report.problems(built, grid, surveyed)
  } else {
    report.findings(built, grid, outcome)
  }

  Frozen.of(Analysis {
    room: built,
    counts: report.headline(grid, outcome),
    full_report: Frozen.of(report.in_full(built, lines)),
    lines: Frozen.of(lines),
    outage: Frozen.of(outcome),
    grid: Frozen.of(grid),
    survey: surveyed,
  })
}

fn survey_of(built: Frozen<Room>, grid: Grid, earlier: Frozen<Analysis>?) -> Frozen<Survey> {
  claim result.tried_on == grid

  if earlier is some(kept) and kept.grid.value == grid {
    if built == kept.room { kept.survey } else { kept.survey.ranked_for(built) }
  } else {
    Survey.new(built, grid)
  }
}

// Returns the analysis of a room and its cuts, which is the earlier one unless they've changed.
pub fn updated(earlier: Frozen<Analysis>, built: Frozen<Room>, cuts: [Name]) -> Frozen<Analysis> {
  claim result.room == built and result.outage.cuts == cuts
  claim if built == earlier.room and cuts == earlier.outage.cuts { identical(result, earlier) }

  if built == earlier.room and cuts == earlier.outage.cuts { return earlier }
  Analysis.new(built, cuts, earlier)
}
