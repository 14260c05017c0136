// All that one frame shows, gathered once for the parts of the screen to share.
import ./analysis
import ./app { App }
import ./cursor { Cursor }
import ./letters { Badge }
import ./loads { Grid }
import ./outage { Outage }
import ./power
import ./report { Line }
import ./room { Name, Room }
import ./survey { Survey }

pub data Scene {
  room: Frozen<Room>,
  grid: Frozen<Grid>,
  outage: Frozen<Outage>,
  survey: Frozen<Survey>,
  counts: Text,               // Of what the test found.
  lines: Frozen<List<Line>>,  // What the test found, or else the plan's problems.
  full_report: Frozen<List<Line>>,
  badges: Map<Name, Badge>,
  cursor: Cursor,
  selected: Name?,  // What the details and the drawn cables are about.
  held: Name?,      // The device that's being carried or plugged in.
}

pub fn Scene.new(state: App) -> Scene {
  claim result.room == state.shown().room
  claim identical(result.grid.value, Grid.new(result.room))
  claim result.survey.tried_on == result.grid.value
  claim if state.work.is_testing() {
    identical(result.room, state.work.plan.room)
      and identical(result.outage.value, outage.cut(result.grid, state.work.cuts))
      and result.lines.value == report.findings(result.room, result.grid, result.outage)
  } else {
    result.outage.off.is_empty()
      and result.lines.value == report.problems(result.room, result.grid, result.survey)
  }

  claim result.counts == report.headline(result.grid, result.outage)
  claim result.full_report.value == report.in_full(result.room, result.lines.value)
  claim result.is_testing() == state.work.is_testing()
  claim if result.is_testing() { result.held is none }

  found = analysis.updated(state.analysis, state.shown().room, state.work.cuts)
  shown = found.room
  Scene {
    room: shown,
    grid: found.grid,
    outage: found.outage,
    survey: found.survey,
    counts: found.counts,
    lines: found.lines,
    full_report: found.full_report,
    badges: letters.badges_of(shown),
    cursor: state.cursor,
    selected: if state.mode is :plugging(lead) { lead.device } else { state.cursor.target(shown) },
    held: match state.mode {
      :browsing => none
      :carrying(name, _) => name
      :plugging(lead) => lead.device
    },
  }
}

pub fn Scene.is_testing(self) -> Bool { not @outage.cuts.is_empty() }

// `dead` is a source that lost its power because of something upstream.
pub type SourceState = carrying(load: Int, limit: Int) | cut | tripped | dead

pub fn Scene.state_of(self, source: Name) -> SourceState {
  claim (result is :tripped) == @outage.trips.any(trip => trip.source == source)
  claim (result is :cut) == (@outage.cuts.has(source) and result is not :tripped)
  claim if result is :carrying(load, limit) {
    load == @outage.loads.on(source) and @grid.limits.get(source) == limit
  }

  // Of those that had power, just the ones that still have it show a load.
  claim if power.chain_from(@room, source) returns chain and chain.size > 0 {
    (result is :carrying(_, _))
      == (loads.is_live(chain, @outage.off)
        and not @outage.cuts.has(source)
        and not @outage.has_tripped(source))
  }

  if @outage.has_tripped(source) { return :tripped }
  if @outage.cuts.has(source) { return :cut }
  if power.chain_from(@room, source).any(name => @outage.off.has(name)) { return :dead }
  :carrying(@outage.loads.on(source), @grid.limits[source])
}

pub fn Scene.headline(self) -> Text {
  if not @is_testing() { return @lines.size.with_noun("problem", "problems") }
  "{@counts} · cut {@outage.cuts.join(", ")}"
}

// Returns the badge of the mains feed at the end of a chain, or none if the chain is empty.
pub fn Scene.badge(self, chain: [Name]) -> Badge? { @badges[try chain.last()] }
