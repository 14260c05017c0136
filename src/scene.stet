// All that one frame shows, gathered once for the parts of the screen to share.
import extra/tui { Color, Style }
import ./analysis
import ./app { App }
import ./cursor { Cursor }
import ./loads { Grid }
import ./outage { Outage }
import ./power
import ./report { Line }
import ./room { Name, Room }
import ./survey { Survey }

// The letter and color that stand for a mains feed, on each cord that leads to it.
pub data Badge { letter: Char, color: Color }

pub data Scene {
  room: Frozen<Room>,
  grid: Frozen<Grid>,
  outage: Frozen<Outage>,
  survey: Frozen<Survey>,
  counts: Text,               // Of what the test found.
  lines: Frozen<List<Line>>,  // What the test found, or else the plan's problems.
  full_report: Frozen<List<Line>>,
  badges: Map<Name, Badge>,
  cursor: Cursor,
  selected: Name?,  // What the details and the drawn cables are about.
  held: Name?,      // The device that's being carried or plugged in.
}

pub fn Scene.new(state: App) -> Scene {
  claim result.room == state.shown().room
  claim identical(result.grid.value, Grid.new(result.room))
  claim result.survey.room == result.room and result.survey.grid == result.grid.value
  claim if state.work.is_testing() {
    identical(result.room, state.work.plan.room)
      and identical(result.outage.value, outage.cut(result.grid, state.work.cuts))
      and result.lines.value == report.findings(result.room, result.grid, result.outage)
  } else {
    result.outage.off.is_empty()
      and result.lines.value == report.problems(result.room, result.grid, result.survey)
  }

  claim result.counts == report.headline(result.grid, result.outage)
  claim result.full_report.value == report.in_full(result.room, result.lines.value)
  claim result.is_testing() == state.work.is_testing()
  claim if result.is_testing() { result.held is none }

  found = analysis.updated(state.analysis, state.shown().room, state.work.cuts)
  shown = found.room
  Scene {
    room: shown,
    grid: found.grid,
    outage: found.outage,
    survey: found.survey,
    counts: found.counts,
    lines: found.lines,
    full_report: found.full_report,
    badges: badges_of(shown),
    cursor: state.cursor,
    selected: if state.mode is :plugging(lead) { lead.device } else { state.cursor.target(shown) },
    held: match state.mode {
      :browsing => none
      :carrying(name, _) => name
      :plugging(lead) => lead.device
    },
  }
}

pub fn Scene.is_testing(self) -> Bool { not @outage.cuts.is_empty() }

// `dead` is a source that lost its power because of something upstream.
pub type SourceState = carrying(load: Int, limit: Int) | cut | tripped | dead

pub fn Scene.state_of(self, source: Name) -> SourceState {
  claim (result is :tripped) == @outage.trips.any(trip => trip.source == source)
  claim (result is :cut) == (@outage.cuts.has(source) and result is not :tripped)
  claim if result is :carrying(load, limit) {
    load == @outage.loads.on(source) and @grid.limits.get(source) == limit
  }

  // Of those that had power, just the ones that still have it show a load.
  claim if power.chain_from(@room, source) returns chain and chain.size > 0 {
    (result is :carrying(_, _))
      == (loads.is_live(chain, @outage.off)
        and not @outage.cuts.has(source)
        and not @outage.has_tripped(source))
  }

  if @outage.has_tripped(source) { return :tripped }
  if @outage.cuts.has(source) { return :cut }
  if power.chain_from(@room, source).any(name => @outage.off.has(name)) { return :dead }
  :carrying(@outage.loads.on(source), @grid.limits[source])
}

pub fn Scene.headline(self) -> Text {
  if not @is_testing() { return @lines.size.with_noun("problem", "problems") }
  "{@counts} · cut {@outage.cuts.join(", ")}"
}

// Red and yellow are left out, since they mean trouble.
const badge_colors: [Color; 4] = [:numbered(51), :numbered(213), :numbered(120), :numbered(147)]

const name_separators = ascii_set(" -_")

fn can_be_letter(char: Char) -> Bool { char is 'A'..='Z' | '0'..='9' }

// Returns the last letter or digit that stands alone in a name.
fn own_letter(name: Name) -> Char? {
  name.upper_ascii()
    .split_in(name_separators)
    .filter_map(part => if part.char_list() is [char] and can_be_letter(char) {
      char
    } else {
      none
    })
    .last()
}

// Returns the first free letter from the last word of a name, or else from the alphabet.
fn spare_letter(name: Name, reserved: Set<Char>, taken: Set<Char>) -> Char {
  claim result == '#' or not (reserved.has(result) or taken.has(result))

  word = name.words().last() else panic("a name isn't blank")
  choices = "{word.upper_ascii()}ABCDEFGHIJKLMNOPQRSTUVWXYZ".char_list()
  choices.first_where(
    char => can_be_letter(char) and not reserved.has(char) and not taken.has(char)
  ) else '#'
}

// Whether no two feeds share a letter, apart from #.
spec fn are_distinct(badges: Map<Name, Badge>) -> Bool {
  every name, badge in badges {
    every other, its in badges {
      name == other or badge.letter != its.letter or badge.letter == '#'
    }
  }
}

// A mains feed gets its own letter, unless an earlier one has the same.
fn badges_of(shown: Room) -> Map<Name, Badge> {
  claim every name: Name { result.has(name) == shown.is_mains(name) }
  claim are_distinct(result)

  mains = shown.feeds.keys().filter(name => shown.is_mains(name))
  reserved = Set.of(mains.filter_map(name => own_letter(name)))
  var badges = Map<Name, Badge>(), taken = Set<Char>()
  for name in mains {
    invariant every _, badge in badges { taken.has(badge.letter) }
    invariant are_distinct(badges)

    letter = if own_letter(name) is some(own) and not taken.has(own) {
      own
    } else {
      spare_letter(name, reserved, taken)
    }

    taken.add(letter)
    color = badge_colors[badges.size % badge_colors.size]
    badges[name] = Badge { letter, color }
  }

  badges
}

// Returns the badge of the mains feed at the end of a chain, or none if the chain is empty.
pub fn Scene.badge(self, chain: [Name]) -> Badge? { @badges[try chain.last()] }

pub fn Badge.style(self) -> Style { Style { color: @color, bold: true } }
