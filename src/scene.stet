// All that one frame shows, worked out once for the parts of the screen to share.
import extra/tui { Color, Style }
import ./app { App }
import ./cursor { Cursor }
import ./loads { Grid, Loads }
import ./report { Line }
import ./room { Name, Room }

// The letter and color that stand for a mains feed, on each cord that leads to it.
pub data Badge { letter: Char, color: Color }

pub data Scene {
  room: Frozen<Room>,
  grid: Grid,
  loads: Loads,
  problems: List<Line>,
  badges: Map<Name, Badge>,
  cursor: Cursor,
  selected: Name?,
}

pub fn Scene.new(state: App) -> Scene {
  shown = state.plan.room
  grid = Grid.new(shown)
  Scene {
    room: shown,
    loads: grid.loads(Set()),
    problems: report.problems(shown, grid),
    grid,
    badges: badges_of(shown),
    cursor: state.cursor,
    selected: state.cursor.target(shown),
  }
}

// Red and yellow are left out, since they mean trouble.
const badge_colors: [Color; 4] = [:numbered(51), :numbered(213), :numbered(120), :numbered(147)]

// A feed's letter begins the last word of its name, unless an earlier feed has that one.
fn badges_of(shown: Room) -> Map<Name, Badge> {
  var badges = Map<Name, Badge>(), taken = Set<Char>()
  for name, feed in shown.feeds {
    if feed.upstream is not none { continue }
    word = name.words().last() else panic("a name isn't blank")
    choices = "{word.upper_ascii()}ABCDEFGHIJKLMNOPQRSTUVWXYZ".char_list()
    letter =
      choices.first_where(char => char is 'A'..='Z' | '0'..='9' and not taken.has(char)) else '#'
    taken.add(letter)
    color = badge_colors[badges.size % badge_colors.size]
    badges[name] = Badge { letter, color }
  }

  badges
}

// Returns the badge of the mains feed at the end of a chain, or none if the chain is empty.
pub fn Scene.badge(self, chain: [Name]) -> Badge? { @badges[try chain.last()] }

pub fn Badge.style(self) -> Style { Style { color: @color, bold: true } }
