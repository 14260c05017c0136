// Gives each mains feed a letter and a color. README.md and NOTES.md have the rule for the letters.
import extra/tui { Color, Style }
import ./room { Name, Room }

// The letter and color that stand for a mains feed, on each cord that leads to it.
pub data Badge { letter: Char, color: Color }

pub fn Badge.style(self) -> Style { Style { color: @color, bold: true } }

// Red and yellow are left out, since they mean trouble.
const badge_colors: [Color; 4] = [:numbered(51), :numbered(213), :numbered(120), :numbered(147)]

const name_separators = ascii_set(" -_")

fn can_be_letter(char: Char) -> Bool { char is 'A'..='Z' | '0'..='9' }

// Returns the last letter or digit that stands alone in a name.
fn own_letter(name: Name) -> Char? {
  name.upper_ascii()
    .split_in(name_separators)
    .filter_map(part => if part.char_list() is [char] and can_be_letter(char) {
      char
    } else {
      none
    })
    .last()
}

// Returns the first free letter from the last word of a name, or else from the alphabet.
fn spare_letter(name: Name, reserved: Set<Char>, taken: Set<Char>) -> Char {
  claim result == '#' or not (reserved.has(result) or taken.has(result))

  word = name.words().last() else panic("a name isn't blank")
  choices = "{word.upper_ascii()}ABCDEFGHIJKLMNOPQRSTUVWXYZ".char_list()
  choices.first_where(
    char => can_be_letter(char) and not reserved.has(char) and not taken.has(char)
  ) else '#'
}

// Whether no two feeds share a letter, apart from #.
spec fn are_distinct(badges: Map<Name, Badge>) -> Bool {
  every name, badge in badges {
    every other, its in badges {
      name == other or badge.letter != its.letter or badge.letter == '#'
    }
  }
}

// A mains feed gets its own letter, unless an earlier one has the same.
pub fn badges_of(built: Room) -> Map<Name, Badge> {
  claim every name: Name { result.has(name) == built.is_mains(name) }
  claim are_distinct(result)

  mains = built.feeds.keys().filter(name => built.is_mains(name))
  reserved = Set.of(mains.filter_map(name => own_letter(name)))
  var badges = Map<Name, Badge>(), taken = Set<Char>()
  for name in mains {
    invariant every _, badge in badges { taken.has(badge.letter) }
    invariant are_distinct(badges)

    letter = if own_letter(name) is some(own) and not taken.has(own) {
      own
    } else {
      spare_letter(name, reserved, taken)
    }

    taken.add(letter)
    color = badge_colors[badges.size % badge_colors.size]
    badges[name] = Badge { letter, color }
  }

  badges
}
