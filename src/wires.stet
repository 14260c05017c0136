// Draws cables as lines, and joins those that run together.
import extra/tui { Frame, Style }

pub type Point = (Int, Int)  // A column and a row.

// The sides of a cell that a line leaves by, as bits of an index into the glyphs.
const north: u8 = 1
const south: u8 = 2
const west: u8 = 4
const east: u8 = 8
const light_glyphs = " ╵╷│╴╯╮┤╶╰╭├─┴┬┼".char_list()
const heavy_glyphs = " ╹╻┃╸┛┓┫╺┗┏┣━┻┳╋".char_list()

type Cell { sides: u8, style: Style, is_heavy: Bool }

pub type Wires { cells: Map<Point, Cell> = Map() }

pub fn Wires.new() -> Wires { Wires {} }

// Adds a line through these corners. Where lines share a cell, the last one's style shows.
pub fn Wires.add(edit self, corners: [Point], style: Style, is_heavy: Bool) {
  for at in 1..corners.size {
    var here = corners[at - 1]
    goal = corners[at]
    if here.0 != goal.0 and here.1 != goal.1 { panic("a cable runs along a row or a column") }
    while here != goal {
      next = (here.0 + (goal.0 - here.0).sign(), here.1 + (goal.1 - here.1).sign())
      @join(here, next, style, is_heavy)
      @join(next, here, style, is_heavy)
      here = next
    }
  }
}

fn Wires.join(edit self, here: Point, neighbor: Point, style: Style, is_heavy: Bool) {
  side = match (neighbor.0 - here.0, neighbor.1 - here.1) {
    (0, -1) => north
    (0, _) => south
    (-1, _) => west
    else => east
  }

  @cells[here] = Cell { sides: (@cells.get(here)?.sides else 0) | side, style, is_heavy }
}

pub fn Wires.draw(self, edit frame: Frame) {
  for (column, row), cell in @cells {
    glyph = if cell.is_heavy { heavy_glyphs[cell.sides] } else { light_glyphs[cell.sides] }
    frame.put(column, row, "{glyph}", cell.style)
  }
}

test "lines that meet are joined" {
  var wires = Wires.new(), frame = Frame.new((3, 3))
  wires.add([(0, 2), (1, 2), (1, 0), (2, 0)], Style {}, is_heavy: false)
  wires.add([(0, 1), (1, 1)], Style {}, is_heavy: true)
  wires.draw(edit frame)
  expect frame.text().lines() == [" ╭╴", "╺┫", "╶╯"]
}
