// Reads a frame as an operator would, by finding the racks, faces and feeds on it.
import extra/tui { Frame, Style }

pub data Cell { char: Char, style: Style }

// Every character has to be one column wide.
pub data Screen { rows: List<List<Cell>> }

pub fn Screen.new(frame: Frame) -> Screen {
  var rows = List<List<Cell>>()
  for runs in frame.runs() {
    var row =
      runs.flat_map(run => run.text.char_list().map(char => Cell { char, style: run.style }))
    row.grow_to(frame.columns, Cell { char: ' ', style: Style {} })
    rows.push(row)
  }

  Screen { rows }
}

pub fn text_of(cells: [Cell]) -> Text {
  var text = ""
  for cell in cells { text.push_char(cell.char) }
  text
}

pub fn Cell.is_red(self) -> Bool { @style.color is :red or @style.background is :red }

// Returns the column and the row where this text first appears.
pub fn Screen.find(self, text: Str) -> (Int, Int)? {
  wanted = text.char_list()
  for row, cells in @rows {
    for column in 0..=cells.size - wanted.size {
      if cells[column].char == wanted[0] and text_of(cells[column..column + wanted.size]) == text {
        return (column, row)
      }
    }
  }

  none
}

// The columns and rows of a box's corners.
pub data Outline { left: Int, top: Int, right: Int, bottom: Int }

fn Screen.outline(self, left: Int, top: Int, top_right: Char, bottom_left: Char) -> Outline {
  width =
    @rows[top][left..].find_where(cell => cell.char == top_right) else panic("a box has a side")
  height =
    @rows[top..].find_where(row => row[left].char == bottom_left) else panic("a box has a base")
  Outline { left, top, right: left + width, bottom: top + height }
}

pub fn Screen.rack(self, name: Str) -> Outline? {
  (left, top) = try @find("┌ {name} ")
  @outline(left, top, '┐', '└')
}

// The first row of a device's face. `edge` is the column beside it, where its cables leave.
pub data Face { slot: Int, cells: List<Cell>, row: Int, edge: Int }

pub fn Screen.face(self, rack: Str, name: Str) -> Face? {
  box = try @rack(rack)
  for row in box.top + 1..box.bottom {
    cells = @rows[row][box.left + 4..box.right]
    if text_of(cells).starts_with("{name} ") {
      slot = text_of(@rows[row][box.left + 1..box.left + 3]).trim().to_int()
        else panic("a slot has a number")
      return Face { slot, cells, row, edge: box.right }
    }
  }

  none
}

// Returns the last word of a feed's row in the tree, which is its load or why it has none.
pub fn Screen.feed_status(self, name: Str) -> List<Cell>? {
  heading = "load/limit W"
  end = (try @find(heading)).0 + heading.size
  row = try @rows[2..].first_where(cells => text_of(cells[..end]).contains(" {name} "))
  copy row[(try row[..end].find_last_where(cell => cell.char == ' ')) + 1..end]
}

// Returns each row inside the dialog whose title begins so, less the margin on its left and the
// blanks on its right.
pub fn Screen.dialog_rows(self, title: Str) -> List<List<Cell>> {
  (left, top) = @find("╭ {title}") else panic("the dialog isn't open")
  box = @outline(left, top, '╮', '╰')
  @rows[box.top + 1..box.bottom].map(row => {
    cells = row[box.left + 2..box.right]
    last = cells.find_last_where(cell => cell.char != ' ') else return List<Cell>()
    copy cells[..last + 1]
  })
}

// Returns a dialog's lines, down to the first that's blank. A row that has no full stop at its end
// was wrapped, and is joined to the next.
pub fn Screen.dialog_lines(self, title: Str) -> List<List<Cell>> {
  var lines = List<List<Cell>>()
  for row in @dialog_rows(title) {
    if row.is_empty() { break }
    if edit lines.last() is some(line) and line[line.size - 1].char != '.' {
      line.push(Cell { char: ' ', style: Style {} })
      line.extend(row)
    } else {
      lines.push(row)
    }
  }

  lines
}
