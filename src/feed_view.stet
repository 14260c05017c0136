// Draws the feeds as a tree, each with its load and its limit.
import extra/tui { Frame, Style }
import ./paint
import ./power
import ./room { Branch }
import ./scene { Scene }

pub fn draw(edit frame: Frame, shown: Scene) {
  width = frame.columns - 1
  frame.put(1, 0, "FEEDS", paint.strong)
  frame.put(width - 12, 0, "load/limit W", paint.faint)
  tree = shown.analysis.room.feed_tree()
  if tree.is_empty() { frame.put(1, 1, "None yet.", paint.faint) }

  rows = frame.rows - 2
  focus = tree.find_where(branch => branch.name == shown.cursor.feed) else 0
  first = paint.scroll_start(focus, rows, tree.size)
  for at, branch in tree[first..].first_items(rows) {
    draw_feed(edit frame, at + 1, width, shown, branch)
  }

  if tree.size > rows {
    frame.put(1, rows + 1, "{first + 1} to {first + rows} of {tree.size}", paint.faint)
  }
}

fn draw_feed(edit frame: Frame, row: Int, width: Int, shown: Scene, branch: Branch) {
  found = shown.analysis
  badge =
    found.badge(power.chain_from(found.room, branch.name)) else panic("a feed leads to the mains")
  (status, status_style) = paint.source_status(found.state_of(branch.name))
  is_selected = shown.cursor.feed == branch.name
  if is_selected { frame.put(0, row, "▶", paint.strong) }

  // A deep tree stops indenting, to leave room for the names.
  indent = min(branch.depth, 4)
  stem = if branch.depth == 0 { "{badge.letter}" } else { "{" ".repeat(indent - 1)}└" }
  frame.put(1, row, stem, Style { ..badge.style(), reverse: branch.depth == 0 })
  left = max(indent, 1) + 2
  name_style = Style { bold: branch.depth == 0, reverse: is_selected }
  frame.put(left, row, paint.fit_name(branch.name, width - left - status.size - 1), name_style)
  frame.put(width - status.size, row, status, status_style)
}
