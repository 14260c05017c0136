// Lays out the screen, and passes keys to the app.
import extra/term_ui as ui
import extra/tui { Frame, Style }
import ./analysis { Analysis }
import ./app { App }
import ./detail_view
import ./dialog_view
import ./feed_view
import ./outage
import ./paint
import ./rack_view
import ./report
import ./scene { Scene }
import ./survey

const min_columns = 44
const min_rows = 14
const min_detail_rows = 5

pub type SaveStatus = fine(Text) | failed(Text)

pub fn show(edit state: App, saving: SaveStatus) {
  // This runs several times for each key, so it leaves the slow work to what keeps its results.
  claim never uses outage.cut except [survey.rows, Analysis.new]
  claim never uses report.problems except [Analysis.new]
  claim never uses report.findings except [Analysis.new]
  claim never uses report.headline except [Analysis.new]
  claim never uses report.in_full except [Analysis.new]
  claim never uses Analysis.new except [analysis.updated]
  claim never uses analysis.updated except [App.current_analysis]

  ui.with_size((columns, rows) => if columns < min_columns or rows < min_rows {
    show_too_small()
  } else {
    show_room(edit state, saving, columns)
  })
}

// Nobody could see what a key did, so this takes them all, ahead of the keys that save.
fn show_too_small() {
  ui.label("Needs {min_columns}x{min_rows}. q quits.", style: paint.caution)
  ui.intercept_keys(event => {
    :key(key, :plain) = event else return false
    if key is :char('q') { ui.quit() }
    true
  })
}

fn show_room(edit state: App, saving: SaveStatus, columns: Size) {
  shown = Scene.new(edit state)
  ui.canvas((edit frame) => draw(edit frame, shown, state, saving))
  ui.on_event(event => {
    :key(key, :plain) = event else return false
    state.press(key)
    if state.has_quit { ui.quit() }
    true
  })

  dialog_view.show(edit state, columns)
}

fn draw(edit frame: Frame, shown: Scene, state: App, saving: SaveStatus) {
  draw_title(edit frame, shown.analysis, saving)

  // The title and the keys take a row each, and the details get whatever the racks leave.
  body_rows = frame.rows - 2
  room_rows =
    rack_view.rows_used(shown.analysis.room, body_rows - max(frame.rows / 6, min_detail_rows))
  feed_columns = (frame.columns / 5).clamp(23, 36)
  draw_part(
    edit frame,
    0,
    1,
    (feed_columns, room_rows),
    (edit part) => feed_view.draw(edit part, shown),
  )
  draw_part(
    edit frame,
    feed_columns,
    1,
    (frame.columns - feed_columns, room_rows),
    (edit part) => rack_view.draw(edit part, shown),
  )
  draw_part(
    edit frame,
    0,
    1 + room_rows,
    (frame.columns, body_rows - room_rows),
    (edit part) => detail_view.draw(edit part, shown),
  )
  if state.notice.is_empty() { return draw_keys(edit frame, key_hints(state)) }
  frame.put(0, frame.rows - 1, paint.fit(state.notice, frame.columns), paint.yellow_block)
}

fn draw_part(
  edit frame: Frame,
  column: Size,
  row: Size,
  size: (Int, Int),
  draw_in: fn(edit Frame),
) {
  var part = Frame.new(size)
  draw_in(edit part)
  frame.put_frame(column, row, part)
}

fn draw_title(edit frame: Frame, found: Analysis, saving: SaveStatus) {
  (title, style) = match saving {
    :failed(problem) if found.is_testing() =>
      ("NOT SAVED · FAILURE TEST · {found.headline()} · {problem}", paint.red_block)
    :failed(problem) => ("NOT SAVED: {problem}", paint.red_block)
    _ if found.is_testing() => ("FAILURE TEST · {found.headline()}", paint.red_block)
    :fine(status) => (
      "Rack and Power Planner · {found.headline()} · {status}",
      Style { reverse: true, bold: true },
    )
  }

  frame.put(0, 0, paint.fit(" {title}", frame.columns), style)
}

// Returns the keys that are of most use just now.
fn key_hints(state: App) -> List<(Text, Text)> {
  if state.mode is :carrying(_, _) {
    return [("←↑↓→", "slide"), ("Space", "put down"), ("Esc", "cancel")]
  }

  if state.mode is :plugging(lead) {
    return [
      ("←↑↓→", "aim"),
      ("{Int(lead.jack) + 1}", "next socket"),
      ("+ -", "length"),
      ("Space", "plug in"),
      ("x", "unplug"),
      ("Esc", "cancel"),
    ]
  }

  if state.work.is_testing() {
    return [
      ("c", "cut or restore"),
      ("Esc", "end the test"),
      ("v", "full report"),
      ("w", "survey"),
      ("Tab", "switch"),
      ("q", "quit"),
    ]
  }

  if state.cursor.feed is not none {
    return [
      ("?", "help"),
      ("c", "cut"),
      ("w", "survey"),
      ("e", "edit"),
      ("f", "add below"),
      ("F", "add mains"),
      ("Tab", "racks"),
      ("q", "quit"),
    ]
  }

  [
    ("?", "help"),
    ("Tab", "cut feeds"),
    ("w", "survey"),
    ("Space", "pick up"),
    ("1-3", "plug"),
    ("a", "add"),
    ("e", "edit"),
    ("q", "quit"),
  ]
}

fn draw_keys(edit frame: Frame, keys: [(Text, Text)]) {
  var runs = List<tui.Run>()
  for (key, action) in keys {
    if not runs.is_empty() { runs.push(tui.Run { text: "  " }) }
    runs.push(tui.Run { text: key, style: paint.key })
    runs.push(tui.Run { text: " {action}", style: paint.faint })
  }

  paint.put_to_edge(edit frame, 0, frame.rows - 1, runs)
}
