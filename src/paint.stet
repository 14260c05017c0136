// The styles and small drawings that the parts of the screen share.
import unicode
import extra/tui { Style }
import ./analysis { SourceState }
import ./report { Line, Tone }
import ./room

pub const plain = Style {}
pub const faint = Style { dim: true }
pub const strong = Style { bold: true }
pub const key = Style { color: :cyan, bold: true }
pub const good = Style { color: :green }
pub const caution = Style { color: :yellow }
pub const alarm = Style { color: :red, bold: true }
pub const yellow_block = Style { color: :numbered(16), background: :numbered(220) }
pub const red_block = Style { color: :numbered(231), background: :red, bold: true }

pub spec fn is_red(style: Style) -> Bool { style.color is :red or style.background is :red }

table tone_style(tone: Tone) -> Style {
  :alarm   => alarm
  :caution => caution
  :good    => good
  :plain   => plain
}

pub fn line_run(line: Line) -> tui.Run { tui.Run { text: line.text, style: tone_style(line.tone) } }

// Pads or shortens the text to exactly this many columns.
pub fn fit(text: Str, columns: Int) -> Text {
  if columns <= 0 { return "" }
  shown = tui.truncate(text, columns)
  shown + " ".repeat(columns - tui.display_width(shown))
}

// Like `fit`, but a name that's too long loses its middle, since similar names differ at the end.
pub fn fit_name(name: Str, columns: Int) -> Text {
  if tui.display_width(name) <= columns { return fit(name, columns) }
  var end = ""
  for _, grapheme in reverse unicode.graphemes(name).list() {
    if tui.display_width("{grapheme}{end}") > columns / 2 { break }
    end = "{grapheme}{end}"
  }

  start = fit(name, columns - tui.display_width(end))
  fit("{start.trim_end()}{end}", columns)
}

// Draws a row of text, which ends in an ellipsis if it runs off the frame.
pub fn put_to_edge(edit frame: tui.Frame, column: Int, row: Int, runs: [tui.Run]) {
  frame.put_row(column, row, runs)
  if column + tui.row_width(runs) > frame.columns { frame.put(frame.columns - 1, row, "…", plain) }
}

// Returns the first of `total` items to show, so that `focus` is near the middle of those shown.
pub fn scroll_start(focus: Int, shown: Int, total: Int) -> Size {
  max(min(focus - shown / 2, total - shown), 0)
}

// Returns a feed's or a strip's load against its limit, or why it has none.
pub fn source_status(state: SourceState, unit: Str = "") -> (Text, Style) {
  claim match state {
    :carrying(load, limit) => is_red(result.1) == (load > limit)
    :cut => result.0 == "CUT" and is_red(result.1)
    :tripped => result.0 == "TRIP" and is_red(result.1)
    :dead => result.0 == "dead" and is_red(result.1)
  }

  match state {
    :carrying(load, limit) => (
      "{if room.is_over(load, limit) { "!" } else { "" }}{load}/{limit}{unit}",
      load_style(load, limit),
    )
    :cut => ("CUT", red_block)
    :tripped => ("TRIP", red_block)
    :dead => ("dead", Style { color: :red })
  }
}

// Green is comfortable, yellow is above 80% of the limit, and red is over it.
pub fn load_style(load: Int, limit: Int) -> Style {
  claim is_red(result) == (load > limit)
  claim (result.color is :yellow) == (load <= limit and 100 * load > 80 * limit)

  if room.is_over(load, limit) { alarm } else if load * 5 > limit * 4 { caution } else { good }
}

// Draws a load against its limit, as in "1750/4000 W ━━━──". An overload is also marked with "!",
// for terminals that have no color.
pub fn gauge(
  edit frame: tui.Frame,
  column: Int,
  row: Int,
  width: Int,
  load: Int,
  limit: Int,
  unit: Str,
) {
  style = load_style(load, limit)
  mark = if room.is_over(load, limit) { "!" } else { " " }
  figures = "{load}/{limit} {unit}{mark}".pad_end(12)
  frame.put(column, row, fit(figures, width), style)

  cells = width - figures.size
  if cells <= 0 { return }
  filled = if load >= limit { cells } else { (load * cells).ceil_div(limit) }
  frame.put(column + figures.size, row, "─".repeat(cells), faint)
  frame.put(column + figures.size, row, "━".repeat(filled), style)
}
