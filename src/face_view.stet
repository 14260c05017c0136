// Draws the front of one device: its name, and a mark for each cable.
import extra/tui { Frame, Run, Style }
import ./cables
import ./paint
import ./power
import ./room { Device, Jack, Kind, Name }
import ./scene { Scene }

// A face that's this wide has room for a figure beside its name.
const wide_face = 24

table face_style(kind: Kind) -> Style {
  :server => Style { color: :numbered(255), background: :numbered(238) }
  :switch => Style { color: :numbered(255), background: :numbered(24) }
  :strip  => Style { color: :numbered(255), background: :numbered(58) }
}

pub fn draw(edit frame: Frame, shown: Scene, name: Name, device: Device) {
  width = frame.columns
  is_overloaded =
    shown.grid.limits.get(name) is some(limit) and room.is_over(shown.loads.on(name), limit)
  base = if is_overloaded { paint.red_block } else { face_style(device.kind) }
  for row in 0..frame.rows {
    // The underline parts a device from the one below it.
    style = Style { ..base, underline: row == frame.rows - 1 }
    if row == 0 {
      tail = marks(shown, name, device, style, width >= wide_face)
      frame.put(0, 0, paint.fit("▌{name}", width - tui.row_width(tail)), style)
      frame.put_row(width - tui.row_width(tail), 0, tail)
    } else {
      text = if row == 1 { copy device.model } else { "░".repeat(width - 2) }
      frame.put(0, row, paint.fit("▌{text}", width), Style { ..style, dim: true })
    }
  }
}

fn marks(shown: Scene, name: Name, device: Device, style: Style, is_wide: Bool) -> List<Run> {
  var runs = List<Run>()
  if is_wide {
    figure = if device.is_machine() { "{device.watts}" } else { paint.source_status(shown, name).0 }
    runs.push(Run { text: " {figure} W ", style: Style { ..style, dim: true } })
  }

  for jack in Jack.all { runs.push(mark(shown, device, jack, style)) }
  runs
}

// A cord shows the letter of its mains feed. A cable that's too short is on red.
fn mark(shown: Scene, device: Device, jack: Jack, style: Style) -> Run {
  cable = device.cable(jack) else return Run { text: " ", style }
  if cable.to is none { return Run { text: "-", style } }
  var run = if jack is :network {
    Run { text: "•", style }
  } else if shown.badge(power.chain_from(shown.room, cable.to)) is some(badge) {
    Run { text: "{badge.letter}", style: Style { ..style, color: badge.color, bold: true } }
  } else {
    Run { text: "×", style }
  }

  if cables.is_short(shown.room, device, cable) { run.style = paint.red_block }
  run
}
