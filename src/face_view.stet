// Draws the front of one device: its name, and a mark for each cable.
import extra/tui { Frame, Run, Style }
import ./analysis { Analysis }
import ./cables
import ./loads
import ./outage
import ./paint
import ./power
import ./room { Device, Jack, Kind, Name }
import ./scene { Scene }

// A face with fewer columns than this beside its name is too narrow for a figure.
const room_for_figure = 16

table face_style(kind: Kind) -> Style {
  :server => Style { color: :numbered(255), background: :numbered(238) }
  :switch => Style { color: :numbered(255), background: :numbered(24) }
  :strip  => Style { color: :numbered(255), background: :numbered(58) }
}

const held_face = Style { color: :numbered(231), background: :numbered(27), bold: true }
const dark_face = Style { color: :numbered(167), background: :numbered(233) }

// Returns a face's style, and the word that a test puts in place of its marks.
fn look(shown: Scene, name: Name, device: Device) -> (Style, Text?) {
  claim if shown.held != name and shown.analysis.grid.supplies.get(name) is some(supply) {
    fate = outage.fate_of(supply, shown.analysis.outage.off)
    (result.1 == "DARK") == (fate is :dark)
      and (result.0 == paint.yellow_block) == (fate is :lost_cord)
      and (result.0 == face_style(device.kind)) == (fate is :unaffected)
  }

  claim if shown.held != name and not shown.analysis.grid.supplies.has(name) {
    match shown.analysis.state_of(name) {
      :carrying(load, limit) => result.1 is none and paint.is_red(result.0) == (load > limit)
      :cut => result.1 == "CUT"
      :tripped => result.1 == "TRIP"
      :dead => result.1 == "dead"
    }
  }

  if shown.held == name { return (held_face, none) }
  found = shown.analysis
  usual = face_style(device.kind)
  if found.grid.supplies.get(name) is some(supply) {
    return match outage.fate_of(supply, found.outage.off) {
      :dark => (dark_face, "DARK")
      :lost_cord => (paint.yellow_block, none)
      :never_on => (Style { ..usual, dim: true }, none)
      :unaffected => (usual, none)
    }
  }

  state = found.state_of(name)
  match state {
    :carrying(load, limit) =>
      (if room.is_over(load, limit) { paint.red_block } else { usual }, none)
    :cut | :tripped => (paint.red_block, paint.source_status(state).0)
    :dead => (dark_face, paint.source_status(state).0)
  }
}

pub fn draw(edit frame: Frame, shown: Scene, name: Name, device: Device) {
  width = frame.columns
  (base, word) = look(shown, name, device)
  for row in 0..frame.rows {
    // The underline parts a device from the one below it.
    style = Style { ..base, underline: row == frame.rows - 1 }
    if row == 0 {
      tail: List<Run> = match word {
        some(text) => [Run { text, style: Style { ..style, bold: true } }]
        none => marks(shown.analysis, name, device, style, width - tui.display_width("▌{name}"))
      }

      // put_row leaves out trailing spaces, so the whole row gets its color first.
      frame.put(0, 0, " ".repeat(width), style)
      frame.put(0, 0, paint.fit("▌{name}", width - tui.row_width(tail)), style)
      frame.put_row(width - tui.row_width(tail), 0, tail)
    } else {
      text = if row == 1 { copy device.model } else { "░".repeat(width - 2) }
      frame.put(0, row, paint.fit("▌{text}", width), Style { ..style, dim: true })
    }
  }
}

// Returns the marks, after the device's figure if that fits in the columns beside its name.
fn marks(found: Analysis, name: Name, device: Device, style: Style, columns: Int) -> List<Run> {
  runs = Jack.all.map(jack => mark(found, device, jack, style))
  if columns < room_for_figure { return runs }
  figure = if device.is_machine() {
    "{device.watts}"
  } else {
    paint.source_status(found.state_of(name)).0
  }

  labeled = [Run { text: " {figure} W ", style: Style { ..style, dim: true } }] + runs
  if tui.row_width(labeled) <= columns { labeled } else { runs }
}

// A live cord shows the letter of its mains feed, and a dead cable shows a cross. One that's too
// short is on red.
fn mark(found: Analysis, device: Device, jack: Jack, style: Style) -> Run {
  claim if not paint.is_red(style) {
    (result.style.background is :red)
      == (device.cable(jack) is some(cable)
        and cable.to is some(target)
        and cables.falls_short(found.room, device, target, cable.cm))
  }

  // A network cable looks live just when power reaches its switch.
  claim if jack is :network
      and device.network?.to is some(switch)
      and found.grid.supplies.get(switch) is some(supply) {
    has_power = loads.is_live(supply.first, found.outage.off)
      or loads.is_live(supply.second, found.outage.off)
    result.text == if has_power { "•" } else { "×" }
  }

  cable = device.cable(jack) else return Run { text: " ", style }
  socket = cable.to else return Run { text: "-", style }
  var run = Run { text: "×", style }
  if jack is :network {
    if outage.is_running(found.grid.supplies[socket], found.outage.off) { run.text = "•" }
  } else {
    chain = power.chain_from(found.room, socket)
    if loads.is_live(chain, found.outage.off) and found.badge(chain) is some(badge) {
      // A badge's pale color can't be read on yellow.
      color = if style.background == paint.yellow_block.background {
        style.color
      } else {
        badge.color
      }

      run = Run { text: "{badge.letter}", style: Style { ..style, color, bold: true } }
    }
  }

  if cables.is_short(found.room, device, cable) { run.style = paint.red_block }
  run
}
