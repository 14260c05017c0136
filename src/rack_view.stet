// Draws the row of racks from the front.
import extra/tui { Frame, Style }
import ./paint
import ./room { Device, Kind, Room }

pub const min_rack_width = 19
const max_rack_width = 36

// The cable tray and a rack's top are above its slots. Its base and two gauges are below them.
const rows_above = 2
const rows_below = 3

// Where the racks are on the frame. The width includes a gap of two columns on the right.
type Layout { racks: List<Size>, width: Int, rows_per_unit: Int, top_slot: Int, bottom_slot: Int }

fn Layout.new(shown: Room, columns: Size, rows: Size) -> Layout {
  count = (columns / min_rack_width).clamp(1, shown.racks.size)
  tallest = shown.racks.map(rack => rack.units).max() else panic("a room has a rack")
  slot_rows = max(rows - rows_above - rows_below, 1)
  Layout {
    racks: List.filled_by(count, at => Size(at)),
    width: min(columns / count, max_rack_width),
    rows_per_unit: max(slot_rows / tallest, 1),
    top_slot: min(slot_rows, tallest),
    bottom_slot: 1,
  }
}

fn Layout.left(self, rack: Size) -> Int { (rack - @racks[0]) * @width }

// Returns the first row of a slot.
fn Layout.row(self, slot: Int) -> Int { rows_above + (@top_slot - slot) * @rows_per_unit }

fn Layout.base_row(self) -> Int { @row(@bottom_slot - 1) }

// A device's face lies between the slot numbers and the rack's right side.
fn Layout.face_width(self) -> Int { @width - 6 }

pub fn draw(edit frame: Frame, shown: Room) {
  layout = Layout.new(shown, frame.columns, frame.rows)
  for rack in layout.racks { draw_cabinet(edit frame, layout, shown, rack) }
  for name, device in shown.devices {
    if layout.racks.has(device.place.rack) { draw_device(edit frame, layout, name, device) }
  }
}

fn draw_cabinet(edit frame: Frame, layout: Layout, shown: Room, position: Size) {
  rack = shown.racks[position]
  left = layout.left(position)
  inside = layout.width - 4
  load = shown.rack_load(position)
  is_over = room.is_over(load.kg, rack.limit_kg) or room.is_over(load.watts, rack.limit_watts)
  border = if is_over { paint.alarm } else { paint.faint }

  top = min(rack.units, layout.top_slot)
  top_row = min(layout.row(top), layout.base_row()) - 1
  frame.put(left, top_row, "┌{"─".repeat(inside)}┐", border)
  frame.put(left + 1, top_row, " {tui.truncate(rack.name, inside - 4)} ", paint.strong)
  for row in top_row + 1..layout.base_row() {
    frame.put(left, row, "│{" ".repeat(inside)}│", border)
  }

  for slot in layout.bottom_slot..=top {
    frame.put(left + 1, layout.row(slot), "{slot}".pad_start(2) + " ·", paint.faint)
  }

  base = layout.base_row()
  frame.put(left, base, "└{"─".repeat(inside)}┘", border)
  paint.gauge(edit frame, left, base + 1, inside + 2, load.kg, rack.limit_kg, "kg")
  paint.gauge(edit frame, left, base + 2, inside + 2, load.watts, rack.limit_watts, "W")
}

table face_style(kind: Kind) -> Style {
  :server => Style { color: :numbered(255), background: :numbered(239) }
  :switch => Style { color: :numbered(255), background: :numbered(24) }
  :strip  => Style { color: :numbered(255), background: :numbered(58) }
}

fn draw_device(edit frame: Frame, layout: Layout, name: Str, device: Device) {
  left = layout.left(device.place.rack) + 3
  width = layout.face_width()
  first_row = layout.row(min(device.top_slot(), layout.top_slot))
  end_row = layout.row(max(device.place.slot, layout.bottom_slot) - 1)
  for row in first_row..end_row {
    text = match row - first_row {
      0 => "▌{name}"
      1 => "▌{if device.model.size < width { device.model[..] } else { "" }}"
      else => "▌{"░".repeat(width - 2)}"
    }

    // The underline parts a device from the one below it.
    style = Style { ..face_style(device.kind), underline: row == end_row - 1 }
    frame.put(left, row, paint.fit(text, width), style)
  }
}
