// Draws the row of racks from the front.
import extra/tui { Frame, Style }
import ./cables
import ./face_view
import ./paint
import ./power
import ./room { Device, Jack, Name, Room }
import ./scene { Scene }
import ./wires { Point, Wires }

const min_rack_width = 19
const max_rack_width = 36
const columns_beside_name = 11

// The cable tray and a rack's top are above its slots. Its base and two gauges are below them.
const tray_row = 0
const rows_above = 2
const rows_below = 3

// Where the racks are on the frame. The width includes a gap of two columns on the right.
type Layout { racks: List<Size>, width: Int, rows_per_unit: Int, top_slot: Int, bottom_slot: Int }

fn tallest(shown: Room) -> Int {
  shown.racks.map(rack => rack.units).max() else panic("a room has a rack")
}

// Returns how many of these rows the racks fill. On a tall screen, a slot has several.
pub fn rows_used(shown: Room, rows: Int) -> Int {
  slot_rows = rows - rows_above - rows_below
  if slot_rows < tallest(shown) { rows } else { rows - slot_rows % tallest(shown) }
}

// Scrolls so that `focus` is in view.
fn Layout.new(shown: Room, focus: room.Place, columns: Size, rows: Size) -> Layout {
  longest_name = shown.devices.map((name, _) => tui.display_width(name)).max() else 0
  wanted_width = (longest_name + columns_beside_name).clamp(min_rack_width, max_rack_width)
  count = (columns / wanted_width).clamp(1, shown.racks.size)
  first = paint.scroll_start(focus.rack, count, shown.racks.size)
  slot_rows = rows - rows_above - rows_below
  slots = min(slot_rows, tallest(shown))
  hidden_below = paint.scroll_start(focus.slot - 1, slots, tallest(shown))
  Layout {
    racks: List.filled_by(count, at => Size(first + at)),
    width: min(columns / count, max_rack_width),
    rows_per_unit: slot_rows / slots,
    top_slot: hidden_below + slots,
    bottom_slot: hidden_below + 1,
  }
}

fn Layout.left(self, rack: Size) -> Int { (rack - @racks[0]) * @width }

// Returns the first row of a slot.
fn Layout.row(self, slot: Int) -> Int { rows_above + (@top_slot - slot) * @rows_per_unit }

fn Layout.base_row(self) -> Int { @row(@bottom_slot - 1) }

// A device's face lies between the slot numbers and the rack's right side.
fn Layout.face_width(self) -> Int { @width - 6 }

pub fn draw(edit frame: Frame, shown: Scene) {
  built = shown.analysis.room
  layout = Layout.new(built, shown.cursor.place, frame.columns, frame.rows)
  for rack in layout.racks { draw_cabinet(edit frame, layout, built, rack) }
  for name, device in built.devices {
    if layout.racks.has(device.place.rack) { draw_device(edit frame, layout, shown, name, device) }
  }

  draw_cables(edit frame, layout, shown)
  if shown.cursor.feed is none { draw_cursor(edit frame, layout, shown) }
}

// Lights up the numbers of the slots that the cursor covers.
fn draw_cursor(edit frame: Frame, layout: Layout, shown: Scene) {
  built = shown.analysis.room
  place = shown.cursor.place
  device = built.device_at(place).map(name => built.devices[name])
  top = min(device?.top_slot() else place.slot, layout.top_slot)
  bottom = max(device?.place.slot else place.slot, layout.bottom_slot)
  left = layout.left(place.rack) + 1
  style = Style { reverse: true, bold: true }
  for row in layout.row(top)..layout.row(bottom - 1) { frame.put(left, row, "   ", style) }
  for slot in bottom..=top {
    frame.put(left, layout.row(slot), "{slot}".pad_start(2), style)
  }

  frame.put(left + 2, layout.row(top), "▶", style)
}

fn border_style(rack: room.Rack, load: room.RackLoad) -> Style {
  claim paint.is_red(result) == (load.kg > rack.limit_kg or load.watts > rack.limit_watts)

  is_over = room.is_over(load.kg, rack.limit_kg) or room.is_over(load.watts, rack.limit_watts)
  if is_over { paint.alarm } else { paint.faint }
}

fn draw_cabinet(edit frame: Frame, layout: Layout, shown: Room, position: Size) {
  rack = shown.racks[position]
  left = layout.left(position)
  inside = layout.width - 4
  load = shown.rack_load(position)
  border = border_style(rack, load)

  top = min(rack.units, layout.top_slot)
  top_row = min(layout.row(top), layout.base_row()) - 1
  frame.put(left, top_row, "┌{"─".repeat(inside)}┐", border)
  frame.put(left + 1, top_row, " {tui.truncate(rack.name, inside - 4)} ", paint.strong)
  for row in top_row + 1..layout.base_row() {
    frame.put(left, row, "│{" ".repeat(inside)}│", border)
  }

  for slot in layout.bottom_slot..=top {
    frame.put(left + 1, layout.row(slot), "{slot}".pad_start(2) + " ·", paint.faint)
  }

  base = layout.base_row()
  frame.put(left, base, "└{"─".repeat(inside)}┘", border)

  // Arrows show that the rack, or the row, goes on beyond the screen.
  if rack.units > layout.top_slot { frame.put(left + inside, top_row, "▲", paint.strong) }
  if layout.bottom_slot > 1 { frame.put(left + inside, base, "▼", paint.strong) }
  before = if position == layout.racks[0] { position } else { 0 }
  beyond = if position == layout.racks.last() { shown.racks.size - 1 - position } else { 0 }
  (to_left, to_right) = more_labels(before, beyond, inside - 1)
  frame.put(left + 1, base, to_left, paint.strong)
  frame.put(left + inside - to_right.char_count(), base, to_right, paint.strong)

  paint.gauge(edit frame, left, base + 1, inside + 2, load.kg, rack.limit_kg, "kg")
  paint.gauge(edit frame, left, base + 2, inside + 2, load.watts, rack.limit_watts, "W")
}

// Returns the labels for the racks out of view to each side, without their word if they'd touch.
fn more_labels(before: Int, beyond: Int, columns: Int) -> (Text, Text) {
  (to_left, to_right) = (
    if before > 0 { "◀ {before} more " } else { "" },
    if beyond > 0 { " {beyond} more ▶" } else { "" },
  )
  if to_left.char_count() + to_right.char_count() < columns { return (to_left, to_right) }
  (to_left.replace("more ", ""), to_right.replace("more ", ""))
}

fn draw_device(edit frame: Frame, layout: Layout, shown: Scene, name: Name, device: Device) {
  first_row = layout.row(min(device.top_slot(), layout.top_slot))
  end_row = layout.row(max(device.place.slot, layout.bottom_slot) - 1)
  if end_row <= first_row { return }
  var face = Frame.new((layout.face_width(), end_row - first_row))
  face_view.draw(edit face, shown, name, device)
  frame.put_frame(layout.left(device.place.rack) + 3, first_row, face)
}

// Draws the cables at either end of what's selected, and over them all that are too short.
fn draw_cables(edit frame: Frame, layout: Layout, shown: Scene) {
  built = shown.analysis.room
  frame.put(0, tray_row, "┄".repeat(layout.racks.size * layout.width - 1), paint.faint)
  var lines = Wires.new(), short_routes = List<List<Point>>()
  for name, device in built.devices {
    for jack in Jack.all {
      cable = device.cable(jack) else continue
      target = cable.to else continue
      if cables.is_short(built, device, cable) {
        short_routes.push(layout.route(device, built.devices.get(target)))
      } else if shown.selected == name or shown.selected == target {
        badge =
          shown.analysis.badge(if jack is :network { [] } else { power.chain_from(built, target) })
        style = Style { color: badge?.color else :usual }
        lines.add(layout.route(device, built.devices.get(target)), style, is_heavy: false)
      }
    }
  }

  for route in short_routes { lines.add(route, paint.alarm, is_heavy: true) }
  lines.draw(edit frame)
}

// Returns the corners of a cable's route to a device, or to a feed's tap if there's none.
fn Layout.route(self, from: Device, to: Device?) -> List<Point> {
  start = @lead(from)
  end = to else return start + [(@lane(from), tray_row)]
  over: List<Point> = if end.place.rack == from.place.rack {
    []
  } else {
    [(@lane(from), tray_row), (@lane(end), tray_row)]
  }

  start + over + @lead(end).reversed()
}

// Returns the column beside a device's rack that its cables run in. All the racks that are out of
// view to one side share a column there.
fn Layout.lane(self, device: Device) -> Int {
  (@left(device.place.rack) + @width - 2).clamp(-1, (@racks.size + 2) * @width)
}

// Returns the way from a device into its lane. If it's scrolled out of view, that's just the end of
// the lane.
fn Layout.lead(self, device: Device) -> List<Point> {
  (lane, slot) = (@lane(device), device.top_slot())
  if not @racks.has(device.place.rack) { return [(lane, tray_row)] }
  if slot > @top_slot { return [(lane, rows_above - 1)] }
  if slot < @bottom_slot { return [(lane, @base_row())] }
  [(lane - 1, @row(slot)), (lane, @row(slot))]
}
