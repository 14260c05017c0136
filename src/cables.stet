// How long a cable has to be.
//
// A cable leaves its device's top slot and runs along the side of the rack. To reach another rack,
// it goes up to a tray that clears every rack on the way. Feeds have a tap at the tray above each
// rack.
import ./room { Cable, Centimeters, Device, Name, Room, max_cm }

const unit_mm = 45  // 44.45 mm, rounded up.
const rack_width_mm = 600
const tray_clearance_mm = 300
const slack_mm = 400  // From both sockets to the side of the rack.

// Whether a cable of this length can't reach, by the figures in NOTES.md. To another rack, it has
// to be long enough to pass over each one on its way.
pub spec fn falls_short(built: Room, from: Device, target: Name, cm: Int) -> Bool {
  spare_mm = 10 * cm - 400
  start = from.place.slot + from.units - 1
  to = built.devices.get(target)
    else return built.racks.get(from.place.rack) is some(own)
      and spare_mm < 45 * (own.units - start) + 300

  end = to.place.slot + to.units - 1
  (left, right) = (min(from.place.rack, to.place.rack), max(from.place.rack, to.place.rack))
  if left == right { return spare_mm < 45 * (start - end).abs() }
  any position, rack in built.racks {
    left <= position <= right
      and spare_mm < 45 * (2 * rack.units - start - end) + 2 * 300 + 600 * (right - left)
  }
}

// Returns the centimeters of cable that it takes to reach a device, or a feed if there's none.
fn route_cm(built: Room, from: Device, to: Device?) -> Int {
  far_rack = to?.place.rack else from.place.rack
  passed = built.racks[min(from.place.rack, far_rack)..max(from.place.rack, far_rack) + 1]
  tallest = passed.map(rack => rack.units).max() else panic("a cable starts in a rack")
  run_mm = match to {
    none => climb_mm(from, tallest)
    some(end) if passed.size == 1 => (from.top_slot() - end.top_slot()).abs() * unit_mm
    some(end) =>
      climb_mm(from, tallest) + (passed.size - 1) * rack_width_mm + climb_mm(end, tallest)
  }

  (run_mm + slack_mm).ceil_div(10)
}

fn climb_mm(device: Device, rack_units: Int) -> Int {
  (rack_units - device.top_slot()) * unit_mm + tray_clearance_mm
}

pub fn needed_cm(built: Room, device: Device, target: Name) -> Int {
  claim every cm: Int { (cm < result) == falls_short(built, device, target, cm) }

  route_cm(built, device, built.devices.get(target))
}

pub fn is_short(built: Room, device: Device, cable: Cable) -> Bool {
  claim result == (cable.to is some(target) and falls_short(built, device, target, cable.cm))

  cable.to is some(target) and cable.cm < needed_cm(built, device, target)
}

// A cable that isn't called short spans the height and the distance between its ends, and more.
pub proof fn what_is_not_short_can_reach(
  built: Room,
  from: Device,
  cable: Cable,
  target: Name,
  to: Device,
) {
  require cable.to == target, built.devices.get(target) == to
  require built.racks.get(from.place.rack) is some(own) and from.top_slot() <= own.units
  require built.racks.get(to.place.rack) is some(far) and to.top_slot() <= far.units
  require not is_short(built, from, cable)

  // In hundredths of a millimeter, since a slot is 44.45 mm high.
  claim 1000 * cable.cm
    > 4445 * (from.top_slot() - to.top_slot()).abs()
      + 60_000 * (from.place.rack - to.place.rack).abs()
}

const stock_cm: List<Centimeters> = [
  50,
  100,
  150,
  200,
  300,
  500,
  700,
  1000,
  1500,
  2000,
  3000,
  5000,
  10_000,
  30_000,
  max_cm,
]

// Returns the next length that's stocked, or the same one if there's no longer.
pub fn longer(cm: Centimeters) -> Centimeters { stock_cm.first_where(stock => stock > cm) else cm }

pub fn shorter(cm: Centimeters) -> Centimeters { stock_cm.last_where(stock => stock < cm) else cm }

pub fn meters(cm: Int) -> Text {
  fraction = (cm % 100).zero_pad(2)
  if cm % 100 == 0 { "{cm / 100} m" } else { "{cm / 100}.{fraction.trim_suffix("0")} m" }
}
