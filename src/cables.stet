// How long a cable has to be.
//
// A cable leaves its device's top slot and runs along the side of the rack. To reach another rack,
// it goes up to a tray that clears every rack on the way. Feeds have a tap at the tray above each
// rack.
import ./room { Cable, Centimeters, Device, Name, Room, max_cm }

const unit_mm = 45  // 44.45 mm, rounded up.
const rack_width_mm = 600
const tray_clearance_mm = 300
const slack_mm = 400  // From both sockets to the side of the rack.

// Returns the centimeters of cable that it takes to reach a device, or a feed if there's none.
fn route_cm(built: Room, from: Device, to: Device?) -> Int {
  far_rack = to?.place.rack else from.place.rack
  passed = built.racks[min(from.place.rack, far_rack)..max(from.place.rack, far_rack) + 1]
  tallest = passed.map(rack => rack.units).max() else panic("a cable starts in a rack")
  run_mm = match to {
    none => climb_mm(from, tallest)
    some(end) if passed.size == 1 => (from.top_slot() - end.top_slot()).abs() * unit_mm
    some(end) =>
      climb_mm(from, tallest) + (passed.size - 1) * rack_width_mm + climb_mm(end, tallest)
  }

  (run_mm + slack_mm).ceil_div(10)
}

fn climb_mm(device: Device, rack_units: Int) -> Int {
  (rack_units - device.top_slot()) * unit_mm + tray_clearance_mm
}

pub fn needed_cm(built: Room, device: Device, target: Name) -> Int {
  route_cm(built, device, built.devices.get(target))
}

pub fn is_short(built: Room, device: Device, cable: Cable) -> Bool {
  cable.to is some(target) and cable.cm < needed_cm(built, device, target)
}

const stock_cm: List<Centimeters> = [
  50,
  100,
  150,
  200,
  300,
  500,
  700,
  1000,
  1500,
  2000,
  3000,
  5000,
  10_000,
  30_000,
  max_cm,
]

// Returns the next length that's stocked, or the same one if there's no longer.
pub fn longer(cm: Centimeters) -> Centimeters { stock_cm.first_where(stock => stock > cm) else cm }

pub fn shorter(cm: Centimeters) -> Centimeters { stock_cm.last_where(stock => stock < cm) else cm }

pub fn meters(cm: Int) -> Text {
  fraction = (cm % 100).zero_pad(2)
  if cm % 100 == 0 { "{cm / 100} m" } else { "{cm / 100}.{fraction.trim_suffix("0")} m" }
}
