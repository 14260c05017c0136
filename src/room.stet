// What a machine room is made of.

// These ranges are far beyond any real equipment. They keep totals from overflowing.
pub const max_watts = 1_000_000_000
pub const max_kg = 100_000
pub const max_units = 99

pub type Name = Text
  where is_name(it), "must be 1 to 24 printable characters, with no space at either end"

pub type Watts = Int where 0 <= it <= max_watts
pub type Kilograms = Int where 0 <= it <= max_kg

// A height in rack units, or the number of a slot. Slot 1 is at the bottom of a rack.
pub type Units = Int where 1 <= it <= max_units

pub fn is_name(text: Str) -> Bool {
  1 <= text.char_count() <= 24
    and text.trim().size == text.size
    and text.chars.all(char => not char.is_unsafe_to_print())
}

pub data Rack { name: Name, units: Units, limit_kg: Kilograms, limit_watts: Watts }

pub type Kind = server | switch | strip

// `rack` is a position in the row, and `slot` is the lowest one that the device fills.
pub data Place { rack: Size, slot: Units }

pub data Device {
  kind: Kind,
  model: Name,
  place: Place,
  units: Units,
  kg: Kilograms,
  watts: Watts,  // What a machine draws, or what a strip's breaker allows.
}

// The racks stand in one row, from left to right.
pub data Room { racks: List<Rack>, devices: Map<Name, Device> = Map() }

// A machine is a device that uses power, where a strip only passes it on.
pub fn Device.is_machine(self) -> Bool { @kind is not :strip }

pub fn Device.top_slot(self) -> Int { @place.slot + @units - 1 }

pub data RackLoad { kg: Int, watts: Int }

// Returns the weight of a rack's devices, and the power that its machines draw when they all run.
pub fn Room.rack_load(self, rack: Size) -> RackLoad {
  var load = RackLoad { kg: 0, watts: 0 }
  for _, device in @devices {
    if device.place.rack != rack { continue }
    load.kg += device.kg
    if device.is_machine() { load.watts += device.watts }
  }

  load
}

// A load that's exactly at its limit is allowed.
pub fn is_over(load: Int, limit: Int) -> Bool { load > limit }
