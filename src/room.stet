// What a machine room is made of.
import json { Json }

// These ranges are far beyond any real equipment. They keep totals from overflowing.
pub const max_watts = 1_000_000_000
pub const max_kg = 100_000
pub const max_units = 99
pub const max_sockets = 999
pub const max_cm = 100_000

pub type Name = Text
  where is_name(it), "must be 1 to 24 printable characters, with no space at either end"

pub type Watts = Int where 0 <= it <= max_watts
pub type Kilograms = Int where 0 <= it <= max_kg

pub type Sockets = Int where 0 <= it <= max_sockets
pub type Centimeters = Int where 1 <= it <= max_cm

// A height in rack units, or the number of a slot. Slot 1 is at the bottom of a rack.
pub type Units = Int where 1 <= it <= max_units

pub fn is_name(text: Str) -> Bool {
  1 <= text.char_count() <= 24
    and text.trim().size == text.size
    and text.chars.all(char => not char.is_unsafe_to_print())
}

pub data Rack { name: Name, units: Units, limit_kg: Kilograms, limit_watts: Watts }

// A mains supply, a UPS or a circuit. One with nothing upstream is a mains supply.
pub data Feed { limit_watts: Watts, upstream: Name? = none }

// `to` names the feed, strip or switch that the cable is plugged into.
pub data Cable { cm: Centimeters, to: Name? = none }

// Where a cable leaves its device.
pub table Jack | title: Str {
  first_cord   | "cord 1"
  second_cord  | "cord 2"
  network      | "network cable"
}

pub type Kind = server | switch | strip

// `rack` is a position in the row, and `slot` is the lowest one that the device fills.
pub data Place { rack: Size, slot: Units }

pub data Device {
  kind: Kind,
  model: Name,
  place: Place,
  units: Units,
  kg: Kilograms,
  watts: Watts,          // What a machine draws, or what a strip's breaker allows.
  sockets: Sockets = 0,  // A strip's outlets, or a switch's ports.
  first_cord: Cable,
  second_cord: Cable? = none,
  network: Cable? = none,
}

// The racks stand in one row, from left to right. Feeds and devices are known by their names.
pub data Room {
  racks: List<Rack>,
  feeds: Map<Name, Feed> = Map(),
  devices: Map<Name, Device> = Map(),
}

pub Room is Json { is_saved = true }

// A machine is a device that uses power, where a strip only passes it on.
pub fn Device.is_machine(self) -> Bool { @kind is not :strip }

pub fn Device.top_slot(self) -> Int { @place.slot + @units - 1 }

pub fn Device.cable(self, jack: Jack) -> Cable? {
  match jack {
    :first_cord => @first_cord
    :second_cord => @second_cord
    :network => @network
  }
}

pub fn Device.set_cable(edit self, jack: Jack, take cable: Cable) {
  match jack {
    :first_cord => @first_cord = cable
    :second_cord => @second_cord = cable
    :network => @network = cable
  }
}

pub fn Room.device_at(self, place: Place) -> Name? {
  for name, device in @devices {
    if device.place.rack == place.rack and device.place.slot <= place.slot <= device.top_slot() {
      return name
    }
  }

  none
}

// A feed, and how many feeds are upstream of it.
pub data Branch { name: Name, depth: Int }

// Lists each mains feed, followed by all that hang from it.
pub fn Room.feed_tree(self) -> List<Branch> {
  below = @feeds.keys().group_by(name => @feeds[name].upstream)
  var tree = List<Branch>()
  var waiting = (below.get(none) else []).reversed().map(name => Branch { name, depth: 0 })
  while waiting.pop() is some(branch) {
    for _, name in reverse (below.get(branch.name) else []) {
      waiting.push(Branch { name, depth: branch.depth + 1 })
    }

    tree.push(branch)
  }

  tree
}

// Sorts devices by rack, from left to right, and then from the top down.
pub fn Room.rack_by_rack(self, names: [Name]) -> List<Name> {
  names.sorted_by(name => (@devices[name].place.rack, -@devices[name].place.slot))
}

// Lists the feeds as in their tree, and then the strips rack by rack.
pub fn Room.sources(self) -> List<Name> {
  strips = @devices.filter_map((name, device) => if device.is_machine() { none } else { copy name })
  @feed_tree().map(branch => branch.name) + @rack_by_rack(strips)
}

pub fn Room.has(self, name: Str) -> Bool { @feeds.has(name) or @devices.has(name) }

// Feeds and strips are the sources that power passes through.
pub fn Room.is_source(self, name: Str) -> Bool {
  @feeds.has(name) or @devices.get(name)?.kind == Kind.strip
}

pub fn Room.is_mains(self, name: Str) -> Bool {
  @feeds.get(name) is some(feed) and feed.upstream is none
}

// Returns what a feed or a strip takes its power from.
pub fn Room.upstream(self, source: Str) -> Name? {
  if @feeds.get(source) is some(feed) { return feed.upstream }
  (try @devices.get(source)).first_cord.to
}

pub spec fn plugs_from(device: Device, target: Name) -> Int {
  Int(device.first_cord.to == target)
    + Int(device.second_cord?.to == target)
    + Int(device.network?.to == target)
}

pub spec fn plugs_in(built: Room, target: Name) -> Int {
  built.devices.values().sum(device => plugs_from(device, target))
}

// Counts the cables that are plugged into each feed, strip and switch.
pub fn Room.sockets_used(self) -> Map<Name, Int> {
  claim every target: Name { (result.get(target) else 0) == plugs_in(self, target) }

  var used = Map<Name, Int>()
  for _, device in @devices { count_plugs(edit used, device) }

  used
}

fn count_plugs(edit used: Map<Name, Int>, device: Device) {
  claim every target: Name {
    (used.get(target) else 0) == ((old used).get(target) else 0) + plugs_from(device, target)
  }

  for jack in Jack.all {
    if device.cable(jack)?.to is some(target) { used.get_or_insert(target, 0) += 1 }
  }
}

pub data RackLoad { kg: Int, watts: Int }

pub spec fn kg_in(built: Room, rack: Size) -> Int {
  built.devices.values().sum(device => if device.place.rack == rack { device.kg } else { 0 })
}

pub spec fn watts_in(built: Room, rack: Size) -> Int {
  built.devices.values()
    .sum(device => if device.place.rack == rack and device.kind is :server | :switch {
      device.watts
    } else {
      0
    })
}

// Returns the weight of a rack's devices, and the power that its machines draw when they all run.
pub fn Room.rack_load(self, rack: Size) -> RackLoad {
  claim result.kg == kg_in(self, rack) and result.watts == watts_in(self, rack)

  var load = RackLoad { kg: 0, watts: 0 }
  for _, device in @devices {
    if device.place.rack != rack { continue }
    load.kg += device.kg
    if device.is_machine() { load.watts += device.watts }
  }

  load
}

// A load that's exactly at its limit is allowed.
pub fn is_over(load: Int, limit: Int) -> Bool { load > limit }
