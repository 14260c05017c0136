// The changes that can be made to a plan. Each returns a new plan, or fails with a Refusal.
import ./catalog { Model }
import ./offers
import ./plan { Plan, Refusal }
import ./room { Cable, Device, Feed, Jack, Kind, Name, Place, Rack, Room, Units }

fn changed<E>(current: Plan, change: fn(edit Room) fails E) -> Plan {
  var draft = copy current.room.value
  change(edit draft)
  Plan.new(draft)
}

// Whether the racks, the feeds and every device but this one are as they were.
spec fn only_device_changed(was: Room, now: Room, name: Name) -> Bool {
  now.racks == was.racks and identical(now.feeds, was.feeds) and every other: Name {
    other == name or now.devices.get(other) == was.devices.get(other)
  }
}

// Whether the racks, the devices and every feed but this one are as they were.
spec fn only_feed_changed(was: Room, now: Room, name: Name) -> Bool {
  now.racks == was.racks and identical(now.devices, was.devices) and every other: Name {
    other == name or now.feeds.get(other) == was.feeds.get(other)
  }
}

// Whether the feeds and the devices are as they were, but that the racks to the right of `rack`
// have taken their devices `step` positions along the row.
spec fn only_renumbered(was: Room, now: Room, rack: Size, step: Int) -> Bool {
  identical(now.feeds, was.feeds)
    and now.devices.keys() == was.devices.keys()
    and every name, device in was.devices {
      now.devices.get(name) is some(kept)
        and kept == Device { ..device, place: Place { ..device.place, rack: kept.place.rack } }
        and kept.place.rack == device.place.rack + if device.place.rack > rack { step } else { 0 }
    }
}

// Whether each device is in a rack with the same name and limits as before.
spec fn all_stay_in_their_racks(was: Room, now: Room) -> Bool {
  every name, device in was.devices {
    now.devices.get(name) is some(kept)
      and now.racks.get(kept.place.rack) == was.racks.get(device.place.rack)
  }
}

spec fn repointed_cable(cable: Cable, from: Name, to: Name?) -> Cable {
  if cable.to == from { Cable { ..cable, to } } else { cable }
}

// Returns the device as it is, but that each cable that led to `from` leads to `to`.
spec fn repointed(device: Device, from: Name, to: Name?) -> Device {
  Device {
    ..device,
    first_cord: repointed_cable(device.first_cord, from, to),
    second_cord: if device.second_cord is some(cord) {
      repointed_cable(cord, from, to)
    } else {
      none
    },
    network: if device.network is some(cable) { repointed_cable(cable, from, to) } else { none },
  }
}

spec fn new_name(name: Name, from: Name, to: Name) -> Name {
  if name == from { to } else { name }
}

// A device keeps its cables as it moves, even if they no longer reach.
pub fn move(current: Plan, name: Name, place: Place) -> Plan {
  claim if succeeds {
    only_device_changed(current.room, result.room, name)
      and result.room.devices.get(name) == Device { ..current.room.devices[name], place }
  }

  changed(current, (edit draft) => draft.devices[name].place = place)
}

pub fn set_cable(current: Plan, name: Name, jack: Jack, cable: Cable) -> Plan {
  claim if succeeds { only_device_changed(current.room, result.room, name) }
  claim if succeeds {
    was = current.room.devices[name]
    result.room.devices.get(name) == match jack {
      :first_cord => Device { ..was, first_cord: cable }
      :second_cord => Device { ..was, second_cord: cable }
      :network => Device { ..was, network: cable }
    }
  }

  changed(current, (edit draft) => draft.devices[name].set_cable(jack, cable))
}

// Returns the first of "stem1", "stem2" and so on that isn't in use.
fn unused_name(built: Room, stem: Str) -> Name {
  claim not built.has(result)

  var number = 1
  loop {
    name: Name = "{stem}{number}"
    if not (built.has(name) or built.racks.any(rack => rack.name == name)) { return name }
    number += 1
  }
}

table name_stem(kind: Kind) -> Str {
  :server => "srv-"
  :switch => "sw-"
  :strip  => "pdu-"
}

// Puts a new device as near to `wanted` as it fits. Returns the new plan and the device's name.
pub fn add_device(current: Plan, model: Model, wanted: Place) -> (Plan, Name) {
  claim if succeeds {
    (added, name) = result
    not current.room.has(name)
      and only_device_changed(current.room, added.room, name)
      and added.room.devices.get(name) is some(device)
      and device == model.device(device.place)
  }

  built = current.room
  places = List
    .filled_by(built.racks.size, rack => Place { ..wanted, rack })
    .filter_map(place => offers.nearest_place(built, place, model.units))
  place = places.min_by(free => (free.rack - wanted.rack).abs())
    else fail Refusal { reason: "No rack has {model.units}U free in one piece. r adds a rack." }
  name = unused_name(built, name_stem(model.kind))
  (changed(current, (edit draft) => draft.devices[name] = model.device(place)), name)
}

// Adds an empty rack just like this one, on its right.
pub fn add_rack(current: Plan, beside: Size) -> Plan {
  claim if succeeds { only_renumbered(current.room, result.room, beside, 1) }
  claim if succeeds { result.room.racks.without(beside + 1) == current.room.racks }
  claim if succeeds { all_stay_in_their_racks(current.room, result.room) }

  changed(current, (edit draft) => {
    draft.racks.insert(beside + 1, Rack { ..draft.racks[beside], name: unused_name(draft, "R") })
    for _, edit device in draft.devices {
      if device.place.rack > beside { device.place.rack += 1 }
    }
  })
}

pub fn remove_rack(current: Plan, rack: Size) -> Plan {
  claim if succeeds { only_renumbered(current.room, result.room, rack, -1) }
  claim if succeeds { result.room.racks == current.room.racks.without(rack) }
  claim if succeeds { all_stay_in_their_racks(current.room, result.room) }

  if current.room.devices.any((_, device) => device.place.rack == rack) {
    fail Refusal {
      reason: "Rack {current.room.racks[rack].name} has to be empty before it's deleted.",
    }
  }

  changed(current, (edit draft) => {
    _ = draft.racks.remove(rack)
    for _, edit device in draft.devices {
      if device.place.rack > rack { device.place.rack -= 1 }
    }
  })
}

const new_mains = Feed { limit_watts: 20_000 }
const new_circuit_watts = 7300

// With nothing upstream, it's a mains feed. Returns the new plan and the feed's name.
pub fn add_feed(current: Plan, upstream: Name?) -> (Plan, Name) {
  claim if succeeds {
    (added, name) = result
    not current.room.has(name)
      and only_feed_changed(current.room, added.room, name)
      and added.room.feeds.get(name) is some(feed)
      and feed.upstream == upstream
  }

  name = unused_name(current.room, if upstream is none { "Feed " } else { "C" })
  feed = if upstream is none {
    new_mains
  } else {
    Feed { limit_watts: new_circuit_watts, upstream }
  }

  (changed(current, (edit draft) => draft.feeds[name] = feed), name)
}

// Removes a feed or a device, and unplugs what was plugged into it.
pub fn remove(current: Plan, name: Name) -> Plan {
  claim if succeeds {
    result.room.racks == current.room.racks and not result.room.has(name)
  }

  claim if succeeds {
    every other: Name {
      other == name or result.room.feeds.get(other) == current.room.feeds.get(other)
    }
  }

  claim if succeeds {
    every other, device in current.room.devices {
      other == name or result.room.devices.get(other) == repointed(device, name, none)
    }
  }

  claim if succeeds {
    every other, _ in result.room.devices { current.room.devices.has(other) }
  }

  // A feed that was left with nothing upstream would pass for a mains supply of its own.
  if current.room.feeds.any((_, feed) => feed.upstream == name) {
    fail Refusal { reason: "Other feeds hang from {name}. Move or delete those first." }
  }

  changed(current, (edit draft) => {
    draft.feeds.retain((other, _) => other != name)
    draft.devices.retain((other, _) => other != name)
    repoint_cables(edit draft, name, none)
  })
}

pub fn set_rack(current: Plan, position: Size, rack: Rack) -> Plan {
  claim if succeeds {
    result.room.racks == current.room.racks.with_item_at(position, rack)
      and identical(result.room.feeds, current.room.feeds)
      and identical(result.room.devices, current.room.devices)
  }

  changed(current, (edit draft) => draft.racks[position] = rack)
}

pub fn set_feed(current: Plan, name: Name, feed: Feed) -> Plan {
  claim if succeeds {
    only_feed_changed(current.room, result.room, name) and result.room.feeds.get(name) == feed
  }

  changed(current, (edit draft) => draft.feeds[name] = feed)
}

pub fn set_device(current: Plan, name: Name, device: Device) -> Plan {
  claim if succeeds {
    only_device_changed(current.room, result.room, name) and result.room.devices.get(name) == device
  }

  changed(current, (edit draft) => draft.devices[name] = device)
}

// Renames a feed or a device, which keeps all that's connected to it.
pub fn rename(current: Plan, from: Name, to: Name) -> Plan {
  claim if succeeds { result.room.racks == current.room.racks }
  claim if succeeds {
    result.room.feeds.size == current.room.feeds.size and every name, feed in current.room.feeds {
      result.room.feeds.get(new_name(name, from, to))
        == if feed.upstream == from { Feed { ..feed, upstream: to } } else { feed }
    }
  }

  claim if succeeds {
    result.room.devices.size == current.room.devices.size
      and every name, device in current.room.devices {
        result.room.devices.get(new_name(name, from, to)) == repointed(device, from, to)
      }
  }

  if to != from and current.room.has(to) { fail plan.name_is_taken(to) }
  changed(current, (edit draft) => {
    draft.feeds = with_key_renamed(draft.feeds, from, to)
    draft.devices = with_key_renamed(draft.devices, from, to)
    for _, edit feed in draft.feeds {
      if feed.upstream == from { feed.upstream = to }
    }

    repoint_cables(edit draft, from, to)
  })
}

// The entries stay in their order.
fn with_key_renamed<T: Copy + Owned>(entries: Map<Name, T>, from: Name, to: Name) -> Map<Name, T> {
  claim if to == from or not entries.has(to) {
    result.size == entries.size
      and every name, value in entries { identical(result.get(new_name(name, from, to)), value) }
  }

  var renamed = Map<Name, T>()
  for name, value in entries {
    invariant if to == from or not entries.has(to) {
      renamed.size + _rest.size() == entries.size
        and every other, _ in _rest { not renamed.has(new_name(other, from, to)) }
    }

    invariant if to == from or not entries.has(to) {
      every other, kept in entries {
        _rest.has(other) or identical(renamed.get(new_name(other, from, to)), kept)
      }
    }

    renamed[if name == from { to } else { name }] = value
  }

  renamed
}

fn repoint_cables(edit draft: Room, from: Name, to: Name?) {
  claim draft.racks == old draft.racks and identical(draft.feeds, old draft.feeds)
  claim draft.devices.keys() == (old draft.devices).keys()
  claim every name, device in old draft.devices {
    draft.devices.get(name) == repointed(device, from, to)
  }

  for _, edit device in draft.devices { repoint_device(edit device, from, to) }
}

fn repoint_device(edit device: Device, from: Name, to: Name?) {
  claim device == repointed(old device, from, to)

  for jack in Jack.all {
    if device.cable(jack) is some(cable) and cable.to == from {
      device.set_cable(jack, Cable { ..cable, to })
    }
  }
}

// Where an operator's own room starts: one full-height rack, and two mains feeds.
pub fn empty_room() -> Plan {
  rack = Rack { name: "R1", units: 42, limit_kg: 900, limit_watts: 7300 }
  Plan.new(Room {
    racks: [rack],
    feeds: Map.of_pairs([("Feed A", new_mains), ("Feed B", new_mains)]),
  })
}
