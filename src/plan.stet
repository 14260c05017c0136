// A plan is a room that could be built. Every edit, and every file that's read, is checked here.
//
// An overload or a short cable is allowed in a plan, so that the screen can show it.
import ./power
import ./room { Device, Jack, Name, Room }

pub type Plan { pub readonly room: Frozen<Room> }
  claim is_buildable(@room)

pub Plan is Equal

pub spec fn is_buildable(built: Room) -> Bool {
  built.racks.size > 0
    and all_fit(built)
    and none_overlap(built)
    and all_have_sockets(built)
    and all_plugs_match(built)
    and none_overfull(built)
    and feeds_are_apart(built)
    and has_no_loop(built)
}

spec fn all_fit(built: Room) -> Bool {
  every _, device in built.devices {
    device.place.rack < built.racks.size
      and device.place.slot + device.units - 1 <= built.racks[device.place.rack].units
  }
}

spec fn fills(device: Device, rack: Int, slot: Int) -> Bool {
  device.place.rack == rack and device.place.slot <= slot < device.place.slot + device.units
}

// If two devices overlap, one of them fills the other's lowest slot.
spec fn none_overlap(built: Room) -> Bool {
  every name, device in built.devices {
    every other_name, other in built.devices {
      name == other_name or not fills(device, other.place.rack, other.place.slot)
    }
  }
}

spec fn all_have_sockets(built: Room) -> Bool {
  every _, device in built.devices {
    every jack in Jack.all {
      if device.cable(jack)?.to is some(target) {
        built.feeds.has(target) or built.devices.has(target)
      }
    }
  }
}

spec fn goes_to(built: Room, cable: room.Cable?, kind: room.Kind) -> Bool {
  if cable?.to is some(target) { built.devices.get(target)?.kind == kind } else { true }
}

// A machine's cords go to strips, a strip's one cord to a feed or a strip, and a server's network
// cable to a switch.
spec fn plugs_match(built: Room, device: Device) -> Bool {
  cords_match =
    goes_to(built, device.first_cord, :strip) and goes_to(built, device.second_cord, :strip)
  match device.kind {
    :server => cords_match and goes_to(built, device.network, :switch)
    :switch => cords_match and device.network is none
    :strip => device.second_cord is none
      and device.network is none
      and (cords_match or (device.first_cord.to is some(target) and built.feeds.has(target)))
  }
}

spec fn all_plugs_match(built: Room) -> Bool {
  every _, device in built.devices { plugs_match(built, device) }
}

spec fn none_overfull(built: Room) -> Bool {
  every name, device in built.devices { room.plugs_in(built, name) <= device.sockets }
}

// No feed has a device's name, or hangs from anything but a feed.
spec fn feeds_are_apart(built: Room) -> Bool {
  every name, feed in built.feeds {
    not built.devices.has(name) and if feed.upstream is some(upstream) { built.feeds.has(upstream) }
  }
}

// Going upstream from any feed or strip comes to an end.
spec fn has_no_loop(built: Room) -> Bool {
  every source: Name {
    if built.is_source(source) {
      any steps: Int { power.ends_within(built, source, steps) }
    }
  }
}

// Why a room can't be built, or an edit can't be made.
pub data Refusal { reason: Text }

pub fn Plan.new(take draft: Room) -> Plan {
  claim succeeds == is_buildable(old draft)
  claim if succeeds { identical(result.room.value, old draft) }

  if draft.racks.is_empty() { fail Refusal { reason: "A room needs at least one rack." } }
  check_slots(draft)
  check_plugs(draft)
  check_socket_counts(draft)
  check_feeds(draft)
  check_loops(draft)
  Plan { room: Frozen.of(draft) }
}

fn check_slots(draft: Room) {
  claim succeeds == (all_fit(draft) and none_overlap(draft))

  var holders = Map<(Int, Int), Name>()
  for name, device in draft.devices {
    invariant every done, other in draft.devices {
      _rest.has(done) or every slot in other.place.slot..other.place.slot + other.units {
        holders.get((other.place.rack, slot)) == done
      }
    }

    invariant every spot, holder in holders {
      not _rest.has(holder)
        and draft.devices.get(holder) is some(other)
        and fills(other, spot.0, spot.1)
    }

    rack = draft.racks.get(device.place.rack)
      else fail Refusal { reason: "{name} is in a rack that isn't there." }
    if device.top_slot() > rack.units {
      fail Refusal { reason: "{name} would stick out of rack {rack.name}." }
    }

    take_slots(edit holders, name, device)
  }
}

fn take_slots(edit holders: Map<(Int, Int), Name>, name: Name, device: Device) {
  claim every spot, holder in old holders { holders.get(spot) == holder }
  claim every spot, holder in holders {
    (old holders).get(spot) == holder or (holder == name and fills(device, spot.0, spot.1))
  }

  claim if fails {
    any spot, _ in old holders { fills(device, spot.0, spot.1) }
  }

  claim if succeeds {
    every slot in device.place.slot..device.place.slot + device.units {
      holders.get((device.place.rack, slot)) == name
    }
  }

  for slot in device.place.slot..device.place.slot + device.units {
    invariant every spot, holder in holders {
      (old holders).get(spot) == holder
        or (holder == name and fills(device, spot.0, spot.1) and spot.1 < slot)
    }

    if holders.get((device.place.rack, slot)) is some(other) {
      fail Refusal { reason: "{name} and {other} would share slot {slot}." }
    }

    holders[(device.place.rack, slot)] = name
  }
}

// Says what a device's cable can be plugged into.
pub table socket_wanted(kind: room.Kind, jack: Jack) -> Str {
  _      | :network => "a switch"
  :strip | _        => "a feed or another strip"
  _      | _        => "a power strip"
}

// Whether the target is the right kind of thing for this cable. It may have no socket free.
pub fn accepts(draft: Room, target: Str, device: Device, jack: Jack) -> Bool {
  if draft.feeds.has(target) { return device.kind is :strip }
  draft.devices.get(target)?.kind
    == if jack is :network { room.Kind.switch } else { room.Kind.strip }
}

fn check_plugs(draft: Room) {
  claim if succeeds { all_have_sockets(draft) and all_plugs_match(draft) }
  claim if all_plugs_match(draft) and feeds_are_apart(draft) { succeeds }

  for name, device in draft.devices {
    if device.kind is :strip and device.second_cord is not none {
      fail Refusal { reason: "{name} is a strip, so it has just one cord." }
    }

    if device.kind is not :server and device.network is not none {
      fail Refusal { reason: "{name} isn't a server, so it has no network cable." }
    }

    for jack in Jack.all {
      if device.cable(jack)?.to is some(target) and not accepts(draft, target, device, jack) {
        fail Refusal {
          reason: "{name}'s {jack.title} has to go to {socket_wanted(device.kind, jack)}.",
        }
      }
    }
  }
}

fn check_socket_counts(draft: Room) {
  claim succeeds == none_overfull(draft)

  for target, used in draft.sockets_used() {
    if draft.devices.get(target) is some(device) and used > device.sockets {
      fail Refusal { reason: "{target} has only {device.sockets.with_noun("socket", "sockets")}." }
    }
  }
}

fn check_feeds(draft: Room) {
  claim succeeds == feeds_are_apart(draft)

  for name, feed in draft.feeds {
    if draft.devices.has(name) { fail name_is_taken(name) }
    if feed.upstream is some(upstream) and not draft.feeds.has(upstream) {
      fail Refusal { reason: "{name} has to take its power from a feed, or from the mains." }
    }
  }
}

pub fn name_is_taken(name: Str) -> Refusal { Refusal { reason: "The name {name} is taken." } }

fn check_loops(draft: Room) {
  claim succeeds == has_no_loop(draft)

  strips =
    draft.devices.filter_map((name, device) => if device.kind is :strip { copy name } else { none })
  for source in draft.feeds.keys() + strips {
    chain = power.trace_upstream(draft, source)
    proof power.a_trace_ends_unless_it_loops(draft, source)
    if draft.upstream(chain[chain.size - 1]) is some(again) {
      fail Refusal { reason: "{again} would take its power from itself." }
    }
  }
}

// A room that's read back from a file has the same entries, but may lay its Maps out differently.
pub proof fn a_copy_is_buildable(built: Room, twin: Room) {
  require is_buildable(built), twin.racks == built.racks
  require identical(twin.feeds.entry_list(), built.feeds.entry_list())
  require identical(twin.devices.entry_list(), built.devices.entry_list())
  claim is_buildable(twin)

  prove every source: Name {
    every steps: Int {
      power.ends_within(twin, source, steps) == power.ends_within(built, source, steps)
    }
  } by {
    same_wiring_ends_alike(built, twin, source, steps)
  }
}

proof fn same_wiring_ends_alike(built: Room, twin: Room, source: Name, steps: Int) {
  require every name: Name { twin.upstream(name) == built.upstream(name) }
  claim power.ends_within(twin, source, steps) == power.ends_within(built, source, steps)
  decreases steps

  if steps > 0 and built.upstream(source) is some(next) {
    same_wiring_ends_alike(built, twin, next, steps - 1)
  }
}
