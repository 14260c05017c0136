// Finds the free slots and the sockets that a device or a cable in hand is offered.
import ./cables
import ./cursor { Direction }
import ./plan
import ./power
import ./room { Cable, Jack, Name, Place, Room, Units }

// Returns the places in a rack where a device of this height would fit, from the bottom up. The
// slots of the device that's `moving` count as free.
pub fn free_places(built: Room, rack: Size, units: Units, moving: Name? = none) -> List<Place> {
  var is_free = List.filled(built.racks[rack].units, true)
  for name, device in built.devices {
    if device.place.rack != rack or name == moving { continue }
    for slot in device.place.slot..=device.top_slot() { is_free[slot - 1] = false }
  }

  var places = List<Place>()
  for slot in 1..=is_free.size - units + 1 {
    if is_free[slot - 1..slot - 1 + units].all(free => free) { places.push(Place { rack, slot }) }
  }

  places
}

// Returns the free place in the same rack that's nearest to `wanted`.
pub fn nearest_place(built: Room, wanted: Place, units: Units) -> Place? {
  free_places(built, wanted.rack, units).min_by(place => (place.slot - wanted.slot).abs())
}

// Returns where a device slides to next, past any slots and racks where it doesn't fit.
pub fn next_place(built: Room, name: Name, direction: Direction) -> Place? {
  device = built.devices[name]
  Place { rack, slot } = device.place
  match direction {
    :up => return free_places(built, rack, device.units, name)
      .first_where(place => place.slot > slot)
    :down =>
      return free_places(built, rack, device.units, name).last_where(place => place.slot < slot)
    :left => for other in reverse 0..rack {
      if nearest_place(built, Place { rack: other, slot }, device.units) is some(place) {
        return place
      }
    }
    :right => for other in rack + 1..built.racks.size {
      if nearest_place(built, Place { rack: other, slot }, device.units) is some(place) {
        return place
      }
    }
  }

  none
}

// Returns the likely places to plug a cable in: the feeds for a strip, and otherwise the strips or
// switches that have a socket for it, with the nearest first.
pub fn sockets_for(built: Room, name: Name, jack: Jack) -> List<Name> {
  device = built.devices[name]
  if device.kind is :strip { return built.feed_tree().map(branch => branch.name) }
  used = built.sockets_used()
  open = built.devices.keys().filter(target => {
    has_socket =
      device.cable(jack)?.to == target or (used.get(target) else 0) < built.devices[target].sockets
    has_socket and plan.accepts(built, target, device, jack)
  })

  open.sorted_by(target => cables.needed_cm(built, device, target))
}

// Returns where an unplugged cable is offered first. For a machine's cord, that's a strip in its
// own rack that makes it redundant, if there is one.
pub fn first_offer(built: Room, name: Name, jack: Jack) -> Name? {
  device = built.devices[name]
  sockets = sockets_for(built, name, jack)
  if not device.is_machine() or jack is :network { return sockets.first() }
  sockets.first_where(strip => {
    var plugged = copy device
    plugged.set_cable(jack, Cable { cm: 1, to: strip })
    built.devices[strip].place.rack == device.place.rack
      and power.supply_of(built, plugged).redundancy() is :redundant
  }) else sockets.first()
}
