// The changes that can be made to a plan. Each returns a new plan, or fails with a Refusal.
import ./cables
import ./cursor { Direction }
import ./plan { Plan }
import ./room { Cable, Jack, Name, Place, Room, Units }

fn changed<E>(current: Plan, change: fn(edit Room) fails E) -> Plan {
  var draft = copy current.room.value
  change(edit draft)
  Plan.new(draft)
}

// Returns the places in a rack where a device of this height would fit, from the bottom up. The
// slots of the device that's `moving` count as free.
pub fn free_places(built: Room, rack: Size, units: Units, moving: Name? = none) -> List<Place> {
  var is_free = List.filled(built.racks[rack].units, true)
  for name, device in built.devices {
    if device.place.rack != rack or name == moving { continue }
    for slot in device.place.slot..=device.top_slot() { is_free[slot - 1] = false }
  }

  var places = List<Place>()
  for slot in 1..=is_free.size - units + 1 {
    if is_free[slot - 1..slot - 1 + units].all(free => free) { places.push(Place { rack, slot }) }
  }

  places
}

// Returns the free place in the same rack that's nearest to `wanted`.
pub fn nearest_place(built: Room, wanted: Place, units: Units) -> Place? {
  free_places(built, wanted.rack, units).min_by(place => (place.slot - wanted.slot).abs())
}

// Returns where a device slides to next, past any slots and racks where it doesn't fit.
pub fn next_place(built: Room, name: Name, direction: Direction) -> Place? {
  device = built.devices[name]
  Place { rack, slot } = device.place
  match direction {
    :up => return free_places(built, rack, device.units, name)
      .first_where(place => place.slot > slot)
    :down =>
      return free_places(built, rack, device.units, name).last_where(place => place.slot < slot)
    :left => for other in reverse 0..rack {
      if nearest_place(built, Place { rack: other, slot }, device.units) is some(place) {
        return place
      }
    }
    :right => for other in rack + 1..built.racks.size {
      if nearest_place(built, Place { rack: other, slot }, device.units) is some(place) {
        return place
      }
    }
  }

  none
}

// A device keeps its cables as it moves, even if they no longer reach.
pub fn move(current: Plan, name: Name, place: Place) -> Plan {
  changed(current, (edit draft) => draft.devices[name].place = place)
}

pub fn set_cable(current: Plan, name: Name, jack: Jack, cable: Cable) -> Plan {
  changed(current, (edit draft) => draft.devices[name].set_cable(jack, cable))
}

// Returns the likely places to plug a cable in: the feeds for a strip, and otherwise the strips or
// switches that have a socket for it, with the nearest first.
pub fn sockets_for(built: Room, name: Name, jack: Jack) -> List<Name> {
  device = built.devices[name]
  if device.kind is :strip { return built.feed_tree().map(branch => branch.name) }
  used = built.sockets_used()
  open = built.devices.keys().filter(target => {
    has_socket =
      device.cable(jack)?.to == target or (used.get(target) else 0) < built.devices[target].sockets
    has_socket and plan.accepts(built, target, device, jack)
  })

  open.sorted_by(target => cables.needed_cm(built, device, target))
}
