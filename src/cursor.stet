// The cursor, which points at a slot in a rack or at a feed.
import ./room { Name, Place, Room }

// While `feed` is set, the cursor is in the list of feeds, and `place` is where it goes back to.
pub data Cursor { place: Place, feed: Name? = none }

pub type Direction = up | down | left | right

pub fn Cursor.new(built: Room) -> Cursor {
  Cursor { place: Place { rack: 0, slot: built.racks[0].units } }
}

// Returns the feed or the device that the cursor is on.
pub fn Cursor.target(self, built: Room) -> Name? { @feed else built.device_at(@place) }

pub fn Cursor.point_at(edit self, built: Room, name: Name) {
  match built.devices.get(name) {
    some(device) => self = Cursor {
      place: Place { rack: device.place.rack, slot: device.top_slot() },
    }
    none => @feed = name
  }
}

// Brings the cursor back into the room, if what it was on has gone.
pub fn Cursor.settle(edit self, built: Room) {
  rack = min(@place.rack, built.racks.size - 1)
  @place = Place { rack, slot: min(@place.slot, built.racks[rack].units) }
  if @feed is some(name) and not built.feeds.has(name) { @feed = first_feed(built) }
}

fn first_feed(built: Room) -> Name? { built.feed_tree().first()?.name }

pub fn Cursor.switch_side(edit self, built: Room) {
  @feed = if @feed is none { first_feed(built) } else { none }
}

pub fn Cursor.step(edit self, built: Room, direction: Direction) {
  if @feed is some(name) { return @step_in_feeds(built, name, direction) }

  // One step crosses a whole device.
  device = built.device_at(@place).map(name => built.devices[name])
  match direction {
    :up => @place.slot =
      min((device?.top_slot() else @place.slot) + 1, built.racks[@place.rack].units)
    :down => @place.slot = max((device?.place.slot else @place.slot) - 1, 1)
    :left if @place.rack == 0 => @switch_side(built)
    :left => @place.rack -= 1
    :right => @place.rack += 1
  }

  @settle(built)
}

fn Cursor.step_in_feeds(edit self, built: Room, name: Name, direction: Direction) {
  tree = built.feed_tree()
  at = tree.find_where(branch => branch.name == name) else panic("the cursor is on a feed")
  match direction {
    :up => @feed = tree[max(at - 1, 0)].name
    :down => @feed = tree[min(at + 1, tree.size - 1)].name
    :left => {}
    :right => @feed = none
  }
}
