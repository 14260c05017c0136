// Draws rooms that could be built. Their figures are small, and many are at a limit or just over
// it.
import random { Rng }
import ./edits
import ./model
import ./plan { Plan }
import ./room { Cable, Device, Feed, Kind, Name, Place, Rack, Room }

pub fn random_room(edit rng: Rng) -> Room {
  var made = Room { racks: [] }
  for at in 0..rng.below(4) + 1 {
    made.racks.push(Rack { name: "R{at}", units: rng.below(13) + 8, limit_kg: 0, limit_watts: 0 })
  }

  for letter in "ABCDEF".chars {
    upstream = if letter <= 'B' or rng.below(6) == 0 {
      none
    } else {
      pick(edit rng, made.feeds.keys())
    }

    made.feeds["Feed {letter}"] = Feed { limit_watts: 0, upstream }
  }

  for at in 0..5 { add_device(edit rng, edit made, "pdu-{at}", :strip) }
  for at in 0..2 { add_device(edit rng, edit made, "sw-{at}", :switch) }
  for at in 0..7 { add_device(edit rng, edit made, "srv-{at}", :server) }
  set_limits(edit rng, edit made)
  made
}

// Draws a room as a real site has it: with names of any length, and figures of up to six digits.
pub fn wordy_room(edit rng: Rng) -> Room {
  var made = random_room(edit rng)
  for _, edit device in made.devices {
    device.model = lengthened(edit rng, device.model)
    device.watts = (device.watts + 1) * 10.pow(rng.below(3) + 2)
  }

  var renamed = Plan.new(made)
  for name in made.feeds.keys() + made.devices.keys() {
    renamed = edits.rename(renamed, name, lengthened(edit rng, name))
  }

  renamed.room.value
}

// Draws some feeds and strips to cut, in any order. Their number is one of `counts`.
pub fn random_cuts(edit rng: Rng, made: Room, counts: [Int]) -> List<Name> {
  var cuts = model.limits(made).keys()
  rng.shuffle(edit cuts)
  cuts.truncate(counts[rng.below(counts.size)])
  cuts
}

fn lengthened(edit rng: Rng, name: Name) -> Name {
  Name.of("x".repeat(rng.below(25 - name.size)) + name) else panic("it has at most 24 characters")
}

fn pick(edit rng: Rng, names: [Name]) -> Name? {
  if names.is_empty() or rng.below(12) == 0 { none } else { names[rng.below(names.size)] }
}

// A device that doesn't fit in the slots that are drawn for it is left out.
fn add_device(edit rng: Rng, edit made: Room, name: Name, kind: Kind) {
  units = if kind is :server { rng.below(3) + 1 } else { 1 }
  place = free_place(edit rng, made, units) else return
  var device = Device {
    kind,
    model: "Model",
    place,
    units,
    kg: rng.below(10),
    watts: rng.below(10),
    sockets: 24,
    first_cord: Cable { cm: 1 },
  }

  strips = names_of(made, :strip)
  sources = if kind is :strip and rng.below(5) > 0 { made.feeds.keys() } else { strips }
  device.first_cord = cable(edit rng, made, device, sources)
  if kind is not :strip and rng.below(5) > 0 {
    device.second_cord = cable(edit rng, made, device, strips)
  }

  if kind is :server {
    device.network = cable(edit rng, made, device, names_of(made, :switch))
  }

  made.devices[name] = device
}

fn names_of(made: Room, kind: Kind) -> List<Name> {
  made.devices.keys().filter(name => made.devices[name].kind == kind)
}

fn free_place(edit rng: Rng, made: Room, units: Int) -> Place? {
  for _ in 0..4 {
    rack = rng.below(made.racks.size)
    slot = rng.below(made.racks[rack].units - units + 1) + 1
    is_taken = made.devices.any(
      (_, other) => other.place.rack == rack
        and other.place.slot < slot + units
        and slot <= model.top_slot(other)
    )
    if not is_taken { return Place { rack, slot } }
  }

  none
}

// Most cables only just reach, and a few fall a centimeter short.
fn cable(edit rng: Rng, made: Room, from: Device, targets: [Name]) -> Cable {
  to = pick(edit rng, targets) else return Cable { cm: 1 }
  cm = model.route_mm(made, from, to).ceil_div(10)
  Cable { cm: if rng.below(15) == 0 { cm - 1 } else { cm }, to }
}

fn set_limits(edit rng: Rng, edit made: Room) {
  for at in 0..made.racks.size {
    (kg, watts) = model.rack_load(made, at)
    made.racks[at].limit_kg = limit_near(edit rng, kg, 4)
    made.racks[at].limit_watts = limit_near(edit rng, watts, 4)
  }

  for source in model.limits(made).keys() {
    limit = limit_near(edit rng, model.carried(made, source, []), 20)
    if made.feeds.has(source) {
      made.feeds[source].limit_watts = limit
    } else {
      made.devices[source].watts = limit
    }
  }
}

// One limit in `odds` is just under its load, and another is exactly at it.
fn limit_near(edit rng: Rng, load: Int, odds: Int) -> Int {
  match rng.below(odds) {
    0 => max(load - 1, 0)
    1 => load
    else => load + rng.below(load + 10)
  }
}
