// A hall in which every machine is redundant, but neither UPS can carry it alone.
import ./catalog { Model }
import ./room { Cable, Device, Feed, Name, Place, Rack, Room }

pub fn twelve_racks() -> Room {
  var made = Room { racks: [] }
  for side in ["A", "B"] {
    made.feeds["Utility {side}"] = Feed { limit_watts: 140_000 }
    made.feeds["UPS {side}"] = Feed { limit_watts: 70_000, upstream: "Utility {side}" }
  }

  for number in 1..=12 { add_rack(edit made, number) }
  made
}

// Its strips are in slots 21 and 20, its switch in 19, and each server in the slot that it's named
// for.
fn add_rack(edit made: Room, number: Int) {
  rack = made.racks.size
  made.racks.push(Rack { name: "R{number}", units: 21, limit_kg: 900, limit_watts: 7300 })
  for at, side in ["A", "B"] {
    made.feeds["{side}{number}"] = Feed { limit_watts: 7300, upstream: "UPS {side}" }
    made.devices["pdu-{side}{number}"] = Device {
      ..Model.strip_32a.device(Place { rack, slot: 21 - at }),
      first_cord: Cable { cm: 200, to: "{side}{number}" },
    }
  }

  switch = Device {
    ..Model.large_switch.device(Place { rack, slot: 19 }),
    first_cord: Cable { cm: 200, to: "pdu-A{number}" },
    second_cord: Cable { cm: 200, to: "pdu-B{number}" },
  }

  made.devices["sw-{number}"] = switch
  for slot in 1..=18 {
    made.devices["s{number}-{slot}"] = Device {
      ..Model.web.device(Place { rack, slot }),
      watts: 350,
      first_cord: switch.first_cord,
      second_cord: switch.second_cord,
      network: Cable { cm: 200, to: "sw-{number}" },
    }
  }
}
