// The made-up room that the planner opens with. Its racks are short enough for a 24-row terminal,
// and it has three problems: a short cable, a circuit that a cut would trip, and a machine whose
// two cords lead to one UPS.
import ./catalog { Model }
import ./room { Cable, Centimeters, Device, Feed, Name, Place, Rack, Room, Units }

// `plugs` has what the device's cables lead to: its cords, and then its network cable.
fn device(model: Model, rack: Size, slot: Units, plugs: [Name], cm: Centimeters = 100) -> Device {
  var made = model.device(Place { rack, slot })
  made.first_cord = Cable { cm, to: plugs[0] }
  if made.second_cord is not none { made.second_cord = Cable { cm, to: plugs[1] } }
  if made.network is not none { made.network = Cable { cm, to: plugs[model.cords] } }
  made
}

pub fn made_up_room() -> Room {
  racks: List<Rack> = [
    Rack { name: "Web", units: 12, limit_kg: 200, limit_watts: 4000 },
    Rack { name: "Data", units: 12, limit_kg: 200, limit_watts: 4000 },
    Rack { name: "Compute", units: 12, limit_kg: 200, limit_watts: 5500 },
    Rack { name: "Spare", units: 12, limit_kg: 100, limit_watts: 2000 },
  ]

  feeds = Map<Name, Feed>.of_pairs([
    ("Feed A", Feed { limit_watts: 20_000 }),
    ("UPS A", Feed { limit_watts: 12_000, upstream: "Feed A" }),
    ("A1", Feed { limit_watts: 3600, upstream: "UPS A" }),
    ("A2", Feed { limit_watts: 3600, upstream: "UPS A" }),
    ("A3", Feed { limit_watts: 7300, upstream: "UPS A" }),
    ("Feed B", Feed { limit_watts: 20_000 }),
    ("UPS B", Feed { limit_watts: 12_000, upstream: "Feed B" }),
    ("B1", Feed { limit_watts: 3600, upstream: "UPS B" }),
    ("B2", Feed { limit_watts: 3600, upstream: "UPS B" }),
    ("B3", Feed { limit_watts: 4600, upstream: "UPS B" }),  // Too small to take over from A3.
  ])

  devices = Map<Name, Device>.of_pairs([
    ("pdu-1a", device(:strip_16a, 0, 12, ["A1"])),
    ("pdu-1b", device(:strip_16a, 0, 11, ["B1"])),
    ("sw-web", device(:small_switch, 0, 10, ["pdu-1a"])),
    ("web-1", device(:web, 0, 7, ["pdu-1a", "pdu-1b", "sw-web"])),
    ("web-2", device(:web, 0, 6, ["pdu-1a", "pdu-1b", "sw-web"])),
    ("web-3", device(:web, 0, 5, ["pdu-1a", "pdu-1b", "sw-core"], cm: 300)),
    ("dns", device(:appliance, 0, 3, ["pdu-1b", "sw-web"])),
    // Its cords go to two strips on two circuits, which meet at UPS A.
    ("billing", device(:database, 0, 1, ["pdu-1a", "pdu-2a", "sw-web"], cm: 300)),
    ("pdu-2a", device(:strip_16a, 1, 12, ["A2"])),
    ("pdu-2b", device(:strip_16a, 1, 11, ["B2"])),
    ("sw-core", device(:large_switch, 1, 10, ["pdu-2a", "pdu-2b"])),
    ("db-1", device(:database, 1, 6, ["pdu-2a", "pdu-2b", "sw-core"])),
    ("db-2", device(:database, 1, 4, ["pdu-2a", "pdu-2b", "sw-core"])),
    ("archive", device(:storage, 1, 1, ["pdu-2a", "pdu-2b", "sw-core"])),
    ("pdu-3a", device(:strip_32a, 2, 12, ["A3"])),
    ("pdu-3b", device(:strip_32a, 2, 11, ["B3"])),
    ("gpu-1", device(:gpu, 2, 5, ["pdu-3a", "pdu-3b", "sw-core"], cm: 200)),
    // Its network cable falls just short of the next rack.
    ("gpu-2", device(:gpu, 2, 1, ["pdu-3a", "pdu-3b", "sw-core"], cm: 200)),
    ("pdu-4", device(:strip_16a, 3, 12, ["B3"])),
    ("console", device(:appliance, 3, 9, ["pdu-4", "sw-core"], cm: 300)),
  ])

  Room { racks, feeds, devices }
}
