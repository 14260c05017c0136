// The made-up room that the planner opens with. Its racks are short enough for a 24-row terminal.
import ./catalog { Model }
import ./room { Name, Place, Rack, Room, Units }

fn install(edit made: Room, take name: Name, model: Model, rack: Size, slot: Units) {
  made.devices[name] = model.device(Place { rack, slot })
}

pub fn made_up_room() -> Room {
  var made = Room {
    racks: [
      Rack { name: "Web", units: 12, limit_kg: 200, limit_watts: 4000 },
      Rack { name: "Data", units: 12, limit_kg: 200, limit_watts: 4000 },
      Rack { name: "Compute", units: 12, limit_kg: 200, limit_watts: 6000 },
      Rack { name: "Spare", units: 12, limit_kg: 100, limit_watts: 2000 },
    ],
  }

  install(edit made, "pdu-1a", :strip_16a, 0, 12)
  install(edit made, "pdu-1b", :strip_16a, 0, 11)
  install(edit made, "sw-web", :small_switch, 0, 10)
  install(edit made, "web-1", :web, 0, 7)
  install(edit made, "web-2", :web, 0, 6)
  install(edit made, "web-3", :web, 0, 5)
  install(edit made, "dns", :appliance, 0, 3)
  install(edit made, "billing", :database, 0, 1)

  install(edit made, "pdu-2a", :strip_16a, 1, 12)
  install(edit made, "pdu-2b", :strip_16a, 1, 11)
  install(edit made, "sw-core", :large_switch, 1, 10)
  install(edit made, "db-1", :database, 1, 6)
  install(edit made, "db-2", :database, 1, 4)
  install(edit made, "archive", :storage, 1, 1)

  install(edit made, "pdu-3a", :strip_32a, 2, 12)
  install(edit made, "pdu-3b", :strip_32a, 2, 11)
  install(edit made, "gpu-1", :gpu, 2, 5)
  install(edit made, "gpu-2", :gpu, 2, 1)

  install(edit made, "pdu-4", :strip_16a, 3, 12)
  install(edit made, "backup", :storage, 3, 1)
  made
}
