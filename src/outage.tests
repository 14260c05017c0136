import ./room { Feed }
import ./sample { made_up_room }

fn machines_that(fate: Fate, wiring: Room, cuts: [Name]) -> List<Name> {
  grid = Grid.new(wiring)
  off = cut(grid, cuts).off
  grid.supplies.filter((_, supply) => fate_of(supply, off) == fate).keys()
}

fn trips_after(wiring: Room, cuts: [Name]) -> List<Trip> { cut(Grid.new(wiring), cuts).trips }

test "a cut circuit darkens single cords, and leaves the others on one" {
  expect machines_that(:dark, made_up_room(), ["A1"]) == ["sw-web"]
  expect machines_that(:lost_cord, made_up_room(), ["A1"]) == ["web-1", "web-2", "web-3", "billing"]
  expect trips_after(made_up_room(), ["A1"]).is_empty()
}

test "a machine whose cords meet upstream dies with that feed" {
  expect machines_that(:dark, made_up_room(), [each("UPS A", "Feed A")]).has("billing")
}

test "shifted load trips the surviving feed, which takes a bystander with it" {
  shift = Shift { machines: ["gpu-1", "gpu-2"], causes: Set.of(["A3"]) }
  expect trips_after(made_up_room(), ["A3"])
    == [Trip { source: "B3", turn: 0, wave: 1, limit: 4600, load: 4950, normal_load: 2550, shift }]
  expect machines_that(:dark, made_up_room(), ["A3"]) == ["gpu-1", "gpu-2", "console"]
}

test "a machine that's called redundant can still die of one cut, by way of a trip" {
  expect Grid.new(made_up_room()).supplies["gpu-1"].redundancy() == :redundant
  expect machines_that(:dark, made_up_room(), ["A3"]).has("gpu-1")
}

test "a feed that's loaded exactly to its limit holds" {
  var wiring = made_up_room()
  wiring.feeds["B3"].limit_watts = 4950
  expect trips_after(wiring, ["A3"]).is_empty()
  wiring.feeds["B3"].limit_watts = 4949
  expect trips_after(wiring, ["A3"]).size == 1
}

test "one trip can cause another" {
  var wiring = made_up_room()
  wiring.devices["db-1"].second_cord = room.Cable { cm: 300, to: "pdu-3b" }
  wiring.feeds["A2"].limit_watts = 2000
  [first, second] = trips_after(wiring, ["A3"]) else panic("there should be two trips")
  expect first.source == "B3" and second.source == "A2" and second.wave == 2
  expect second.shift == Shift { machines: ["db-1"], causes: Set.of(["B3"]) }
  expect machines_that(:dark, wiring, ["A3"]).has("db-1")
}

test "a strip and its feed that are both overloaded trip together" {
  var wiring = made_up_room()
  wiring.devices["pdu-3b"].watts = 4000
  expect trips_after(wiring, ["A3"]).map(trip => (trip.source, trip.wave))
    == [("B3", 1), ("pdu-3b", 1)]
}

test "an overload that was there before isn't blamed on the cut" {
  var wiring = made_up_room()
  wiring.feeds["B3"] = Feed { limit_watts: 2000, upstream: "UPS B" }
  [trip] = trips_after(wiring, ["A1"]) else panic("there should be one trip")
  expect trip.source == "B3" and trip.normal_load == 2550 and trip.shift == Shift {}
}
