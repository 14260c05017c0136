import ./room { Cable }
import ./sample { made_up_room }

fn redundancy_of(wiring: Room, machine: Str) -> Redundancy {
  supply_of(wiring, wiring.devices[machine]).redundancy()
}

test "a chain runs from the plug to the mains" {
  expect chain_from(made_up_room(), "pdu-2b") == ["pdu-2b", "B2", "UPS B", "Feed B"]
}

test "only cords that lead to different mains feeds are redundant" {
  wiring = made_up_room()
  expect redundancy_of(wiring, "web-1") == :redundant
  expect redundancy_of(wiring, "dns") == :one_cord
  expect redundancy_of(wiring, "billing") == :shared("UPS A")
}

test "cords that only meet at the very top aren't redundant" {
  var wiring = made_up_room()
  wiring.feeds["Feed B"].upstream = "Feed A"
  expect redundancy_of(wiring, "web-1") == :shared("Feed A")
}

test "a strip that's plugged into the other strip is no second supply" {
  var wiring = made_up_room()
  wiring.devices["pdu-1b"].first_cord = Cable { cm: 100, to: "pdu-1a" }
  expect redundancy_of(wiring, "web-1") == :shared("pdu-1a")
}

test "a strip that's unplugged, or plugged into itself, gives no power" {
  var wiring = made_up_room()
  wiring.devices["pdu-1b"].first_cord.to = if each(true, false) { "pdu-1b" } else { none }
  expect redundancy_of(wiring, "web-1") == :one_cord
  expect redundancy_of(wiring, "dns") == :unpowered
}
