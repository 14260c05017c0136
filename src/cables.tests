import ./sample { made_up_room }

fn needed(built: Room, device: Str, target: Name) -> Int {
  needed_cm(built, built.devices[device], target)
}

test "within a rack, a cable runs straight up or down" {
  expect needed(made_up_room(), "web-1", "pdu-1a") == 63  // 40 + 5 * 4.5
  expect needed(made_up_room(), "pdu-1a", "web-1") == 63
}

test "a strip's cord goes up to the tray" {
  expect needed(made_up_room(), "pdu-1b", "B1") == 75  // 40 + 4.5 + 30
}

test "between racks, a cable goes over the tallest one on its way" {
  var built = made_up_room()
  expect needed(built, "pdu-1a", "pdu-3a") == 40 + 30 + 2 * 60 + 30
  built.racks[3].units = 42
  expect needed(built, "pdu-1a", "pdu-3a") == 220
  built.racks[1].units = 42
  expect needed(built, "pdu-1a", "pdu-3a") == 220 + 2 * 135
}

test "a cable that just reaches isn't short, and nor is one that's unplugged" {
  built = made_up_room()
  server = built.devices["web-1"]
  expect not is_short(built, server, Cable { cm: 63, to: "pdu-1a" })
  expect is_short(built, server, Cable { cm: 62, to: "pdu-1a" })
  expect not is_short(built, server, Cable { cm: 1 })
}

test "lengths step through the stock, and stop at its ends" {
  expect longer(100) == 150 and longer(120) == 150 and longer(max_cm) == max_cm
  expect shorter(100) == 50 and shorter(50) == 50
}

expect [meters(200), meters(150), meters(205), meters(63)] == ["2 m", "1.5 m", "2.05 m", "0.63 m"]
