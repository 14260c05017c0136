import ./sample { made_up_room }

test "a machine's load is split between its cords, and counts all the way upstream" {
  loads = Grid.new(made_up_room()).loads(Set())
  expect loads.on("pdu-1a") == 60 + 3 * 200 + 400 and loads.on("pdu-1b") == 3 * 200 + 150
  expect loads.on("A3") == 2400 and loads.on("B3") == 2400 + 150
  expect loads.on("Feed A") + loads.on("Feed B") == 2210 + 2550 + 4800 + 150
}

test "when one cord dies, the other takes the whole load" {
  loads = Grid.new(made_up_room()).loads(Set.of(["A1"]))
  expect loads.on("pdu-1a") == 0 and loads.on("pdu-1b") == 3 * 400 + 150
}

test "an odd watt isn't lost" {
  expect shares(Supply { watts: 5, first: ["A"], second: ["B"] }, Set()) == (3, 2)
}
