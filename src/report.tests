import ./hall { twelve_racks }
import ./model
import ./room { Cable }
import ./sample { made_up_room }

fn problems_of(built: Room) -> List<Text> {
  grid = Grid.new(built)
  problems(built, grid, Survey.new(built, grid)).map(line => line.text)
}

fn findings_of(built: Room, cuts: [Name]) -> List<Text> {
  grid = Grid.new(built)
  findings(built, grid, outage.cut(grid, cuts)).map(line => line.text)
}

fn listings_of(built: Room, cuts: [Name]) -> List<Text> {
  grid = Grid.new(built)
  listings(built, findings(built, grid, outage.cut(grid, cuts))).map(line => line.text)
}

test "the made-up room has a short cable, a circuit that a cut would trip and a false redundancy" {
  expect problems_of(made_up_room()) == [
    "gpu-2's network cable is too short: 2 m, and sw-core is 2.05 m away.",
    "B3 would trip at 4950 W, over its 4600 W limit, if Feed A is cut.",
    "billing isn't redundant: both cords lead to UPS A.",
  ]
}

test "a load is a problem once it's above its limit" {
  var built = made_up_room()
  (built.racks[0].limit_kg, built.racks[0].limit_watts) = (86, 2210)
  built.feeds["A3"].limit_watts = 2400
  expect problems_of(built)[1..3] == [
    "A3 would trip at 4800 W, over its 2400 W limit, if Feed B is cut.",
    "B3 would trip at 4950 W, over its 4600 W limit, if Feed A is cut.",
  ]
  expect problems_of(built).size == 4
  (built.racks[0].limit_kg, built.racks[0].limit_watts) = (85, 2209)
  built.feeds["A3"].limit_watts = 2399
  expect problems_of(built)[..3] == [
    "A3 carries 2400 W, over its 2399 W limit.",
    "Rack Web holds 86 kg, over its 85 kg limit.",
    "Rack Web draws 2210 W, over its 2209 W limit.",
  ]
}

test "a source that a cut brings just to its limit is no problem" {
  var built = made_up_room()
  built.feeds["B3"].limit_watts = 4950
  expect problems_of(built).size == 2
}

test "each source that a cut would trip has one line, even if it trips in a later wave" {
  var built = made_up_room()
  built.feeds["UPS B"].limit_watts = 5000
  built.feeds["A2"].limit_watts = 3000
  expect problems_of(built).size == 5
    and problems_of(built)[1..4] == [
      "A2 would trip at 3350 W, over its 3000 W limit, if A1 is cut.",
      "UPS B would trip at 8850 W, over its 5000 W limit, if Feed A is cut.",
      "B3 would trip at 4950 W, over its 4600 W limit, if Feed A is cut.",
    ]
}

test "a source that's overloaded already has just its line for that" {
  var built = made_up_room()
  built.feeds["B3"].limit_watts = 2500
  expect problems_of(built).size == 3
  expect problems_of(built).filter(text => text.contains("B3"))
    == ["B3 carries 2550 W, over its 2500 W limit."]
}

test "the hall's only problems are that each UPS would trip" {
  expect problems_of(twelve_racks()) == [
    "UPS A would trip at 78600 W, over its 70000 W limit, if Utility B is cut.",
    "UPS B would trip at 78600 W, over its 70000 W limit, if Utility A is cut.",
  ]
}

test "an unplugged strip is a problem, as are the machines on it" {
  var built = made_up_room()
  built.devices["pdu-1b"].first_cord.to = none
  found = problems_of(built)
  expect found.has("pdu-1b has no power.") and found.has("dns has no power.")
  expect found.has("web-1 has power on only one of its two cords.")
  expect findings_of(built, ["B2"]).has("Had no power before the cut: dns.")
}

test "a second outage is reported with its cause" {
  expect findings_of(made_up_room(), ["A3"]) == [
    "OVERLOAD: B3 trips at 4950 W, over its 4600 W limit. Cause: load shifted from A3 (cut) by gpu-1, gpu-2.",
    "DARK: gpu-1, gpu-2 (lost A3 and B3).",
    "DARK: console (lost B3).",
  ]
}

test "a trip that follows a trip names it" {
  var built = made_up_room()
  built.devices["db-1"].second_cord = Cable { cm: 300, to: "pdu-3b" }
  built.feeds["A2"].limit_watts = 2000
  expect findings_of(built, ["A3"])[1].ends_with("Cause: load shifted from B3 (tripped) by db-1.")
}

test "an overload from before the cut says so" {
  var built = made_up_room()
  built.feeds["B3"].limit_watts = 2000
  expect findings_of(built, ["A1"])[0]
    == "OVERLOAD: B3 trips at 2550 W, over its 2000 W limit. It already carried 2550 W before the cut."
}

test "survivors are listed, and so are those that lose their switch" {
  expect findings_of(made_up_room(), ["A1"]) == [
    "DARK: sw-web (lost A1).",
    "On one cord: web-1, web-2, web-3, billing.",
    "Running, but the switch is dark: web-1, web-2, dns, billing.",
  ]
}

test "eight machines are named, and nine are counted and then listed from the top down" {
  var built = made_up_room()
  expect findings_of(built, ["Feed B"]).has("On one cord: 9 machines.")
  expect listings_of(built, ["Feed B"]) == [
    "",
    "On one cord (9 machines):",
    "  Rack Web, slot 7: web-1",
    "  Rack Web, slot 6: web-2",
    "  Rack Web, slot 5: web-3",
    "  Rack Data, slot 10: sw-core",
    "  Rack Data, slots 6-7: db-1",
    "  Rack Data, slots 4-5: db-2",
    "  Rack Data, slots 1-3: archive",
    "  Rack Compute, slots 5-8: gpu-1",
    "  Rack Compute, slots 1-4: gpu-2",
  ]

  built.devices.retain((name, _) => name != "web-2")
  expect findings_of(built, ["Feed B"])
    .has("On one cord: web-1, web-3, sw-core, db-1, db-2, archive, gpu-1, gpu-2.")
  expect listings_of(built, ["Feed B"]).is_empty()
}

test "an overload and the dark machines are counted too, and each has its own list" {
  built = twelve_racks()
  expect findings_of(built, ["UPS A"]) == [
    "OVERLOAD: UPS B trips at 78600 W, over its 70000 W limit. Cause: load shifted from UPS A (cut) by 228 machines.",
    "DARK: 228 machines (lost UPS A and UPS B).",
  ]

  machines = model.walk_racks(built).filter(name => built.devices[name].kind is not :strip)
  rows = machines.map(name => {
    place = built.devices[name].place
    "  Rack R{place.rack + 1}, slot {place.slot}: {name}"
  })

  expect listings_of(built, ["UPS A"])
    == ["", "Shifted load onto UPS B (228 machines):"]
      + rows
      + ["", "Dark, having lost UPS A and UPS B (228 machines):"]
      + rows
}

test "a survivor is flagged if its cord, or its strip's, is too short" {
  var built = made_up_room()
  built.devices["db-1"].first_cord.cm = 50
  expect findings_of(built, ["B2"])[..2]
    == ["Nothing goes dark.", "Running only if a short cord is replaced: db-1."]
  expect not findings_of(built, ["A2"]).any(text => text.contains("short"))
  built.devices["pdu-2b"].first_cord.cm = 50
  expect findings_of(built, ["A2"])
    .has("Running only if a short cord is replaced: sw-core, db-1, db-2, archive.")
}

test "what's cut after it has tripped is still blamed as tripped" {
  var built = made_up_room()
  built.devices["db-1"].second_cord = Cable { cm: 300, to: "pdu-3b" }
  built.feeds["A2"].limit_watts = 2000
  expect findings_of(built, ["A3", "B3"])[1].ends_with("load shifted from B3 (tripped) by db-1.")
}

test "with several cuts, a trip says which it came after, and blames no later one" {
  expect findings_of(made_up_room(), ["A3", "pdu-3b"]) == [
    "OVERLOAD: B3 trips after A3 is cut, at 4950 W, over its 4600 W limit. Cause: load shifted from A3 (cut) by gpu-1, gpu-2.",
    "DARK: gpu-1, gpu-2 (lost A3 and B3 and pdu-3b).",
    "DARK: console (lost B3).",
    "Cuts, in order: A3, pdu-3b.",
  ]
}

test "an overload that the first cut relieved can come back with a later one" {
  var built = made_up_room()
  built.feeds["B3"].limit_watts = 2500
  expect findings_of(built, ["pdu-4", "A3"])[0]
    == "OVERLOAD: B3 trips after A3 is cut, at 4800 W, over its 2500 W limit. It already carried 2550 W before the first cut. Cause: load shifted from A3 (cut) by gpu-1, gpu-2."
}
