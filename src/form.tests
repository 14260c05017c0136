import ./sample { made_up_room }

fn submit(subject: Subject, typed: [(Field, Text)]) -> Room {
  var form = Form.new(made_up_room(), subject)
  for (field, text) in typed { form.entries[field] = text }
  form.applied_to(Plan.new(made_up_room())).room.value
}

fn refusal(subject: Subject, field: Field, text: Text) -> Text {
  _ = submit(subject, [(field, text)]) catch e { return e.reason }
  ""
}

test "a form that's left alone changes nothing" {
  built = made_up_room()
  for rack in 0..built.racks.size { expect submit(:rack(rack), []) == built }
  for name, _ in built.feeds { expect submit(:feed(name), []) == built }
  for name, _ in built.devices { expect submit(:device(name), []) == built }
}

test "each field sets its own figure" {
  expect submit(:rack(0), [
    (:name, " Edge "),
    (:units, "42"),
    (:limit_kg, "7"),
    (:limit_watts, "8"),
  ]).racks[0] == Rack { name: "Edge", units: 42, limit_kg: 7, limit_watts: 8 }
  expect submit(:feed("B3"), [(:limit_watts, "9"), (:upstream, " ")]).feeds["B3"]
    == Feed { limit_watts: 9 }
  strip = submit(:device("pdu-4"), [(:limit_watts, "9"), (:outlets, "3")]).devices["pdu-4"]
  expect strip.watts == 9 and strip.sockets == 3
  typed: List<(Field, Text)> = [
    (:model, "X"),
    (:kg, "5"),
    (:watts, "6"),
    (:cords, "2"),
    (:ports, "7"),
  ]
  switch = submit(:device("sw-web"), typed).devices["sw-web"]
  expect (switch.model, switch.kg, switch.watts, switch.sockets) == ("X", 5, 6, 7)
  expect switch.second_cord == Cable { cm: 100 }
  expect submit(:device("web-1"), [(:cords, "1")]).devices["web-1"].second_cord is none
}

test "what's renamed keeps its cables and its place in the list" {
  expect submit(:device("pdu-1b"), [(:name, "left")]).devices["web-1"].second_cord?.to == "left"
  built = submit(:feed("UPS A"), [(:name, "Big UPS")])
  expect built.feeds["A1"].upstream == "Big UPS" and built.feeds.keys()[1] == "Big UPS"
}

test "a wrong entry is refused with its reason" {
  expect refusal(:rack(0), :units, each("", "0", "100", "1.5", "9".repeat(30)))
    == "Height (U) must be a whole number from 1 to 99."
  expect refusal(:feed("A1"), :name, each(" ", "a\x07", "x".repeat(25))).starts_with("Name must be")
  expect refusal(:device("dns"), :name, each("web-1", "A1")).ends_with("is taken.")
  expect refusal(:rack(0), :units, "11") == "pdu-1a would stick out of rack Web."
  expect refusal(:feed("UPS A"), :upstream, "A1").contains("from itself")
}
