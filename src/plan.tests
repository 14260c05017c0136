import ./room { Cable, Feed, Place }
import ./sample { made_up_room }

// Returns why the made-up room is refused after this change, or "" if it isn't.
fn refusal(change: fn(edit Room)) -> Text {
  var draft = made_up_room()
  change(edit draft)
  _ = Plan.new(draft) catch e { return e.reason }
  ""
}

test "the made-up room can be built" {
  expect refusal((edit _draft) => {}) == ""
}

test "devices may touch, but not overlap or stick out" {
  expect refusal((edit draft) => draft.devices["db-1"].place.slot = 8) == ""
  expect refusal((edit draft) => draft.devices["db-1"].place.slot = 9)
    == "db-1 and sw-core would share slot 10."
  expect refusal((edit draft) => draft.devices["pdu-4"].units = 2)
    == "pdu-4 would stick out of rack Spare."
  expect refusal((edit draft) => draft.devices["dns"].place = Place { rack: 4, slot: 1 })
    == "dns is in a rack that isn't there."
  expect refusal((edit draft) => draft.racks.clear()) == "A room needs at least one rack."
}

test "a cable goes only to the right kind of socket" {
  target: Name = each("sw-web", "web-1", "A1", "nothing")
  expect refusal((edit draft) => draft.devices["dns"].first_cord.to = target)
    == "dns's cord 1 has to go to a power strip."
  expect refusal((edit draft) => draft.devices["dns"].network = Cable { cm: 1, to: "pdu-4" })
    == "dns's network cable has to go to a switch."
}

test "a strip has one cord, and only a server has a network cable" {
  expect refusal((edit draft) => draft.devices["pdu-4"].second_cord = Cable { cm: 1 }) != ""
  expect refusal((edit draft) => draft.devices["sw-web"].network = Cable { cm: 1 }) != ""
}

test "a strip takes no more plugs than it has outlets" {
  expect refusal((edit draft) => draft.devices["pdu-1a"].sockets = 5) == ""
  expect refusal((edit draft) => draft.devices["pdu-1a"].sockets = 4)
    == "pdu-1a has only 4 sockets."
}

test "power can't go round in a loop" {
  expect refusal((edit draft) => draft.feeds["Feed A"].upstream = "A2")
    == "Feed A would take its power from itself."
  expect refusal((edit draft) => draft.devices["pdu-4"].first_cord.to = "pdu-4")
    == "pdu-4 would take its power from itself."
}

test "a feed hangs from a feed, and doesn't share a device's name" {
  expect refusal((edit draft) => draft.feeds["A1"].upstream = "pdu-4").contains("from a feed")
  expect refusal((edit draft) => draft.feeds["dns"] = Feed { limit_watts: 1 })
    == "The name dns is taken."
}
