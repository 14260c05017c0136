// Adding feeds with f and F in the running planner.
import ./main { type_keys }
import ./sample
import ./storage

with main

test "f in the racks adds nothing, and says where it works" {
  seen = type_keys(["lf", "F"])
  expect seen[0].bottom_row() == "Point at a feed to add one below it. F adds a mains feed."
  expect seen[0].shows("▶pdu-2a") and seen[0].shows("3 problems") and seen[0].files.is_empty()
  expect seen[1].shows("▶1 Feed 1")
  expect storage.open("room.json").1.room.feeds.keys()
    == sample.made_up_room().feeds.keys() + ["Feed 1"]
}

test "f on a feed adds one below it" {
  _ = type_keys(["\tjjjjjjf"])
  expect storage.open("room.json").1.room.feeds["C1"].upstream == "UPS B"
}
