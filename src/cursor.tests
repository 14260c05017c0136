import ./sample { made_up_room }

fn target_after(steps: [Direction]) -> Name? {
  built = made_up_room()
  var cursor = Cursor.new(built)
  for direction in steps { cursor.step(built, direction) }
  cursor.target(built)
}

test "the cursor stops at the room's edges" {
  expect target_after([:up]) == "pdu-1a"
  expect target_after([:right, :right, :right, :right]) == "pdu-4"
  expect target_after([:left, :left, :up]) == "Feed A"
}

test "a step crosses a whole device" {
  to_first_gpu: List<Direction> = [:right, :right, :down, :down, :down, :down]
  expect target_after(to_first_gpu) == "gpu-1"
  expect target_after(to_first_gpu + [:down]) == "gpu-2"
  expect target_after(to_first_gpu + [:down, :up, :up]) is none
}

test "the feeds are to the left of the racks" {
  expect target_after([:left, :down, :down]) == "A1"
  expect target_after([:down, :left, :down, :right]) == "pdu-1b"
}
