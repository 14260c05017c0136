import ./room { Place, Room }
import ./sample { made_up_room }

// Presses each character as a key, where "~" stands for Esc and "<" for Backspace.
fn App.type_keys(edit self, keys: Str) {
  for char in keys.chars {
    @press(match char {
      '~' => :escape
      '\t' => :tab
      '\r' => :enter
      '<' => :backspace
      else => :char(char)
    })
  }
}

fn after(keys: Str) -> App {
  var state = App.new(Plan.new(made_up_room()))
  state.type_keys(keys)
  state
}

fn room_after(keys: Str) -> Room { after(keys).work.plan.room.value }

// These keys go from the start to a device.
const to_web_1 = "jjjjj"
const to_gpu_1 = "lljjjj"

test "a device slides past full slots to the next free one" {
  expect room_after(to_web_1 + " j ").devices["web-1"].place == Place { rack: 0, slot: 4 }
  expect room_after(to_web_1 + " kk ").devices["web-1"].place == Place { rack: 0, slot: 9 }
  expect after(to_web_1 + " kkk").notice == "There's no room for web-1 that way."
}

test "it slides to the nearest free slot of the next rack that has room" {
  expect room_after(to_web_1 + " l ").devices["web-1"].place == Place { rack: 1, slot: 8 }
  expect room_after(to_gpu_1 + " l ").devices["gpu-1"].place == Place { rack: 3, slot: 5 }
  expect after(to_gpu_1 + " h").notice.contains("no room")
}

test "the plan changes only when the device is put down" {
  carrying = after(to_web_1 + " l")
  expect carrying.shown().room.rack_load(1).kg == 146 + 14
  expect carrying.work.plan.room.value == made_up_room()
  expect after(to_web_1 + " l~").shown().room.value == made_up_room()
  expect after(to_web_1 + " l~").target() == "web-1"
}

test "a move can be undone and redone, until another is made" {
  expect room_after(to_web_1 + " l u") == made_up_room()
  expect room_after(to_web_1 + " l uU") == room_after(to_web_1 + " l ")
  expect after(to_web_1 + " k uj k U").notice == "There's nothing to redo."
  expect after(to_web_1 + "  u").notice == "There's nothing to undo."
}

test "during a test, the plan is locked" {
  state = after(to_web_1 + " k \tc\t" + each(" ", "u"))
  expect state.notice.contains("locked") and state.mode is :browsing
  expect state.work.plan.room.value == room_after(to_web_1 + " k ")
}
