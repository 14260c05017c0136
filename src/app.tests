import ./room { Cable, Place, Room }
import ./sample { made_up_room }

// Presses each character as a key, where "~" stands for Esc and "<" for Backspace.
fn App.type_keys(edit self, keys: Str) {
  for char in keys.chars {
    @press(match char {
      '~' => :escape
      '\t' => :tab
      '\r' => :enter
      '<' => :backspace
      else => :char(char)
    })
  }
}

fn after(keys: Str) -> App {
  var state = App.new(Plan.new(made_up_room()))
  state.type_keys(keys)
  state
}

fn room_after(keys: Str) -> Room { after(keys).work.plan.room.value }

// Returns the analysis that's kept, without bringing it up to date.
pub fn kept_analysis(state: App) -> Frozen<Analysis> { state.kept }

// These keys go from the start to a device.
const to_web_1 = "jjjjj"
const to_gpu_1 = "lljjjj"

test "a device slides past full slots to the next free one" {
  expect room_after(to_web_1 + " j ").devices["web-1"].place == Place { rack: 0, slot: 4 }
  expect room_after(to_web_1 + " kk ").devices["web-1"].place == Place { rack: 0, slot: 9 }
  expect after(to_web_1 + " kkk").notice == "There's no room for web-1 that way."
}

test "it slides to the nearest free slot of the next rack that has room" {
  expect room_after(to_web_1 + " l ").devices["web-1"].place == Place { rack: 1, slot: 8 }
  expect room_after(to_gpu_1 + " l ").devices["gpu-1"].place == Place { rack: 3, slot: 5 }
  expect after(to_gpu_1 + " h").notice.contains("no room")
}

test "the plan changes only when the device is put down" {
  carrying = after(to_web_1 + " l")
  expect carrying.shown().room.rack_load(1).kg == 146 + 14
  expect carrying.work.plan.room.value == made_up_room()
  expect after(to_web_1 + " l~").shown().room.value == made_up_room()
  expect after(to_web_1 + " l~").target() == "web-1"
}

test "a move can be undone and redone, until another is made" {
  expect room_after(to_web_1 + " l u") == made_up_room()
  expect room_after(to_web_1 + " l uU") == room_after(to_web_1 + " l ")
  expect after(to_web_1 + " k uj k U").notice == "There's nothing to redo."
  expect after(to_web_1 + "  u").notice == "There's nothing to undo."
}

test "during a test, the plan is locked" {
  state = after(to_web_1 + " k \tc\t" + each(" ", "u", "1", "a", "r", "f", "d", "e", "N"))
  expect state.notice.contains("locked") and state.mode is :browsing
  expect state.work.plan.room.value == room_after(to_web_1 + " k ")
}

test "nor can a device from the catalog be taken in hand during a test" {
  var state = after("c")
  state.add_device(:web)
  expect state.notice.contains("locked") and state.shown().room.value == made_up_room()
}

test "undo goes back 200 steps, and no further" {
  state = after("F".repeat(201) + "u".repeat(200))
  expect state.notice.is_empty() and state.work.plan.room.value == room_after("F")
  expect after("F".repeat(201) + "u".repeat(201)).notice == "There's nothing to undo."
}

const to_billing = "jjjjjjjjjj"

test "moving a cord to the other side makes a machine redundant" {
  state = after(to_billing + "2hj\r")
  expect state.work.plan.room.devices["billing"].second_cord == Cable { cm: 300, to: "pdu-1b" }
  expect state.mode is :browsing and state.target() == "billing"
}

test "a cable's key goes round the sockets, from the nearest" {
  expect after(to_web_1 + "2").target() == "pdu-1b"
  expect after(to_web_1 + "22").target() == "pdu-1a"
  expect after(to_web_1 + "333").target() == "sw-web"
  expect after("11").target() == "A2"
}

// Adds a web server in slot 9 of rack Web, and plugs its cord 1 into pdu-1b.
fn with_new_server(built: Room) -> App {
  var state = App.new(Plan.new(built))
  state.type_keys("jjj")
  state.add_device(:web)
  state.type_keys(" 1 ")
  server = state.work.plan.room.devices["srv-1"]
  expect server.place == Place { rack: 0, slot: 9 } and server.first_cord.to == "pdu-1b"
  state
}

test "an unplugged cord is first offered a strip that makes its machine redundant" {
  var state = with_new_server(made_up_room())
  state.type_keys("2")
  expect state.target() == "pdu-1a"
}

test "if its rack has no such strip with a free outlet, it's offered the nearest" {
  var built = made_up_room()
  match each(0..3) {
    0 => built.devices["pdu-1a"].sockets = 5
    1 => built.devices["pdu-1a"].first_cord.to = "B2"
    else => built.devices["pdu-1a"].first_cord.to = none
  }

  var state = with_new_server(built)
  state.type_keys("2")
  expect state.target() == "pdu-1b"
}

test "a cable can be swapped for a longer one, or unplugged" {
  expect room_after(to_web_1 + "1++- ").devices["web-1"].first_cord
    == Cable { cm: 150, to: "pdu-1a" }
  expect room_after(to_web_1 + "3<").devices["web-1"].network == Cable { cm: 100 }
  expect room_after(to_web_1 + "1+j~") == made_up_room()
}

test "a plug that doesn't fit is refused, and stays in hand" {
  state = after(to_web_1 + "1jj ")
  expect state.notice == "web-1's cord 1 has to go to a power strip." and state.mode is :plugging(_)
  expect state.work.plan.room.value == made_up_room()
  expect after("2").notice == "pdu-1a has no cord 2."
}

test "a strip can go into another, but not so as to make a loop" {
  expect room_after("1lj ").devices["pdu-1a"].first_cord.to == "pdu-1b"
  expect after("1lj j1lk ").notice == "pdu-1a would take its power from itself."
}

test "a new device goes in the nearest rack that has room, and Esc takes it back" {
  var state = after("")
  state.add_device(:gpu)
  expect state.shown().room.devices["srv-1"].place == Place { rack: 3, slot: 5 }
  state.type_keys("~")
  expect state.shown().room.value == made_up_room()

  for _ in 0..3 {
    state.add_device(:gpu)
    state.type_keys("\r")
  }

  expect state.work.plan.room.devices.has("srv-2") and not state.work.plan.room.devices.has("srv-3")
}

test "deleting a strip or a circuit unplugs what was in it" {
  expect room_after("d").devices["web-1"].first_cord == Cable { cm: 100 }
  expect room_after("\tjjd").devices["pdu-1a"].first_cord.to is none
  expect after("\tjd").notice.starts_with("Other feeds hang from UPS A.")
}

test "the devices stay in their racks as others come and go" {
  built = room_after("r")
  expect built.racks[1].name == "R1"
    and built.racks[built.devices["db-1"].place.rack].name == "Data"
  expect room_after("rd") == made_up_room()
  expect after("jjjd").notice == "Rack Web has to be empty before it's deleted."
}

test "a new feed hangs from the one that's selected, or from the mains" {
  expect room_after("\tjf").feeds["C1"].upstream == "UPS A"
  expect room_after(each("F", "\tjF")).is_mains("Feed 1")
  expect room_after(each("f", "jjjf", to_web_1 + "f")) == made_up_room()
}

test "an empty room keeps its last rack, and can lose all its feeds" {
  var state = after("lll")
  state.start_new_room()
  state.type_keys("\tddd")
  expect state.work.plan.room.feeds.is_empty() and state.notice == "A room needs at least one rack."
}
