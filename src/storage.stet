// Keeps the plan in a JSON file.
import io
import json
import ./plan { Plan, Refusal }
import ./room { Room }
import ./sample

pub type RoomFile {
  contents: List<u8>?,  // What the file held when it was last read or written, if it was there.
  unconfirmed: List<u8>? = none,  // What a save that failed may still have put in the file.
  // The plan of the last save, even if it failed, or else the one that was opened.
  last_tried: Plan,
  pub readonly problem: Text? = none,  // Why the last save failed.
}

pub fn to_json(saved: Room) -> Text {
  claim json.try_decode<Room>(result) == saved
  claim json.means_as_saved(result, saved)

  json.pretty(json.encode(saved)) + "\n"
}

fn from_json(bytes: [u8]) -> Plan {
  Plan.new(json.decode_saved<Room>(bytes) catch e { fail Refusal { reason: "{e}" } })
}

// Any plan that's saved can be opened, and is the same plan in the same order.
pub proof fn what_is_saved_opens_again(saved: Plan) {
  claim from_json(to_json(saved.room)) == saved
  claim json.is_copy(from_json(to_json(saved.room)).room.value, saved.room.value)

  if json.decode_saved<Room>(to_json(saved.room)) returns read_back {
    plan.a_copy_is_buildable(saved.room, read_back)
  }
}

// If there's no file yet, the plan is the made-up room, which isn't written until it's changed.
pub fn open(path: Path) -> (RoomFile, Plan) {
  // The made-up room stands in only for a missing file, and never for one that can't be read.
  claim if succeeds {
    match result.0.contents {
      some(bytes) => io.read(path, _) returned bytes and from_json(bytes) == result.1
      none => io.read(path, _) failed io.Error { reason: :missing, .. }
    }
  }

  contents: List<u8>? = io.read(path) catch io.Error { reason: :missing, .. } { none }
  opened = if contents is some(bytes) { from_json(bytes) } else { Plan.new(sample.made_up_room()) }
  (RoomFile { contents, last_tried: opened }, opened)
}

pub fn RoomFile.exists(self) -> Bool { @contents is not none }

// Whether the plan has changed since a save was last tried. `problem` says whether that one failed.
pub fn RoomFile.is_save_due(self, current: Plan) -> Bool { current != @last_tried }

// What was last read or written here was a room, so that needs no second look.
fn RoomFile.check_replaceable(self, found: [u8], bytes: [u8], overwrites: Bool) {
  claim succeeds
    == (found == bytes or @contents == found or (overwrites and from_json(found) succeeds))

  if found == bytes or @contents == found { return }
  _ = from_json(found) catch _ { fail Refusal { reason: "the file no longer holds a room" } }
  if not overwrites {
    fail Refusal { reason: "the file was changed elsewhere, and S overwrites it" }
  }
}

// Saves the plan, or else sets `problem`. Changes that something else has made to the file are
// only replaced if `overwrites` is set, and then only if the file still holds a room.
pub fn RoomFile.save(edit self, path: Path, current: Plan, overwrites: Bool = false) {
  // The plan only counts as saved once it has been written.
  claim if @problem is none { @last_tried == current and io.update returned _ }
  claim not @is_save_due(current) and io.update called

  @last_tried = current
  bytes = to_json(current.room).into_bytes()
  io.update(path, wait: 2s, found => {
    if found is some(other) {
      if @unconfirmed == other { @contents = @unconfirmed.take() }
      @check_replaceable(other, bytes, overwrites)
    }

    @unconfirmed = bytes
    copy bytes
  }) catch e {
    @problem = match e {
      Refusal(refusal) => refusal.reason
      io.Error(error) => "{error.unquoted()}"
    }

    return
  }

  self = RoomFile { contents: bytes, last_tried: current }
}
