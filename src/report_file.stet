// The full report as a text file, to attach to a change request.
import io
import printf
import system
import ./analysis { Analysis }
import ./plan { Refusal }

const heading = "Rack and Power Planner report on "

fn text_of(room_name: Str, shown: Analysis, is_unsaved: Bool) -> Text {
  var text = "{heading}{room_name}\n{shown.headline()}\n"
  if is_unsaved { text.add("NOT SAVED: {room_name} may not hold this plan.\n") }
  text.add("\n")
  for line in shown.full_report.lines.value { text.add("{line.text}\n") }
  text
}

// Returns the file's name without its folder, as text that's safe to show on one line.
fn name_of(path: Path) -> Text {
  name = path.name() else fail Refusal { reason: "the room's file has no name" }
  printf.replace_control_chars(name.bytes.utf8_lossy())
}

// The disk can only tell once one of them is there. Until then a link could join them, and so could
// a disk that ignores case.
fn may_be_one_file(first: Path, second: Path) -> Bool {
  if io.stat(first) is not none or io.stat(second) is not none {
    return io.is_same_file(first, second)
  }

  io.exists(first) or io.exists(second) or name_of(first).equals_no_case_ascii(name_of(second))
}

// Whether nothing would be lost but an earlier report.
fn is_replaceable(path: Path) -> Bool {
  found = io.stat(path) else return true
  found.kind is :file and (found.size == 0 or io.open(path).read_exact(0, heading.size) == heading)
}

fn save(path: Path, room_path: Path, shown: Analysis, is_unsaved: Bool) {
  claim if succeeds {
    io.save(path, text_of(name_of(room_path), shown, is_unsaved).bytes, true) returned _
  }

  claim before io.save(target, _, _) {
    may_be_one_file(target, room_path) returned false and is_replaceable(target) returned true
  }

  claim never uses files except [files.read, io.save]

  if may_be_one_file(path, room_path) { fail Refusal { reason: "it may replace your room" } }
  if not is_replaceable(path) { fail Refusal { reason: "{name_of(path)} isn't a report" } }
  io.save(path, text_of(name_of(room_path), shown, is_unsaved))
}

// Writes the report beside the room's file, and returns what to tell the operator. That leaves out
// the folder, which could crowd the rest off the screen.
pub fn write(room_file: system.Setting, shown: Analysis, is_unsaved: Bool) -> Text {
  // The operator is never told that a report was written when it wasn't.
  claim if result.starts_with("Wrote") { save(shown: shown) returned _ }
  claim never uses files except [files.read, save]

  {
    beside = room_file.with_extension("txt")
      else fail Refusal { reason: "the room's file has no name" }
    path: Path = "{beside}"
    save(path, "{room_file}", shown, is_unsaved)
    "Wrote {name_of(path)}"
  } catch e {
    match e {
      Refusal(refusal) => "Report not written: {refusal.reason}"
      io.Error(error) => "Report not written: {error.reason}"
    }
  }
}
