// The full report as a text file, to attach to a change request.
import ./report
import ./scene { Scene }

const heading = "Rack and Power Planner report on "

pub fn text_of(room_name: Str, shown: Scene) -> Text {
  var text = "{heading}{room_name}\n{shown.headline()}\n\n"
  for line in report.in_full(shown.room, shown.lines) { text.add("{line.text}\n") }
  text
}
