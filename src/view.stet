// What the screen shows, and what each key does.
import extra/term_ui as ui
import ./rack_view
import ./room { Room }

pub fn show(shown: Room) {
  ui.canvas((edit frame) => rack_view.draw(edit frame, shown))
  if ui.is_pressed(:char('q'), help: "quit") { ui.quit() }
  ui.key_help()
}
