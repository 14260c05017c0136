// The dialogs. While one is open, it takes every key.
import extra/term_ui as ui
import ./app { App }
import ./paint
import ./scene { Scene }

pub fn show(edit state: App) {
  match state.dialog {
    none => {}
    some(:report) => show_report(edit state)
  }
}

fn close_on_escape(edit state: App) {
  if ui.is_pressed(:escape, help: "close") or ui.is_pressed(:char('q')) { state.close_dialog() }
  ui.key_help()
}

fn show_report(edit state: App) {
  lines = Scene.new(state).problems
  ui.dialog("report", "Problems in the plan", width: :percent(90), height: :percent(80), () => {
    if lines.is_empty() { ui.label("None.", style: paint.good) }
    ui.scroll_list("lines", lines.size, at => ui.styled_text([paint.line_run(lines[at])]))
    close_on_escape(edit state)
  })
}
