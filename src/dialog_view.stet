// The dialogs. While one is open, it takes every key.
import extra/term_ui as ui
import ./app { App }
import ./paint
import ./scene { Scene }

pub fn show(edit state: App) {
  match state.dialog {
    none => {}
    some(:report) => show_report(edit state)
  }
}

fn close_on_escape(edit state: App) {
  if ui.is_pressed(:escape, help: "close") or ui.is_pressed(:char('q')) { state.close_dialog() }
  ui.key_help()
}

fn show_report(edit state: App) {
  shown = Scene.new(state)
  lines = shown.lines
  title = if shown.is_testing() { shown.headline() } else { "Problems in the plan" }
  ui.dialog("report", title, width: :percent(90), height: :percent(80), () => {
    if lines.is_empty() { ui.label("None.", style: paint.good) }
    ui.scroll_list("lines", lines.size, at => ui.styled_text([paint.line_run(lines[at])]))
    close_on_escape(edit state)
  })
}
