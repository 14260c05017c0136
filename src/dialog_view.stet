// The dialogs. While one is open, it takes every key.
import extra/term_ui as ui
import extra/tui
import ./app { App }
import ./catalog { Model }
import ./form { Form }
import ./paint
import ./trials { Trial }
import ./workspace { max_undo_steps }

pub fn show(edit state: App, columns: Size) {
  match state.dialog {
    none => {}
    some(:help) => show_help(edit state)
    some(:report) => show_report(edit state, columns)
    some(:survey(rows, selected)) => show_survey(edit state, rows, selected, columns)
    some(:catalog(selected)) => show_catalog(edit state, selected)
    some(:form(opened)) => show_form(edit state, opened)
    some(:confirm_new_room) => confirm_new_room(edit state)
  }
}

fn is_closed() -> Bool {
  ui.is_pressed(:escape, help: "close") or ui.is_pressed(:char('q'))
}

fn close_on_escape(edit state: App) {
  if is_closed() { state.close_dialog() }
  ui.key_help()
}

// Shows a list in which j and k choose as the arrows do, and returns the row that's then chosen.
fn choose(
  name: Str,
  count: Size,
  selected: Size,
  height: ui.Length = :fill,
  has_hints: Bool = false,
  row_text: fn(Size) -> Text,
) -> Size {
  require count > 0

  chosen = ui.list(name, count, selected, height: height, at => ui.label(row_text(at)))
  (down, up) = if has_hints { ("down", "up") } else { ("", "") }
  step = Int(ui.is_pressed(:char('j'), help: down)) - Int(ui.is_pressed(:char('k'), help: up))
  (chosen + step).clamp(0, count - 1)
}

const help_lines: List<(Text, Text)> = [
  ("←↑↓→ hjkl", "Move. Tab switches between the racks and the feeds."),
  ("c", "Cut a feed or a strip, or restore it. Esc restores all."),
  ("", "Order matters: a trip lasts through later cuts."),
  ("w", "Survey the weak points: what each cut, or one more, would do."),
  ("v", "List the plan's problems, or all that a test found."),
  ("p", "Write that report to a .txt file beside the room's file."),
  ("Space", "Pick a device up. Slide it, and Space puts it down."),
  ("1 2 3", "Take cord 1, cord 2 or the network cable. Aim at a"),
  ("", "socket, and Space plugs it in. + and - set its length."),
  ("a r f F", "Add equipment, a rack, a feed below this one, a mains feed."),
  ("e E", "Edit what's under the cursor, or its rack."),
  ("d", "Delete what's under the cursor, or an empty rack."),
  ("u U", "Undo, redo."),
  ("N", "Start an empty room."),
  ("s q", "Save now, quit. Changes are also saved as you go."),
  ("", ""),
  ("AB•", "A device's cords, by mains feed, and its network cable."),
  ("AA", "Both cords lead to one feed, so it isn't redundant."),
  ("- ×", "Unplugged, dead. A cable in red is too short."),
]

fn show_help(edit state: App) {
  ui.dialog("help", "Keys", width: :fixed(76), () => {
    for (keys, meaning) in help_lines {
      ui.row(() => {
        ui.label(keys, style: paint.key, width: :fixed(11))
        ui.label(meaning)
      })
    }

    close_on_escape(edit state)
  })
}

const report_percent = 90
const columns_beside_title = 4

// key_help would leave out the keys that the list takes for itself.
const report_keys: List<Text> = ["↑↓ j k PgUp PgDn scroll  Esc close", "p write to a file"]

fn fits_in_report(text: Str, columns: Size) -> Bool {
  tui.display_width(text) + columns_beside_title <= columns * report_percent / 100
}

fn show_report(edit state: App, columns: Size) {
  found = state.current_analysis()
  title = if found.is_testing() { found.headline() } else { "Problems in the plan" }
  full = found.full_report
  lines = if fits_in_report(title, columns) { full.lines } else { full.with_cuts }
  ui.dialog("report", title, width: :percent(report_percent), height: :percent(80), () => {
    ui.scroll_list("lines", lines.size, at => ui.styled_text([paint.line_run(lines[at])]))
    if ui.is_pressed(:char('j')) { ui.scroll_by("lines", 1) }
    if ui.is_pressed(:char('k')) { ui.scroll_by("lines", -1) }
    if ui.is_pressed(:char('p')) { state.ask_for_report() }
    if is_closed() { state.close_dialog() }

    foot = report_keys.join("  ")
    ui.text(if fits_in_report(foot, columns) { foot } else { report_keys.join("\n") }, paint.faint)
  })
}

const survey_columns = 60
const scroll_bar_columns = 2
const count_headings = "  dark  on one cord  overloads"

fn show_survey(edit state: App, rows: [Frozen<Trial>], selected: Size, columns: Size) {
  title = if state.work.is_testing() { "Weak points, your cuts included" } else { "Weak points" }
  width = min(columns, survey_columns)
  name_columns = width - columns_beside_title - scroll_bar_columns - count_headings.size
  ui.dialog("survey", title, width: :fixed(width), height: :percent(90), () => {
    if rows.is_empty() {
      ui.text("There's no feed or strip left to cut.")
    } else {
      ui.label(paint.fit("Cut", name_columns) + count_headings, style: paint.faint)
      chosen = choose(
        "cuts",
        rows.size,
        selected,
        has_hints: true,
        at => survey_row(rows[at], name_columns),
      )
      if chosen != selected { state.select_row(chosen) }
      if ui.is_pressed(:enter, help: "cut") { state.cut_from_survey(rows[chosen].source) }
    }

    close_on_escape(edit state)
  })
}

fn survey_row(trial: Trial, name_columns: Int) -> Text {
  paint.fit_name(trial.source, name_columns)
    + " {trial.dark}".pad_start(6)
    + " {trial.on_one_cord}".pad_start(13)
    + " {trial.overloads}".pad_start(11)
}

fn show_catalog(edit state: App, selected: Size) {
  ui.dialog("catalog", "Add equipment", width: :fixed(60), () => {
    count = Model.all.size
    chosen = choose("models", count, selected, height: :fixed(count), at => describe(Model.all[at]))
    if chosen != selected { state.select_model(chosen) }
    if ui.is_pressed(:enter, help: "add") or ui.is_pressed(:char(' ')) {
      state.add_device(Model.all[chosen])
    }

    close_on_escape(edit state)
  })
}

fn describe(model: Model) -> Text {
  cords = model.cords.with_noun("cord", "cords")
  sockets = match model.kind {
    :server => cords
    :switch => "{cords}, {model.sockets} ports"
    :strip => "limit, {model.sockets} outlets"
  }

  "{model.title.pad_end(14)}{model.units}U {"{model.kg}".pad_start(3)} kg {"{model.watts}".pad_start(5)} W {sockets}"
}

fn show_form(edit state: App, opened: Form) {
  title = match opened.subject {
    :rack(_) => "Edit the rack"
    :feed(_) => "Edit the feed"
    :device(_) => "Edit the device"
  }

  ui.dialog("form", title, () => {
    var typed = copy opened, is_submitted = false
    for field, edit text in typed.entries {
      ui.row(() => {
        ui.label(field.label, width: :fixed(19))
        placeholder = if field is :upstream { "the mains" } else { "" }
        if ui.text_input(field.name, edit text, placeholder: placeholder) { is_submitted = true }
      })
    }

    if not typed.error.is_empty() { ui.text(typed.error, style: paint.alarm) }
    ui.label("Tab next  Ctrl-U clear  Enter save  Esc cancel", style: paint.faint)
    if typed != opened { state.update_form(typed) }
    if is_submitted { state.submit_form(typed) }
    if ui.is_pressed(:escape) { state.close_dialog() }
  })
}

fn confirm_new_room(edit state: App) {
  ui.dialog("new room", "Start an empty room?", () => {
    ui.text("It replaces this one, in its file too.")
    ui.text("u can bring this one back, until you quit or make {max_undo_steps} more edits.")
    ui.text("To keep both, quit and name another file.")
    if ui.is_pressed(:char('y'), help: "replace it") { state.start_new_room() }
    if ui.is_pressed(:char('n')) { state.close_dialog() }
    close_on_escape(edit state)
  })
}
