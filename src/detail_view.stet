// The panel below the racks. It describes what the cursor is on, and then lists the plan's problems
// or a test's findings.
import extra/tui { Frame, Run, Style }
import ./analysis { Analysis }
import ./cables
import ./paint
import ./power
import ./report { Line }
import ./room { Cable, Device, Jack, Name }
import ./scene { Scene }

pub fn draw(edit frame: Frame, shown: Scene) {
  found = shown.analysis
  var rows = match shown.selected {
    none => describe_rack(shown)
    some(name) if found.room.feeds.has(name) => describe_feed(found, name)
    some(name) => describe_device(found, name, found.room.devices[name])
  }

  var title = [run("─ ", paint.faint)] + rows.remove(0)

  // On a small screen, a test's findings need all the room that the outlook leaves.
  is_cramped = found.is_testing() and frame.rows < 10
  if is_cramped { rows.clear() }
  if shown.selected is some(name) and outlook(found, name) is some(row) {
    joined = title + [run(" · ")] + row
    if is_cramped and tui.row_width(joined) <= frame.columns {
      title = joined
    } else {
      rows.push(row)
    }
  }

  frame.put(tui.row_width(title) + 1, 0, "─".repeat(frame.columns), paint.faint)
  paint.put_to_edge(edit frame, 0, 0, title)
  for at, row in rows { paint.put_to_edge(edit frame, 1, at + 1, row) }
  draw_lines(edit frame, rows.size + 1, found.lines)
}

fn run(take text: Text, style: Style = paint.plain) -> Run { Run { text, style } }

// Draws as many of the lines as fit, and says so if there are more.
fn draw_lines(edit frame: Frame, first_row: Int, lines: [Line]) {
  space = frame.rows - first_row
  if space <= 0 { return }
  rows = lines.first_items(space + 1)
    .flat_map(line => tui.wrap([paint.line_run(line)], frame.columns - 2))
  for at, row in rows.first_items(space) { frame.put_row(1, first_row + at, row) }
  if rows.size > space {
    more = "… v shows all"
    frame.put(frame.columns - more.char_count(), frame.rows - 1, more, paint.strong)
  }
}

// Says what single cuts of the plan would do to a source or a machine, if there's anything to say.
fn outlook(found: Analysis, name: Name) -> List<Run>? {
  supply = found.grid.supplies.get(name) else return describe_worst_load(found, name)
  if supply.redundancy() is not :redundant { return none }
  cut = try found.survey.darkening_cut(supply)
  [run("Warning: cutting {cut} darkens it", paint.caution)]
}

fn describe_worst_load(found: Analysis, source: Name) -> List<Run> {
  worst = found.survey.worst.get(source) else return [run("No cut raises its load")]
  limit = found.grid.limits[source]
  mark = if room.is_over(worst.load, limit) { "!" } else { "" }
  [
    run("Worst load "),
    run("{worst.load} W{mark}", paint.load_style(worst.load, limit)),
    run(" if {worst.cut} is cut"),
  ]
}

fn describe_rack(shown: Scene) -> List<List<Run>> {
  place = shown.cursor.place
  rack = shown.analysis.room.racks[place.rack]
  [[run("Rack {rack.name}", paint.strong), run(" · {rack.units}U · slot {place.slot} is free")]]
}

fn describe_feed(found: Analysis, name: Name) -> List<List<Run>> {
  upstream = power.chain_from(found.room, name)[1..].join(" ← ")
  machines =
    found.grid.supplies.count((_, supply) => supply.first.has(name) or supply.second.has(name))
  [
    [
      run(name, paint.strong),
      run(" · "),
      load_run(found, name),
      run(" · feeds {machines.with_noun("machine", "machines")}"),
    ],
    [run("Fed from {if upstream.is_empty() { "the mains" } else { upstream[..] }}")],
  ]
}

fn load_run(found: Analysis, source: Name) -> Run {
  (status, style) = paint.source_status(found.state_of(source), unit: " W")
  run(status, style)
}

fn describe_device(found: Analysis, name: Name, device: Device) -> List<List<Run>> {
  var title: List<Run> = [
    run(name, paint.strong),
    run(" · {device.model} · {device.units}U · {device.kg} kg · "),
  ]
  title.push(if device.is_machine() { run("{device.watts} W") } else { load_run(found, name) })
  if device.kind is not :server {
    used = found.room.sockets_used().get(name) else 0
    title.push(
      run(" · {used}/{device.sockets} {if device.kind is :strip { "outlets" } else { "ports" }}")
    )
  }

  if found.grid.supplies.get(name) is some(supply) {
    title += [run(" · "), redundancy_run(supply.redundancy())]
  }

  var rows: List<List<Run>> = [title]
  for jack in Jack.all {
    if device.cable(jack) is some(cable) { rows.push(describe_cable(found, device, jack, cable)) }
  }

  rows
}

fn redundancy_run(redundancy: power.Redundancy) -> Run {
  claim (result.text == "redundant") == (redundancy is :redundant)
  claim (result.style == paint.good) == (redundancy is :redundant)

  match redundancy {
    :unpowered => run("no power", paint.caution)
    :one_cord => run("one cord", paint.caution)
    :shared(source) => run("NOT redundant: shares {source}", paint.caution)
    :redundant => run("redundant", paint.good)
  }
}

// The row begins with the key that picks the cable up.
fn describe_cable(found: Analysis, device: Device, jack: Jack, cable: Cable) -> List<Run> {
  label = run("{Int(jack) + 1} {if jack is :network { "net " } else { "cord" }} ", paint.faint)
  length = cables.meters(cable.cm)
  target = cable.to else return [label, run("{length}, unplugged")]
  needed = cables.meters(cables.needed_cm(found.room, device, target))
  reach = if cables.is_short(found.room, device, cable) {
    run("{length} TOO SHORT, needs {needed}  ", paint.alarm)
  } else {
    run("{length}, needs {needed}".pad_end(19) + "  ")
  }

  if jack is :network { return [label, reach, run(target)] }
  path = power.trace_upstream(found.room, target).join(" ← ")
  match found.badge(power.chain_from(found.room, target)) {
    some(badge) => [label, reach, run(path, Style { color: badge.color })]
    none => [label, reach, run("{path} (no power)", paint.caution)]
  }
}
