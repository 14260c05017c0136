// Makes several cuts from the keyboard, and takes some of them out again.
import random
import ./analysis { Analysis }
import ./driver { Driver, screen_after }
import ./model
import ./outage
import ./random_room { random_room }
import ./room { Name }
import ./sample { made_up_room }
import ./screen { Screen, text_of }

fn screen_after_cuts(sources: [Name]) -> Text {
  var driver = Driver.new()
  driver.cut(sources)
}

test "a tripped breaker stays tripped through a later cut" {
  text = screen_after_cuts(["A3", "pdu-3b"])
  expect text.contains("3 dark, 0 on one cord, 1 overload · cut A3, pdu-3b")
  expect text.contains("└ B3            TRIP") and text.contains("UPS B    2025/12000")
  expect text.contains("DARK: gpu-1, gpu-2 (") and text.contains("console DARK")
}

test "in the other order, nothing trips" {
  text = screen_after_cuts(["pdu-3b", "A3"])
  expect text.contains("2 dark, 0 on one cord, 0 overloads · cut pdu-3b, A3")
  expect text.contains("DARK: gpu-1, gpu-2 (") and text.contains("console  B •")
  expect text.contains("└ B3        150/4600")
}

test "a cut that's taken out goes last when it's made again" {
  var driver = Driver.new()
  expect driver.cut(["A3", "pdu-3b", "A3"]).contains("0 dark, 2 on one cord, 0 overloads")
  expect driver.cut(["A3"]) == screen_after_cuts(["pdu-3b", "A3"])
}

test "taking out the cut that spared a breaker lets it trip" {
  var driver = Driver.new()
  text = driver.cut(["pdu-3b", "A3", "pdu-3b"])
  expect text.contains("3 dark") and text.contains("B3 trips at 4950 W")

  var alone = Driver.new()
  alone.cut(["A3"])
  alone.go_to("pdu-3b")
  expect text == alone.press()
}

test "what's cut after it has tripped shows TRIP, until it no longer trips" {
  var driver = Driver.new()
  tripped = driver.cut(["A3", "B3"])
  expect tripped.contains("3 dark, 0 on one cord, 1 overload · cut A3, B3")
  expect tripped.contains("└ B3            TRIP")
  spared = driver.cut(["A3"])
  expect spared.contains("1 dark, 2 on one cord, 0 overloads · cut B3")
  expect spared.contains("└ B3             CUT") and spared.contains("DARK: console (lost B3).")
}

test "an overload from before the test trips after the first cut, unless that relieves it" {
  var built = made_up_room()
  built.feeds["B3"].limit_watts = 2500
  var driver = Driver.new(built)
  relieved = driver.cut(["pdu-4", "A1"])
  expect relieved.contains("2 dark, 4 on one cord, 0 overloads")
  expect relieved.contains("└ B3       2400/2500")
  expect relieved.contains("DARK: sw-web (") and relieved.contains("DARK: console (")

  driver.state.press(:escape)
  expect driver.cut(["A1", "pdu-4"]).contains("2 dark, 6 on one cord, 1 overload")
  report = driver.press("v")
  expect report.contains("DARK: sw-web (") and report.contains("DARK: console (")
  expect report.contains("B3 trips after A1 is cut, at 2550 W")
    and report.contains("already carried 2550 W")
}

test "the full report gives every cut in its order, however narrow the screen" {
  built = made_up_room()
  var driver = Driver.new(built, (each(44, 80), 70))
  cuts = model.limits(built).keys().reversed()
  driver.cut(cuts)
  rows = Screen.new(driver.frame("v")).dialog_lines("13 dark")
  expect text_of(rows[rows.size - 1]) == "Cuts, in order: {cuts.join(", ")}."
}

test "it names a lone cut once, in its title if there's room" {
  var driver = Driver.new(size: (each(44..64), 24))
  driver.cut(["pdu-4"])
  report = driver.press("v").lines()[1..].join("\n")
  expect report.contains(" · cut pdu-4 ") != report.contains("Cuts, in order: pdu-4.")
}

test "the line for a lone cut comes after the findings, and all the machines still follow it" {
  var driver = Driver.new(size: (50, 40))
  driver.cut(["Feed B"])
  rows = driver.press("v").lines()
  at = rows.find_where(row => row.contains("Cuts, in order: Feed B.")) else panic("it has the line")
  expect rows[at - 1].contains("On one cord: 9 machines.")
  expect rows[at + 2].contains("On one cord (9 machines):") and rows[at + 11].contains(": gpu-2")
}

test "that line goes and comes back as the screen is resized with the report open" {
  var driver = Driver.new(size: (50, 40))
  driver.cut(["Feed B"])
  narrow = driver.press("v")
  expect text_of(Screen.new(driver.frame()).dialog_lines("2 dark")[2]) == "Cuts, in order: Feed B."
  driver.session.resize((80, 40))
  expect driver.press().contains(" · cut Feed B ─")
    and not driver.press().contains("Cuts, in order")
  driver.session.resize((50, 40))
  expect driver.press() == narrow
}

test "the help says that order matters" { expect screen_after("?").contains("Order matters") }

fn check_nothing_is_taken_back(before: Analysis, now: Analysis) {
  expect now.outage.trips.first_items(before.outage.trips.size) == before.outage.trips
  for _, supply in now.grid.supplies {
    expect outage.is_running(supply, before.outage.off)
      or not outage.is_running(supply, now.outage.off)
  }

  for trip in before.outage.trips { expect now.state_of(trip.source) is :tripped }
}

// Presses c on drawn sources, so that some are cut, some taken out and some cut again.
fn check_presses(seed: Int) {
  var rng = random.new(seed)
  made = random_room(edit rng)
  sources = model.limits(made).keys()
  var driver = Driver.new(made), cuts = List<Name>()
  for _ in 0..12 {
    source = sources[rng.below(sources.size)]
    before = driver.state.current_analysis()
    driver.cut([source])
    now = driver.state.current_analysis()
    if cuts.has(source) {
      cuts.retain(other => other != source)
    } else {
      cuts.push(source)
      check_nothing_is_taken_back(before, now)
    }

    var afresh = Driver.new(made)
    afresh.cut(cuts)
    direct = afresh.state.current_analysis()
    expect now.headline() == direct.headline() and now.lines == direct.lines
    expect now.outage.off == Set.of(model.outcome(made, cuts).off)
    expect now.is_testing() == not cuts.is_empty() and now.room.value == made
  }
}

test "a further cut takes nothing back, and a cut that's taken out leaves no trace" (seed: Int) {
  set_time_limit(120s)
  check_presses(seed)
}
