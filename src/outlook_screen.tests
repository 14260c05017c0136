// Reads the worst loads and the warnings back from the details.
import random
import extra/tui { Color }
import ./driver { Driver }
import ./edits
import ./model
import ./plan { Plan }
import ./random_room { random_cuts, random_room, wordy_room }
import ./room { Name, Room }
import ./sample { made_up_room }
import ./screen { Screen }

fn details(edit driver: Driver, name: Name) -> Text {
  driver.go_to(name)
  driver.press()
}

fn worst_color(edit driver: Driver) -> Color? {
  seen = Screen.new(driver.frame())
  (column, row) = seen.find("Worst load ") else panic("it has no worst load")
  seen.rows[row][column + "Worst load ".size].style.color
}

fn check_made_up_room(edit driver: Driver) {
  for name in [Name("gpu-1"), "gpu-2"] {
    text = details(edit driver, name)
    expect text.contains(" · redundant") and text.contains("Warning: cutting Feed A darkens it")
  }

  for name in [Name("web-1"), "billing", "console"] {
    expect not details(edit driver, name).contains("Warning")
  }

  expect details(edit driver, "UPS B").contains("Worst load 8850 W if Feed A is cut")
  expect details(edit driver, "A3").contains("Worst load 4800 W if Feed B is cut")
  expect details(edit driver, "B3").contains("Worst load 4950 W! if Feed A is cut")
  expect details(edit driver, "pdu-3a").contains("Worst load 4800 W if Feed B is cut")
  expect details(edit driver, "pdu-4").contains("No cut raises its load")
}

test "the details tell of single cuts of the plan, even during a test" {
  var driver = Driver.new(size: each((80, 24), (80, 14), (120, 70)))
  driver.cut(each(List<Name>(), ["pdu-3b"], ["A3", "B1"]))
  check_made_up_room(edit driver)
}

test "they follow an edit, and its undo" {
  var driver = Driver.new()
  driver.set_limit("B3", 4950)
  expect driver.press().contains("Worst load 4950 W if") and worst_color(edit driver) == :yellow
  expect not details(edit driver, "gpu-1").contains("Warning")
  driver.press("u")
  check_made_up_room(edit driver)
}

test "a worst load can come only after a trip" {
  var driver = Driver.new()
  driver.set_limit("UPS B", 5000)
  driver.set_limit("A2", 3000)
  expect driver.press().contains("5 problems")
  expect driver.press().contains("Worst load 3350 W! if A1 is cut")
}

test "the problems and the warning follow a cord that's being aimed" {
  var driver = Driver.new()
  driver.go_to("gpu-1")
  aimed = driver.press("2j")
  expect aimed.contains("unplugged") and not aimed.contains("Warning")
  expect not driver.state.current_analysis().survey.worst
    .any((name, worst) => name == "B3" and worst.load > 4600)
  expect driver.press("\x1b").contains("Warning: cutting Feed A")
}

test "sliding a strip changes its place among rows that tie" {
  var built = made_up_room()
  built.devices["console"].first_cord.to = none
  built.devices["pdu-5"] = built.devices["pdu-4"]
  built.devices["pdu-5"].place.slot = 11
  var driver = Driver.new(built)
  driver.go_to("pdu-4")
  expect driver.state.current_analysis().survey.rows.last()?.source == "pdu-5"
  driver.press(" j")
  expect driver.state.current_analysis().survey.rows.last()?.source == "pdu-4"
}

test "the longest names leave the warning whole" {
  (feed, machine): (Name, Name) = ("電".repeat(24), each("g", "g".repeat(24)))
  renamed = edits.rename(edits.rename(Plan.new(made_up_room()), "Feed A", feed), "gpu-1", machine)
  var driver = Driver.new(renamed.room.value)
  driver.cut(each(List<Name>(), ["B1"]))
  expect details(edit driver, machine).contains("Warning: cutting {feed} darkens it")
}

// Returns how many warnings it saw.
fn check(made: Room, cuts: [Name]) -> Int {
  tests = model.single_cuts(made)
  var driver = Driver.new(made), warnings = 0
  driver.cut(cuts)
  for source, limit in model.limits(made) {
    text = details(edit driver, source)
    (load, cut) = model.worst(made, source, tests) else {
      expect text.contains("No cut raises its load")
      continue
    }

    expect text.contains("Worst load {load} W{if load > limit { "!" } else { "" }} if {cut} is cut")
    expect worst_color(edit driver)
      == if load > limit { Color.red } else if load * 100 > limit * 80 { :yellow } else { :green }
  }

  for name, machine in made.devices {
    if machine.kind is :strip { continue }
    text = details(edit driver, name)
    fatal = tests.first_where(((_, tested)) => model.fate(made, machine, tested.off) is :dark)
    if model.survives_any_loss(made, machine) and fatal is some((cut, _)) {
      expect text.contains("Warning: cutting {cut} darkens it")
      warnings += 1
    } else {
      expect not text.contains("Warning")
    }
  }

  warnings
}

fn check_seed(seed: Int) -> Int {
  var rng = random.new(seed)
  made = if rng.below(2) == 0 { random_room(edit rng) } else { wordy_room(edit rng) }
  check(made, random_cuts(edit rng, made, [0, 1, 2]))
}

test "at 80 columns, each worst load and warning is the model's" (seed: Int) {
  set_time_limit(120s)
  _ = check_seed(seed)
}

test "that holds of rooms that have warnings" {
  set_time_limit(120s)
  expect List.filled_by(20, seed => check_seed(seed)).sum() >= 10
}
