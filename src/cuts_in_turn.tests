// Makes several cuts from the keyboard, and takes some of them out again.
import random
import ./driver { Driver }
import ./model
import ./outage
import ./random_room { random_room }
import ./room { Name }
import ./scene { Scene }

test "a tripped breaker stays tripped through a later cut" {
  var driver = Driver.new()
  text = driver.cut(["A3", "pdu-3b"])
  expect text.contains("3 dark, 0 on one cord, 1 overload · cut A3, pdu-3b")
  expect text.contains("└ B3            TRIP") and text.contains("UPS B    2025/12000")
  expect text.contains("DARK: gpu-1, gpu-2 (") and text.contains("console DARK")
}

fn check_nothing_is_taken_back(before: Scene, now: Scene) {
  expect now.outage.trips.first_items(before.outage.trips.size) == before.outage.trips
  for _, supply in now.grid.supplies {
    expect outage.is_running(supply, before.outage.off)
      or not outage.is_running(supply, now.outage.off)
  }

  for trip in before.outage.trips { expect now.state_of(trip.source) is :tripped }
}

// Presses c on drawn sources, so that some are cut, some taken out and some cut again.
fn check_presses(seed: Int) {
  var rng = random.new(seed)
  made = random_room(edit rng)
  sources = model.limits(made).keys()
  var driver = Driver.new(made), cuts = List<Name>()
  for _ in 0..12 {
    source = sources[rng.below(sources.size)]
    before = Scene.new(driver.state)
    driver.cut([source])
    now = Scene.new(driver.state)
    if cuts.has(source) {
      cuts.retain(other => other != source)
    } else {
      cuts.push(source)
      check_nothing_is_taken_back(before, now)
    }

    var afresh = Driver.new(made)
    afresh.cut(cuts)
    direct = Scene.new(afresh.state)
    expect now.headline() == direct.headline() and now.lines == direct.lines
    expect now.outage.off == Set.of(model.outcome(made, cuts).off)
    expect now.is_testing() == not cuts.is_empty() and now.room.value == made
  }
}

test "a further cut takes nothing back, and a cut that's taken out leaves no trace" (seed: Int) {
  set_time_limit(120s)
  check_presses(seed)
}
