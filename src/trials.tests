import random
import ./model
import ./random_room { random_cuts, random_room }
import ./room { Room }
import ./sample { made_up_room }

fn trial_of(built: Room, source: Name) -> Trial {
  tried = try_each(Grid.new(built), [])
  copy (tried.first_where(trial => trial.source == source) else panic("it's a source")).value
}

test "a trial follows the trips, and keeps a load that lasts only until one of them" {
  trial = trial_of(made_up_room(), "Feed A")
  expect (trial.dark, trial.on_one_cord, trial.overloads) == (5, 7, 1)
  expect trial.off == Set.of(["Feed A", "B3"])
  expect trial.peaks["UPS B"] == 8850 and not trial.peaks.has("pdu-4")
}

test "it keeps a load that comes only after a trip" {
  var built = made_up_room()
  built.feeds["UPS B"].limit_watts = 5000
  expect trial_of(built, "A1").peaks["A2"] == 3350
}

// Returns how many of the trials trip in several waves.
fn compare(seed: Int) -> Int {
  var rng = random.new(seed), cascades = 0
  made = random_room(edit rng)
  sources = model.limits(made).keys()
  cuts = random_cuts(edit rng, made, [0, 0, 1, 2, 3])
  tried = try_each(Grid.new(made), cuts)
  off = model.outcome(made, cuts).off
  expect tried.map(trial => trial.source) == sources.filter(source => not off.has(source))
  for trial in tried {
    all_cuts = cuts + [trial.source]
    expected = model.outcome(made, all_cuts)
    expect (trial.dark, trial.on_one_cord, trial.overloads) == model.counts(made, all_cuts)
    expect trial.off == Set.of(expected.off)
    if expected.waves > 1 { cascades += 1 }
    if not cuts.is_empty() { continue }
    for source in sources {
      peak = model.peak(made, source, expected)
      expect trial.peaks.get(source)
        == if peak > model.carried(made, source, []) { peak } else { none }
    }
  }

  cascades
}

test "each trial agrees with the model, with or without earlier cuts" (seed: Int) {
  set_time_limit(120s)
  _ = compare(seed)
}

test "that holds where one trip causes another" {
  set_time_limit(120s)
  expect List.filled_by(150, seed => compare(seed)).sum() >= 30
}
