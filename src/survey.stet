// The survey: what each single cut would do, with the worst first.
import ./loads { Grid }
import ./room { Name, Room }
import ./trials { Trial }

// Returns a row for each source that could be cut after these.
pub fn rows(built: Room, cuts: [Name]) -> List<Frozen<Trial>> {
  ranked(built, trials.try_each(Grid.new(built), cuts))
}

fn ranked(built: Room, tried: [Frozen<Trial>]) -> List<Frozen<Trial>> {
  order = Set.of(built.sources())
  tried.sorted_by(
    trial => (
      -trial.dark,
      -trial.overloads,
      -trial.on_one_cord,
      order.position(trial.source) else panic("only sources are tried"),
    )
  )
}
