// What one frame shows: the analysis of the room, and where the operator is in it.
import ./analysis { Analysis }
import ./app { App }
import ./cursor { Cursor }
import ./room { Name }

pub data Scene {
  analysis: Frozen<Analysis>,
  cursor: Cursor,
  selected: Name?,  // What the details and the drawn cables are about.
  held: Name?,      // The device that's being carried or plugged in.
}

pub fn Scene.new(edit state: App) -> Scene {
  claim last App.current_analysis returned latest and identical(result.analysis, latest)
  claim if result.analysis.is_testing() { result.held is none }

  found = state.current_analysis()
  Scene {
    analysis: found,
    cursor: state.cursor,
    selected: if state.mode is :plugging(lead) {
      lead.device
    } else {
      state.cursor.target(found.room)
    },
    held: match state.mode {
      :browsing => none
      :carrying(name, _) => name
      :plugging(lead) => lead.device
    },
  }
}
