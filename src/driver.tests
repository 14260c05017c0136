// Runs the whole screen with no terminal, for the tests of the view.
import extra/term_ui as ui
import extra/tui { Frame, Style }
import ./app { App }
import ./plan { Plan }
import ./room { Name, Room }
import ./sample { made_up_room }
import ./view

pub data Driver { state: App, session: ui.Session, saving: view.SaveStatus = :fine("saved") }

pub fn Driver.new(built: Room = made_up_room(), size: (Int, Int) = (80, 24)) -> Driver {
  Driver { state: App.new(Plan.new(built)), session: ui.Session.new(size) }
}

// Types the keys, and returns what's then on the screen.
pub fn Driver.frame(edit self, keys: Str = "") -> Frame {
  @session.send_keys(keys, uses_alt: false)
  @session.render((edit provider) => with ui.View = edit provider {
    view.show(edit @state, @saving)
  })
}

pub fn Driver.press(edit self, keys: Str = "") -> ignorable Text { @frame(keys).text() }

// Goes to a feed or a device with the arrow keys.
pub fn Driver.go_to(edit self, name: Name) {
  built = copy @state.work.plan.room
  if @state.cursor.feed is not none { @state.press(:tab) }
  if built.devices.get(name) is some(device) {
    across = device.place.rack - @state.cursor.place.rack
    for _ in 0..across.abs() {
      @state.press(if across < 0 { :left } else { :right })
    }

    for _ in 0..built.racks[device.place.rack].units { @state.press(:up) }
  } else {
    @state.press(:tab)
  }

  while @state.cursor.target(built) != name { @state.press(:down) }
}

// Presses c on each of these, and returns what's then on the screen.
pub fn Driver.cut(edit self, sources: [Name]) -> ignorable Text {
  for source in sources {
    @go_to(source)
    @state.press(:char('c'))
  }

  @press()
}

// Types a new limit into a feed's form.
pub fn Driver.set_limit(edit self, feed: Name, watts: Int) {
  @go_to(feed)
  @press("e\t\x15{watts}\r")
}

// Returns the made-up room's screen after these keys.
pub fn screen_after(keys: Str) -> Text {
  var driver = Driver.new()
  driver.press(keys)
}

// Returns the text of each piece of the frame that has such a style.
pub fn text_where(frame: Frame, is_wanted: fn(Style) -> Bool) -> List<Text> {
  frame.runs()
    .flat_map(row => row.filter(run => is_wanted(run.style)).map(run => Text(run.text.trim())))
}

pub fn red_text(frame: Frame) -> List<Text> {
  text_where(frame, style => style.color is :red or style.background is :red)
}
