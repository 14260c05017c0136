// The planner's state, and what each key does to it.
import extra/tui { Key }
import ./cursor { Cursor, Direction }
import ./edits
import ./plan { Plan, Refusal }
import ./room { Name }
import ./workspace { Workspace }

// While a device is carried, `draft` is the plan as it would be if it were put down.
pub type Mode = browsing | carrying(name: Name, draft: Plan)

pub type Dialog = report

pub type App {
  pub readonly work: Workspace,
  pub readonly cursor: Cursor,
  pub readonly mode: Mode = :browsing,
  pub readonly dialog: Dialog? = none,
  pub readonly notice: Text = "",  // Why the last key did nothing.
  pub readonly has_quit: Bool = false,
}

pub fn App.new(take opened: Plan) -> App {
  App { cursor: Cursor.new(opened.room), work: Workspace.new(opened) }
}

// Returns the plan that's on the screen.
pub fn App.shown(self) -> Plan {
  match @mode {
    :browsing => @work.plan
    :carrying(_, draft) => draft
  }
}

fn App.target(self) -> Name? { @cursor.target(@work.plan.room) }

pub fn App.press(edit self, key: Key) {
  @notice.clear()
  match @mode {
    :browsing => @browse(key) catch refusal { @notice = refusal.reason }
    :carrying(name, draft) => @carry(key, name, draft) catch refusal { @notice = refusal.reason }
  }

  @cursor.settle(@shown().room)
}

fn App.browse(edit self, key: Key) {
  match key {
    :char('q') => @has_quit = true
    :char('v') => @dialog = :report
    :char('c') => @cut()
    :char(' ') | :enter if @cursor.feed is not none => @cut()
    :escape => @work.restore_power()
    :char(' ') | :enter => @pick_up()
    :char('u') => @work.undo()
    :char('U') => @work.redo()
    else => @move_cursor(key)
  }
}

pub fn App.close_dialog(edit self) { @dialog = none }

table direction_of(key: Key) -> Direction? {
  :up or :char('k')    => :up
  :down or :char('j')  => :down
  :left or :char('h')  => :left
  :right or :char('l') => :right
  else                 => none
}

fn App.move_cursor(edit self, key: Key) {
  if key is :tab { @cursor.switch_side(@work.plan.room) }
  if direction_of(key) is some(direction) { @cursor.step(@work.plan.room, direction) }
}

fn App.cut(edit self) {
  if @target() is some(name) and @work.plan.room.is_source(name) { return @work.toggle_cut(name) }
  fail Refusal { reason: "Point at a feed or a strip to cut it. Tab goes to the feeds." }
}

fn App.pick_up(edit self) {
  @work.check_unlocked()
  name = @target() else fail Refusal { reason: "There's nothing here to pick up." }
  @mode = :carrying(name, @work.plan)
}

fn App.carry(edit self, key: Key, name: Name, draft: Plan) {
  if direction_of(key) is some(direction) {
    place = edits.next_place(draft.room, name, direction)
      else fail Refusal { reason: "There's no room for {name} that way." }
    @mode = :carrying(name, edits.move(draft, name, place))
  } else if key is :char(' ') | :enter | :escape {
    if key is not :escape { @work.apply(draft) }
    @mode = :browsing
  } else {
    fail Refusal { reason: "You're holding {name}. Space puts it down, and Esc cancels." }
  }

  if @shown().room.devices.has(name) { @cursor.point_at(@shown().room, name) }
}
