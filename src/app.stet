// The planner's state, and what each key does to it.
import extra/tui { Key }
import ./cursor { Cursor, Direction }
import ./plan { Plan, Refusal }
import ./room { Name }
import ./workspace { Workspace }

pub type Dialog = report

pub type App {
  pub readonly work: Workspace,
  pub readonly cursor: Cursor,
  pub readonly dialog: Dialog? = none,
  pub readonly notice: Text = "",  // Why the last key did nothing.
  pub readonly has_quit: Bool = false,
}

pub fn App.new(take opened: Plan) -> App {
  App { cursor: Cursor.new(opened.room), work: Workspace.new(opened) }
}

// Returns the plan that's on the screen.
pub fn App.shown(self) -> Plan { @work.plan }

fn App.target(self) -> Name? { @cursor.target(@work.plan.room) }

pub fn App.press(edit self, key: Key) {
  @notice.clear()
  @browse(key) catch refusal { @notice = refusal.reason }
}

fn App.browse(edit self, key: Key) {
  match key {
    :char('q') => @has_quit = true
    :char('v') => @dialog = :report
    :char('c') => @cut()
    :char(' ') | :enter if @cursor.feed is not none => @cut()
    :escape => @work.restore_power()
    else => @move_cursor(key)
  }
}

pub fn App.close_dialog(edit self) { @dialog = none }

table direction_of(key: Key) -> Direction? {
  :up or :char('k')    => :up
  :down or :char('j')  => :down
  :left or :char('h')  => :left
  :right or :char('l') => :right
  else                 => none
}

fn App.move_cursor(edit self, key: Key) {
  if key is :tab { @cursor.switch_side(@work.plan.room) }
  if direction_of(key) is some(direction) { @cursor.step(@work.plan.room, direction) }
}

fn App.cut(edit self) {
  if @target() is some(name) and @work.plan.room.is_source(name) { return @work.toggle_cut(name) }
  fail Refusal { reason: "Point at a feed or a strip to cut it. Tab goes to the feeds." }
}
