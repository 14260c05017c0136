// The planner's state, and what each key does to it.
import extra/tui { Key }
import ./cursor { Cursor, Direction }
import ./plan { Plan }

pub type Dialog = report

pub type App {
  pub readonly plan: Plan,
  pub readonly cursor: Cursor,
  pub readonly dialog: Dialog? = none,
  pub readonly has_quit: Bool = false,
}

pub fn App.new(take opened: Plan) -> App { App { cursor: Cursor.new(opened.room), plan: opened } }

table direction_of(key: Key) -> Direction? {
  :up or :char('k')    => :up
  :down or :char('j')  => :down
  :left or :char('h')  => :left
  :right or :char('l') => :right
  else                 => none
}

pub fn App.press(edit self, key: Key) {
  match key {
    :char('q') => @has_quit = true
    :char('v') => @dialog = :report
    else => @move_cursor(key)
  }
}

pub fn App.close_dialog(edit self) { @dialog = none }

fn App.move_cursor(edit self, key: Key) {
  if key is :tab { @cursor.switch_side(@plan.room) }
  if direction_of(key) is some(direction) { @cursor.step(@plan.room, direction) }
}
