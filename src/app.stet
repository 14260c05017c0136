// The planner's state, and what each key does to it.
import extra/tui { Key }
import ./analysis { Analysis }
import ./cables
import ./catalog { Model }
import ./cursor { Cursor, Direction }
import ./edits
import ./form { Form, Subject }
import ./offers
import ./plan { Plan, Refusal }
import ./room { Cable, Centimeters, Jack, Name }
import ./survey
import ./trials { Trial }
import ./workspace { Workspace }

// The loose end of a cable, which follows the cursor.
pub data Lead { device: Name, jack: Jack, cm: Centimeters }

// While a device is carried, `draft` is the plan as it would be if it were put down.
pub type Mode = browsing | carrying(name: Name, draft: Plan) | plugging(Lead)

pub type Dialog =
  | help
  | report
  | survey(rows: List<Frozen<Trial>>, selected: Size)
  | catalog(selected: Size)
  | form(Form)
  | confirm_new_room

pub type App {
  pub readonly work: Workspace,
  pub readonly cursor: Cursor,
  kept: Frozen<Analysis>,  // The last that was asked for. Only `current_analysis` uses it.
  pub readonly mode: Mode = :browsing,
  pub readonly dialog: Dialog? = none,
  pub readonly notice: Text = "",  // A word about the last key, such as why it was refused.
  pub readonly wants_report: Bool = false,  // Set until the report's file has been seen to.
  pub readonly has_quit: Bool = false,
}
  // Nothing is in hand during a test, so there's no draft to show in place of the plan.
  claim @work.cuts.size == 0 or @mode is :browsing

  // A test never reuses the analysis of another plan, even of one that differs only in its order.
  claim if @work.cuts.size > 0 and @kept.outage.cuts == @work.cuts {
    identical(@kept.room, @work.plan.room)
  }

  // No key or dialog changes the plan as a test starts, while it's on, or as it ends.
  claim every method {
    if (old @work.cuts).size > 0 or @work.cuts.size > 0 { identical(@work.plan, old @work.plan) }
  }

pub fn App.new(take opened: Plan) -> App {
  App {
    cursor: Cursor.new(opened.room),
    kept: Analysis.new(opened.room, [], none),
    work: Workspace.new(opened),
  }
}

// Returns the plan that's on the screen.
pub fn App.shown(self) -> Plan {
  claim if @work.is_testing() { identical(result, @work.plan) }

  match @mode {
    :browsing => @work.plan
    :carrying(_, draft) => draft
    // Over something that it can't go into, the cable hangs loose.
    :plugging(lead) => @with_lead_in(lead, @target()) catch _ {
      @with_lead_in(lead, none) catch _ { panic("any cable can be unplugged") }
    }
  }
}

// Returns the analysis of the plan that's shown and the cuts. It's kept until either changes.
pub fn App.current_analysis(edit self) -> Frozen<Analysis> {
  claim result.room == @shown().room and result.outage.cuts == @work.cuts
  claim result.is_testing() == @work.is_testing()
  claim if @work.is_testing() { identical(result.room, @work.plan.room) }
  claim identical(self, App { ..old self, kept: result })

  @kept = analysis.updated(@kept, @shown().room, @work.cuts)
  @kept
}

fn App.target(self) -> Name? { @cursor.target(@work.plan.room) }

pub fn App.press(edit self, key: Key) {
  @notice.clear()
  @handle(key) catch refusal { @notice = refusal.reason }
  if @mode is :browsing { @cursor.settle(@work.plan.room) }
}

fn App.handle(edit self, key: Key) {
  match @mode {
    :browsing => @browse(key)
    :carrying(name, draft) => @carry(key, name, draft)
    :plugging(lead) => @plug(key, lead)
  }
}

fn App.browse(edit self, key: Key) {
  proved require @mode is :browsing

  if jack_of(key) is some(jack) { return @take_cable(jack) }
  match key {
    :char('q') => @has_quit = true
    :char('?') => @dialog = :help
    :char('v') => @dialog = :report
    :char('p') => @ask_for_report()
    :char('w') => @open_survey()
    :char('c') => @cut()
    :char(' ') | :enter if @cursor.feed is not none => @cut()
    :escape => @work.restore_power()
    :char(' ') | :enter => @pick_up()
    :char('a') => @open_to_edit(:catalog(0))
    :char('e') => @open_form(@subject())
    :char('E') => @open_form(:rack(@cursor.place.rack))
    :char('r') => @add_rack()
    :char('f') => @add_feed_below()
    :char('F') => @add_feed(none)
    :char('d') | :delete => @delete()
    :char('N') => @open_to_edit(:confirm_new_room)
    :char('u') => @work.undo()
    :char('U') => @work.redo()
    else => @move_cursor(key)
  }
}

fn App.open_to_edit(edit self, take dialog: Dialog) {
  @work.check_unlocked()
  @dialog = dialog
}

pub fn App.close_dialog(edit self) {
  claim identical(@work, old @work)

  @dialog = none
  @notice.clear()
}

pub fn App.ask_for_report(edit self) { @wants_report = true }

pub fn App.tell_of_report(edit self, take notice: Text) {
  @wants_report = false
  @notice = notice
}

fn App.open_survey(edit self) {
  claim identical(@work, old @work)

  @dialog = :survey(survey.rows(@work.plan.room, @work.cuts), 0)
}

pub fn App.select_row(edit self, row: Size) {
  claim identical(@work, old @work)

  if edit @dialog is some(:survey(_, selected)) { selected = row }
}

// The survey has no row for what's already cut, so this never takes a cut out.
pub fn App.cut_from_survey(edit self, source: Name) {
  require @mode is :browsing
  claim if not (old @work.cuts).has(source) { @work.cuts == old @work.cuts + [source] }

  @close_dialog()
  @toggle_cut(source)
  @cursor.point_at(@work.plan.room, source)
}

pub fn App.select_model(edit self, selected: Size) { @dialog = :catalog(selected) }

// The new device starts out being carried, so it's only in the plan once it's put down.
pub fn App.add_device(edit self, model: Model) {
  @close_dialog()
  @pick_up_new(model) catch refusal { @notice = refusal.reason }
}

fn App.pick_up_new(edit self, model: Model) {
  @work.check_unlocked()
  (draft, name) = edits.add_device(@work.plan, model, @cursor.place)
  @cursor.point_at(draft.room, name)
  @mode = :carrying(name, draft)
}

// On a free slot, it's the rack that's meant.
fn App.subject(self) -> Subject {
  name = @target() else return :rack(@cursor.place.rack)
  if @cursor.feed is none { :device(name) } else { :feed(name) }
}

fn App.open_form(edit self, subject: Subject) {
  @open_to_edit(:form(Form.new(@work.plan.room, subject)))
}

pub fn App.update_form(edit self, take typed: Form) { @dialog = :form(typed) }

// If an entry is refused, the form stays open and says why.
pub fn App.submit_form(edit self, typed: Form) {
  @apply_form(typed) catch refusal { @update_form(Form { ..typed, error: refusal.reason }) }
}

fn App.apply_form(edit self, typed: Form) {
  @work.apply(typed.applied_to(@work.plan))
  if typed.subject is not :rack(_) { @cursor.point_at(@work.plan.room, typed.name_in(:name)) }
  @cursor.settle(@work.plan.room)
  @close_dialog()
}

pub fn App.start_new_room(edit self) {
  @close_dialog()
  @work.apply(edits.empty_room()) catch refusal { @notice = refusal.reason }
  @cursor = Cursor.new(@work.plan.room)
}

fn App.add_rack(edit self) {
  @work.apply(edits.add_rack(@work.plan, @cursor.place.rack))
  @cursor = Cursor { place: room.Place { ..@cursor.place, rack: @cursor.place.rack + 1 } }
}

fn App.add_feed(edit self, upstream: Name?) {
  (edited, name) = edits.add_feed(@work.plan, upstream)
  @work.apply(edited)
  @cursor.point_at(@work.plan.room, name)
}

fn App.add_feed_below(edit self) {
  @work.check_unlocked()
  upstream = @cursor.feed
    else fail Refusal { reason: "Point at a feed to add one below it. F adds a mains feed." }
  @add_feed(upstream)
}

fn App.delete(edit self) {
  @work.check_unlocked()
  match @target() {
    some(name) => {
      @work.apply(edits.remove(@work.plan, name))
      @notice = "Deleted {name}. u undoes that."
    }
    none => @work.apply(edits.remove_rack(@work.plan, @cursor.place.rack))
  }
}

table direction_of(key: Key) -> Direction? {
  :up or :char('k')    => :up
  :down or :char('j')  => :down
  :left or :char('h')  => :left
  :right or :char('l') => :right
  else                 => none
}

fn App.move_cursor(edit self, key: Key) {
  if key is :tab { @cursor.switch_side(@work.plan.room) }
  if direction_of(key) is some(direction) { @cursor.step(@work.plan.room, direction) }
}

fn App.cut(edit self) {
  proved require @mode is :browsing

  if @target() is some(name) and @work.plan.room.is_source(name) { return @toggle_cut(name) }
  fail Refusal { reason: "Point at a feed or a strip to cut it. Tab goes to the feeds." }
}

fn App.toggle_cut(edit self, source: Name) {
  proved require @mode is :browsing

  // Catching up first means that what's kept can't be left from an earlier test with the new cuts.
  _ = @current_analysis()
  @work.toggle_cut(source)
}

fn App.pick_up(edit self) {
  @work.check_unlocked()
  name = @target() else fail Refusal { reason: "There's nothing here to pick up." }
  @mode = :carrying(name, @work.plan)
}

fn App.carry(edit self, key: Key, name: Name, draft: Plan) {
  proved require not @work.is_testing()

  if direction_of(key) is some(direction) {
    place = offers.next_place(draft.room, name, direction)
      else fail Refusal { reason: "There's no room for {name} that way." }
    @mode = :carrying(name, edits.move(draft, name, place))
  } else if key is :char(' ') | :enter | :escape {
    if key is not :escape { @work.apply(draft) }
    @mode = :browsing
  } else {
    fail Refusal { reason: "You're holding {name}. Space puts it down, and Esc cancels." }
  }

  if @shown().room.devices.has(name) { @cursor.point_at(@shown().room, name) }
}

table jack_of(key: Key) -> Jack? {
  :char('1') => :first_cord
  :char('2') => :second_cord
  :char('3') => :network
  else       => none
}

fn App.take_cable(edit self, jack: Jack) {
  @work.check_unlocked()
  built = @work.plan.room
  pointed_at = if @cursor.feed is none { @target() } else { none }
  name = pointed_at else fail Refusal { reason: "Point at a device to plug it in." }
  cable = built.devices[name].cable(jack)
    else fail Refusal { reason: "{name} has no {jack.title}." }
  @mode = :plugging(Lead { device: name, jack, cm: cable.cm })
  if (cable.to else offers.first_offer(built, name, jack)) is some(target) {
    @cursor.point_at(built, target)
  }
}

fn App.with_lead_in(self, lead: Lead, target: Name?) -> Plan {
  edits.set_cable(@work.plan, lead.device, lead.jack, Cable { cm: lead.cm, to: target })
}

fn App.plug(edit self, key: Key, lead: Lead) {
  proved require not @work.is_testing()

  if jack_of(key) == lead.jack { return @point_at_next_socket(lead) }
  match key {
    :char('+' | '=') => @mode = :plugging(Lead { ..lead, cm: cables.longer(lead.cm) })
    :char('-') => @mode = :plugging(Lead { ..lead, cm: cables.shorter(lead.cm) })
    :char(' ') | :enter => {
      target = @target() else fail Refusal { reason: "There's nothing here to plug it into." }
      @work.apply(@with_lead_in(lead, target))
      @let_go(lead)
    }
    :char('x') | :backspace | :delete => {
      @work.apply(@with_lead_in(lead, none))
      @let_go(lead)
    }
    :escape => @let_go(lead)
    else => @move_cursor(key)
  }
}

fn App.let_go(edit self, lead: Lead) {
  @mode = :browsing
  @cursor.point_at(@work.plan.room, lead.device)
}

fn App.point_at_next_socket(edit self, lead: Lead) {
  sockets = offers.sockets_for(@work.plan.room, lead.device, lead.jack)
  if sockets.is_empty() {
    fail Refusal { reason: "There's no free socket for it. Esc cancels." }
  }

  target = @target()
  next = if sockets.find_where(name => name == target) is some(at) {
    (at + 1) % sockets.size
  } else {
    0
  }

  @cursor.point_at(@work.plan.room, sockets[next])
}
