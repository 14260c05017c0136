// The plan that's being worked on, its history, and the cuts that are being tried on it.
import ./plan { Plan, Refusal }
import ./room { Name }

// Each step holds a whole room, so the oldest are dropped.
pub const max_undo_steps = 200

// A failure test is on for as long as anything is cut.
pub type Workspace {
  pub readonly plan: Plan,
  pub readonly cuts: List<Name> = [],  // In the order that they were made.
  past: List<Plan> = [],
  future: List<Plan> = [],
}
  // Nothing changes the plan as a test starts, while it's on, or as it ends.
  claim every method {
    if (old @cuts).size > 0 or @cuts.size > 0 { identical(@plan, old @plan) }
  }

pub fn Workspace.new(take opened: Plan) -> Workspace { Workspace { plan: opened } }

pub fn Workspace.is_testing(self) -> Bool { not @cuts.is_empty() }

// Cuts a feed or a strip after all the others, or takes its cut out if it has one.
pub fn Workspace.toggle_cut(edit self, source: Name) {
  claim @cuts
    == if (old @cuts).has(source) {
      (old @cuts).filter(name => name != source)
    } else {
      old @cuts + [source]
    }

  if @cuts.has(source) { @cuts.retain(name => name != source) } else { @cuts.push(source) }
}

pub fn Workspace.restore_power(edit self) { @cuts.clear() }

pub fn Workspace.check_unlocked(self) {
  if @is_testing() {
    fail Refusal { reason: "The plan is locked during a test. Esc ends the test." }
  }
}

pub fn Workspace.apply(edit self, take edited: Plan) {
  claim succeeds == (old @cuts).is_empty()
  claim if succeeds { @plan == old edited }
  claim if @plan != old @plan { identical(@past.last(), old @plan) }

  @check_unlocked()
  if edited == @plan { return }
  @past.push(replace(edit @plan, edited))
  if @past.size > max_undo_steps { _ = @past.remove(0) }
  @future.clear()
}

pub fn Workspace.undo(edit self) {
  claim succeeds == ((old @cuts).is_empty() and (old @past).size > 0)
  claim if succeeds {
    identical((old @past).last(), @plan) and identical(@future.last(), old @plan)
  }

  @check_unlocked()
  earlier = @past.pop() else fail Refusal { reason: "There's nothing to undo." }
  @future.push(replace(edit @plan, earlier))
}

pub fn Workspace.redo(edit self) {
  claim succeeds == ((old @cuts).is_empty() and (old @future).size > 0)
  claim if succeeds {
    identical((old @future).last(), @plan) and identical(@past.last(), old @plan)
  }

  @check_unlocked()
  later = @future.pop() else fail Refusal { reason: "There's nothing to redo." }
  @past.push(replace(edit @plan, later))
}
