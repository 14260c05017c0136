// The plan that's being worked on, and the cuts that are being tried on it.
import ./plan { Plan }
import ./room { Name }

// A failure test is on for as long as anything is cut.
pub type Workspace { pub readonly plan: Plan, pub readonly cuts: Set<Name> = Set() }
  // Nothing changes the plan as a test starts, while it's on, or as it ends.
  claim every method {
    if (old @cuts).size > 0 or @cuts.size > 0 { identical(@plan, old @plan) }
  }

pub fn Workspace.new(take opened: Plan) -> Workspace { Workspace { plan: opened } }

pub fn Workspace.is_testing(self) -> Bool { not @cuts.is_empty() }

// Cuts a feed or a strip, or restores it if it's cut already.
pub fn Workspace.toggle_cut(edit self, source: Name) {
  if not @cuts.swap_remove(source) { @cuts.add(source) }
}

pub fn Workspace.restore_power(edit self) { @cuts.clear() }
