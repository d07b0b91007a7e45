// The decision as it is now, and the earlier versions that undo goes back to.
import ./decision { Decision }
import ./findings { Findings }

// What an edit changed, which decides who is answering once it's undone.
pub type Scope =
  | own            // an answer of the person who was answering
  | removal(Size)  // the person at this position was removed
  | other

pub data Edit { scope: Scope, answering: Size }

data Earlier { decision: Frozen<Decision>, next_edit: Edit }

pub type History { pub readonly current: Frozen<Findings>, past: List<Earlier> = [] }

pub fn History.new(take findings: Findings) -> History { History { current: Frozen.of(findings) } }

pub fn History.decision(self) -> read Decision { @current.team.decision }

// An edit that changes nothing isn't a step to undo.
pub fn History.add(edit self, take changed: Decision, made: Edit) {
  claim @current.team.decision == old changed

  if changed == @decision() { return }
  @past.push(Earlier { decision: Frozen.of(@decision()), next_edit: made })
  @current = Frozen.of(Findings.of(changed))
}

pub fn History.can_undo(self) -> Bool { not @past.is_empty() }

// Returns the edit that was undone.
pub fn History.undo(edit self) -> Edit? {
  earlier = try @past.pop()
  @current = Frozen.of(Findings.of(earlier.decision.value))
  earlier.next_edit
}

// A version to come back to, as long as nothing is undone in the meantime.
pub type Checkpoint { findings: Frozen<Findings>, past_size: Size }

pub fn History.checkpoint(self) -> Checkpoint {
  Checkpoint { findings: @current, past_size: @past.size }
}

// The edits since the checkpoint are dropped, and leave nothing to undo.
pub fn History.roll_back(edit self, to: Checkpoint) {
  @current = to.findings
  @past.truncate(to.past_size)
}
