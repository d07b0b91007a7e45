// Keeps the record's file up to date, without overwriting what somebody else has put there.
import io
import ./decision { Decision }
import ./findings { Findings }
import ./record

pub type Storage {
  // The decision that was last read or saved, and then any whose saves have failed since. A save
  // that fails may still have reached the file.
  ours: List<Frozen<Decision>>,
  has_saved: Bool = false,
  // Why the last save failed.
  pub readonly problem: Text? = none,
}

pub data ChangedElsewhere {}

pub ChangedElsewhere is Shown {
  fn text(self) -> LogLine { "somebody else has changed the decision in the file" }
}

// A missing file is a new decision, which isn't created until there's something to save.
pub fn open(path: Path) -> (Storage, Decision) {
  contents = io.read(path) catch io.Error { reason: :missing, .. } { List<u8>() }
  decision = record.parse(contents)?.decision else Decision.new()
  (Storage { ours: [Frozen.of(decision)] }, decision)
}

pub fn Storage.is_behind(self, decision: Decision) -> Bool {
  @problem is not none or @ours[0].value != decision
}

// Returns true if what was last saved would no longer reopen.
pub fn Storage.has_lost_work(self, path: Path) -> Bool {
  if not @has_saved { return false }
  (_, found) = open(path) catch _ { return true }
  found != @ours[0].value
}

// The notes are taken from the file as it is now, so they can be edited while the form is open.
pub fn Storage.save(edit self, path: Path, findings: Findings) {
  decision = findings.team.decision
  if not @holds(decision) { @ours.push(Frozen.of(decision)) }
  io.update(path, wait: 1s, contents => {
    found = record.parse(contents else "".bytes)
    if found is some(theirs) and not @holds(theirs.decision) { fail ChangedElsewhere {} }
    record.render(findings, found?.notes else "").into_bytes()
  }) catch e {
    @problem = "{e}"
    return
  }

  self = Storage { ours: [Frozen.of(decision)], has_saved: true }
}

fn Storage.holds(self, decision: Decision) -> Bool { @ours.any(own => own.value == decision) }
