// Keeps the record's file up to date, without overwriting what somebody else has put there.
import io
import ./decision { Decision }
import ./findings { Findings }
import ./record

pub type Storage {
  // The decision that was last read or saved, and then any whose saves have failed since but may
  // still have reached the file.
  ours: List<Frozen<Decision>>,
  has_saved: Bool = false,
  // When a save last looked, the file had somebody else's work, or had been emptied of it.
  is_refused: Bool = false,
  // The report didn't match the data when the file was opened, and nothing has been saved since.
  pub readonly has_stale_report: Bool = false,
  // Why the last save failed.
  pub readonly problem: Text? = none,
}

pub data ChangedElsewhere {}

pub ChangedElsewhere is Shown {
  fn text(self) -> LogLine { "somebody else has changed the decision in the file" }
}

pub fn open(path: Path) -> (Storage, Findings) {
  (contents, decision) = load(path)
  findings = Findings.of(decision)
  has_stale_report = record.has_stale_report(contents, findings)
  (Storage { ours: [Frozen.of(decision)], has_stale_report }, findings)
}

// A missing file is a new decision, which isn't created until there's something to save.
fn load(path: Path) -> (List<u8>, Decision) {
  contents = io.read(path) catch io.Error { reason: :missing, .. } { List<u8>() }
  decision = record.parse(contents)?.decision else Decision.new()
  (contents, decision)
}

pub fn Storage.is_behind(self, decision: Decision) -> Bool {
  @problem is not none or @ours[0].value != decision
}

// Returns none if the file can't be read.
fn file_holds(path: Path, decision: Decision) -> Bool? {
  (_, found) = load(path) catch _ { return none }
  found == decision
}

// Returns true if what was last saved would no longer reopen.
pub fn Storage.has_lost_work(self, path: Path) -> Bool {
  @has_saved and file_holds(path, @ours[0].value) != true
}

// The notes are taken from the file as it is now, so they can be edited while the form is open.
pub fn Storage.save(edit self, path: Path, findings: Findings) {
  decision = findings.team.decision
  var has_begun_writing = false
  io.update(path, wait: 1s, contents => {
    found = record.parse(contents else "".bytes)
    if not @may_replace(found, decision) { fail ChangedElsewhere {} }
    has_begun_writing = true
    record.render(findings, found?.notes else "").into_bytes()
  }) catch e {
    @problem = "{e}"
    match e {
      io.Error(_) => if has_begun_writing { @note_failed_write(path, decision) }
      ChangedElsewhere(_) | record.Unreadable(_) => {
        @is_refused = true
        @ours.truncate(1)
      }
    }

    return
  }

  self = Storage { ours: [Frozen.of(decision)], has_saved: true }
}

// After a refusal, an empty or missing file may be the other's work on its way back.
fn Storage.may_replace(self, found: record.Record?, shown: Decision) -> Bool {
  theirs = found else return not @is_refused
  theirs.decision == shown or @holds(theirs.decision)
}

// A decision that never reached the file isn't ours, since somebody else could save the same one.
fn Storage.note_failed_write(edit self, path: Path, decision: Decision) {
  @is_refused = false
  if not @holds(decision) and file_holds(path, decision) != false {
    @ours.push(Frozen.of(decision))
  }
}

fn Storage.holds(self, decision: Decision) -> Bool { @ours.any(own => own.value == decision) }
