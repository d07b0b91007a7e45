// Keeps the record's file up to date, without overwriting what somebody else has put there.
import io
import ./decision { Decision }
import ./findings { Findings }
import ./record

pub type Storage {
  // The decision that was last read or saved.
  known: Frozen<Decision>,
  origin: Origin,
  trouble: Trouble? = none,
}

// Whether the known decision was read or saved. A stale report is one that doesn't match the data.
type Origin = opened | opened_with_stale_report | saved

// What went wrong with the last save.
type Trouble =
  // A save that fails may still reach the file. `in_doubt` has the decisions that may have.
  | failed(problem: Text, in_doubt: List<Frozen<Decision>>)
  // When a save last looked, the file had somebody else's work, or had been emptied of it.
  | refused(problem: Text)

pub data ChangedElsewhere {}

pub ChangedElsewhere is Shown {
  fn text(self) -> LogLine { "somebody else has changed the decision in the file" }
}

pub fn open(path: Path) -> (Storage, Findings) {
  (contents, decision) = load(path)
  findings = Findings.of(decision)
  is_stale = record.has_stale_report(contents, findings)
  origin: Origin = if is_stale { :opened_with_stale_report } else { :opened }
  (Storage { known: Frozen.of(decision), origin }, findings)
}

// A missing file is a new decision, which isn't created until there's something to save.
fn load(path: Path) -> (List<u8>, Decision) {
  contents = io.read(path) catch io.Error { reason: :missing, .. } { List<u8>() }
  decision = record.parse(contents)?.decision else Decision.new()
  (contents, decision)
}

pub fn Storage.has_stale_report(self) -> Bool { @origin is :opened_with_stale_report }

// Says why the last save didn't succeed.
pub fn Storage.problem(self) -> Text? {
  match try @trouble {
    :failed(problem, _) | :refused(problem) => problem
  }
}

pub fn Storage.is_behind(self, decision: Decision) -> Bool {
  @trouble is not none or @known.value != decision
}

// Returns true if what was last saved would no longer reopen.
pub fn Storage.has_lost_work(self, path: Path) -> Bool {
  if @origin is not :saved { return false }
  (_, found) = load(path) catch _ { return true }
  found != @known.value
}

// **Rule 7.** A save may replace only a decision of ours, or the very one that it's saving. It may
// fill an empty or missing file, but not after a refusal, when the other's work may be on its way
// back.
fn Storage.may_replace(self, found: record.Record?, shown: Decision) -> Bool {
  in_file = found else return @trouble is not some(:refused(_))
  in_file.decision == shown or @is_ours(in_file.decision)
}

fn Storage.is_ours(self, decision: Decision) -> Bool {
  decision == @known.value or @in_doubt().any(tried => tried.value == decision)
}

fn Storage.in_doubt(self) -> List<Frozen<Decision>> {
  if @trouble is some(:failed(_, in_doubt)) { in_doubt } else { [] }
}

// The notes are taken from the file as it is now, so they can be edited while the form is open.
pub fn Storage.save(edit self, path: Path, findings: Findings) {
  decision = findings.team.decision
  var was_allowed = false
  io.update(path, wait: 1s, contents => {
    found = record.parse(contents else "".bytes)
    if not @may_replace(found, decision) { fail ChangedElsewhere {} }
    was_allowed = true
    record.render(findings, found?.notes else "").into_bytes()
  }) catch e {
    @trouble = match e {
      ChangedElsewhere(_) | record.Unreadable(_) => :refused("{e}")
      io.Error(_) if was_allowed => @after_failed_write("{e}", path, decision)
      io.Error(_) => @after_failed_read("{e}")
    }

    return
  }

  self = Storage { known: Frozen.of(decision), origin: :saved }
}

// Nothing was learned about the file, so a refusal stands.
fn Storage.after_failed_read(self, problem: Str) -> Trouble {
  if @trouble is some(:refused(_)) { :refused(problem) } else { :failed(problem, @in_doubt()) }
}

// This ends a refusal, since the write was allowed only because the other's work was no longer in
// the way. A decision that never reached the file isn't ours, as somebody else could save the same
// one.
fn Storage.after_failed_write(self, problem: Str, path: Path, tried: Decision) -> Trouble {
  var in_doubt = @in_doubt()
  if not @is_ours(tried) and may_have_reached(path, tried) { in_doubt.push(Frozen.of(tried)) }
  :failed(problem, in_doubt)
}

fn may_have_reached(path: Path, tried: Decision) -> Bool {
  (_, found) = load(path) catch _ { return true }
  found == tried
}
