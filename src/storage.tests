import sim
import system { FakeDisk }
import ./decision { Cell }
import ./ratio { times }
import ./samples { ann_and_bo, compared, record_of, scored }
import ./score { between, exactly }

with Fs, Disk, FileInfo, FileControl = FakeDisk.new()

fn version(number: Size) -> Findings { Findings.of(compared(number, [])) }

fn reopened() -> (Storage, Decision) {
  (storage, findings) = open("decision.md")
  (storage, findings.team.decision)
}

fn saved_version() -> Size { reopened().1.criteria.size }

test "after any failed saves, the next one isn't mistaken for a conflict" {
  var storage = open("decision.md").0
  simulate(() => for number in 1..=3 { storage.save("decision.md", version(number)) })
  expect storage.problem() is not none or saved_version() == 3

  storage.save("decision.md", version(4))
  expect storage.problem() is none and saved_version() == 4
}

test "a crash or a power cut while saving leaves the old record or the new one" {
  var storage = open("decision.md").0
  storage.save("decision.md", version(1))
  simulate(() => sim.with_crashes(() => {
    var restarted = copy storage
    restarted.save("decision.md", version(2))
  }))

  Disk.restart(Sim.below(9))
  expect saved_version() is 1 | 2
}

test "a file that has been replaced by something else isn't overwritten" {
  var storage = open("decision.md").0
  io.save("decision.md", "# Shopping list\n")
  storage.save("decision.md", version(1))
  expect storage.problem() == "it isn't a decision record"
  expect io.read_text("decision.md") == "# Shopping list\n"
}

// Each of these changes one small part of a decision, or changes it back.
type Edit = title | criterion | answer | design | range

fn original() -> Decision { scored(compared(2, [(0, 1, times(2))]), [[exactly(5)]]) }

fn edited(take decision: Decision, kind: Edit, is_back: Bool = false) -> Decision {
  match kind {
    :title => decision.title = if is_back { original().title } else { "Layout" }
    :criterion => decision.rename_criterion(0, if is_back { "C0" } else { "Cost" })
    :answer => decision.compare(0, 0, 1, times(if is_back { 2 } else { 3 }))
    :design => decision.rename_design(0, if is_back { "D0" } else { "Tabs" })
    :range => decision.set_score(
      0,
      Cell { design: 0, criterion: 1 },
      between(5, if is_back { 5 } else { 6 }),
    )
  }

  decision
}

test "any one change has to be saved, and isn't overwritten by another copy" {
  var ours = open("decision.md").0
  ours.save("decision.md", Findings.of(original()))
  var theirs = open("decision.md").0
  changed = edited(original(), each(Edit.all))
  expect theirs.is_behind(changed) and not theirs.is_behind(original())

  theirs.save("decision.md", Findings.of(changed))
  ours.save("decision.md", version(3))
  expect ours.problem() is not none and reopened().1 == changed
}

test "a decision that another copy has cleared isn't overwritten" {
  var ours = open("decision.md").0
  ours.save("decision.md", version(1))
  var theirs = open("decision.md").0
  theirs.save("decision.md", version(0))
  ours.save("decision.md", version(2))
  expect ours.problem() is not none and saved_version() == 0
}

test "two copies that answer as different people don't overwrite each other" {
  var ours = open("decision.md").0
  ours.save("decision.md", Findings.of(ann_and_bo()))
  var theirs = open("decision.md").0, as_ann = ann_and_bo(), as_bo = ann_and_bo()
  as_ann.compare(0, 0, 1, times(5))
  as_bo.compare(1, 0, 1, times(5))
  theirs.save("decision.md", Findings.of(as_bo))
  ours.save("decision.md", Findings.of(as_ann))
  expect ours.problem() is not none and reopened().1 == as_bo
}

type Action = change(Edit, Bool) | clear | reopen | add_note

test "a copy saves only over a decision that it knows, and keeps every note" (
  actions: List<(Bool, Action)>,
) {
  var on_disk = record.Record { decision: original() }
  io.save("decision.md", record_of(original()))
  var copies = List.filled(2, reopened())

  // What each copy last read or saved.
  var known = List.filled(2, original())
  for (is_second, action) in actions.first_items(20) {
    who = Int(is_second)
    match action {
      :change(_, _) | :clear => {
        start = if copies[who].1 == Decision.new() { original() } else { copies[who].1 }
        decision = if action is :change(kind, is_back) {
          edited(start, kind, is_back)
        } else {
          Decision.new()
        }

        copies[who].1 = decision
        copies[who].0.save("decision.md", Findings.of(decision))
        is_allowed = on_disk.decision == known[who] or on_disk.decision == decision
        expect copies[who].0.is_behind(decision) == not is_allowed
        if is_allowed {
          on_disk.decision = decision
          known[who] = decision
        }
      }
      :reopen => {
        copies[who] = reopened()
        known[who] = on_disk.decision
      }
      :add_note => {
        io.save("decision.md", "{io.read_text("decision.md")}Agreed.\n")
        on_disk.notes.add("Agreed.\n")
      }
    }

    expect record.parse(io.read("decision.md")) == on_disk
  }
}

// There are few versions, so that the file often holds one that a copy has tried to save.
type Version = Int where 1 <= it <= 3
type Contents = decision(Version) | empty | missing | other_text
type Happening = save(Version) | save_to_full_disk(Version) | rewrite(Contents)

fn text_of(contents: Contents) -> Text? {
  match contents {
    :decision(number) => record.render(version(number), notes: "")
    :empty => ""
    :missing => none
    :other_text => "# Shopping list\n"
  }
}

fn rewrite(contents: Contents) {
  if text_of(contents) is some(text) {
    io.save("decision.md", text)
  } else {
    io.remove("decision.md")
  }
}

test "whatever has failed before, a copy replaces only what it last read or saved" (
  happenings: [Happening; 16],
) {
  var held = Contents.decision(1), known: Version = 1, is_refused = false
  rewrite(held)
  var storage = open("decision.md").0
  for happening in happenings {
    match happening {
      :rewrite(contents) => {
        rewrite(contents)
        held = contents
      }
      :save(shown) | :save_to_full_disk(shown) => {
        has_room = happening is :save(_)
        if not has_room { Disk.free_bytes = 0 }
        storage.save("decision.md", version(shown))
        Disk.free_bytes = 1 << 20

        is_refused = match held {
          :decision(number) => number != known and number != shown
          :empty | :missing => is_refused
          :other_text => true
        }

        is_saved = not is_refused and (has_room or held == :decision(shown))
        if is_saved { (held, known) = (:decision(shown), shown) }
        expect (storage.problem() is none) == is_saved
        expect Fs.files.get("decision.md") == text_of(held).map(text => text.into_bytes())
      }
    }
  }
}

test "a record that has been removed or emptied is written again" {
  var storage = open("decision.md").0
  storage.save("decision.md", version(1))
  if each(true, false) { io.remove("decision.md") } else { io.save("decision.md", "") }
  storage.save("decision.md", version(2))
  expect storage.problem() is none and saved_version() == 2
}

test "a refusal ends when the file is ours again, even if that save finds the disk full" {
  rewrite(:decision(1))
  var storage = open("decision.md").0
  rewrite(:decision(2))
  storage.save("decision.md", version(3))
  rewrite(:decision(1))
  Disk.free_bytes = 0
  storage.save("decision.md", version(3))
  expect saved_version() == 1

  Disk.free_bytes = 1 << 20
  rewrite(:missing)
  storage.save("decision.md", version(3))
  expect saved_version() == 3
}

test "notes that aren't UTF-8 stop a save, and are left as they are" {
  var storage = open("decision.md").0
  storage.save("decision.md", version(1))
  contents = io.read("decision.md") + [0xe9]
  io.save("decision.md", contents)
  storage.save("decision.md", version(2))
  expect storage.problem() is not none and io.read("decision.md") == contents
}

// What somebody might put above a record's comment, or above its data if it has no comment.
table Line | written: Str {
  empty    | ""
  spaces   | " \t"
  title    | "# Minutes"
  heading  | "## Actions"
  tag      | "#minutes"
  prose    | "We chose a layout."
  fence    | "````"
  comment  | "<!-- Draft -->"
  mention  | "It says <!-- scorecard rewrites all but the notes that you add at the end. -->"
}

table LineEnd | written: Str {
  lf          | "\n"
  crlf        | "\r\n"
  cr          | "\r"
}

// Where the record is taken from.
table Start | written: Str {
  comment   | "<!-- scorecard"
  heading   | "## Data"
  block     | "```scorecard"
}

test "a file is changed only if it has at most a title above its record" (
  above: List<(Line, LineEnd)>,
  line_end: LineEnd,
  has_mark: Bool,
) {
  (lines, start) = (above.first_items(each(1, 2, 6)), each(Start.all).written)
  whole = record_of(original())
  rest = whole.cut_text(start).1 else panic("a record has each of those")

  // A comment in the notes isn't the record's own.
  text = (if has_mark { "\u{feff}" } else { "" })
    + lines.map(((line, end)) => line.written + end.written).join("")
    + "{start}{rest}".replace("\n", line_end.written)
    + whole

  io.save("decision.md", whole)
  var storage = open("decision.md").0
  io.save("decision.md", text)
  printed = lines.map(((line, _)) => line).filter(line => line is not (:empty | :spaces))
  if printed is [] | [:title] {
    expect saved_version() == 2
    storage.save("decision.md", version(1))
    expect io.read_text("decision.md") == record.render(version(1), notes: whole)
  } else {
    storage.save("decision.md", version(1))
    expect io.read_text("decision.md") == text and storage.problem() == "it isn't a decision record"
    expect open("decision.md") fails record.Unreadable.not_a_record
  }
}
