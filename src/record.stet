// The decision record. It's one Markdown file, which has a report for people, then the data that
// the form reopens, and then any notes that the team adds. Each save writes the report anew from
// the data.
import json
import ./analysis { Analysis, Ranked }
import ./decision { Cell, Decision }
import ./findings { Findings }
import ./score
import ./scoring
import ./wording
import ./markdown

const data_heading = "## Data"
const data_start = "```scorecard"
const data_end = "```"

const preface_start = "<!-- scorecard rewrites"
const preface = "{preface_start} all but the notes that you add at the end. -->"

const byte_order_mark = "\u{feff}"

pub data Record { decision: Decision, notes: Text = "" }

pub type Unreadable = not_a_record | damaged(json.Error)

pub Unreadable is Shown {
  fn text(self) -> LogLine {
    match self {
      :not_a_record => "it isn't a decision record"
      :damaged(problem) => "its data is damaged: {problem}"
    }
  }
}

// An empty file has no record yet. The report is left out, since it follows from the data.
pub fn parse(contents: [u8]) -> Record? {
  (_, rest) = try cut_report(contents)
  (encoded, notes) = cut_at_fence(rest, data_end) else fail Unreadable.not_a_record
  decision = json.decode_saved<Decision>(encoded) catch e { fail Unreadable.damaged(e) }
  Record { decision, notes: notes.trim_prefix("\r").trim_prefix("\n") }
}

// Returns true if the file's report isn't the one that would be written for these findings.
pub fn has_stale_report(contents: [u8], findings: Findings) -> Bool {
  (report, _) = cut_report(contents) else return false
  report != render_report(findings)
}

// Returns the text above the data block, with LF line ends and no byte-order mark, and then all
// that follows the block's opening fence. Returns none if the file is empty.
fn cut_report(contents: [u8]) -> (Text, Str)? {
  text = contents.utf8() else fail Unreadable.not_a_record
  if text.is_blank() { return none }

  (above, rest) =
    cut_at_fence(text.trim_prefix(byte_order_mark), data_start) else fail Unreadable.not_a_record
  report = above.replace("\r\n", "\n").replace("\r", "\n")
  if not begins_as_a_record(report) { fail Unreadable.not_a_record }
  (report, rest)
}

// Returns the text on each side of the first fence that begins a line. A name is one line and its
// backticks are escaped, so it can't pass for one.
fn cut_at_fence(text: Str, fence: Str) -> (Str, Str)? {
  at = try "\n{text.replace("\r", "\n")}".find_bytes("\n{fence}")
  (text[..at], text[at + fence.size..])
}

// Only the preface warns that text will be rewritten. So a file with more than a title above that,
// or above the data if there's no preface, is some other document that has a record in it.
fn begins_as_a_record(report: Str) -> Bool {
  var lines = report.lines().filter(line => not line.is_blank())
  if lines.last() == data_heading { _ = lines.pop() }
  if lines.find_where(line => line.starts_with(preface_start)) is some(at) { lines.truncate(at) }
  lines.size <= 1 and lines.all(line => line.starts_with("# "))
}

pub fn render(findings: Findings, notes: Str) -> Text {
  "{render_report(findings)}{data_start}\n{findings.team.decision.encode()}\n{data_end}\n{notes}"
}

fn render_report(findings: Findings) -> Text {
  decision = findings.team.decision
  var blocks: List<Text> = ["# {markdown.escaped(decision.title)}", preface]
  match findings.team.outcome {
    :waiting(obstacle) => blocks.push(markdown.escaped(wording.no_ranking(decision, obstacle)))
    :ranked(ranked) => blocks += results(findings.team, ranked)
  }

  blocks += markdown.section("## Circular judgments", wording.all_circles(findings))
  for dissent in wording.dissent(findings) {
    blocks += markdown.section("## {dissent.heading}", dissent.lines)
  }

  blocks += if decision.people.is_empty() {
    own_answers(findings, 0, "##")
  } else {
    everyones_answers(findings)
  }

  "{blocks.join("\n\n")}\n\n{data_heading}\n\n"
}

fn everyones_answers(findings: Findings) -> List<Text> {
  decision = findings.team.decision
  var blocks = markdown.section("## The team's comparisons", judgments(findings.team))
  blocks += scores("## The team's scores", decision)
  for person, name in decision.people {
    blocks.push("## Answers from {markdown.escaped(name)}")
    blocks += own_answers(findings, person, "###")
  }

  blocks
}

// `level` is the mark that begins each heading.
fn own_answers(findings: Findings, person: Size, level: Str) -> List<Text> {
  own = findings.own(person)
  var blocks = List<Text>()
  if findings.is_consistent_enough[person] {
    blocks.push(wording.consistent_enough)
  } else if own.weighing is :weighed(fit) {
    lines = fit.disagreements.map(found => wording.disagreement(own.decision, found))
    blocks += markdown.section("{level} Answers that disagree, the worst first", lines)
  }

  blocks
    + markdown.section("{level} Comparisons", judgments(own))
    + scores("{level} Scores", own.decision)
}

fn results(analysis: Analysis, ranked: Ranked) -> List<Text> {
  decision = analysis.decision
  rows = wording.ranking_rows(decision, ranked)
  var blocks: List<Text> = [
    "**{markdown.escaped(wording.verdict(decision, ranked))}**",
    markdown.escaped(wording.smallest_change(decision, ranked)),
  ]

  blocks += wording.cautions(analysis, ranked).map(caution => markdown.escaped(caution))
  blocks + [
    "## Ranking",
    markdown.aligned_table(["Place", "Design", "Total", "Range"], rows.map(row => [
      row.place,
      row.name,
      row.total,
      row.range,
    ])),
    "## Weights",
    "Each row moves one weight, while the others keep their proportions.",
    markdown.aligned_table(wording.weight_headings, wording.weight_rows(decision, ranked)),
  ]
}

fn judgments(analysis: Analysis) -> List<Text> {
  analysis.comparisons.judgments()
    .map(given => { wording.judgment(analysis.decision, given.pair, given.ratio) })
}

fn scores(heading: Str, decision: Decision) -> List<Text> {
  if decision.designs.is_empty() { return [] }

  var headings: List<Text> = ["Design"]
  headings.extend(decision.criteria)
  rows = List.filled_by(decision.designs.size, design => {
    var row: List<Text> = [decision.designs[design]]
    for criterion in 0..decision.criteria.size {
      mean = scoring.mean_for(decision, Cell { design, criterion })
      row.push(if mean is some(range) { wording.score_range(range) } else { "" })
    }

    row
  })

  [
    heading,
    "{score.worst} is worst and {score.best} is best. A range counts as its middle.",
    markdown.aligned_table(headings, rows),
  ]
}
