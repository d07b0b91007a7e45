// The decision record. It's one Markdown file, which has a report for people, then the data that
// the form reopens, and then any notes that the team adds. Each save writes the report anew from
// the data.
import json
import ./decision { Decision }
import ./findings { Findings }
import ./report { comment_start, data_heading }

const data_start = "```scorecard"
const data_end = "```"

const byte_order_mark = "\u{feff}"
const line_end_bytes = ascii_set("\r\n")

pub data Record { decision: Decision, notes: Text = "" }

pub type Unreadable = not_a_record | damaged(json.Error)

pub Unreadable is Shown {
  fn text(self) -> LogLine {
    match self {
      :not_a_record => "it isn't a decision record"
      :damaged(problem) => "its data is damaged: {problem}"
    }
  }
}

// An empty file has no record yet. The decision comes from the data, whatever the report says.
pub fn parse(contents: [u8]) -> Record? {
  parts = try cut_up(contents)
  decision = json.decode_saved<Decision>(parts.encoded) catch e { fail Unreadable.damaged(e) }
  Record { decision, notes: parts.notes }
}

// Returns true if the file's report isn't the one that would be written for these findings, as when
// it or the data has been edited by hand.
pub fn has_stale_report(contents: [u8], findings: Findings) -> Bool {
  parts = cut_up(contents) else return false
  parts.report != report.render(findings)
}

// The report has LF line ends and no byte-order mark. The other two are as they are in the file.
data Parts { report: Text, encoded: Str, notes: Str }

// Returns none if the file is empty.
fn cut_up(contents: [u8]) -> Parts? {
  text = contents.utf8() else fail Unreadable.not_a_record
  if text.is_blank() { return none }

  (above, rest) = cut_at_fence(text.trim_prefix(byte_order_mark), data_start)
  (encoded, below) = cut_at_fence(rest, data_end)

  // The end of the closing fence's line isn't part of the notes.
  notes = if cut_line(below) is some(("", next_lines)) { next_lines } else { below }
  parts = Parts { report: with_lf_ends(above), encoded, notes }
  if not begins_as_a_record(parts.report) { fail Unreadable.not_a_record }
  parts
}

// Returns the text on each side of the first line end, which may be LF, CRLF or CR.
fn cut_line(text: Str) -> (Str, Str)? {
  at = try text.bytes.find_in(line_end_bytes)
  (text[..at], text[at..].trim_prefix("\r").trim_prefix("\n"))
}

// Returns the text on each side of the first fence that begins a line. A name is one line and its
// backticks are escaped, so it can't pass for one.
fn cut_at_fence(text: Str, fence: Str) -> (Str, Str) {
  var rest = text
  while not rest.starts_with(fence) {
    (_, next_lines) = cut_line(rest) else fail Unreadable.not_a_record
    rest = next_lines
  }

  (text[..text.size - rest.size], rest[fence.size..])
}

fn with_lf_ends(text: Str) -> Text {
  var converted = "", rest = text
  while cut_line(rest) is some((line, next_lines)) {
    converted.add("{line}\n")
    rest = next_lines
  }

  converted + rest
}

// Only the comment warns that text will be rewritten. So a file with more than a title above that,
// or above the data if there's no comment, is some other document that has a record in it.
fn begins_as_a_record(written: Str) -> Bool {
  var lines = written.lines().filter(line => not line.is_blank())
  if lines.last() == data_heading { _ = lines.pop() }
  if lines.find_where(line => line.starts_with(comment_start)) is some(at) { lines.truncate(at) }
  lines.size <= 1 and lines.all(line => line.starts_with("# "))
}

pub fn render(findings: Findings, notes: Str) -> Text {
  "{report.render(findings)}{data_start}\n{findings.team.decision.encode()}\n{data_end}\n{notes}"
}
