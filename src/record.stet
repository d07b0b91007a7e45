// The decision record. It's one Markdown file, which has a report for people, then the data that
// the form reopens, and then any notes that the team adds. Each save writes the report anew from
// the data.
import json
import ./decision { Decision }
import ./findings { Findings }
import ./report { comment_start, data_heading }

const data_start = "```scorecard"
const data_end = "```"

const byte_order_mark = "\u{feff}"

pub data Record { decision: Decision, notes: Text = "" }

pub type Unreadable = not_a_record | damaged(json.Error)

pub Unreadable is Shown {
  fn text(self) -> LogLine {
    match self {
      :not_a_record => "it isn't a decision record"
      :damaged(problem) => "its data is damaged: {problem}"
    }
  }
}

// An empty file has no record yet. The report is left out, since it follows from the data.
pub fn parse(contents: [u8]) -> Record? {
  (_, rest) = try cut_report(contents)
  (encoded, notes) = cut_at_fence(rest, data_end) else fail Unreadable.not_a_record
  decision = json.decode_saved<Decision>(encoded) catch e { fail Unreadable.damaged(e) }
  Record { decision, notes: notes.trim_prefix("\r").trim_prefix("\n") }
}

// Returns true if the file's report isn't the one that would be written for these findings.
pub fn has_stale_report(contents: [u8], findings: Findings) -> Bool {
  (written, _) = cut_report(contents) else return false
  written != report.render(findings)
}

// Returns the text above the data block, with LF line ends and no byte-order mark, and then all
// that follows the block's opening fence. Returns none if the file is empty.
fn cut_report(contents: [u8]) -> (Text, Str)? {
  text = contents.utf8() else fail Unreadable.not_a_record
  if text.is_blank() { return none }

  (above, rest) =
    cut_at_fence(text.trim_prefix(byte_order_mark), data_start) else fail Unreadable.not_a_record
  written = above.replace("\r\n", "\n").replace("\r", "\n")
  if not begins_as_a_record(written) { fail Unreadable.not_a_record }
  (written, rest)
}

// Returns the text on each side of the first fence that begins a line. A name is one line and its
// backticks are escaped, so it can't pass for one.
fn cut_at_fence(text: Str, fence: Str) -> (Str, Str)? {
  at = try "\n{text.replace("\r", "\n")}".find_bytes("\n{fence}")
  (text[..at], text[at + fence.size..])
}

// Only the comment warns that text will be rewritten. So a file with more than a title above that,
// or above the data if there's no comment, is some other document that has a record in it.
fn begins_as_a_record(written: Str) -> Bool {
  var lines = written.lines().filter(line => not line.is_blank())
  if lines.last() == data_heading { _ = lines.pop() }
  if lines.find_where(line => line.starts_with(comment_start)) is some(at) { lines.truncate(at) }
  lines.size <= 1 and lines.all(line => line.starts_with("# "))
}

pub fn render(findings: Findings, notes: Str) -> Text {
  "{report.render(findings)}{data_start}\n{findings.team.decision.encode()}\n{data_end}\n{notes}"
}
