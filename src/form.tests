// Lets a test type into the form and read its screen, with no terminal.
import extra/term_ui as ui
import extra/tui
import ./app { App }
import ./decision { Decision }
import ./findings { Findings }
import ./view

pub const up = "\x1b[A"
pub const down = "\x1b[B"
pub const right = "\x1b[C"
pub const left = "\x1b[D"
pub const home = "\x1b[H"
pub const back_tab = "\x1b[Z"
pub const backspace = "\x7f"
pub const escape = "\x1b"
pub const clear_line = "\x15"

// These start from the first step.
pub const to_compare = "\t"
pub const to_score = "\t\t\t"
pub const three_criteria = "aClarity\rEffort\rConsistency\r\r"

// The weights are 60%, 30% and 10%, and the first cell of the scores is selected.
pub const two_designs = "{three_criteria}\t2\r\r3\r\taTabs\rWizard\r\r"

// The keys that answer as the person at this position.
pub fn as_person(at: Size) -> Text { "p{home}{down.repeat(at)}\r" }

// The keys that do something, with the commonest more than once.
pub const all_keys: List<Text> = [
  "\t",
  back_tab,
  up,
  down,
  left,
  right,
  escape,
  backspace,
  "\r",
  "\r",
  "\r",
  "1",
  "4",
  "9",
  "-",
  "?",
  "a",
  "aNew\r\r",
  "e",
  "g",
  "p",
  "paAnn\rBo\r\r\r",
  "r",
  "t",
  "u",
  "w",
  "x",
  "x",
]

const usual_screen = (80, 24)

// This is large enough that nothing is cut off.
pub const large_screen = (170, 70)

pub type Form { pub app: App, session: ui.Session }

pub fn Form.new(decision: Decision = Decision.new(), size: (Int, Int) = usual_screen) -> Form {
  Form { app: App.new(Findings.of(decision)), session: ui.Session.new(size) }
}

pub fn Form.frame(edit self) -> tui.Frame {
  @session.render((edit provider) => with ui.View = edit provider {
    view.show(edit @app, "decision.md", none, has_stale_report: false)
  })
}

// Types the keys, and returns the text on the screen.
pub fn Form.press(edit self, keys: Str) -> Text {
  @session.send_keys(keys, uses_alt: false)
  @frame().text()
}

pub fn screen_after(keys: Str) -> Text {
  var form = Form.new()
  form.press(keys)
}

pub fn decision_after(keys: Str) -> Decision {
  var form = Form.new()
  _ = form.press(keys)
  form.app.decision()
}

// Goes on from `two_designs`, and returns their scores as in "7 4–6 ., 9 . .".
pub fn scores_after(keys: Str) -> Text {
  rows = decision_after("{two_designs}{keys}").answers[0].scores.map(row => {
    row.map(score => if score is some(given) { "{given}" } else { "." }).join(" ")
  })

  rows.join(", ")
}

// Returns the words of each line that has any. Bars and separators aren't words, since they have no
// ASCII in them.
pub fn plain_lines(screen: Str) -> List<Text> {
  screen.lines()
    .map(line => line.words().filter(word => word.bytes.any(byte => byte < 128)).join(" "))
    .filter(line => not line.is_empty())
}

// Returns the first plain line that has this text, or else "".
pub fn line_with(screen: Str, text: Str) -> Text {
  plain_lines(screen).first_where(line => line.contains(text)) else ""
}

// Returns the plain lines of the step itself, which is drawn between the two separators.
pub fn step_lines(screen: Str) -> List<Text> {
  lines = screen.lines()
  [_, step, _] = lines.split_where(line => line.starts_with("─")).list()
    else panic("the screen should have two separators")
  plain_lines(step.join("\n"))
}
