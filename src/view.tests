// These tests type into the form, with no terminal.
import extra/tui
import ./decision { Decision }

const up = "\x1b[A"
const escape = "\x1b"
const clear_line = "\x15"
const three_criteria = "aClarity\rEffort\rConsistency\r\r"

type Form { app: App, session: ui.Session }

fn Form.new(size: (Int, Int) = (80, 24)) -> Form {
  Form { app: App.new(Decision.new()), session: ui.Session.new(size) }
}

fn Form.frame(edit self) -> tui.Frame {
  @session.render((edit provider) => with ui.View = edit provider { show(edit @app) })
}

// Types the keys, and returns the text on the screen.
fn Form.press(edit self, keys: Str) -> Text {
  @session.send_keys(keys, uses_alt: false)
  @frame().text()
}

fn screen_after(keys: Str) -> Text {
  var form = Form.new()
  form.press(keys)
}

fn decision_after(keys: Str) -> Decision {
  var form = Form.new()
  _ = form.press(keys)
  form.app.decision()
}

test "criteria are added one after another, renamed and removed" {
  expect screen_after("").contains("Press a to list your criteria")
  expect decision_after(three_criteria).criterion_names() == ["Clarity", "Effort", "Consistency"]
  expect decision_after("{three_criteria}{up}e{clear_line}Cost\r{up}x").criterion_names()
    == ["Cost", "Consistency"]
}

test "a refused name stays in the prompt, with the reason" {
  expect screen_after("aEffort\reffort\r").contains("That name is already in the list.")
  expect decision_after("aEffort\reffort\rs\r").criterion_names() == ["Effort", "efforts"]
  expect screen_after("t{clear_line}\r").contains("Type a name first.")
}

test "Esc drops what was typed, and shortcuts are plain letters in a name" {
  expect decision_after("aqux\rhalf{escape}").criterion_names() == ["qux"]
}

test "the title can be changed" {
  expect screen_after("t{clear_line}Which editor?\r").starts_with(" Which editor?")
}

test "u undoes one edit at a time" {
  expect decision_after("{three_criteria}xxu").criterion_names() == ["Clarity", "Effort"]
  expect decision_after("{three_criteria}uuuu") == Decision.new()
}
