import ./form {
  Form, all_keys, back_tab, decision_after, down, escape, left, scores_after, screen_after,
  step_lines, three_criteria, to_compare, to_score, two_designs,
}
import ./samples { ann_and_bo, from_the_guide, tabs_or_wizard }

const off_the_scale = "Not on the scale of 1 to 9. Press Enter to try again."

// Half of the keys that are drawn are these.
const number_keys: List<Text> = ["0", "1", "4", "7", "9", "-", ".", ",", "/"]

// Types into the guide's example, on a score of 8.
fn first_score_after(keys: Str) -> Text {
  var form = Form.new(from_the_guide())
  _ = form.press("{to_score}{keys}")
  "{form.app.answers().scores[0][0] else panic("it should have a score")}"
}

// Starts from the guide's example, and returns the two rows of the ranking.
fn ranking_after(keys: Str) -> Text {
  var form = Form.new(from_the_guide())
  step_lines(form.press(keys)).filter(line => line.cut(' ').0 is "1" | "2").join(", ")
}

test "a range is typed from either end, and ? is the whole scale" {
  expect scores_after("4-7\r8-2\r?") == "4–7 2–8 1–9, . . ."
  expect scores_after("4-76") == "6 . ., . . ."
}

test "a half-typed range doesn't leak into another cell" {
  expect scores_after("4-\r7") == "4 7 ., . . ."
  expect scores_after("4-{down}7") == "4 . ., 7 . ."
  expect scores_after("4-{each(escape, "u", "\t{back_tab}")}7") == "7 . ., . . ."
}

test first_score_after {
  ".5"                 => "5"
  "-3"                 => "3–8"
  "4-10\r7"            => "7"
  "4-7u"               => "4"
  "4-p{escape}7"       => "7"
  "4-47"               => "7"
  "4-?7"               => "7"
  "4-e\r7"             => "7"
  "4-aTabs\r{escape}7" => "7"
}

test "a half-typed range outlasts a key that edits nothing and moves nowhere" {
  expect first_score_after("-{each("z", ".", "0", "u", left, "t{escape}", "a\r")}3") == "3–8"
}

test "a second digit still corrects the first, and a range isn't refused" {
  expect scores_after("12\r4-7") == "2 4–7 ., . . ."
  expect not screen_after("{two_designs}{each("12", "4-7")}").contains(off_the_scale)
}

test "a mark after a dash refuses nothing, but ends the run" {
  expect scores_after("4-.") == "4 . ., . . ." and scores_after("4-.10") == "4 . ., . . ."
}

test "a name can have digits and marks" {
  expect decision_after("{two_designs}aPlan 1.0/10\r\r").designs[2] == "Plan 1.0/10"
  expect decision_after("{three_criteria}\t3t0.5\r").title == "0.5"
}

test "a number off the scale is refused, and leaves nothing to undo" {
  (step, number) = (
    each(to_compare, to_score),
    each("10", "7.5", "7,25", "4-10", "1/3", "2.5", "0.5", "-10", "7.5-9"),
  )

  var form = Form.new(from_the_guide())
  screen = form.press("{step}{number}")
  expect screen.contains(off_the_scale) and not screen.contains("enter next")
  expect form.app.decision() == from_the_guide() and not form.app.can_undo()

  var untouched = Form.new(from_the_guide())
  expect form.press("\r") == untouched.press(step)
}

test "a blank answer stays blank after a refused number" {
  expect scores_after("10\r") == ". . ., . . ."
  expect decision_after("{three_criteria}\t1/3\r") == decision_after(three_criteria)
}

test ranking_after {
  "{to_score}10\r9\r\t"      => "1 Tabs 7.75, 2 Wizard 5.50 5.25–5.75"
  "{to_score}10\t"           => "1 Tabs 7.00, 2 Wizard 5.50 5.25–5.75"
  "{to_compare}1/3\rr\t\t\t" => "1 Wizard 6.50 5.75–7.25, 2 Tabs 5.00"
  "{to_compare}1/3r\t\t\t"   => "1 Wizard 6.50 5.75–7.25, 2 Tabs 5.00"
  "{to_compare}r10\t\t\t"    => "1 Wizard 6.50 5.75–7.25, 2 Tabs 5.00"
  "{to_compare}r10u\t\t\t"   => "1 Tabs 7.00, 2 Wizard 5.50 5.25–5.75"
}

test "the Enter that ends a refusal doesn't end a revisit" {
  var form = Form.new(tabs_or_wizard("2 9 2"))
  revisit = form.press("\t\t\r")
  expect form.press("10\r") == revisit and form.press("\r").contains("[Review]")
}

// `careful` is given the same keys as `form`, except for each number that should be refused.
test "the form ends up as if a refused number had never been typed" (picks: [(Bool, u8); 60]) {
  set_time_limit(120s)
  var form = Form.new(ann_and_bo()), careful = Form.new(ann_and_bo())
  start = "\r{each(to_compare, to_score)}"
  _ = form.press(start)
  var expected = careful.press(start), run = "", is_refused = false
  for (is_number, pick) in picks {
    key = if is_number {
      number_keys[pick % number_keys.size]
    } else {
      all_keys[pick % all_keys.size]
    }

    screen = form.press(key)
    is_asking = careful.app.prompt is none
      and (expected.contains("Which matters more") or expected.contains("How well does"))
    if "0.,/".contains(key) and run.bytes.last() is some('0'..='9') {
      (run, is_refused) = ("", true)
      expected = careful.press(escape)  // Trying again doesn't finish a half-typed range.
    } else if is_asking and not is_refused and "0123456789-".contains(key) {
      run.add(key)
    } else if not (is_refused and number_keys.has(key)) {
      expected = careful.press(if is_refused and key == "\r" { "" } else { run + key })
      (run, is_refused) = ("", false)
      expect screen == expected
    }

    expect screen.contains(off_the_scale) == is_refused
    if run.is_empty() { expect form.app.decision() == careful.app.decision() }
  }

  // The same edits are left to undo.
  _ = careful.press(run)
  while careful.app.can_undo() {
    form.app.undo()
    careful.app.undo()
    expect form.app.decision() == careful.app.decision()
  }

  expect not form.app.can_undo()
}
