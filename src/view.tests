// These tests type into the form, with no terminal.
import ./decision { Decision }
import ./form {
  Form, all_keys, back_tab, backspace, clear_line, decision_after, down, escape, large_screen, left,
  plain_lines, right, scores_after, screen_after, three_criteria, two_designs, up,
}
import ./ratio { times }
import ./samples { Sample, compared, scored }
import ./score { exactly }

test "criteria are added one after another, renamed and removed" {
  expect screen_after("").contains("Press a to list your criteria")
  expect decision_after(three_criteria).criteria == ["Clarity", "Effort", "Consistency"]
  expect decision_after("{three_criteria}{up}e{clear_line}Cost\r{up}x").criteria
    == ["Cost", "Consistency"]
}

test "a refused name stays in the prompt, with the reason" {
  expect screen_after("aEffort\reffort\r").contains("That name is already in the list.")
  expect decision_after("aEffort\reffort\rs\r").criteria == ["Effort", "efforts"]
  expect screen_after("t{clear_line}\r").contains("Type a name first.")
}

test "Esc drops what was typed, and shortcuts are plain letters in a name" {
  expect decision_after("aqux\rhalf{escape}").criteria == ["qux"]
}

test "the title can be changed" {
  expect screen_after("t{clear_line}Which editor?\r").starts_with(" Which editor?")
}

test "the title's prompt starts empty until a title has been set" {
  expect decision_after("tSettings page\r").title == "Settings page"
  expect decision_after("tSettings page\rts\r").title == "Settings pages"
  expect decision_after("tSettings page\rutMenu\r").title == "Menu"
}

test "u undoes one edit at a time" {
  expect decision_after("{three_criteria}xxu").criteria == ["Clarity", "Effort"]
  expect decision_after("{three_criteria}uuuu") == Decision.new()
}

test "Tab and Shift-Tab change the step, except while a name is being typed" {
  expect screen_after("\t").contains("List at least two criteria")
  expect screen_after("\t{back_tab}").contains("[Criteria]")
  expect screen_after("a\t").contains("[Criteria]")
}

test "a digit answers a comparison, which is shown both ways round" {
  screen = screen_after("{three_criteria}\t3")
  expect screen.contains("Clarity matters 3× as much as Effort")
  expect screen.contains(" 3  Clarity to Effort") and screen.contains("1/3  Effort to Clarity")
}

test "r reverses an answer, a digit then keeps its side, and x clears it" {
  expect screen_after("{three_criteria}\t3r").contains("Effort matters 3× as much as Clarity")
  expect screen_after("{three_criteria}\t3r7").contains("1/7  Clarity to Effort")
  expect decision_after("{three_criteria}\t3rr") == decision_after("{three_criteria}\t3")
  expect decision_after("{three_criteria}\t3x") == decision_after(three_criteria)
}

test "the arrows slide toward the criterion that matters more, and stop at 9" {
  expect screen_after("{three_criteria}\t{right}").contains("Effort matters 2× as much as Clarity")
  expect screen_after("{three_criteria}\t{right}{left}").contains("matters as much as Effort")
  expect screen_after("{three_criteria}\t8{left}{left}").contains("Clarity matters 9× as much")
}

test "Enter goes on to the next pair" {
  expect screen_after("{three_criteria}\t\r5").contains("Clarity matters 5× as much as Consistency")
}

test "the form names a gap in the comparisons, and g goes to it" {
  var form = Form.new()
  expect form.press("{three_criteria}\t3")
    .contains("1 of 3 answered. No comparisons connect Clarity with Consistency yet.")
  expect form.press("g2").contains("2 of 3 answered. Every criterion is connected.")
}

test "designs are added, renamed and removed, once there are criteria" {
  expect screen_after("\t\t\t").contains("List your criteria first.")
  expect screen_after(two_designs).contains("How well does Tabs do on Clarity?")
  expect decision_after("{two_designs}{down}es\r{up}x").designs == ["Wizards"]
  expect screen_after("{two_designs}{down}xx").contains("Press a to list the designs")
}

test "digits score a cell, and Enter goes along each row" {
  expect scores_after("7\r25\r\r9") == "7 5 ., 9 . ."
  expect scores_after("{down}{down}{left}{right}3") == ". . ., . 3 ."
  expect scores_after("7{backspace}") == ". . ., . . ."
}

test "the table turns to the page of criteria that has the selected cell" {
  var form = Form.new(size: (40, 24))
  expect not form.press(two_designs).contains("Consistency")
  expect form.press("{right}{right}").contains("Criteria 3 to 3 of 3")
}

test "Enter alone leads from step to step" {
  expect screen_after("{three_criteria}\r2\r\r3\r\r").contains("[Score]")
}

test "a small screen still shows the steps, and the answer that disagrees most" {
  var form = Form.new(size: (50, 18))
  screen = form.press("{three_criteria}\t3\r2r\r1\r")
  expect screen.contains("Result") and screen.contains("6× off")
}

test "no keys break the form, and undo always gets back to the start" (
  picks: List<u8>,
  size: (u8, u8),
) {
  var form = Form.new(size: (size.0 % 100, size.1 % 40))
  _ = form.press("{two_designs}8\r4\r4\r5-7\r7\r7\r")
  for pick in picks.first_items(60) { _ = form.press(all_keys[pick % all_keys.size]) }
  _ = form.press(escape)
  while form.app.can_undo() { _ = form.press("u") }
  expect form.app.decision() == Decision.new()
}

test "each pair's row shows its own answer, and the reciprocal of that" (sample: Sample) {
  decision = sample.decision()
  var form = Form.new(decision, large_screen)
  lines = plain_lines(form.press("\t"))
  for pair in decision.pairs() {
    (one, other) = ("C{pair.first}", "C{pair.second}")
    (forward, backward): (Text, Text) = match decision.answers[0].comparison(
      pair.first, pair.second,
    ) {
      some(given) if given.numerator > 1 => ("{given.numerator}", "1/{given.numerator}")
      some(given) if given.denominator > 1 => ("1/{given.denominator}", "{given.denominator}")
      some(_) => ("1", "1")
      none => ("?", "?")
    }

    expect lines.has("{forward} {one} to {other} {backward} {other} to {one}")
  }
}

test "r gives the exact reciprocal of any answer, and the mark moves across" {
  strength = each(2..=9)
  var form = Form.new(compared(2, [(0, 1, times(strength))]), large_screen)
  expect form.press("\t").contains("[{strength}] {strength - 1}")
  expect form.press("r").contains("{strength - 1}[{strength}]")
  expect form.app.decision().answers[0].comparison(1, 0) == times(strength)
}

test "the table shows each design's own scores, and marks the selected one" {
  lines = plain_lines(screen_after("{two_designs}8\r4-6\r\r5\r7\r2{left}"))
  expect lines.has("Tabs 8 4–6") and lines.has("Wizard 5 [7] 2")
}

test "a design can't be renamed to another's name" {
  expect screen_after("{two_designs}e{clear_line}WIZARD\r").contains("already in the list")
}

test "an edit that changes nothing isn't a step to undo" {
  expect scores_after("77u") == ". . ., . . ."
}

test "removing a criterion moves the selection off its pairs" {
  expect screen_after("{three_criteria}\t\r\r{back_tab}x\t4")
    .contains("Clarity matters 4× as much as Effort")
}

test "a question names its criteria, though the names are long" {
  criteria =
    "aEase of long-term maintenance for our team\rEase of long-term maintenance for customers\r\r"
  expect screen_after("{criteria}\t3").contains("customers")
  expect screen_after("{criteria}\t\t\taSingle page with a sidebar\r\r{right}")
    .contains("customers")
}

// Names that begin with this many words in common, and so are up to 57 characters long.
type SharedWords = Int where 0 <= it <= 11

test "each step shows the ends of the names that it asks or reports about" (
  in_criteria: SharedWords,
  in_designs: SharedWords,
) {
  rows = [9, 5, 1].map(points => List.filled(3, exactly(points)))
  var decision = scored(compared(3, [(0, 2, times(2)), (1, 2, times(3))]), rows)
  for at in 0..3 {
    decision.rename_criterion(at, "{"very ".repeat(in_criteria)}C{at}")
    decision.rename_design(at, "{"very ".repeat(in_designs)}D{at}")
  }

  var form = Form.new(decision)
  for ends in ["C0 C1", "C0 C1 C2", "D0 C0", "D0 D1 D2 C0 C1 C2", "C0 C1 C2"] {
    var screen = form.press("\t")
    if form.app.step is :result { screen.add(form.press(down.repeat(12))) }
    for end in ends.words() { expect screen.contains(end) }
  }
}

// Checks how much of each bar on the screen is filled, to within a cell.
fn check_bars(screen: Str, percents: [Int]) {
  bars = screen.lines().filter(line => line.contains("█"))
  expect bars.size == percents.size
  for at, bar in bars {
    (filled, empty) = (bar.count("█"), bar.count("░"))
    expect (100 * filled - percents[at] * (filled + empty)).abs() <= 100
  }
}

test "a bar shows a weight out of 100%, or a total out of 9" {
  check_bars(screen_after("{two_designs}{back_tab}"), [60, 30, 10])
  check_bars(screen_after("{two_designs}3\r3\r3\r9\r9\r9\r"), [100, 33])
}

test "the keys of the busiest steps fit on one line of 80 columns" {
  var form = Form.new()
  screen = form.press(each("{three_criteria}\t3", "{two_designs}5"))
  expect screen.lines().any(line => line.contains("enter next") and line.contains("q quit"))
  expect form.press("?r10")
    .lines()
    .any(line => line.contains("enter retry") and line.contains("q quit"))
}
