// These tests type into the form, with no terminal.
import ./decision { Decision }
import ./form {
  Form, all_keys, as_person, back_tab, backspace, clear_line, decision_after, down, escape, home,
  large_screen, left, line_with, plain_lines, right, scores_after, screen_after, three_criteria,
  two_designs, up,
}
import ./ratio { times }
import ./samples { Crowd, Sample, ann_and_bo, compared, scored, team }
import ./score { exactly }

test "criteria are added one after another, renamed and removed" {
  expect screen_after("").contains("Press a to list your criteria")
  expect decision_after(three_criteria).criteria == ["Clarity", "Effort", "Consistency"]
  expect decision_after("{three_criteria}{up}e{clear_line}Cost\r{up}x").criteria
    == ["Cost", "Consistency"]
}

test "a refused name stays in the prompt, with the reason" {
  expect screen_after("aEffort\reffort\r").contains("That name is already in the list.")
  expect decision_after("aEffort\reffort\rs\r").criteria == ["Effort", "efforts"]
  expect screen_after("t{clear_line}\r").contains("Type a name first.")
}

test "Esc drops what was typed, and shortcuts are plain letters in a name" {
  expect decision_after("aqux\rhalf{escape}").criteria == ["qux"]
}

test "the title can be changed" {
  expect screen_after("t{clear_line}Which editor?\r").starts_with(" Which editor?")
}

test "the title's prompt starts empty until a title has been set" {
  expect decision_after("tSettings page\r").title == "Settings page"
  expect decision_after("tSettings page\rts\r").title == "Settings pages"
  expect decision_after("tSettings page\rutMenu\r").title == "Menu"
}

test "u undoes one edit at a time" {
  expect decision_after("{three_criteria}xxu").criteria == ["Clarity", "Effort"]
  expect decision_after("{three_criteria}uuuu") == Decision.new()
}

test "Tab and Shift-Tab change the step, except while a name is being typed" {
  expect screen_after("\t").contains("List at least two criteria")
  expect screen_after("\t{back_tab}").contains("[Criteria]")
  expect screen_after("a\t").contains("[Criteria]")
}

test "a digit answers a comparison, which is shown both ways round" {
  screen = screen_after("{three_criteria}\t3")
  expect screen.contains("Clarity matters 3× as much as Effort")
  expect screen.contains(" 3  Clarity to Effort") and screen.contains("1/3  Effort to Clarity")
}

test "r reverses an answer, a digit then keeps its side, and x clears it" {
  expect screen_after("{three_criteria}\t3r").contains("Effort matters 3× as much as Clarity")
  expect screen_after("{three_criteria}\t3r7").contains("1/7  Clarity to Effort")
  expect decision_after("{three_criteria}\t3rr") == decision_after("{three_criteria}\t3")
  expect decision_after("{three_criteria}\t3x") == decision_after(three_criteria)
}

test "the arrows slide toward the criterion that matters more, and stop at 9" {
  expect screen_after("{three_criteria}\t{right}").contains("Effort matters 2× as much as Clarity")
  expect screen_after("{three_criteria}\t{right}{left}").contains("matters as much as Effort")
  expect screen_after("{three_criteria}\t8{left}{left}").contains("Clarity matters 9× as much")
}

test "Enter goes on to the next pair" {
  expect screen_after("{three_criteria}\t\r5").contains("Clarity matters 5× as much as Consistency")
}

test "the form names a gap in the comparisons, and g goes to it" {
  var form = Form.new()
  expect form.press("{three_criteria}\t3")
    .contains("1 of 3 answered. No comparisons connect Clarity with Consistency yet.")
  expect form.press("g2").contains("2 of 3 answered. Every criterion is connected.")
}

test "designs are added, renamed and removed, once there are criteria" {
  expect screen_after("\t\t\t").contains("List your criteria first.")
  expect screen_after(two_designs).contains("How well does Tabs do on Clarity?")
  expect decision_after("{two_designs}{down}es\r{up}x").designs == ["Wizards"]
  expect screen_after("{two_designs}{down}xx").contains("Press a to list the designs")
}

test "digits score a cell, and Enter goes along each row" {
  expect scores_after("7\r25\r\r9") == "7 5 ., 9 . ."
  expect scores_after("{down}{down}{left}{right}3") == ". . ., . 3 ."
  expect scores_after("7{backspace}") == ". . ., . . ."
}

test "the table turns to the page of criteria that has the selected cell" {
  var form = Form.new(size: (40, 24))
  expect not form.press(two_designs).contains("Consistency")
  expect form.press("{right}{right}").contains("Criteria 3 to 3 of 3")
}

test "Enter alone leads from step to step" {
  expect screen_after("{three_criteria}\r2\r\r3\r\r").contains("[Score]")
}

test "a small screen still shows the steps, and the answer that disagrees most" {
  var form = Form.new(size: (50, 18))
  screen = form.press("{three_criteria}\t3\r2r\r1\r")
  expect screen.contains("Result") and screen.contains("6× off")
}

test "no keys break the form, and undo always gets back to the start" (
  picks: List<u8>,
  size: (u8, u8),
) {
  var form = Form.new(size: (size.0 % 100, size.1 % 40))
  _ = form.press("{two_designs}8\r4\r4\r5-7\r7\r7\r")
  for pick in picks.first_items(60) { _ = form.press(all_keys[pick % all_keys.size]) }
  _ = form.press(escape)
  while form.app.can_undo() { _ = form.press("u") }
  expect form.app.decision() == Decision.new()
}

test "each pair's row shows its own answer, and the reciprocal of that" (sample: Sample) {
  decision = sample.decision()
  var form = Form.new(decision, large_screen)
  lines = plain_lines(form.press("\t"))
  for pair in decision.pairs() {
    (one, other) = ("C{pair.first}", "C{pair.second}")
    (forward, backward): (Text, Text) = match decision.answers[0].comparison(
      pair.first, pair.second,
    ) {
      some(given) if given.numerator > 1 => ("{given.numerator}", "1/{given.numerator}")
      some(given) if given.denominator > 1 => ("1/{given.denominator}", "{given.denominator}")
      some(_) => ("1", "1")
      none => ("?", "?")
    }

    expect lines.has("{forward} {one} to {other} {backward} {other} to {one}")
  }
}

test "r gives the exact reciprocal of any answer, and the mark moves across" {
  strength = each(2..=9)
  var form = Form.new(compared(2, [(0, 1, times(strength))]), large_screen)
  expect form.press("\t").contains("[{strength}] {strength - 1}")
  expect form.press("r").contains("{strength - 1}[{strength}]")
  expect form.app.decision().answers[0].comparison(1, 0) == times(strength)
}

test "the table shows each design's own scores, and marks the selected one" {
  lines = plain_lines(screen_after("{two_designs}8\r4-6\r\r5\r7\r2{left}"))
  expect lines.has("Tabs 8 4–6") and lines.has("Wizard 5 [7] 2")
}

test "a design can't be renamed to another's name" {
  expect screen_after("{two_designs}e{clear_line}WIZARD\r").contains("already in the list")
}

test "an edit that changes nothing isn't a step to undo" {
  expect scores_after("77u") == ". . ., . . ."
}

test "removing a criterion moves the selection off its pairs" {
  expect screen_after("{three_criteria}\t\r\r{back_tab}x\t4")
    .contains("Clarity matters 4× as much as Effort")
}

test "a question names its criteria, though the names are long" {
  criteria =
    "aEase of long-term maintenance for our team\rEase of long-term maintenance for customers\r\r"
  expect screen_after("{criteria}\t3").contains("customers")
  expect screen_after("{criteria}\t\t\taSingle page with a sidebar\r\r{right}")
    .contains("customers")
}

// Names that begin with this many words in common, and so are up to 57 characters long.
type SharedWords = Int where 0 <= it <= 11

test "each step shows the ends of the names that it asks or reports about" (
  in_criteria: SharedWords,
  in_designs: SharedWords,
) {
  rows = [9, 5, 1].map(points => List.filled(3, exactly(points)))
  var decision = scored(compared(3, [(0, 2, times(2)), (1, 2, times(3))]), rows)
  for at in 0..3 {
    decision.rename_criterion(at, "{"very ".repeat(in_criteria)}C{at}")
    decision.rename_design(at, "{"very ".repeat(in_designs)}D{at}")
  }

  var form = Form.new(decision)
  for ends in ["C0 C1", "C0 C1 C2", "D0 C0", "D0 D1 D2 C0 C1 C2", "C0 C1 C2"] {
    var screen = form.press("\t")
    if form.app.step is :result { screen.add(form.press(down.repeat(12))) }
    for end in ends.words() { expect screen.contains(end) }
  }
}

// Checks how much of each bar on the screen is filled, to within a cell.
fn check_bars(screen: Str, percents: [Int]) {
  bars = screen.lines().filter(line => line.contains("█"))
  expect bars.size == percents.size
  for at, bar in bars {
    (filled, empty) = (bar.count("█"), bar.count("░"))
    expect (100 * filled - percents[at] * (filled + empty)).abs() <= 100
  }
}

test "a bar shows a weight out of 100%, or a total out of 9" {
  check_bars(screen_after("{two_designs}{back_tab}"), [60, 30, 10])
  check_bars(screen_after("{two_designs}3\r3\r3\r9\r9\r9\r"), [100, 33])
}

test "each person enters their own answers" {
  var form = Form.new()
  _ = form.press("aClarity\rEffort\r\r\r9\r\raTabs\rWizard\r\r9\r3\r5\r5-7\r")
  expect form.press("paAnn\rBo\r\r").contains("Answering as Ann")
  expect form.press("\r\t\t").contains("0 of 1 answered")
  _ = form.press("1\r\r7\r5\r5\r7-9\r")
  expect form.app.decision() == ann_and_bo()
}

test "p opens the list on any step, Esc goes back, and the step says who is answering" {
  var form = Form.new(ann_and_bo())
  expect form.press("").contains("Who is answering?")
  _ = form.press("{down}\r")
  for _ in Step.all {
    screen = form.press("\t")
    expect screen.contains("Answering as Bo")
      and screen.contains("p: people")
      and screen.contains("q quit")
    expect form.press("p").contains("Who is answering?")
    expect ui.highlighted_text(form.frame()).contains("Bo")
    expect form.press("{up}{escape}") == screen
  }
}

test "with nobody named nobody is shown, and one person's record opens on the first step" {
  expect not screen_after("p\r{escape}").contains("Answering")
  var form = Form.new(team("Clarity", "", [("Ann", "")]))
  expect form.press("").contains("What matters") and form.press("").contains("Answering as Ann")
}

test "people are renamed and removed, but not the last, and their names can't repeat" {
  var form = Form.new(ann_and_bo())
  expect form.press("aann\r").contains("That name is already in the list.")
  expect form.press("{escape}{down}eb\r{up}x").contains("The last person can't be removed.")
  expect form.press("x").contains("Answering as Bob")
  expect form.app.decision().answers == [ann_and_bo().answers[1]]
}

// Cy is second of three, and answering. Returns who is answering after these keys.
fn answering_after(keys: Str) -> Text {
  var form = Form.new(team("A B", "Tabs", [("Ann", "2"), ("Cy", "3"), ("Bo", "4")]))
  line_with(form.press("{down}\r\t{keys}"), "Answering as").trim_prefix("Answering as ")
}

test answering_after {
  "p{up}x"                     => "Cy"
  "p{up}xu"                    => "Cy"
  "p{down}x"                   => "Cy"
  "p{down}xu"                  => "Cy"
  "px"                         => "Bo"
  "pxx"                        => "Ann"
  "pxu"                        => "Cy"
  "p{down}x{up}\ru"            => "Ann"
  "p{up}x{down}\ru"            => "Bo"
  "paDi\r\r\r"                 => "Di"
  "paDi\r\r\ru"                => "Cy"
  "5{as_person(0)}u"           => "Cy"
  "5{as_person(0)}pu"          => "Cy"
  "tMenu\r{as_person(0)}u"     => "Ann"
  "{back_tab}x{as_person(0)}u" => "Ann"
}

test "undo brings a person back, and switches to the one whose answer it changes" {
  var form = Form.new(ann_and_bo())
  expect line_with(form.press("{down}x{escape}{back_tab}"), "1 Tabs") == "1 Tabs 8.40"
  expect line_with(form.press("u"), "1 Tabs") == "1 Tabs 7.00"

  screen = form.press("{as_person(1)}{back_tab}1{as_person(0)}u")
  expect screen.contains("Answering as Bo") and plain_lines(screen).has("Tabs [7] 5")
  expect form.app.decision() == ann_and_bo()
}

test "a half-typed range or a revisit doesn't carry over to another person" {
  var form = Form.new(team("A B C", "Tabs", [("Ann", "2 1/2 2 | 4"), ("Bo", "3 1/2 2")]))
  expect form.press("\r\t\t\r").contains("the other answers")
  expect not form.press(as_person(1)).contains("the other answers")
  expect plain_lines(form.press("{as_person(0)}\t\t-{as_person(1)}7")).has("Tabs [7]")
}

// Leaves out the lines that say who is answering.
fn anonymous(screen: Str) -> List<Text> {
  screen.lines()
    .filter(line => not line.is_blank() and not line.contains("Answering as"))
    .map(line => "{line}")
}

test "Compare, Review and Score look as they would with only that person's answers" (
  crowd: Crowd,
  pick: u8,
) {
  (decision, person) = (crowd.decision(), pick % crowd.people)
  var together = Form.new(decision, large_screen)
  var apart = Form.new(decision.only(person), large_screen)
  _ = together.press("{escape}{as_person(person)}")
  for keys in ["\t", "\t", "\r", "{home}"] {
    expect anonymous(together.press(keys)) == anonymous(apart.press(keys))
  }

  together.app.go_to(:scores)
  apart.app.go_to(:scores)
  expect anonymous(together.press("")) == anonymous(apart.press(""))
}

// These keys answer, move about and undo, but don't edit what's shared.
const answering_keys: List<Text> = [
  "\t",
  back_tab,
  up,
  down,
  left,
  right,
  backspace,
  "\r",
  "1",
  "4",
  "9",
  "-",
  "?",
  "g",
  "r",
  "u",
  "p",
]

test "a key changes only the answers of the person who is then shown as answering" (
  crowd: Crowd,
  picks: List<u8>,
) {
  var form = Form.new(crowd.decision())
  for pick in picks.first_items(60) {
    before = copy form.app.decision()
    screen = form.press(answering_keys[pick % answering_keys.size])
    for person, own in form.app.decision().answers {
      expect own == before.answers[person] or plain_lines(screen).has("Answering as P{person}")
    }
  }
}

test "the keys of the busiest steps fit on one line of 80 columns" {
  var form = Form.new()
  screen = form.press(each("{three_criteria}\t3", "{two_designs}5"))
  expect screen.lines().any(line => line.contains("enter next") and line.contains("q quit"))
  expect form.press("?r10")
    .lines()
    .any(line => line.contains("enter retry") and line.contains("q quit"))
}

test "the next person gets the same question, unless they haven't begun that step" {
  var form = Form.new(team("A B C", "Tabs", [("Ann", "2 | 5"), ("Bo", "3"), ("Cy", "| 6")]))
  _ = form.press("\r\t{down}{as_person(1)}4{as_person(2)}7")
  _ = form.press("\t\t{right}{as_person(0)}8{as_person(1)}9")
  expect form.app.decision()
    == team("A B C", "Tabs", [("Ann", "2 | 5 8"), ("Bo", "3 4 | 9"), ("Cy", "7 | 6")])
}
