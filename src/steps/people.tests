import /src/form {
  Form, as_person, back_tab, backspace, down, escape, home, large_screen, left, line_with,
  plain_lines, right, screen_after, up,
}
import /src/samples { Crowd, ann_and_bo, team }
import /src/selection { Step }

// These keys answer, move about and undo, but don't edit what's shared.
const answering_keys: List<Text> = [
  "\t",
  back_tab,
  up,
  down,
  left,
  right,
  backspace,
  "\r",
  "1",
  "4",
  "9",
  "-",
  "?",
  "g",
  "r",
  "u",
  "p",
]

// Cy is second of three, and answering. Returns who is answering after these keys.
fn answering_after(keys: Str) -> Text {
  var form = Form.new(team("A B", "Tabs", [("Ann", "2"), ("Cy", "3"), ("Bo", "4")]))
  line_with(form.press("{down}\r\t{keys}"), "Answering as").trim_prefix("Answering as ")
}

// Leaves out the lines that say who is answering.
fn anonymous(screen: Str) -> List<Text> {
  screen.lines()
    .filter(line => not line.is_blank() and not line.contains("Answering as"))
    .map(line => "{line}")
}

test "each person enters their own answers" {
  var form = Form.new()
  _ = form.press("aClarity\rEffort\r\r\r9\r\raTabs\rWizard\r\r9\r3\r5\r5-7\r")
  expect form.press("paAnn\rBo\r\r").contains("Answering as Ann")
  expect form.press("\r\t\t").contains("0 of 1 answered")
  _ = form.press("1\r\r7\r5\r5\r7-9\r")
  expect form.app.decision() == ann_and_bo()
}

test "p opens the list on any step, Esc goes back, and the step says who is answering" {
  var form = Form.new(ann_and_bo())
  expect form.press("").contains("Who is answering?")
  _ = form.press("{down}\r")
  for _ in Step.all {
    screen = form.press("\t")
    expect screen.contains("Answering as Bo")
      and screen.contains("p: people")
      and screen.contains("q quit")
    expect form.press("p").contains("Who is answering?")
    expect ui.highlighted_text(form.frame()).contains("Bo")
    expect form.press("{up}{escape}") == screen
  }
}

test "with nobody named nobody is shown, and one person's record opens on the first step" {
  expect not screen_after("p\r{escape}").contains("Answering")
  var form = Form.new(team("Clarity", "", [("Ann", "")]))
  expect form.press("").contains("What matters") and form.press("").contains("Answering as Ann")
}

test "people are renamed and removed, but not the last, and their names can't repeat" {
  var form = Form.new(ann_and_bo())
  expect form.press("aann\r").contains("That name is already in the list.")
  expect form.press("{escape}{down}eb\r{up}x").contains("The last person can't be removed.")
  expect form.press("x").contains("Answering as Bob")
  expect form.app.decision().answers == [ann_and_bo().answers[1]]
}

test answering_after {
  "p{up}x"                     => "Cy"
  "p{up}xu"                    => "Cy"
  "p{down}x"                   => "Cy"
  "p{down}xu"                  => "Cy"
  "px"                         => "Bo"
  "pxx"                        => "Ann"
  "pxu"                        => "Cy"
  "p{down}x{up}\ru"            => "Ann"
  "p{up}x{down}\ru"            => "Bo"
  "paDi\r\r\r"                 => "Di"
  "paDi\r\r\ru"                => "Cy"
  "5{as_person(0)}u"           => "Cy"
  "5{as_person(0)}pu"          => "Cy"
  "tMenu\r{as_person(0)}u"     => "Ann"
  "{back_tab}x{as_person(0)}u" => "Ann"
}

test "undo brings a person back, and switches to the one whose answer it changes" {
  var form = Form.new(ann_and_bo())
  expect line_with(form.press("{down}x{escape}{back_tab}"), "1 Tabs") == "1 Tabs 8.40"
  expect line_with(form.press("u"), "1 Tabs") == "1 Tabs 7.00"

  screen = form.press("{as_person(1)}{back_tab}1{as_person(0)}u")
  expect screen.contains("Answering as Bo") and plain_lines(screen).has("Tabs [7] 5")
  expect form.app.decision() == ann_and_bo()
}

test "the next person gets the same question, unless they haven't begun that step" {
  var form = Form.new(team("A B C", "Tabs", [("Ann", "2 | 5"), ("Bo", "3"), ("Cy", "| 6")]))
  _ = form.press("\r\t{down}{as_person(1)}4{as_person(2)}7")
  _ = form.press("\t\t{right}{as_person(0)}8{as_person(1)}9")
  expect form.app.decision()
    == team("A B C", "Tabs", [("Ann", "2 | 5 8"), ("Bo", "3 4 | 9"), ("Cy", "7 | 6")])
}

test "a half-typed range or a revisit doesn't carry over to another person" {
  var form = Form.new(team("A B C", "Tabs", [("Ann", "2 1/2 2 | 4"), ("Bo", "3 1/2 2")]))
  expect form.press("\r\t\t\r").contains("the other answers")
  expect not form.press(as_person(1)).contains("the other answers")
  expect plain_lines(form.press("{as_person(0)}\t\t-{as_person(1)}7")).has("Tabs [7]")
}

test "Compare, Review and Score look as they would with only that person's answers" (
  crowd: Crowd,
  pick: u8,
) {
  (decision, person) = (crowd.decision(), pick % crowd.people)
  var together = Form.new(decision, large_screen)
  var apart = Form.new(decision.only(person), large_screen)
  _ = together.press("{escape}{as_person(person)}")
  for keys in ["\t", "\t", "\r", "{home}"] {
    expect anonymous(together.press(keys)) == anonymous(apart.press(keys))
  }

  together.app.selection.go_to(:scores)
  apart.app.selection.go_to(:scores)
  expect anonymous(together.press("")) == anonymous(apart.press(""))
}

test "a key changes only the answers of the person who is then shown as answering" (
  crowd: Crowd,
  picks: List<u8>,
) {
  var form = Form.new(crowd.decision())
  for pick in picks.first_items(60) {
    before = copy form.app.decision()
    screen = form.press(answering_keys[pick % answering_keys.size])
    for person, own in form.app.decision().answers {
      expect own == before.answers[person] or plain_lines(screen).has("Answering as P{person}")
    }
  }
}
