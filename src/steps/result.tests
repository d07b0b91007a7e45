import /src/decision { Decision }
import /src/form {
  Form, as_person, back_tab, backspace, down, large_screen, line_with, plain_lines, screen_after,
  step_lines, three_criteria, to_score, two_designs,
}
import /src/samples {
  Large, ann_and_bo, circular_alone, circular_together, from_the_guide, ranked_of, shared_out, team,
}

fn result_of(decision: Decision) -> List<Text> {
  var form = Form.new(decision, large_screen)
  step_lines(form.press(back_tab))
}

fn has_rows(lines: [Text], rows: [List<Text>]) -> Bool {
  block = rows.map(row => row.filter(cell => not cell.is_empty()).join(" ")).join("\n")
  lines.join("\n").contains("\n{block}\n")
}

test "the result says what's missing, and Enter goes there" {
  var form = Form.new()
  expect form.press("{two_designs}5\r5\r5\r5\t").contains("Wizard has no score for Effort.")
  expect form.press("\r").contains("How well does Wizard do on Effort?")
}

test "a missing score is one person's once they're named, and they get no own winner" {
  var form = Form.new(from_the_guide())
  expect step_lines(form.press("{to_score}{backspace}\t"))
    == ["No ranking yet. Tabs has no score for Clarity."]
  expect step_lines(form.press("paAnn\r\r\r"))
    == ["No ranking yet. Ann hasn't scored Tabs on Clarity."]
  expect step_lines(form.press("{back_tab}{down}{backspace}\t"))
    == ["No ranking yet. Nobody has scored the designs on Clarity."]
}

test "Enter goes to a half-scored criterion as the person who left it" {
  var form = Form.new(shared_out())
  waiting = form.press("{down}\r{back_tab}{back_tab}6{as_person(0)}\t")
  expect waiting.contains("Answering as Ann")
    and waiting.contains("Bo hasn't scored Wizard on Clarity.")

  screen = form.press("\r")
  expect screen.contains("Answering as Bo")
    and screen.contains("How well does Wizard do on Clarity?")
  expect form.press("8\t").contains("Wizard wins.")
}

test "the ranking goes when a comparison that connected the criteria is cleared" {
  var form = Form.new()
  expect form.press("{two_designs}8\r4\r4\r5\r7\r7\r").contains("Tabs wins.")
  screen = form.press("\t\tx\t\t\t")
  expect screen.contains("No ranking yet.") and not screen.contains("Tabs")
}

test "the ranking shows totals and ranges, and who could still win" {
  screen = screen_after("{two_designs}8\r4\r4\r3-7\r7\r7\r")
  expect line_with(screen, "1 Tabs") == "1 Tabs 6.40"
  expect line_with(screen, "2 Wizard") == "2 Wizard 5.80 4.60–7.00"
  expect screen.contains("Within the ranges of the scores, Wizard could win instead.")
}

test "top marks total 9, though six equal weights round up" {
  screen = screen_after("aA\rB\rC\rD\rE\rF\r\r\t{"g1".repeat(5)}\t\taTabs\r\r{"9\r".repeat(6)}")
  expect line_with(screen, "1 Tabs") == "1 Tabs 9.00"
}

test "a tie is shown as a tie" {
  screen = screen_after("{two_designs}5\r3\r4\r4\r5\r4\r")
  expect screen.contains("Tabs and Wizard tie for first.")
  expect line_with(screen, "1 Tabs") == "=1 Tabs 4.30"
    and line_with(screen, "1 Wizard") == "=1 Wizard 4.30"
}

test "the result gives the smallest change, and where each weight tips" {
  screen = screen_after("{two_designs}8\r4\r4\r5\r7\r7\r")
  expect screen.words()
    .list()
    .join(" ")
    .contains(
      "lowering Clarity from 60.0% past 50.0% (-10.0 percentage points) puts Wizard ahead of Tabs."
    )
  expect line_with(screen, "30.0%") == "Effort 30.0% 41.7% +11.7 Wizard"
}

test "a winner that's best on everything can't be tipped" {
  screen = screen_after("{two_designs}8\r8\r7\r5\r7\r7\r")
  expect screen.contains("No change to any one weight would alter the winner.")
  expect line_with(screen, "30.0%") == "Effort 30.0% never"
}

test "the slightest change breaks a tie" {
  screen = screen_after("{two_designs}5\r3\r4\r4\r5\r4\r")
  expect screen.words().list().join(" ").contains("by less than 0.1 percentage points")
  expect line_with(screen, "10.0%") == "Consistency 10.0% never"
}

test "the weight that takes the smallest change is the one in bold" {
  var form = Form.new()
  expect form.press("{two_designs}6\r5\r1\r5\r5\r6\r").contains("raising Consistency")
  bold = form.frame().runs().map(line => {
    line.filter(run => run.style.bold).map(run => run.text).join("")
  })

  expect bold.filter(line => line.contains("%")) is [only] and only.contains("Consistency")
}

test "a ranking that rests on a circle says so" {
  screen = screen_after("{three_criteria}\t3\r2r\r1\r\taTabs\r\r5\r5\r5\r")
  expect screen.contains("The weights rest on 1 circular judgment.")
  expect screen.contains("Circular: Clarity > Effort = Consistency > Clarity")
}

// record.tests compares these words with a model.
test "the result shows the same words and rows as the record" (large: Large) {
  decision = large.contest()
  var form = Form.new(decision, large_screen)
  lines = plain_lines(form.press(back_tab))
  ranked = ranked_of(decision)
  expect lines.has(wording.verdict(decision, ranked))
  expect lines.has(wording.smallest_change(decision, ranked))
  expect wording.cautions(form.app.analysis(), ranked).all(caution => lines.has(caution))
  expect has_rows(lines, wording.ranking_rows(decision, ranked)
    .map(row => [row.place, row.name, row.total, row.range]))
  expect has_rows(lines, [wording.weight_headings] + wording.weight_rows(decision, ranked))
}

test "the result gives each person's winner, and who said what where they differ" {
  expect result_of(ann_and_bo()).join("\n") == """
    Tabs wins.
    The smallest change that alters the winner: lowering Clarity from 75.0% past 50.0% (-25.0 percentage points) puts Wizard ahead of Tabs.
    1 Tabs 7.00
    2 Wizard 5.50 5.25–5.75
    Criterion Weight Tips at Change In favor of
    Clarity 75.0% 50.0% -25.0 Wizard
    Effort 25.0% 50.0% +25.0 Wizard
    Each person's own winner
    - Ann: Tabs wins.
    - Bo: Wizard wins.
    Pairs on which people differ most
    - Clarity to Effort: Ann says 9, Bo says 1
    Scores on which people differ most
    - Tabs on Clarity: Ann says 9, Bo says 7
    - Tabs on Effort: Ann says 3, Bo says 5
    - Wizard on Effort: Ann says 5–7, Bo says 7–9
    """
}

test "answers that cancel make a tie for the team, whatever each person's winner" {
  lines = result_of(team("Clarity Effort", "Tabs Wizard", [
    ("Ann", "2 | 1 2 | 2 2"),
    ("Bo", "3 | 2 2 | 2 2"),
    ("Cy", "1/6 | 2 3 | 2 2"),
  ]))
  expect lines[0] == "Tabs and Wizard tie for first."
    and lines[2..4] == ["=1 Tabs 2.00", "=1 Wizard 2.00"]
  expect lines[8..11]
    == ["- Ann: Wizard wins.", "- Bo: Tabs and Wizard tie for first.", "- Cy: Tabs wins."]
}

test "people who share out the questions are incomplete, and don't differ" {
  expect result_of(shared_out()).last_items(3)
    == ["Each person's own winner", "- Ann: incomplete", "- Bo: incomplete"]
}

test "the result warns of a circle that only the team has" {
  lines = result_of(circular_together())
  expect lines.filter(line => line.lower_ascii().contains("circular")) == [
    "The weights rest on 1 circular judgment in the team's comparisons.",
    "Circular: A > B > C > A, in the team's comparisons",
  ]

  expect ["A", "B", "C"].all(name => lines.has("{name} 33.3% never"))
}

test "one person's circle is in the result and in their review, but not in another's" {
  lines = result_of(circular_alone())
  expect lines.filter(line => line.lower_ascii().contains("circular"))
    == ["Circular: A > B > C > A, in Ann's own answers"]
  expect lines[4..7] == ["A 49.3% never", "B 31.1% never", "C 19.6% never"]
  expect lines.last_items(2)
    == ["Pairs on which people differ most", "- A to C: Ann says 1/2, Bo says 8"]

  var form = Form.new(circular_alone())
  expect form.press("\t\t").contains("A > B > C > A")
  expect not form.press(as_person(1)).contains("circular")
}

test "dissent is shown before there's a ranking, but not for one person" {
  var decision = team("A B C", "", [("Ann", "2 1/2 2"), ("Bo", "2 8")])
  expect result_of(decision).first_items(3) == [
    "No ranking yet. There are no designs.",
    "Circular: A > B > C > A, in Ann's own answers",
    "Each person's own winner",
  ]

  decision.remove_person(1)
  expect result_of(decision) == ["No ranking yet. There are no designs."]
}

test "all of eight people's dissent can be read at 80 by 24" {
  name = "Alexandra Featherstonehaugh-Cholmondeley"
  people = List<(Text, Text)>.filled_by(8, at => {
    ("{name} {at}", "{at + 2} 1/{at + 2} {at + 2} | {at + 1}-9 {at + 1} {at + 1} | 5 5 5")
  })

  decision = team("Clarity Effort Consistency", "Tabs Wizard", people)
  var form = Form.new(decision)
  for at in 0..8 { expect form.press("").contains("{name} {at}") }

  // Each line has to be whole on some screen, once its rows are joined.
  var screens: List<Text> = [plain_lines(form.press(back_tab)).join(" ")]
  for _ in 0..90 { screens.push(plain_lines(form.press(down)).join(" ")) }
  lines = wording.all_circles(form.app.findings())
    + wording.dissent(form.app.findings()).flat_map(section => section.lines)
  expect lines.size == 9 + 8 + 3 + 3
  for line in lines {
    expect screens.any(screen => screen.replace(" ", "").contains(line.replace(" ", "")))
  }
}
