import random
import ./model { Model }
import ./ratio { times }
import ./samples {
  Crowd, Large, Sample, ann_and_bo, careful_and_careless, circular_alone, circular_together,
  compared, layout_decision, ranked_of, record_of, scored, shaped, tabs_or_wizard, team,
}
import ./score { between, exactly }
import ./sensitivity { Upset }

const enough = "These answers are consistent enough."

test "the record gives the ranking and the smallest change that alters the winner" {
  (report, _) = record_of(layout_decision()).cut_text("\n\n## Data")
  expect report == """
    # Which layout?

    <!-- scorecard rewrites all but the notes that you add at the end. -->

    **D1 wins.**

    The smallest change that alters the winner: lowering C0 from 75.0% past 50.0% (-25.0 percentage points) puts D0 ahead of D1.

    ## Ranking

    | Place | Design | Total | Range     |
    | ----- | ------ | ----- | --------- |
    | 1     | D1     | 6.50  |           |
    | 2     | D0     | 5.00  | 4.75–5.25 |

    ## Weights

    Each row moves one weight, while the others keep their proportions.

    | Criterion | Weight | Tips at | Change | In favor of |
    | --------- | ------ | ------- | ------ | ----------- |
    | C0        | 75.0%  | 50.0%   | -25.0  | D0          |
    | C1        | 25.0%  | 50.0%   | +25.0  | D0          |

    ## Comparisons

    - C0 matters 3× as much as C1

    ## Scores

    1 is worst and 9 is best. A range counts as its middle.

    | Design | C0 | C1  |
    | ------ | -- | --- |
    | D0     | 4  | 7–9 |
    | D1     | 7  | 5   |
    """
}

test "a record has no ranking while the comparisons are unconnected" {
  text = record_of(scored(compared(2, []), [[exactly(9)], [exactly(1)]]))
  expect text.contains("No ranking yet. No comparisons connect C0 with C1 yet.")
  expect not text.contains("wins") and not text.contains("## Ranking")
}

test "a record shows ties, circles and disagreements" {
  circle = compared(3, [(0, 1, times(2)), (1, 2, times(2)), (2, 0, times(2))])
  text = record_of(scored(circle, [[exactly(5)], [between(4, 6)]]))
  expect text.contains("**D0 and D1 tie for first.**") and text.contains("| =1    | D1")
  expect text.contains("- C0 > C1 > C2 > C0")
  expect text.contains("- C0 matters 2× as much as C1, but the other answers favor C1 by 4×.")
}

test "a record lists every circle, with or without a ranking" (sample: Sample) {
  decision = scored(sample.decision(), List.filled(each(0, 2), [exactly(5)]))
  analysis = Analysis.of(decision)
  text = record_of(decision)
  listed = text.lines().filter(line => line.starts_with("- ") and line.contains(" > "))
  expect listed.map(line => line.replace(" = ", " > ")) == analysis.circles.map(circle => {
    "- {circle.members.map(at => "C{at}").join(" > ")} > C{circle.members[0]}"
  })

  is_doubtful = analysis.outcome is :ranked(_) and not listed.is_empty()
  expect text.contains("The weights rest on {listed.size} circular judgment") == is_doubtful
}

// Returns the cells of the table in that section, without its headings.
fn table_in(text: Str, heading: Str) -> List<List<Text>> {
  (_, some(rest)) = text.cut_text("## {heading}\n") else panic("there's no such section")
  lines = rest.cut_text("\n## ").0.lines().filter(line => line.starts_with("|"))
  lines[2..].map(line => line[1..line.size - 1].split('|').map(cell => "{cell.trim()}"))
}

fn shows_percent(text: Str, weight: Int) -> Bool {
  text.trim_suffix("%").to_float() is some(shown) and (shown - F64(weight) / 1e6).abs() < 0.050001
}

fn check_report(decision: Decision) {
  :weighed(fit) = Analysis.of(decision).weighing else panic("it should have weights")
  ranked = ranked_of(decision)
  model = Model.of(fit.weights.map(weight => Int(weight)), decision)
  text = record_of(decision)
  expect text.lines().has("**{model.verdict()}**")
  expect text.lines().first_where(line => line.starts_with("Within")).map(line => "{line}")
    == model.caution()

  rows = table_in(text, "Ranking")
  expect rows == model.ranking(decimals: rows[0][2].size - 2)
  expect every at in 1..rows.size {
    (rows[at][2] == rows[at - 1][2]) == (rows[at][0] == rows[at - 1][0])
  }

  for row in rows { check_total_is_in_range(row) }

  weight_rows = table_in(text, "Weights")
  expect weight_rows.size == model.weights.size
  for at, row in weight_rows {
    check_upset(model, at, ranked.upsets[at])
    check_weight_row(row, at, model.weights[at], ranked.upsets[at])
  }

  least = ranked.upsets.filter_map(found => found).min_by(upset => upset.change.abs())
  expect text.lines().has(smallest_change_from(least, weight_rows))
  check_changes_can_be_made(text, ranked.upsets)
}

// A tied design shows the highest total in its tie, which may be above its own range.
fn check_total_is_in_range(row: [Text]) {
  (low, some(high)) = row[3].cut_text("–") else return
  [lowest, total, highest] =
    [low, row[2], high].filter_map(shown => shown.to_float()) else panic("they should be numbers")
  expect lowest <= total and (total <= highest or row[0].starts_with("="))
}

// A reader can tell which way to move each weight, and is never sent off the scale.
fn check_changes_can_be_made(text: Str, upsets: [Upset?]) {
  for at, row in table_in(text, "Weights") {
    upset = upsets[at] else continue
    expect row[3].starts_with(if upset.change > 0 { "+" } else { "-" })
  }

  if text.cut_text(" past ").1 is some(rest) {
    expect rest.cut('%').0.to_float() is some(tip) and 0.0 < tip < 100.0
  }
}

// Ranks again at the change, at one unit less in each direction, and at every tenth of the scale.
fn check_upset(model: Model, criterion: Size, found: Upset?) {
  (weight, whole) = (model.weights[criterion], model.weights.sum())
  distance = found.map(upset => upset.change.abs()) else (whole + 1)
  for change in List.filled_by(11, tenths => whole * tenths / 10 - weight)
      + [distance - 1, 1 - distance] {
    if change.abs() < distance and 0 <= weight + change <= whole {
      expect not model.is_upset_by(criterion, change)
    }
  }

  upset = found else return
  after = model.places_after(criterion, upset.change)
  expect model.places()[upset.winner] == 1 and after[upset.winner] > 1 and after[upset.rival] == 1
}

fn check_weight_row(row: [Text], criterion: Size, weight: Int, found: Upset?) {
  expect row[0] == "C{criterion}" and shows_percent(row[1], weight)
  if found is some(upset) {
    expect shows_percent(row[2], weight + upset.change) and row[4] == "D{upset.rival}"
    expect if upset.change.abs() < 50_000 {
      row[3][1..] == `\<0.1`
    } else {
      shows_percent(row[3], upset.change)
    }
  } else {
    expect row[2..] == ["never", "", ""]
  }
}

// The sentence has to agree with its criterion's row in the table.
fn smallest_change_from(least: Upset?, weight_rows: [List<Text>]) -> Text {
  upset = least else return "No change to any one weight would alter the winner."
  [name, weight, tip, change, rival] = weight_rows[upset.criterion] else panic("a row has 5 cells")
  verb = if upset.change > 0 { "raising" } else { "lowering" }
  amount: Text = if change[1..] == `\<0.1` {
    "by less than 0.1 percentage points"
  } else {
    "{if tip is "0.0%" | "100.0%" { "to" } else { "past" }} {tip} ({change} percentage points)"
  }

  effect = "puts {rival} ahead of D{upset.winner}"
  "The smallest change that alters the winner: {verb} {name} from {weight} {amount} {effect}."
}

test "the report agrees with a plain model" (large: Large) { check_report(large.contest()) }

test "the report agrees with a plain model for a team" (crowd: Crowd) {
  check_report(crowd.complete())
}

// From about the seventh criterion on, a point is worth less than the margin.
test "the report agrees with a plain model where totals form runs" {
  check_report(Large { count: each(7, 9), shape: :steep, seed: u32(each(0..150)) }.contest())
}

// One design leads on the heaviest criterion, and the other only on the lightest.
test "the report agrees with a plain model where a weight tips near the end of its scale" {
  count = each(2..=7)
  var rows = List.filled(2, List.filled(count, exactly(1)))
  rows[0][0] = exactly(each(2..=9))
  rows[1][count - 1] = between(1, each(2, 9))
  check_report(scored(shaped(count, :steep, seed: 1), rows))
}

// This is the hardest case for the search, as designs keep moving into each other's gaps.
test "the report agrees with a plain model when 100 designs are in one run" {
  var rng = random.new(1), rows = List.filled(100, List.filled(5, exactly(5)))
  for edit row in rows {
    for _ in 5..40 { row.push(between(rng.between(1, 9), rng.between(1, 9))) }
  }

  decision = scored(compared(40, List.filled_by(39, at => (at, at + 1, times(9)))), rows)
  expect table_in(record_of(decision), "Ranking").all(row => row[0] == "=1")
  check_report(decision)
}

test "a team's record has its dissent, its means and each person's answers" {
  (_, some(rest)) =
    record_of(ann_and_bo()).cut_text("| +25.0  | Wizard      |\n\n") else panic("it has weights")
  expect rest.cut_text("\n\n## Data").0 == """
    ## Each person's own winner

    - Ann: Tabs wins.
    - Bo: Wizard wins.

    ## Pairs on which people differ most

    - Clarity to Effort: Ann says 9, Bo says 1

    ## Scores on which people differ most

    - Tabs on Clarity: Ann says 9, Bo says 7
    - Tabs on Effort: Ann says 3, Bo says 5
    - Wizard on Effort: Ann says 5–7, Bo says 7–9

    ## The team's comparisons

    - Clarity matters 3× as much as Effort

    ## The team's scores

    1 is worst and 9 is best. A range counts as its middle.

    | Design | Clarity | Effort |
    | ------ | ------- | ------ |
    | Tabs   | 8       | 4      |
    | Wizard | 5       | 6–8    |

    ## Answers from Ann

    ### Comparisons

    - Clarity matters 9× as much as Effort

    ### Scores

    1 is worst and 9 is best. A range counts as its middle.

    | Design | Clarity | Effort |
    | ------ | ------- | ------ |
    | Tabs   | 9       | 3      |
    | Wizard | 5       | 5–7    |

    ## Answers from Bo

    ### Comparisons

    - Clarity matters as much as Effort

    ### Scores

    1 is worst and 9 is best. A range counts as its middle.

    | Design | Clarity | Effort |
    | ------ | ------- | ------ |
    | Tabs   | 7       | 5      |
    | Wizard | 5       | 7–9    |
    """
}

test "the team's answers aren't rounded to the scale, and cancel exactly" {
  text = record_of(team("A B C", "Tabs", [
    ("Ann", "2 2 | 1 2-3"),
    ("Bo", "3 1 | 2 3"),
    ("Cy", "1/6 | 2"),
  ]))
  expect text.contains(
    "## The team's comparisons\n\n- A matters as much as B\n- A matters 1.41× as much as C\n"
  )
  expect table_in(text, "The team's scores") == [["Tabs", "1.67", "2.5–3", ""]]
}

test "a team's record says whose each circle is" {
  expect record_of(circular_together())
    .contains("## Circular judgments\n\n- A > B > C > A, in the team's comparisons\n\n")
  expect record_of(circular_alone())
    .contains("## Circular judgments\n\n- A > B > C > A, in Ann's own answers\n\n")
  expect record_of(circular_alone()).contains("""
    ## The team's comparisons

    - A matters 2× as much as B
    - A matters 2× as much as C
    - B matters 2× as much as C
    """)
}

test "under each name is what that person's record would say alone" (crowd: Crowd) {
  decision = crowd.decision()
  text = record_of(decision)
  for person, name in decision.people {
    alone = record_of(decision.only(person))
    sections = alone.split_text("\n## ")
      .filter(part => ["Answers", "Comparisons", "Scores"].any(start => part.starts_with(start)))
    opening: Text = if alone.contains(enough) { "{enough}\n\n" } else { "" }
    expect text.contains("\n## Answers from {name}\n\n{opening}### {sections.join("\n### ")}\n## ")

    circles = alone.lines().filter(line => line.contains(" > "))
    verdict = alone.lines()
      .first_where(line => line.starts_with("**"))
      .map(line => "{line.trim_chars("*")}")
    if crowd.people > 1 {
      expect text.lines().has("- {name}: {verdict else "incomplete"}")
      expect text.lines().filter_map(
        line => line.strip_suffix(", in {name}'s own answers").map(start => "{start}")
      ) == circles.map(line => "{line}")
    } else {
      expect not text.contains("own winner") and not text.contains("differ most")
    }
  }
}

fn complaint_count(text: Str) -> Size { text.count(", but the other answers ") }

test "answers that are consistent enough get a line in place of the complaints" {
  text = record_of(tabs_or_wizard(each("2 3 2", "2 2 2", "2 8 2", "1/2 1/2 1/2", "1/2 1/8 1/2")))
  expect text.contains(" |\n\n{enough}\n\n## Comparisons\n") and text.count(" as much as ") == 3
  expect complaint_count(text) == 0 and not text.contains("disagree")
  expect table_in(text, "Scores") == [["Tabs", "8", "4", "5"], ["Wizard", "5", "7", "6"]]
}

test "answers that are too far off, agree or are unconnected don't get the line" {
  (answers, complaints) = each(("2 9 2", 3), ("2 4 2", 0), ("2 . 2", 0), ("2 . .", 0))
  text = record_of(tabs_or_wizard(answers))
  expect complaint_count(text) == complaints and not text.contains(enough)
}

test "the milder disagreements are listed along with one that's too far off" {
  text = record_of(team("Clarity Effort Cost Speed", "", [("Ann", "2 3 2 2 4 2")]))
  expect complaint_count(text) == 6 and not text.contains(enough)
}

test "the line is only under the name of the person who earned it" {
  text = record_of(careful_and_careless())
  expect text.contains("## Answers from Ann\n\n{enough}\n\n### Comparisons\n")
  expect text.contains("## Answers from Bo\n\n### Answers that disagree, the worst first\n")
  expect text.count(enough) == 1 and complaint_count(text) == 3
  expect table_in(text, "Ranking") == [["1", "Tabs", "6.52", ""], ["2", "Wizard", "5.68", ""]]
}

test "someone whose own comparisons are unconnected isn't judged, though the team's connect" {
  text = record_of(team("A B C D", "", [("Ann", "2 3 2"), ("Bo", ". . . 2")]))
  expect complaint_count(text) == 0 and not text.contains(enough)
}

test "a circle is still recorded when the answers are consistent enough" {
  text = record_of(tabs_or_wizard("2 1 1"))
  expect text.contains("- Clarity > Effort = Cost = Clarity\n\n{enough}\n")
  expect text.contains("The weights rest on 1 circular judgment.")
}
