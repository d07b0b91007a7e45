import ./decision { Name }
import ./ratio { times }
import ./samples { Sample, compared, scored }
import ./score { Score, between, exactly }

fn example() -> Decision {
  var decision =
    scored(compared(2, [(0, 1, times(3))]), [[exactly(4), between(7, 9)], [exactly(7), exactly(5)]])
  decision.title = "Which layout?"
  decision
}

fn written(decision: Decision, notes: Str = "") -> Text { render(Analysis.of(decision), notes) }

test "the record gives the ranking and the smallest change that alters the winner" {
  (report, _) = written(example()).cut_text("\n\n## Data")
  expect report == """
    # Which layout?

    <!-- scorecard rewrites all but the notes that you add at the end. -->

    **D1 wins.**

    The smallest change that alters the winner: lowering C0 from 75.0% past 50.0% (-25.0 percentage points) puts D0 ahead of D1.

    ## Ranking

    | Place | Design | Total | Range     |
    | ----- | ------ | ----- | --------- |
    | 1     | D1     | 6.50  |           |
    | 2     | D0     | 5.00  | 4.75–5.25 |

    ## Weights

    Each row moves one weight, while the others keep their proportions.

    | Criterion | Weight | Tips at | Change | In favor of |
    | --------- | ------ | ------- | ------ | ----------- |
    | C0        | 75.0%  | 50.0%   | -25.0  | D0          |
    | C1        | 25.0%  | 50.0%   | +25.0  | D0          |

    ## Comparisons

    - C0 matters 3× as much as C1

    ## Scores

    1 is worst and 9 is best. A range counts as its middle.

    | Design | C0 | C1  |
    | ------ | -- | --- |
    | D0     | 4  | 7–9 |
    | D1     | 7  | 5   |
    """
}

test "a record has no ranking while the comparisons are unconnected" {
  text = written(scored(compared(2, []), [[exactly(9)], [exactly(1)]]))
  expect text.contains("No ranking yet. No comparisons connect C0 with C1 yet.")
  expect not text.contains("wins") and not text.contains("## Ranking")
}

test "a record shows ties, circles and disagreements" {
  circle = compared(3, [(0, 1, times(2)), (1, 2, times(2)), (2, 0, times(2))])
  text = written(scored(circle, [[exactly(5)], [between(4, 6)]]))
  expect text.contains("**D0 and D1 tie for first.**") and text.contains("| =1    | D1")
  expect text.contains("- C0 > C1 > C2 > C0")
  expect text.contains("- C0 matters 2× as much as C1, but the other answers favor C1 by 4×.")
}

test "a record reopens as it was saved" (
  sample: Sample,
  rows: [[Score; 2]; 3],
  name: Name,
  notes: Text,
) {
  var decision = scored(sample.decision(), rows.map(row => row.map(given => given)))
  decision.title = name
  _ = decision.rename_design(0, name) catch :taken {}
  expect parse(written(decision, notes)) == Record { decision, notes }
}

test "names can't break a table or pass for the data" {
  var decision = example()
  decision.rename_design(0, "a|b <i>")
  decision.rename_design(1, "```scorecard")
  decision.rename_criterion(0, "```")
  notes = "\n```scorecard\nnull\n```\n"
  expect written(decision).contains(`| a\|b \<i> `)
  expect parse(written(decision, notes)) == Record { decision, notes }
}

test "a record with Windows line ends reopens" {
  expect parse(written(example()).replace("\n", "\r\n")) == Record { decision: example() }
}

test "an empty file is a new record, and any other file is refused" {
  expect parse("") == Record {}
  expect parse("# Shopping list\n") fails :not_a_record
  expect parse(written(example()).trim_suffix("```\n")) fails :not_a_record
}

test "data that breaks a rule is refused" {
  (good, bad) = each(
    (`"against":[]`, `"against":[null]`),
    (`"1/3"`, `"2/3"`),
    (`"1/3"`, `"1/0"`),
    (`"low":7,"high":9`, `"low":9,"high":7`),
    (`"scores":[`, `"scores":[null,`),
    (`"name":"D0"`, `"name":"\u001b"`),
    (`"title"`, `"heading"`),
  )

  expect parse(written(example()).replace(good, bad)) fails :damaged(_)
}
