import ./mean_ratio
import ./ratio { Ratio, times }
import ./samples { ann_and_bo, answer_as, compared, ranked_of, scored, shared_out }
import ./score { Score, between, exactly }

test "totals get more decimals when two would otherwise look tied" {
  chain = compared(4, [(0, 1, times(9)), (1, 2, times(9)), (2, 3, times(9))])
  five = exactly(5)
  decision = scored(chain, [[five], [five, five, five, exactly(6)], [five]])
  expect ranking_rows(decision, ranked_of(decision))
      .map(row => "{row.place} {row.name} {row.total}")
    == ["1 D1 5.001", "=2 D0 5.000", "=2 D2 5.000"]
}

test "a range has as many decimals as its total" {
  chain = compared(4, [(0, 1, times(9)), (1, 2, times(9)), (2, 3, times(9))])
  five = exactly(5)
  decision = scored(chain, [[five, five, five, between(5, 7)], [five]])
  rows = ranking_rows(decision, ranked_of(decision))
  expect rows[0].total == "5.001" and rows[0].range == "5.000–5.002"
}

// There's one criterion, and a design for each of these scores.
fn verdict_on(marks: [Int]) -> Text {
  decision = scored(compared(1, []), marks.map(mark => [exactly(mark)]))
  verdict(decision, ranked_of(decision))
}

test verdict_on {
  [5]             => "D0 wins."
  [5, 7, 5]       => "D1 wins."
  [7, 5, 7]       => "D0 and D2 tie for first."
  [7, 7, 7]       => "D0, D1 and D2 tie for first."
  [7, 7, 5, 7, 7] => "D0, D1, D3 and D4 tie for first."
}

// C6 has so little weight that each total is within the margin of the next, though D2 is more than
// that above D0. Raising any other weight only brings them closer.
test "a tie that's a run of totals is altered only by a change that parts it" {
  chain = compared(7, List.filled_by(6, at => (at, at + 1, times(9))))
  decision = scored(chain, [1, 5, 9].map(last => List.filled(6, exactly(5)) + [exactly(last)]))
  ranked = ranked_of(decision)
  expect verdict(decision, ranked) == "D0, D1 and D2 tie for first."
  expect smallest_change(decision, ranked)
    .ends_with("raising C6 from 0.0% by less than 0.1 percentage points puts D2 ahead of D0.")
  expect weight_rows(decision, ranked).map(row => row[3])
    == ["-0.5", "-4.3", "", "", "", "", "+<0.1"]
}

test "a weight that tips near the end of its scale isn't said to go past the end" {
  chain = compared(5, List.filled_by(4, at => (at, at + 1, times(9))))
  alike = List.filled(3, exactly(5))
  decision =
    scored(chain, [[exactly(9)] + alike + [exactly(5)], [exactly(1)] + alike + [between(5, 6)]])
  expect smallest_change(decision, ranked_of(decision))
    .ends_with("lowering C0 from 88.9% to 0.0% (-88.9 percentage points) puts D1 ahead of D0.")
}

test "the table says which way the slightest change goes" {
  decision =
    scored(compared(2, [(0, 1, times(1))]), [[exactly(9), exactly(1)], [exactly(1), exactly(9)]])
  expect weight_rows(decision, ranked_of(decision))[0] == ["C0", "50.0%", "50.0%", "+<0.1", "D0"]
}

test "every loser that could win is named, whatever its place" {
  rows: List<List<Score>> = [
    [between(6, 8)],
    [between(5, 8)],
    [exactly(6)],
    [between(1, 9)],
    [between(1, 7)],
  ]
  decision = scored(compared(1, []), rows)
  expect cautions(Analysis.of(decision), ranked_of(decision))
    == ["Within the ranges of the scores, D1, D3 and D4 could win instead."]
}

test "rivals that tie with each other are still named" {
  decision = scored(compared(1, []), [[between(3, 9)], [exactly(5)], [exactly(5)]])
  expect cautions(Analysis.of(decision), ranked_of(decision))
    == ["Within the ranges of the scores, D1 and D2 could win instead."]
}

// Words the mean of these answers for C0 to C1.
fn judgment_of(answers: [Str]) -> Text {
  ratio = mean_ratio.tally(answers.map(answer => Ratio.read(answer))).mean()
    else panic("there's an answer")
  judgment(compared(2, []), Pair { first: 0, second: 1 }, ratio)
}

test judgment_of {
  ["9", "1"]                                => "C0 matters 3× as much as C1"
  ["1/2", "1"]                              => "C1 matters 1.41× as much as C0"
  ["2", "3", "1/6"]                         => "C0 matters as much as C1"
  ["9", "9", "1/8", "1/5", "1/2", "1", "1"] => "C0 matters 1.002× as much as C1"
}

// The weights and then the ranking, or else what's missing.
fn summary(decision: Decision) -> Text {
  match Analysis.of(decision).outcome {
    :waiting(obstacle) => no_ranking(decision, obstacle)
    :ranked(ranked) => {
      rows =
        ranking_rows(decision, ranked).map(row => "{row.place} {row.name} {row.total} {row.range}")
      "{ranked.weights.map(weight => percent(weight)).join(" ")}: {rows.map(row => "{row.trim()}").join(", ")}"
    }
  }
}

test "the team is ranked by the means of its answers" {
  var decision = ann_and_bo()
  expect summary(decision) == "75.0% 25.0%: 1 Tabs 7.00, 2 Wizard 5.50 5.25–5.75"
  decision.remove_person(1)
  expect summary(decision) == "90.0% 10.0%: 1 Tabs 8.40, 2 Wizard 5.10 5.00–5.20"
}

test "different people's answers can together connect and score the criteria" {
  var decision = shared_out()
  expect summary(decision) == "57.1% 28.6% 14.3%: 1 Tabs 5.71, 2 Wizard 5.29"
  answer_as(edit decision, 1, ". . .")
  expect summary(decision) == "No ranking yet. No comparisons connect Clarity with Cost yet."
}

test "a criterion that's half scored, or that nobody has scored, holds the ranking back" {
  var decision = shared_out()
  answer_as(edit decision, 1, "| 6")
  expect summary(decision) == "No ranking yet. Bo hasn't scored Wizard on Clarity."
  answer_as(edit decision, 1, "| 6 | 8")
  expect summary(decision) == "57.1% 28.6% 14.3%: 1 Wizard 6.43, 2 Tabs 5.14"
  answer_as(edit decision, 1, "| 6 . | 8 .")
  expect summary(decision) == "No ranking yet. Nobody has scored the designs on Effort."
}
