import ./ratio { times }
import ./samples { Sample, compared, scored }
import ./score { between, exactly }

fn places(decision: Decision) -> List<Size> {
  :ranked(ranked) = Analysis.of(decision).outcome else panic("it should have a ranking")
  ranked.standings.map(standing => standing.place)
}

test "the ranking waits for criteria, connections, designs and scores, in that order" {
  expect Analysis.of(Decision.new()).outcome is :waiting(:no_criteria)

  islands = compared(4, [(0, 1, times(2)), (2, 3, times(2))])
  expect Analysis.of(scored(islands, [[exactly(5)]])).outcome is :waiting(:unconnected(_))

  var decision = compared(2, [(0, 1, times(2))])
  expect Analysis.of(decision).outcome is :waiting(:no_designs)
  decision.add_design("Tabs")
  decision.set_score(Cell { design: 0, criterion: 0 }, exactly(5))
  expect Analysis.of(decision).outcome == :waiting(:unscored(Cell { design: 0, criterion: 1 }))
}

test "a design that's worse on every criterion is strictly behind" (
  sample: Sample,
  own: [Score; 6],
) {
  better = own.map(score => between(max(score.low, 2), max(score.high, 2)))
  worse = better.map(score => between(score.low - 1, score.high))
  expect places(scored(sample.connected(), [worse, better])) == [2, 1]
}

// The weights are a·b, b and 1, over their sum, and most of those can't be held exactly.
test "every tie under a chain of answers is shown as one" {
  (a, b) = (each(1..=8), each(1..=8))
  chain = compared(3, [(0, 1, times(a)), (1, 2, times(b))])
  rows = [[2, 1, 1], [1, 1 + a, 1], [1, a, 1 + b], [1, 1, 1]]
  expect places(scored(chain, rows.map(row => row.map(points => exactly(points))))) == [1, 1, 1, 4]
}

test "swapping scores between criteria that matter equally is a tie" (one: Score, other: Score) {
  third = times(each(1..=9))
  twins = compared(4, [
    (0, 2, third),
    (1, 2, third),
    (0, 3, times(7)),
    (1, 3, times(7)),
    (2, 3, times(2)),
  ])
  expect places(scored(twins, [[one, other, one, one], [other, one, one, one]])) == [1, 1]
}
