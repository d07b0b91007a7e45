import ./decision { Cell }
import ./ratio { times }
import ./samples { Large, Sample, compared, scored, shaped }
import ./score { Score, between, exactly }

fn places(decision: Decision) -> List<Size> {
  :ranked(ranked) = Analysis.of(decision).outcome else panic("it should have a ranking")
  ranked.standings.map(standing => standing.place)
}

test "the ranking waits for criteria, connections, designs and scores, in that order" {
  expect Analysis.of(Decision.new()).outcome is :waiting(:no_criteria)

  islands = compared(4, [(0, 1, times(2)), (2, 3, times(2))])
  expect Analysis.of(scored(islands, [[exactly(5)]])).outcome is :waiting(:unconnected(_))

  var decision = compared(2, [(0, 1, times(2))])
  expect Analysis.of(decision).outcome is :waiting(:no_designs)
  decision.add_design("Tabs")
  decision.set_score(0, Cell { design: 0, criterion: 0 }, exactly(5))
  expect Analysis.of(decision).outcome
    == :waiting(:unscored(MissingScore { cell: Cell { design: 0, criterion: 1 }, person: none }))
}

test "a design that's worse on every criterion is strictly behind" (
  sample: Sample,
  own: [Score; 6],
) {
  better = own.map(score => between(max(score.low, 2), max(score.high, 2)))
  worse = better.map(score => between(score.low - 1, score.high))
  expect places(scored(sample.connected(), [worse, better])) == [2, 1]
}

// The weights are a·b, b and 1, over their sum, and most of those can't be held exactly.
test "every tie under a chain of answers is shown as one" {
  (a, b) = (each(1..=8), each(1..=8))
  chain = compared(3, [(0, 1, times(a)), (1, 2, times(b))])
  rows = [[2, 1, 1], [1, 1 + a, 1], [1, a, 1 + b], [1, 1, 1]]
  expect places(scored(chain, rows.map(row => row.map(points => exactly(points))))) == [1, 1, 1, 4]
}

test "swapping scores between criteria that matter equally is a tie" (one: Score, other: Score) {
  third = times(each(1..=9))
  twins = compared(4, [
    (0, 2, third),
    (1, 2, third),
    (0, 3, times(7)),
    (1, 3, times(7)),
    (2, 3, times(2)),
  ])
  expect places(scored(twins, [[one, other, one, one], [other, one, one, one]])) == [1, 1]
}

// With no answer to spare, the weights have just the ratios that were given. So if one criterion
// matters k times as much as another, a point on the first is worth k points on the second.
test "trading points at the rate that the team gave is a tie" (large: Large, pick: u8) {
  decision = shaped(large.count + 1, each(:steep, :tree), large.seed)
  answered = decision.pairs()
    .filter_map(pair => (pair, try decision.answers[0].comparison(pair.first, pair.second)))
  (pair, ratio) = answered[pick % answered.size]
  rows = [(pair.first, ratio.denominator), (pair.second, ratio.numerator)].map(((at, halves)) => {
    var row = List.filled(decision.criteria.size, exactly(1))
    row[at] = between(1 + halves / 2, 1 + halves.ceil_div(2))
    row
  })

  expect places(scored(decision, rows)) == [1, 1]
}

// Every tenth criterion matters as much as the next 9 together, which are all rounded the same way.
// The scores are as far apart as they can be, so the errors add up.
test "a tie survives when the rounding of most weights favors one side" {
  count = 10 * each(1..=12)
  star = compared(
    count,
    List.filled_by(count - 1, at => (0, at + 1, times(if at % 10 == 9 { 1 } else { 9 }))),
  )
  rows = [(9, 1), (1, 9)].map(((heavy, light)) => [exactly(heavy)] + List.filled(9, exactly(light)))
  expect places(scored(star, rows)) == [1, 1]
}

test "a design that's worse on every criterion is strictly behind, in a large decision" (
  large: Large,
  own: [Score; 7],
) {
  better = own.map(score => between(max(score.low, 2), max(score.high, 2)))
  worse = better.map(score => between(score.low - 1, score.high))
  expect places(scored(large.decision(), [worse, better])) == [2, 1]
}

// Without the first criterion, which has 8/9 of the weight, the two would tie but for rounding.
test "drawing level isn't an upset, though the rounding has been scaled up" {
  (count, at) = (each(12, 40), each(1..11))
  chain = compared(count, List.filled_by(count - 1, first => (first, first + 1, times(9))))
  var rows = List.filled(2, List.filled(count, exactly(1)))
  rows[0][at] = between(1, 2)
  rows[1][at + 1] = between(5, 6)
  rows[each(0, 1)][0] = exactly(9)
  expect Analysis.of(scored(chain, rows)).outcome is :ranked(ranked) and ranked.upsets[0] is none
}
