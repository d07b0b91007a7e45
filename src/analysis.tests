import random
import ./decision { Cell }
import ./ratio { times }
import ./samples { Crowd, Large, Sample, compared, copying, ranked_of, scored, shaped, team }
import ./score { Score, between, exactly }

fn places(decision: Decision) -> List<Size> {
  ranked_of(decision).standings.map(standing => standing.place)
}

test "the ranking waits for criteria, connections, designs and scores, in that order" {
  expect Analysis.of(Decision.new()).outcome is :waiting(:no_criteria)

  islands = compared(4, [(0, 1, times(2)), (2, 3, times(2))])
  expect Analysis.of(scored(islands, [[exactly(5)]])).outcome is :waiting(:unconnected(_))

  var decision = compared(2, [(0, 1, times(2))])
  expect Analysis.of(decision).outcome is :waiting(:no_designs)
  decision.add_design("Tabs")
  decision.set_score(0, Cell { design: 0, criterion: 0 }, exactly(5))
  expect Analysis.of(decision).outcome
    == :waiting(:unscored(MissingScore { cell: Cell { design: 0, criterion: 1 }, person: none }))
}

test "a design that's worse on every criterion is strictly behind" (
  sample: Sample,
  own: [Score; 6],
) {
  better = own.map(score => between(max(score.low, 2), max(score.high, 2)))
  worse = better.map(score => between(score.low - 1, score.high))
  expect places(scored(sample.connected(), [worse, better])) == [2, 1]
}

// The weights are a·b, b and 1, over their sum, and most of those can't be held exactly.
test "every tie under a chain of answers is shown as one" {
  (a, b) = (each(1..=8), each(1..=8))
  chain = compared(3, [(0, 1, times(a)), (1, 2, times(b))])
  rows = [[2, 1, 1], [1, 1 + a, 1], [1, a, 1 + b], [1, 1, 1]]
  expect places(scored(chain, rows.map(row => row.map(points => exactly(points))))) == [1, 1, 1, 4]
}

test "swapping scores between criteria that matter equally is a tie" (one: Score, other: Score) {
  third = times(each(1..=9))
  twins = compared(4, [
    (0, 2, third),
    (1, 2, third),
    (0, 3, times(7)),
    (1, 3, times(7)),
    (2, 3, times(2)),
  ])
  expect places(scored(twins, [[one, other, one, one], [other, one, one, one]])) == [1, 1]
}

// With no answer to spare, the weights have just the ratios that were given. So if one criterion
// matters k times as much as another, a point on the first is worth k points on the second.
test "trading points at the rate that the team gave is a tie" (large: Large, pick: u8) {
  decision = shaped(large.count + 1, each(:steep, :tree), large.seed)
  answered = decision.pairs()
    .filter_map(pair => (pair, try decision.answers[0].comparison(pair.first, pair.second)))
  (pair, ratio) = answered[pick % answered.size]
  rows = [(pair.first, ratio.denominator), (pair.second, ratio.numerator)].map(((at, halves)) => {
    var row = List.filled(decision.criteria.size, exactly(1))
    row[at] = between(1 + halves / 2, 1 + halves.ceil_div(2))
    row
  })

  expect places(scored(decision, rows)) == [1, 1]
}

// Every tenth criterion matters as much as the next 9 together, which are all rounded the same way.
// The scores are as far apart as they can be, so the errors add up.
test "a tie survives when the rounding of most weights favors one side" {
  count = 10 * each(1..=12)
  star = compared(
    count,
    List.filled_by(count - 1, at => (0, at + 1, times(if at % 10 == 9 { 1 } else { 9 }))),
  )
  rows = [(9, 1), (1, 9)].map(((heavy, light)) => [exactly(heavy)] + List.filled(9, exactly(light)))
  expect places(scored(star, rows)) == [1, 1]
}

test "a design that's worse on every criterion is strictly behind, in a large decision" (
  large: Large,
  own: [Score; 7],
) {
  better = own.map(score => between(max(score.low, 2), max(score.high, 2)))
  worse = better.map(score => between(score.low - 1, score.high))
  expect places(scored(large.decision(), [worse, better])) == [2, 1]
}

// Without the first criterion, which has 8/9 of the weight, the two would tie but for rounding.
test "drawing level isn't an upset, though the rounding has been scaled up" {
  (count, at) = (each(12, 40), each(1..11))
  chain = compared(count, List.filled_by(count - 1, first => (first, first + 1, times(9))))
  var rows = List.filled(2, List.filled(count, exactly(1)))
  rows[0][at] = between(1, 2)
  rows[1][at + 1] = between(5, 6)
  rows[each(0, 1)][0] = exactly(9)
  expect Analysis.of(scored(chain, rows)).outcome is :ranked(ranked) and ranked.upsets[0] is none
}

fn check_same_result(one: Decision, other: Decision) {
  (first, second) = (Analysis.of(one), Analysis.of(other))
  expect first.outcome is :ranked(_) and first.outcome == second.outcome
  expect first.weighing == second.weighing and first.circles == second.circles
}

test "the order of the people, and people who answer nothing, change nothing" (
  crowd: Crowd,
  silent: u8,
) {
  var order = List<Size?>.filled_by(crowd.people, at => some(at)), rng = random.new(crowd.seed)
  order.grow_by(silent % 30, none)
  rng.shuffle(edit order)
  check_same_result(crowd.complete(), copying(crowd.complete(), order))
}

test "people who all give the same answers get the result of one" (large: Large, others: u8) {
  decision = large.contest()
  check_same_result(decision, copying(decision, List<Size?>.filled(2 + others % 30, some(0))))
}

// Each person's two scores have the same middle, but the team's ends are rounded differently.
test "designs that everyone scores alike tie, in a team of any size" (crowd: Crowd, size: u8) {
  var decision = copying(
    crowd.complete(),
    List<Size?>.filled_by(crowd.people + size % 40, at => some(at % crowd.people)),
  )
  twin = decision.designs.size
  decision.add_design("Twin")
  for person in 0..decision.answers.size {
    for criterion in 0..crowd.count {
      given = decision.answers[person].scores[0][criterion] else continue
      narrower = if given.low < given.high { between(given.low + 1, given.high - 1) } else { given }
      decision.set_score(person, Cell { design: twin, criterion }, narrower)
    }
  }

  expect places(decision)[twin] == places(decision)[0]
}

// A and B matter equally. Twice as many people score B, so one person's extra point on A is worth
// two on B.
test "a tie survives the rounding of the means of many people" {
  scorers = each(1..=40)
  var people = List<(Text, Text)>.filled_by(2 * scorers, at => {
    ("P{at}", if at < scorers { "| 1 1 | 1 1" } else { "| . 1 | . 1" })
  })

  people[0].1 = "1 | 2 1 | 1 3"
  expect places(team("A B", "Tabs Wizard", people)) == [1, 1]
}

test "there's a ranking just when no criterion is unscored or half scored" (
  crowd: Crowd,
  cleared: List<(u8, u8, u8)>,
) {
  var decision = crowd.complete()
  for (person, design, criterion) in cleared.first_items(4) {
    cell = Cell { design: design % decision.designs.size, criterion: criterion % crowd.count }
    decision.set_score(person % crowd.people, cell, none)
  }

  // For each criterion, how many designs each person has scored.
  counts = List.filled_by(crowd.count, at => {
    decision.answers.map(own => own.scores.count(row => row[at] is not none))
  })

  all = decision.designs.size
  match Analysis.of(decision).outcome {
    :ranked(_) =>
      expect counts.all(row => row.has(all) and row.all(count => count == 0 or count == all))
    :waiting(:unscored(MissingScore { cell, person: some(person) })) =>
      expect counts[cell.criterion][person] > 0 and decision.answers[person].score(cell) is none
    :waiting(:unscored(missing)) => expect counts[missing.cell.criterion].sum() == 0
    :waiting(_) => panic("only scores were cleared")
  }
}
