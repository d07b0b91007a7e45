import ./decision { Decision }
import ./ratio { Ratio, times }
import ./samples { Crowd, Large, Sample, Shape, compared, shaped }

fn fit_of(decision: Decision) -> Fit {
  comparisons = Comparisons.of(decision)
  if links.missing_link(comparisons) is not none { panic("the test's comparisons are connected") }
  fit(comparisons)
}

fn weights_of(decision: Decision) -> List<Weight> { fit_of(decision).weights }

test "consistent answers give their own ratios, whether or not every pair is answered" {
  chain: List<(Int, Int, Ratio)> = [(0, 1, times(2)), (1, 2, times(3))]
  expect weights_of(compared(3, chain)) == [60_000_000, 30_000_000, 10_000_000]
  expect weights_of(compared(3, chain + [(0, 2, times(6))])) == [60_000_000, 30_000_000, 10_000_000]
}

test "one criterion has all of the weight" { expect weights_of(compared(1, [])) == [scale] }

test "an even circle gives equal weights" {
  circle = compared(3, [(0, 1, times(5)), (1, 2, times(5)), (2, 0, times(5))])
  expect weights_of(circle) == [33_333_333, 33_333_333, 33_333_333]
}

test "a long chain of the strongest answers doesn't overflow" {
  weights = weights_of(compared(40, List.filled_by(39, at => (at, at + 1, times(9)))))
  expect weights[0] == 88_888_889 and weights[1] == 9_876_543 and weights[39] == 0
}

test "with every pair answered, the weights are the geometric means" (sample: Sample) {
  var decision = sample.decision()
  for pair in decision.pairs() {
    if decision.answers[0].comparison(pair.first, pair.second) is none {
      decision.compare(0, pair.first, pair.second, times(2))
    }
  }

  means = List.filled_by(sample.count, row => {
    var product = 1.0
    for column in 0..sample.count {
      ratio = decision.answers[0].comparison(row, column) else continue
      product *= F64(ratio.numerator) / F64(ratio.denominator)
    }

    product.pow(1.0 / F64(sample.count))
  })

  for at, weight in weights_of(decision) {
    expect (F64(weight) - means[at] / means.sum() * F64(scale)).abs() < 0.501
  }
}

// The sum of squares is least where its slope is 0, which is where each criterion's errors cancel.
test "with pairs missing, each criterion's errors cancel" (sample: Sample) {
  decision = sample.connected()
  weights = weights_of(decision)
  for row in 0..sample.count {
    var product = 1.0
    for column in 0..sample.count {
      ratio = decision.answers[0].comparison(row, column) else continue
      product *= F64(ratio.numerator * weights[column]) / F64(ratio.denominator * weights[row])
    }

    expect (product - 1.0).abs() < 0.001
  }
}

// Another way to the same fit. It holds the first logarithm at 0, says that each other criterion's
// errors cancel, and solves those equations by elimination and substitution.
fn unrounded_weights(decision: Decision) -> List<F64> {
  count = decision.criteria.size
  var rows = List.filled(count, List.filled(count + 1, 0.0))
  for row in 1..count {
    for column in 0..count {
      given = decision.answers.filter_map(own => own.comparison(row, column))
      if given.is_empty() { continue }
      var product = 1.0
      for ratio in given { product *= F64(ratio.numerator) / F64(ratio.denominator) }
      rows[row][row] += 1.0
      rows[row][column] -= 1.0
      rows[row][count] += product.pow(1.0 / F64(given.size)).ln()
    }
  }

  for pivot in 1..count {
    for row in pivot + 1..count {
      factor = rows[row][pivot] / rows[pivot][pivot]
      for column in pivot..=count { rows[row][column] -= factor * rows[pivot][column] }
    }
  }

  var logs = List.filled(count, 0.0)
  for row in reverse 1..count {
    var rest = rows[row][count]
    for column in row + 1..count { rest -= rows[row][column] * logs[column] }
    logs[row] = rest / rows[row][row]
  }

  sizes = logs.map(log => log.exp())
  sizes.map(size => size / sizes.sum() * F64(scale))
}

// `ranking.rounding_keeps_a_tie` relies on this being at most 1.
fn worst_rounding(decision: Decision) -> F64 {
  (weights, unrounded) = (weights_of(decision), unrounded_weights(decision))
  List.filled_by(weights.size, at => (F64(weights[at]) - unrounded[at]).abs()).max()
    else panic("there's a criterion")
}

test "each weight is the nearest whole number, however uneven they are" (large: Large) {
  expect worst_rounding(large.decision()) < 0.501
}

test "a team's weights fit its geometric means, with each answered pair counted once" (
  crowd: Crowd,
) {
  expect worst_rounding(crowd.complete()) < 0.501
}

test "each weight is the nearest whole number, with 150 criteria" {
  expect worst_rounding(shaped(150, each(Shape.all), seed: 1)) < 0.501
}

// So lowering one weight to 0 scales the others' rounding by at most 10, which the margin allows
// for.
test "no weight among several is above 90%" (large: Large) {
  expect large.count == 1 or weights_of(large.decision()).all(weight => weight <= scale / 10 * 9)
}

// The criteria matter in the proportions 8, 4, 2, 2 and 1, and every pair says so.
fn consistent() -> Decision {
  sizes = [8, 4, 2, 2, 1]
  var decision = compared(sizes.size, [])
  for pair in decision.pairs() {
    decision.compare(0, pair.first, pair.second, times(sizes[pair.first] / sizes[pair.second]))
  }

  decision
}

test "consistent answers, and answers that nothing checks, don't disagree" {
  expect fit_of(consistent()).disagreements.is_empty()
  expect fit_of(compared(3, [(0, 1, times(9)), (2, 1, times(7))])).disagreements.is_empty()
}

test "a single slip is the first disagreement" {
  var decision = consistent()
  slip = decision.pairs()[each(0..10)]
  decision.compare(0, slip.first, slip.second, times(3).reciprocal())
  expect fit_of(decision).disagreements[0].pair == slip
}

test "a disagreement is what a fit without that answer gives" (sample: Sample) {
  decision = sample.connected()
  listed = fit_of(decision).disagreements
  expect every at in 1..listed.size { listed[at].factor <= listed[at - 1].factor * 1.00001 }

  for pair in decision.pairs() {
    answer = decision.answers[0].comparison(pair.first, pair.second) else continue
    found = listed.first_where(item => item.pair == pair)
    var others = copy decision
    others.compare(0, pair.first, pair.second, none)
    if links.missing_link(Comparisons.of(others)) is not none {
      expect found is none
      continue
    }

    weights = weights_of(others)
    implied = F64(weights[pair.first]) / F64(weights[pair.second])
    said = F64(answer.numerator) / F64(answer.denominator)
    factor = max(said / implied, implied / said)
    if found is some(item) {
      expect (item.implied / implied - 1.0).abs() < 0.001
      expect (item.factor / factor - 1.0).abs() < 0.001
    } else {
      expect factor < 1.101
    }
  }
}

test "an answer is checked by the others, however long the way round" {
  ring = List.filled_by(100, at => (at, (at + 1) % 100, times(if at == 0 { 2 } else { 1 })))
  listed = fit_of(compared(100, ring)).disagreements
  expect listed.size == 100 and listed.all(item => (item.factor - 2.0).abs() < 1e-6)
  expect fit_of(shaped(100, each(:steep, :tree), seed: 1)).disagreements.is_empty()
}

test "no answer is listed that's less than 1.1 times off" (large: Large) {
  expect fit_of(large.decision()).disagreements.all(item => item.factor >= 1.1)
}
