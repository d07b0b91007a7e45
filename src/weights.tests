import ./ratio { times }
import ./samples { Sample, compared }

fn weights_of(decision: Decision) -> List<Weight> {
  if links.missing_link(decision) is not none { panic("the test's comparisons are connected") }
  fit(decision).weights
}

test "consistent answers give their own ratios, whether or not every pair is answered" {
  chain: List<(Int, Int, Ratio)> = [(0, 1, times(2)), (1, 2, times(3))]
  expect weights_of(compared(3, chain)) == [60_000_000, 30_000_000, 10_000_000]
  expect weights_of(compared(3, chain + [(0, 2, times(6))])) == [60_000_000, 30_000_000, 10_000_000]
}

test "one criterion has all of the weight" { expect weights_of(compared(1, [])) == [scale] }

test "an even circle gives equal weights" {
  circle = compared(3, [(0, 1, times(5)), (1, 2, times(5)), (2, 0, times(5))])
  expect weights_of(circle) == [33_333_333, 33_333_333, 33_333_333]
}

test "a long chain of the strongest answers doesn't overflow" {
  weights = weights_of(compared(40, List.filled_by(39, at => (at, at + 1, times(9)))))
  expect weights[0] == 88_888_889 and weights[1] == 9_876_543 and weights[39] == 0
}

test "with every pair answered, the weights are the geometric means" (sample: Sample) {
  var decision = sample.decision()
  for pair in decision.pairs() {
    if decision.comparison(pair.first, pair.second) is none {
      decision.compare(pair.first, pair.second, times(2))
    }
  }

  means = List.filled_by(sample.count, row => {
    var product = 1.0
    for column in 0..sample.count {
      ratio = decision.comparison(row, column) else continue
      product *= F64(ratio.numerator) / F64(ratio.denominator)
    }

    product.pow(1.0 / F64(sample.count))
  })

  for at, weight in weights_of(decision) {
    expect (F64(weight) - means[at] / means.sum() * F64(scale)).abs() < 0.501
  }
}

// The sum of squares is least where its slope is 0, which is where each criterion's errors cancel.
test "with pairs missing, each criterion's errors cancel" (sample: Sample) {
  decision = sample.connected()
  weights = weights_of(decision)
  for row in 0..sample.count {
    var product = 1.0
    for column in 0..sample.count {
      ratio = decision.comparison(row, column) else continue
      product *= F64(ratio.numerator * weights[column]) / F64(ratio.denominator * weights[row])
    }

    expect (product - 1.0).abs() < 0.001
  }
}
