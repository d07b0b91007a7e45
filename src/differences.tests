import ./samples { Crowd, team }

fn pairs_of(answers: [Text]) -> List<Int> {
  decision = team("A B C D", "", List.filled_by(answers.size, at => ("P{at}", answers[at])))
  find(decision).pairs.filter_map(pair => decision.pairs().find(pair)).map(at => Int(at))
}

// The result has the positions of the pairs, in the order that the form asks them.
test pairs_of {
  ["2 3 4 5 6 7", "2 3 4 5 6 7"]          => []
  ["9", ". 9"]                            => []
  ["2 3 4 5 6 7", "1 1 1 1 1 1"]          => [5, 4, 3]
  ["9 2 3", "3 1/2 1/3"]                  => [2, 1, 0]
  ["9 1/7 6 3", "3 1/7 2 1", "6 1/7 . 2"] => [0, 2, 3]
  ["1/6 8 1/2", "1/9 6 1/3"]              => [0, 2, 1]
}

test "scores differ by their middles, and not by the widths of their ranges" {
  decision = team("A B", "Tabs Wizard", [("Ann", "| 1-9 4 | 2 7"), ("Bo", "| 5 4-5 | . 1-9")])
  expect find(decision).cells
    == [Cell { design: 1, criterion: 1 }, Cell { design: 0, criterion: 1 }]
}

// Picks the first of the largest, three times over.
fn picked(take sizes: List<F64>, level: F64) -> List<Size> {
  var found = List<Size>()
  while found.size < 3 and sizes.max() is some(top) and top > level + 1e-9 {
    at = sizes.find_where(size => size > top - 1e-9) else panic("the largest is among them")
    found.push(at)
    sizes[at] = level
  }

  found
}

test "the differences are the largest between any two people" (crowd: Crowd) {
  decision = crowd.decision()
  (pairs, count) = (decision.pairs(), crowd.count)
  var quotients = List.filled(pairs.size, 1.0)
  var gaps = List.filled(decision.designs.size * count, 0.0)
  for one in decision.answers {
    for other in decision.answers {
      for at, pair in pairs {
        forward = one.comparison(pair.first, pair.second) else continue
        backward = other.comparison(pair.second, pair.first) else continue
        quotient = F64(forward.numerator * backward.numerator)
          / F64(forward.denominator * backward.denominator)
        quotients[at] = max(quotients[at], quotient)
      }

      for at in 0..gaps.size {
        higher = one.scores[at / count][at % count] else continue
        lower = other.scores[at / count][at % count] else continue
        gaps[at] = max(gaps[at], F64(higher.low + higher.high - lower.low - lower.high) / 2.0)
      }
    }
  }

  expect find(decision) == Differences {
    pairs: picked(quotients, 1.0).map(at => pairs[at]),
    cells: picked(gaps, 0.0).map(at => Cell { design: at / count, criterion: at % count }),
  }
}
