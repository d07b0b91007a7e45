import ./decision { Decision }
import ./ratio { times }
import ./samples { Large, Sample, compared }

fn members(decision: Decision) -> List<List<Size>> {
  find(Comparisons.of(decision)).map(circle => circle.members)
}

test "a circle of three is listed once" {
  expect members(compared(3, [(0, 1, times(2)), (1, 2, times(2)), (2, 0, times(2))])) == [[0, 1, 2]]
}

test "a longer circle is found, though it has no triangle and a criterion is unconnected" {
  ring = compared(5, [(0, 1, times(2)), (1, 2, times(2)), (2, 3, times(2)), (3, 0, times(2))])
  expect members(ring) == [[0, 1, 2, 3]]
}

test "equal answers can close a circle, but can't make one by themselves" {
  expect members(compared(3, [(0, 1, times(1)), (1, 2, times(3)), (2, 0, times(1))])) == [[1, 2, 0]]
  expect members(compared(3, [(0, 1, times(1)), (1, 2, times(1)), (2, 0, times(1))])).is_empty()
}

test "answers that only disagree in strength aren't circular" {
  expect members(compared(3, [(0, 1, times(9)), (1, 2, times(9)), (0, 2, times(2))])).is_empty()
}

// Floyd and Warshall's closure of "matters at least as much as".
fn closure(decision: Decision) -> List<List<Bool>> {
  count = decision.criteria.size
  var reaches = List.filled_by(count, row => List.filled_by(count, column => {
    decision.answers[0].comparison(row, column) is some(ratio)
      and ratio.numerator >= ratio.denominator
  }))

  for via in 0..count {
    for row in 0..count {
      for column in 0..count {
        if reaches[row][via] and reaches[via][column] { reaches[row][column] = true }
      }
    }
  }

  reaches
}

test "every circle is real, and every contradicted preference is in one" (sample: Sample) {
  check_circles(sample.decision())
}

test "the circles are right in a large decision too" (large: Large) {
  check_circles(large.decision())
}

test "one preference makes a circle of a long ring of equals" {
  ring = List.filled_by(40, at => (at, (at + 1) % 40, times(if at == 0 { 2 } else { 1 })))
  expect members(compared(40, ring)) == [List<Size>.filled_by(40, at => at)]
}

fn check_circles(decision: Decision) {
  circles = find(Comparisons.of(decision))
  for circle in circles {
    ratios =
      circle.links().filter_map(link => decision.answers[0].comparison(link.first, link.second))
    expect ratios.size == circle.members.size and ratios[0].numerator > 1
    expect ratios.all(ratio => ratio.numerator >= ratio.denominator)
  }

  reaches = closure(decision)
  listed_links = Set.of(circles.flat_map(circle => circle.links()))
  for pair in decision.pairs().flat_map(listed => [listed, listed.reversed()]) {
    ratio = decision.answers[0].comparison(pair.first, pair.second) else continue
    if ratio.numerator > ratio.denominator {
      expect listed_links.has(pair) == reaches[pair.second][pair.first]
    }
  }
}
