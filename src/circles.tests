import ./ratio { times }
import ./samples { Sample, compared }

fn members(decision: Decision) -> List<List<Size>> { find(decision).map(circle => circle.members) }

test "a circle of three is listed once" {
  expect members(compared(3, [(0, 1, times(2)), (1, 2, times(2)), (2, 0, times(2))])) == [[0, 1, 2]]
}

test "a longer circle is found, though it has no triangle and a criterion is unconnected" {
  ring = compared(5, [(0, 1, times(2)), (1, 2, times(2)), (2, 3, times(2)), (3, 0, times(2))])
  expect members(ring) == [[0, 1, 2, 3]]
}

test "equal answers can close a circle, but can't make one by themselves" {
  expect members(compared(3, [(0, 1, times(1)), (1, 2, times(3)), (2, 0, times(1))])) == [[1, 2, 0]]
  expect members(compared(3, [(0, 1, times(1)), (1, 2, times(1)), (2, 0, times(1))])).is_empty()
}

test "answers that only disagree in strength aren't circular" {
  expect members(compared(3, [(0, 1, times(9)), (1, 2, times(9)), (0, 2, times(2))])).is_empty()
}

// Floyd and Warshall's closure of "matters at least as much as".
fn closure(decision: Decision) -> List<List<Bool>> {
  count = decision.criteria.size
  var reaches = List.filled_by(count, row => List.filled_by(count, column => {
    decision.comparison(row, column) is some(ratio) and ratio.numerator >= ratio.denominator
  }))

  for via in 0..count {
    for row in 0..count {
      for column in 0..count {
        if reaches[row][via] and reaches[via][column] { reaches[row][column] = true }
      }
    }
  }

  reaches
}

test "every circle is real, and every contradicted preference is in one" (sample: Sample) {
  decision = sample.decision()
  circles = find(decision)
  for circle in circles {
    ratios = circle.links().filter_map(link => decision.comparison(link.first, link.second))
    expect ratios.size == circle.members.size and ratios[0].numerator > 1
    expect ratios.all(ratio => ratio.numerator >= ratio.denominator)
  }

  reaches = closure(decision)
  for pair in decision.pairs().flat_map(listed => [listed, listed.reversed()]) {
    ratio = decision.comparison(pair.first, pair.second) else continue
    if ratio.numerator > ratio.denominator {
      expect circles.any(circle => circle.links().has(pair)) == reaches[pair.second][pair.first]
    }
  }
}
