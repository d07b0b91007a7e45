import ./score { between, exactly }

const halves_and_halves: List<Weight> = [50_000_000, 50_000_000]

fn sure(rows: [[Int; 2]]) -> List<List<Score>> {
  rows.map(row => row.map(points => exactly(points)))
}

fn places(standings: [Standing]) -> List<(Int, Bool)> {
  standings.map(standing => (Int(standing.place), standing.is_tied(standings)))
}

test "a total is the weighted mean, and a range counts as its middle" {
  standings = rank([75_000_000, 25_000_000], [[exactly(8), between(2, 6)]])
  expect standings[0].total == 7 * point
  expect standings[0].lowest == 13 * point / 2 and standings[0].highest == 15 * point / 2
}

test "tied designs share a place, and the next place is skipped" {
  expect places(rank(halves_and_halves, sure([[2, 2], [9, 1], [4, 6], [1, 1]])))
    == [(3, false), (1, true), (1, true), (4, false)]
}

test "rounding the weights doesn't split a tie" {
  standings = rank([66_666_667, 33_333_333], sure([[3, 5], [4, 3]]))
  expect places(standings) == [(1, true), (1, true)] and standings[0].total == standings[1].total
}

test "a lead too small to see in two decimals is still a lead" {
  expect places(rank([99_999_000, 1000], sure([[5, 5], [5, 6]]))) == [(2, false), (1, false)]
}

test "a run of totals that are each within the margin of the next is one tie" {
  expect places(rank([99_999_850, 150], sure([[5, 1], [5, 2], [5, 3], [5, 9]])))
    == [(2, true), (2, true), (2, true), (1, false)]
}

test "a design could win if its best beats everyone else's worst" {
  standings = rank([weights.scale], [[between(5, 9)], [between(3, 6)], [between(1, 5)]])
  expect standings.map(standing => standing.could_win) == [true, true, false]
}
