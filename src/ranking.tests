import ./samples { alone }
import ./score { Score, between, exactly }

const halves_and_halves: List<Weight> = [50_000_000, 50_000_000]

fn sure(rows: [[Int; 2]]) -> List<List<Score>> {
  rows.map(row => row.map(points => exactly(points)))
}

fn rank_scores(shares: [Weight], designs: [List<Score>]) -> List<Standing> {
  rank(shares, designs.map(row => row.map(given => alone(given))))
}

fn places(standings: [Standing]) -> List<(Int, Bool)> {
  standings.map(standing => (Int(standing.place), standing.is_tied(standings)))
}

test "a total is the weighted mean, and a range counts as its middle" {
  standings = rank_scores([75_000_000, 25_000_000], [[exactly(8), between(2, 6)]])
  expect standings[0].total == 7 * point
  expect standings[0].lowest == 13 * point / 2 and standings[0].highest == 15 * point / 2
}

test "tied designs share a place, and the next place is skipped" {
  expect places(rank_scores(halves_and_halves, sure([[2, 2], [9, 1], [4, 6], [1, 1]])))
    == [(3, false), (1, true), (1, true), (4, false)]
}

test "rounding the weights doesn't split a tie" {
  standings = rank_scores([66_666_667, 33_333_333], sure([[3, 5], [4, 3]]))
  expect places(standings) == [(1, true), (1, true)] and standings[0].total == standings[1].total
}

test "a lead too small to see in two decimals is still a lead" {
  expect places(rank_scores([99_999_000, 1000], sure([[5, 5], [5, 6]]))) == [(2, false), (1, false)]
}

test "a run of totals that are each within the margin of the next is one tie" {
  expect places(rank_scores([99_999_850, 150], sure([[5, 1], [5, 2], [5, 3], [5, 9]])))
    == [(2, true), (2, true), (2, true), (1, false)]
}

test "a design could win if its best beats everyone else's worst" {
  standings = rank_scores([weights.scale], [[between(5, 9)], [between(3, 6)], [between(1, 5)]])
  expect standings.map(standing => standing.could_win) == [true, true, false]
}

test "a design can't win if another loser is sure to beat it" {
  standings = rank_scores([weights.scale], [[between(3, 9)], [exactly(5)], [between(1, 4)]])
  expect standings.map(standing => standing.could_win) == [true, true, false]
}

// Each range has at most three scores in it, so that every choice can be ranked.
test "a design could win just if some choice of scores puts it first, without another winner" (
  cells: [(score.Points, u8); 6],
  split: u8,
) {
  first = weights.scale / 10 * Int(split % 11)
  shares: List<Weight> = [first, weights.scale - first]
  given = cells.map(((low, width)) => between(low, min(low + width % 3, score.best)))

  var choices: List<List<Score>> = [[]]
  for range in given {
    choices = choices.flat_map(
      start => List.filled_by(range.high - range.low + 1, at => start + [exactly(range.low + at)])
    )
  }

  standings = rank_scores(shares, in_pairs(given))
  var has_won = [false; 3]
  for choice in choices {
    after = rank_scores(shares, in_pairs(choice))
    winners = [0, 1, 2].filter(at => after[at].place == 1)
    for winner in winners {
      if winners.all(at => at == winner or standings[at].place > 1) { has_won[winner] = true }
    }
  }

  expect standings.map(standing => standing.could_win) == has_won
}

fn in_pairs(cells: [Score]) -> List<List<Score>> { cells.chunks(2).map(pair => copy pair) }
