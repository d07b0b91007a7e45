// Finds how far one weight has to move before a winner is overtaken. The other weights keep their
// proportions, and share what's left.
import ./mean_score { MeanScore }
import ./race { Runner }
import ./ranking { Standing, exact_total }
import ./weights { Weight }

// With this much added to the criterion's weight, the design `rival` is ahead of `winner`.
pub data Upset { criterion: Size, change: Int, winner: Size, rival: Size }

// Returns the total after a change, times the other weights' old sum, which keeps it whole.
spec fn total_after(shares: [Weight], criterion: Int, change: Int, scores: [MeanScore]) -> Int {
  if not 0 <= criterion < min(shares.size, scores.size) { return 0 }
  own = scores[criterion].middle
  rest = shares.sum() - shares[criterion]
  from_others = exact_total(shares, scores) - shares[criterion] * own
  (shares[criterion] + change) * own * rest + from_others * (rest - change)
}

spec fn totals_after(
  shares: [Weight],
  criterion: Int,
  change: Int,
  designs: [List<MeanScore>],
) -> [Int] {
  designs.map(scores => total_after(shares, criterion, change, scores))
}

// The changed weight is from 0 to 100%, and ranking the designs again, by the same rule for ties,
// puts the rival ahead of a design that was in first place.
pub spec fn is_real(
  upset: Upset,
  shares: [Weight],
  designs: [List<MeanScore>],
  standings: [Standing],
) -> Bool {
  upset.criterion < shares.size
    and 0 <= shares[upset.criterion] + upset.change <= shares.sum()
    and upset.winner < standings.size
    and standings[upset.winner].place == 1
    and ranking.is_ahead(
      upset.rival,
      upset.winner,
      totals_after(shares, upset.criterion, upset.change, designs),
      ranking.allowed_gap(shares.size) * (shares.sum() - shares[upset.criterion]),
    )
}

// Leaving the weights as they are upsets nobody.
pub proof fn an_upset_takes_a_change(
  upset: Upset,
  shares: [Weight],
  designs: [List<MeanScore>],
  standings: [Standing],
) {
  spec totals = designs.map(scores => exact_total(shares, scores))
  spec margin = ranking.allowed_gap(shares.size)

  require every scores in designs { scores.size == shares.size }
  require ranking.follows_totals(standings, totals, margin)
  require ranking.shows_totals(standings, totals) and ranking.has_winners(standings)
  require is_real(upset, shares, designs, standings)

  claim upset.change != 0

  if upset.change == 0 {
    rest = shares.sum() - shares[upset.criterion]
    after = totals_after(shares, upset.criterion, 0, designs)
    scaling_opens_no_gap(totals, after, margin, rest, upset.rival, upset.winner)
  }
}

proof fn scaling_opens_no_gap(
  totals: [Int],
  scaled: [Int],
  margin: Int,
  factor: Int,
  one: Size,
  other: Size,
) {
  require factor >= 0 and scaled.size == totals.size
  require every at in 0..totals.size { scaled[at] == totals[at] * factor }
  require ranking.is_ahead(one, other, scaled, margin * factor)

  claim ranking.is_ahead(one, other, totals, margin)
}

// The weights and scores, with the sums that every search needs.
type Contest { shares: [Weight], designs: [List<MeanScore>], whole: Int, totals: List<Int> }
  claim @whole == @shares.sum() and @totals.size == @designs.size
  claim every at, scores in @designs {
    scores.size == @shares.size and @totals[at] == exact_total(@shares, scores)
  }

// Raises the weight if `direction` is 1, and lowers it if that's -1.
fn Contest.first_upset(self, criterion: Size, direction: Int, standings: [Standing]) -> Upset? {
  require criterion < @shares.size and standings.size == @designs.size and direction.abs() == 1

  claim if result is some(upset) {
    upset.criterion == criterion and is_real(upset, @shares, @designs, standings)
  }

  claim every other: Upset {
    if other.criterion == criterion
        and other.change * direction >= 0
        and is_real(other, @shares, @designs, standings) {
      is_within(result, other)
    }
  }

  rest = @whole - @shares[criterion]
  runners = List.filled_by(@designs.size, at => Runner {
    start: i128(@totals[at]) * rest,
    pace: direction * (@designs[at][criterion].middle * @whole - @totals[at]),
    is_winner: standings[at].place == 1,
  })

  margin = i128(ranking.tie_margin(@shares.size)) * rest
  room = if direction > 0 { rest } else { @shares[criterion] }
  prove every step in 0..=room {
    race.totals_at(runners, step) == totals_after(@shares, criterion, direction * step, @designs)
  } by {
    prove every at in 0..runners.size {
      race.total_at(runners[at], step)
        == total_after(@shares, criterion, direction * step, @designs[at])
    }
  }

  prove every other: Upset {
    if other.criterion == criterion
        and other.change * direction >= 0
        and is_real(other, @shares, @designs, standings) {
      other.change.abs() <= room and race.is_passed(runners, margin, race.Pass {
        step: other.change.abs(),
        winner: other.winner,
        rival: other.rival,
      })
    }
  }

  pass = try race.first_pass(runners, margin, room)
  Upset { criterion, change: direction * pass.step, winner: pass.winner, rival: pass.rival }
}

fn Contest.least_upset(self, criterion: Size, standings: [Standing]) -> Upset? {
  require criterion < @shares.size and standings.size == @designs.size

  claim if result is some(upset) {
    upset.criterion == criterion and is_real(upset, @shares, @designs, standings)
  }

  claim every other: Upset {
    if other.criterion == criterion and is_real(other, @shares, @designs, standings) {
      is_within(result, other)
    }
  }

  smallest([@first_upset(criterion, 1, standings), @first_upset(criterion, -1, standings)])
}

pub spec fn is_within(found: Upset?, other: Upset) -> Bool {
  found is some(upset) and upset.change.abs() <= other.change.abs()
}

// Returns the least upset for each criterion that has one.
pub fn upsets(shares: [Weight], designs: [List<MeanScore>], standings: [Standing]) -> List<Upset?> {
  require standings.size == designs.size and designs.all(scores => scores.size == shares.size)

  claim result.size == shares.size
  claim every at, found in result {
    if found is some(upset) {
      upset.criterion == at and is_real(upset, shares, designs, standings)
    }
  }

  claim every other: Upset {
    if is_real(other, shares, designs, standings) { is_within(result[other.criterion], other) }
  }

  totals = designs.map(scores => ranking.total(shares, scores))
  contest = Contest { shares, designs, whole: shares.sum(share => Int(share)), totals }
  List.filled_by(shares.size, criterion => contest.least_upset(criterion, standings))
}

pub fn smallest(found: [Upset?]) -> Upset? {
  claim result is none or found.has(result)
  claim every item in found {
    if item is some(other) { is_within(result, other) }
  }

  found.filter_map(item => item).min_by(upset => upset.change.abs())
}
