// Ranks designs by the weighted middles of their scores.
part rounding

import ./mean_score { MeanScore }
import ./ranges
import ./weights { Weight }

// A total counts units of score times units of weight.
pub const point = mean_score.unit * weights.scale

pub data Standing {
  // 1 more than the number of designs that are ahead.
  place: Size,
  // Tied designs are given the same one.
  total: Int,
  // The totals with every score at the bottom of its range, and at the top.
  lowest: Int,
  highest: Int,
  // Some choice of scores within everyone's ranges would put it first, and clear of any other
  // winner.
  could_win: Bool,
}

// Rounding the weights can part two totals that should be equal, so a gap of up to a millionth of
// a point for each criterion is a tie. Rounding causes at most a 25th of that, or two fifths once
// one weight has been changed and the others scaled up.
pub fn tie_margin(criterion_count: Size) -> Size { criterion_count * (point / 1_000_000) }

// The same margin, stated apart for the claims.
pub spec fn allowed_gap(criterion_count: Int) -> Int { 100 * mean_score.unit * criterion_count }

pub spec fn exact_total(shares: [Weight], scores: [MeanScore]) -> Int {
  range_list(0, min(shares.size, scores.size)).sum(at => shares[at] * scores[at].middle)
}

pub fn total(shares: [Weight], scores: [MeanScore]) -> Int {
  require scores.size == shares.size

  claim result == exact_total(shares, scores)

  var sum = 0
  for at, share in shares { sum += share * scores[at].middle }

  sum
}

pub proof fn lower_scores_total_less(shares: [Weight], lower: [MeanScore], higher: [MeanScore]) {
  require lower.size == shares.size and higher.size == shares.size
  require every at in 0..shares.size { lower[at].middle <= higher[at].middle }

  claim exact_total(shares, lower) <= exact_total(shares, higher)
}

// Returns the top of the run of close totals that `start` is in. Treating a whole run as one tie
// means that no third design can come between two that should tie.
fn level_of(start: Int, totals: [Int], margin: Size) -> Int {
  claim result >= start and is_top(result, totals, margin)
  claim result == start or totals.has(result)
  claim every other: Int {
    if other >= start and is_top(other, totals, margin) { result <= other }
  }

  var level = start
  while totals.first_where(other => level < other <= level + margin) is some(higher) {
    level = higher
  }

  level
}

pub spec fn is_top(level: Int, totals: [Int], margin: Int) -> Bool {
  every other in totals { other <= level or other > level + margin }
}

// Gives designs that tie the same total, and keeps the others in order.
fn leveled(totals: [Int], margin: Size) -> List<Int> {
  claim result.size == totals.size
  claim every one in 0..totals.size {
    result[one] >= totals[one]
      and any top in 0..totals.size { totals[top] == result[one] and result[top] == result[one] }
  }

  claim every one in 0..totals.size {
    every other in 0..totals.size {
      (if totals[one] <= totals[other] + margin { result[one] <= result[other] })
        and (if is_clearly_above(totals[one], totals[other], totals, margin) {
          result[one] > result[other]
        })
    }
  }

  totals.map(own => level_of(own, totals, margin))
}

// No run of close totals leads up from `lower`.
pub spec fn is_clearly_above(higher: Int, lower: Int, totals: [Int], margin: Int) -> Bool {
  higher > lower and is_top(lower, totals, margin)
}

// The design `one` is ahead of `other`, since there's a clear gap somewhere between their totals.
pub spec fn is_ahead(one: Int, other: Int, totals: [Int], margin: Int) -> Bool {
  0 <= one < totals.size and 0 <= other < totals.size and any edge in 0..totals.size {
    totals[other] <= totals[edge] and is_clearly_above(totals[one], totals[edge], totals, margin)
  }
}

fn places_of(levels: [Int]) -> List<Size> {
  claim result.size == levels.size
  claim every at, level in levels { result[at] == 1 + levels.count(other => other > level) }
  claim every one in 0..levels.size {
    (result[one] == 1) == every other in 0..levels.size { levels[other] <= levels[one] }
  }

  claim every one in 0..levels.size {
    every other in 0..levels.size {
      (result[one] < result[other]) == (levels[one] > levels[other])
    }
  } by {
    fewer_are_above_a_higher_level(levels, levels[other], levels[one])
  }

  levels.map(level => 1 + levels.count(other => other > level))
}

proof fn fewer_are_above_a_higher_level(levels: [Int], lower: Int, higher: Int) {
  claim if lower < higher {
    levels.count(other => other > lower)
      >= levels.count(other => other > higher) + Int(levels.has(higher))
  }
}

// A design is ahead of another only if its total is higher by more than the margin, and it is ahead
// if there's a clear gap between them.
pub spec fn follows_totals(standings: [Standing], totals: [Int], margin: Int) -> Bool {
  standings.size == totals.size and every one in 0..totals.size {
    every other in 0..totals.size {
      is_before = standings[one].place < standings[other].place
      (if is_before { totals[one] > totals[other] + margin })
        and (if is_clearly_above(totals[one], totals[other], totals, margin) { is_before })
    }
  }
}

// First place goes to the designs that nothing is ahead of.
pub spec fn has_winners(standings: [Standing]) -> Bool {
  every one in 0..standings.size {
    (standings[one].place == 1)
      == every other in 0..standings.size { standings[other].place >= standings[one].place }
  }
}

// A place is 1 more than the number of designs that are ahead.
pub spec fn counts_places(standings: [Standing]) -> Bool {
  every own in standings {
    own.place == 1 + standings.count(other => other.place < own.place)
  }
}

// A design is given its own total, or in a tie, the highest of those that share its place.
pub spec fn shows_totals(standings: [Standing], totals: [Int]) -> Bool {
  standings.size == totals.size and every own in standings {
    (any at in 0..totals.size { standings[at].place == own.place and totals[at] == own.total })
      and every at in 0..totals.size { standings[at].place != own.place or totals[at] <= own.total }
  }
}

// So `is_ahead`, by which an upset is judged, is the order that a ranking has.
pub proof fn gaps_decide_the_order(
  standings: [Standing],
  totals: [Int],
  margin: Int,
  one: Size,
  other: Size,
) {
  require margin >= 0
    and follows_totals(standings, totals, margin)
    and shows_totals(standings, totals)
  require one < standings.size and other < standings.size

  claim (standings[one].place < standings[other].place) == is_ahead(one, other, totals, margin)

  prove is_top(standings[other].total, totals, margin)
}

pub spec fn shows_ranges(
  standings: [Standing],
  shares: [Weight],
  designs: [List<MeanScore>],
) -> Bool {
  places = standings.map(standing => standing.place)
  standings.size == designs.size and every at, scores in designs {
    standings[at].lowest == exact_total(shares, ranges.at_bottom(scores))
      and standings[at].highest == exact_total(shares, ranges.at_top(scores))
      and standings[at].could_win == ranges.can_win(at, shares, designs, places)
  }
}

// Returns a standing for each design, in the order that they were given.
pub fn rank(shares: [Weight], designs: [List<MeanScore>]) -> List<Standing> {
  require designs.all(scores => scores.size == shares.size)

  claim counts_places(result)
  claim has_winners(result)
  claim shows_totals(result, designs.map(scores => exact_total(shares, scores)))
  claim shows_ranges(result, shares, designs)

  // **Rule 4.**
  claim follows_totals(
    result,
    designs.map(scores => exact_total(shares, scores)),
    allowed_gap(shares.size),
  )

  margin = tie_margin(shares.size)
  totals = designs.map(scores => total(shares, scores))
  prove totals == designs.map(scores => exact_total(shares, scores))
  levels = leveled(totals, margin)
  places = places_of(levels)
  outlooks = ranges.outlooks(shares, designs, places)
  standings = List.filled_by(designs.size, at => Standing {
    place: places[at],
    total: levels[at],
    lowest: outlooks[at].lowest,
    highest: outlooks[at].highest,
    could_win: outlooks[at].could_win,
  })

  prove every at in 0..places.size { standings[at].place == places[at] }
  prove every at in 0..places.size { standings[at].total == levels[at] }

  standings
}

pub fn Standing.is_tied(self, standings: [Standing]) -> Bool {
  claim result == any one in 0..standings.size {
    any other in 0..one {
      standings[one].place == @place and standings[other].place == @place
    }
  }

  standings.count(other => other.place == @place) > 1
}
