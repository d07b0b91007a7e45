// Finds how far one weight has to move before a winner is overtaken. The other weights keep their
// proportions, and share what's left.
import ./ranking { Standing, exact_total }
import ./score { Score }
import ./weights { Weight }

// With this much added to the criterion's weight, the design `rival` is ahead of `winner`.
pub data Upset { criterion: Size, change: Int, winner: Size, rival: Size }

// Returns the total after a change, times the other weights' old sum, which keeps it whole.
spec fn total_after(shares: [Weight], criterion: Int, change: Int, scores: [Score]) -> Int {
  if not 0 <= criterion < min(shares.size, scores.size) { return 0 }
  own = scores[criterion].low + scores[criterion].high
  rest = shares.sum() - shares[criterion]
  from_others = exact_total(shares, scores) - shares[criterion] * own
  (shares[criterion] + change) * own * rest + from_others * (rest - change)
}

// The changed weight is from 0 to 100%, and the rival then leads by more than the margin for a tie.
pub spec fn overtakes(
  shares: [Weight],
  criterion: Int,
  change: Int,
  winner: [Score],
  rival: [Score],
) -> Bool {
  0 <= criterion < shares.size
    and 0 <= shares[criterion] + change <= shares.sum()
    and total_after(shares, criterion, change, rival)
        - total_after(shares, criterion, change, winner)
      > ranking.allowed_gap(shares.size) * (shares.sum() - shares[criterion])
}

// Returns the x nearest to 0, from `low` to `high`, at which `start + slope * x` is above 0.
fn nearest_above_zero(start: Int, slope: Int, low: Int, high: Int) -> Int? {
  require low <= 0 <= high

  claim if result is some(x) { low <= x <= high and start + slope * x > 0 }
  claim every other: Int {
    if low <= other <= high and start + slope * other > 0 {
      result is some(x) and x.abs() <= other.abs()
    }
  }

  if start > 0 { return 0 }
  if slope == 0 { return none }
  distance = -start / slope.abs() + 1
  x = if slope > 0 { distance } else { -distance }
  if low <= x <= high { x } else { none }
}

// The weights and scores, with the sums that every search needs.
type Contest { shares: [Weight], designs: [List<Score>], whole: Int, totals: List<Int> }
  claim @whole == @shares.sum() and @totals.size == @designs.size
  claim every at, scores in @designs {
    scores.size == @shares.size and @totals[at] == exact_total(@shares, scores)
  }

fn Contest.least_change(self, criterion: Size, winner: Size, rival: Size) -> Int? {
  require criterion < @shares.size and winner < @designs.size and rival < @designs.size

  claim if result is some(change) {
    overtakes(@shares, criterion, change, @designs[winner], @designs[rival])
  }

  claim every other: Int {
    if overtakes(@shares, criterion, other, @designs[winner], @designs[rival]) {
      result is some(change) and change.abs() <= other.abs()
    }
  }

  rest = @whole - @shares[criterion]
  lead = @totals[rival] - @totals[winner]
  lead_here =
    ranking.halves(@designs[rival][criterion]) - ranking.halves(@designs[winner][criterion])
  start = (lead - ranking.tie_margin(@shares.size)) * rest
  nearest_above_zero(start, slope: lead_here * @whole - lead, low: -@shares[criterion], high: rest)
}

// The upset happens as it says, and to a design in first place.
pub spec fn is_real(
  upset: Upset,
  shares: [Weight],
  designs: [List<Score>],
  standings: [Standing],
) -> Bool {
  max(upset.winner, upset.rival) < min(designs.size, standings.size)
    and standings[upset.winner].place == 1
    and overtakes(
      shares,
      upset.criterion,
      upset.change,
      designs[upset.winner],
      designs[upset.rival],
    )
}

fn Contest.least_upset(self, criterion: Size, standings: [Standing]) -> Upset? {
  require criterion < @shares.size and standings.size == @designs.size

  claim if result is some(upset) {
    upset.criterion == criterion and is_real(upset, @shares, @designs, standings)
  }

  claim every other: Upset {
    if other.criterion == criterion and is_real(other, @shares, @designs, standings) {
      is_within(result, other)
    }
  }

  var least: Upset? = none
  for winner in 0..standings.size {
    invariant if least is some(upset) {
      upset.criterion == criterion and is_real(upset, @shares, @designs, standings)
    }

    if standings[winner].place != 1 { continue }
    for rival in 0..standings.size {
      invariant every other: Upset {
        if other.criterion == criterion
            and (other.winner, other.rival) < (winner, rival)
            and is_real(other, @shares, @designs, standings) {
          is_within(least, other)
        }
      }

      change = @least_change(criterion, winner, rival) else continue
      if least is some(upset) and upset.change.abs() <= change.abs() { continue }
      least = Upset { criterion, change, winner, rival }
    }
  }

  least
}

pub spec fn is_within(found: Upset?, other: Upset) -> Bool {
  found is some(upset) and upset.change.abs() <= other.change.abs()
}

// Returns the least upset for each criterion that has one.
pub fn upsets(shares: [Weight], designs: [List<Score>], standings: [Standing]) -> List<Upset?> {
  require standings.size == designs.size and designs.all(scores => scores.size == shares.size)

  claim result.size == shares.size
  claim every at, found in result {
    if found is some(upset) {
      upset.criterion == at and is_real(upset, shares, designs, standings)
    }
  }

  claim every other: Upset {
    if is_real(other, shares, designs, standings) { is_within(result[other.criterion], other) }
  }

  totals = designs.map(scores => ranking.total(shares, scores))
  contest = Contest { shares, designs, whole: shares.sum(share => Int(share)), totals }
  List.filled_by(shares.size, criterion => contest.least_upset(criterion, standings))
}

pub fn smallest(found: [Upset?]) -> Upset? {
  claim result is none or found.has(result)
  claim every item in found {
    if item is some(other) { is_within(result, other) }
  }

  found.filter_map(item => item).min_by(upset => upset.change.abs())
}
