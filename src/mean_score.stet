// The mean of people's scores for one design on one criterion.
import ./score { Score }

// A point has this many units. Twice any number from 1 to 22 divides it, so the means of that many
// people are exact. Others are rounded down, by far less than the margin for a tie.
pub const unit = 465_585_120

pub type Units = Int where score.worst * unit <= it <= score.best * unit

// The middle is a mean of its own, since halving the two rounded ends could put a better middle
// below a worse one.
pub data MeanScore { low: Units, middle: Units, high: Units } where low <= middle <= high

pub fn sure(units: Units) -> MeanScore { MeanScore { low: units, middle: units, high: units } }

// There's a score, or none, for each person.
pub fn mean(scores: [Score?]) -> MeanScore? {
  claim (result is none) == every given in scores { given is none }
  claim if result is some(found) { is_mean(found, scores) }

  count = scores.count(given => given is not none)
  if count == 0 { return none }
  lows = scores.sum(given => Int(given?.low else 0))
  highs = scores.sum(given => Int(given?.high else 0))
  MeanScore {
    low: lows * unit / count,
    middle: (lows + highs) * unit / (2 * count),
    high: highs * unit / count,
  }
}

// It runs from the mean of the low ends to the mean of the high ends, among those who gave a score.
pub spec fn is_mean(found: MeanScore, scores: [Score?]) -> Bool {
  count = scores.count(given => given is not none)
  lows = scores.sum(given => Int(given?.low else 0))
  highs = scores.sum(given => Int(given?.high else 0))
  is_rounded_down(found.low, lows, count)
    and is_rounded_down(found.middle, lows + highs, 2 * count)
    and is_rounded_down(found.high, highs, count)
}

spec fn is_rounded_down(units: Int, points: Int, count: Int) -> Bool {
  units * count <= points * unit < (units + 1) * count
}

// The same people gave both lists, and nobody's middle is higher in the first.
pub spec fn is_no_higher(lower: [Score?], higher: [Score?]) -> Bool {
  lower.size == higher.size and every at in 0..lower.size {
    (lower[at] is none) == (higher[at] is none)
      and (lower[at]?.low else 0) + (lower[at]?.high else 0)
        <= (higher[at]?.low else 0) + (higher[at]?.high else 0)
  }
}

pub proof fn means_keep_the_order(
  lower: [Score?],
  higher: [Score?],
  one: MeanScore,
  other: MeanScore,
) {
  require is_no_higher(lower, higher) and is_mean(one, lower) and is_mean(other, higher)

  claim one.middle <= other.middle

  sums_keep_the_order(lower, higher)
}

proof fn sums_keep_the_order(lower: [Score?], higher: [Score?]) {
  require is_no_higher(lower, higher)

  claim lower.count(given => given is not none) == higher.count(given => given is not none)
  claim lower.sum(given => Int(given?.low else 0)) + lower.sum(given => Int(given?.high else 0))
    <= higher.sum(given => Int(given?.low else 0)) + higher.sum(given => Int(given?.high else 0))

  if lower.size > 0 {
    sums_keep_the_order(lower[..lower.size - 1], higher[..lower.size - 1])
  }
}

pub proof fn there_is_one_mean(scores: [Score?], one: MeanScore, other: MeanScore) {
  require is_mean(one, scores) and is_mean(other, scores)

  claim one == other
}
