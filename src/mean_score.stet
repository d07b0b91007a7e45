// The mean of people's scores for one design on one criterion.
import ./score { Score }

// A point has this many units. Twice any number from 1 to 22 divides it, so the means of that many
// people are exact. Others are rounded down, by far less than the margin for a tie.
pub const unit = 465_585_120

pub type Units = Int where score.worst * unit <= it <= score.best * unit

// The middle is a mean of its own, since halving the two rounded ends could put a better middle
// below a worse one.
pub data MeanScore { low: Units, middle: Units, high: Units } where low <= middle <= high

pub fn sure(units: Units) -> MeanScore { MeanScore { low: units, middle: units, high: units } }

// There's a score, or none, for each person.
pub fn mean(scores: [Score?]) -> MeanScore? {
  claim (result is none) == every given in scores { given is none }
  claim if result is some(found) { is_mean(found, scores) }

  count = scores.count(given => given is not none)
  if count == 0 { return none }
  lows = scores.sum(given => Int(given?.low else 0))
  highs = scores.sum(given => Int(given?.high else 0))
  MeanScore {
    low: lows * unit / count,
    middle: (lows + highs) * unit / (2 * count),
    high: highs * unit / count,
  }
}

// It runs from the mean of the low ends to the mean of the high ends, among those who gave a score.
pub spec fn is_mean(found: MeanScore, scores: [Score?]) -> Bool {
  count = scores.count(given => given is not none)
  lows = scores.sum(given => Int(given?.low else 0))
  highs = scores.sum(given => Int(given?.high else 0))
  is_rounded_down(found.low, lows, count)
    and is_rounded_down(found.middle, lows + highs, 2 * count)
    and is_rounded_down(found.high, highs, count)
}

spec fn is_rounded_down(units: Int, points: Int, count: Int) -> Bool {
  units * count <= points * unit < (units + 1) * count
}
