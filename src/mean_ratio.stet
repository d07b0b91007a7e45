// The geometric mean of people's answers for one pair.
import ./ratio { Ratio }

// It isn't rounded to the scale. It's kept as a logarithm, so that a reciprocal is exact, and
// that's exactly 0 for "as much as".
pub data MeanRatio { log: F64 }

pub fn MeanRatio.reciprocal(self) -> MeanRatio { MeanRatio { log: -@log } }

// How many times as much the favored side matters.
pub fn MeanRatio.strength(self) -> F64 { @log.abs().exp() }

// The product of `count` answers is that of each strength s to the power `powers[s]`.
pub data Tally { powers: [Int; 10], count: Size }
  where powers.all(power => -count <= power <= count)

// There's an answer, or none, for each person. The answers are counted before any floating point is
// used, so that their order can't change the rounding.
pub fn tally(answers: [Ratio?]) -> Tally {
  claim is_tally(result, answers)

  var powers = [0; 10], count: Size = 0
  for answer in answers {
    ratio = answer else continue
    powers[ratio.numerator] += 1
    powers[ratio.denominator] -= 1
    count += 1
  }

  Tally { powers, count }
}

pub spec fn is_tally(found: Tally, answers: [Ratio?]) -> Bool {
  found.count == answers.count(answer => answer is not none) and every strength in 0..10 {
    found.powers[strength] == answers.sum(answer => power_of(strength, answer))
  }
}

spec fn power_of(strength: Int, answer: Ratio?) -> Int {
  ratio = answer else return 0
  Int(ratio.numerator == strength) - Int(ratio.denominator == strength)
}

pub fn Tally.mean(self) -> MeanRatio? {
  claim (result is none) == (@count == 0)

  if @count == 0 { return none }
  if cancel(@powers) { return MeanRatio { log: 0.0 } }

  var log = 0.0
  for strength in 2..=9 {
    if @powers[strength] != 0 {
      log += F64(@powers[strength]) / F64(@count) * F64(strength).ln()
    }
  }

  MeanRatio { log }
}

// Answers such as 2, 3 and 1/6 cancel, though their rounded logarithms may not. So this counts the
// product's prime factors.
fn cancel(powers: [Int; 10]) -> Bool {
  twos = powers[2] + 2 * powers[4] + powers[6] + 3 * powers[8]
  threes = powers[3] + powers[6] + 2 * powers[9]
  twos == 0 and threes == 0 and powers[5] == 0 and powers[7] == 0
}
