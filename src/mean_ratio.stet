// The geometric mean of people's answers for one pair.
import ./ratio { Ratio }

// It isn't rounded to the scale. It's kept as a logarithm, so that a reciprocal is exact, and
// that's exactly 0 for "as much as".
pub data MeanRatio { log: F64 }

pub fn MeanRatio.reciprocal(self) -> MeanRatio { MeanRatio { log: -@log } }

// How many times as much the favored side matters.
pub fn MeanRatio.strength(self) -> F64 { @log.abs().exp() }

// There's an answer, or none, for each person. The answers are counted before any floating point is
// used, so that their order can't change the rounding.
pub fn mean(answers: [Ratio?]) -> MeanRatio? {
  claim (result is none) == every answer in answers { answer is none }

  count = answers.count(answer => answer is not none)
  if count == 0 { return none }
  of_powers(
    List.filled_by(10, strength => answers.sum(answer => power_of(strength, answer))),
    count,
  )
}

fn power_of(strength: Int, answer: Ratio?) -> Int {
  ratio = answer else return 0
  Int(ratio.numerator == strength) - Int(ratio.denominator == strength)
}

// The product of the answers is that of each strength s to the power `powers[s]`.
fn of_powers(powers: [Int], count: Size) -> MeanRatio {
  if cancel(powers) { return MeanRatio { log: 0.0 } }

  var log = 0.0
  for strength in 2..=9 {
    if powers[strength] != 0 {
      log += F64(powers[strength]) / F64(count) * F64(strength).ln()
    }
  }

  MeanRatio { log }
}

// Answers such as 2, 3 and 1/6 cancel, though their rounded logarithms may not. So this counts the
// product's prime factors.
fn cancel(powers: [Int]) -> Bool {
  twos = powers[2] + 2 * powers[4] + powers[6] + 3 * powers[8]
  threes = powers[3] + powers[6] + 2 * powers[9]
  twos == 0 and threes == 0 and powers[5] == 0 and powers[7] == 0
}
