// Tells whether an answer is exactly 2 times off, which floating point can't. A far-off answer can
// move the ratio that's implied for a pair by less than any rounding error.
//
// So this solves the equations of weights.stet again, modulo a large prime, where nothing is
// rounded. Numbers that are equal stay equal there, and two that differ become equal about once in
// 10^18. It can't tell which of two numbers is larger.
import ./answers { Answers }
import ./decision { Pair }
import ./ratio { Ratio, Strength }

const prime = (1 << 62) - 57

type Residue = Int where 0 <= it < prime
type Matrix = List<List<Residue>>

// The answers have to connect every criterion, even without any one of these pairs.
pub fn are_all(own: Answers, pairs: [Pair]) -> Bool {
  (coefficients, targets) = normal_equations(own)
  inverse = inverted(coefficients) else return false
  logs = inverse.map(row => dot(row, targets))
  pairs.all(pair => {
    (first, second) = (pair.first, pair.second)
    answer = own.comparison(first, second) else panic("only an answered pair can be off")
    leverage =
      reduced(i128(inverse[first][first]) + inverse[second][second] - 2 * inverse[first][second])

    // The answer's error is this divided by 1 - leverage.
    residual = reduced(log_of(answer) - (logs[first] - logs[second]))
    if_twice = product(log_2, reduced(1 - leverage))
    residual == if_twice or residual == reduced(-if_twice)
  })
}

// No powers of different primes cancel, so any unrelated numbers can stand for their logarithms.
// These are the first digits of the real ones.
const log_2 = 693_147_180_559_945_309
const log_3 = 1_098_612_288_668_109_691
const log_5 = 1_609_437_912_434_100_374
const log_7 = 1_945_910_149_055_313_305

table log_of_strength(strength: Strength) -> Residue {
  1 => 0
  2 => log_2
  3 => log_3
  4 => 2 * log_2
  5 => log_5
  6 => log_2 + log_3
  7 => log_7
  8 => 3 * log_2
  9 => 2 * log_3
}

fn log_of(ratio: Ratio) -> Residue {
  reduced(log_of_strength(ratio.numerator) - log_of_strength(ratio.denominator))
}

fn normal_equations(own: Answers) -> (Matrix, List<Residue>) {
  count = own.against.size
  var coefficients = List.filled(count, List<Residue>.filled(count, 1))
  var targets = List<Residue>.filled(count, 0)
  for row in 0..count {
    for column in 0..count {
      answer = own.comparison(row, column) else continue
      coefficients[row][row] += 1
      coefficients[row][column] = 0
      targets[row] = reduced(targets[row] + log_of(answer))
    }
  }

  (coefficients, targets)
}

// Returns none if a pivot happens to be a multiple of the prime.
fn inverted(take matrix: Matrix) -> Matrix? {
  for pivot in 0..matrix.size {
    multiplier = try reciprocal(replace(edit matrix[pivot][pivot], 1))
    pivot_row = matrix[pivot].map(entry => product(entry, multiplier))
    for at, edit row in matrix {
      if at == pivot { continue }
      factor = replace(edit row[pivot], 0)
      for column, edit entry in row { entry = reduced(entry - i128(factor) * pivot_row[column]) }
    }

    matrix[pivot] = pivot_row
  }

  matrix
}

fn dot(left: [Residue], right: [Residue]) -> Residue {
  var sum: Residue = 0
  for at, entry in left { sum = reduced(sum + product(entry, right[at])) }
  sum
}

// By Fermat's little theorem, it's the number to the power of prime - 2.
fn reciprocal(number: Residue) -> Residue? {
  if number == 0 { return none }

  var power: Residue = 1, square = number, exponent = prime - 2
  while exponent > 0 {
    if exponent % 2 == 1 { power = product(power, square) }
    square = product(square, square)
    exponent /= 2
  }

  power
}

fn product(left: Residue, right: Residue) -> Residue { reduced(i128(left) * right) }

fn reduced(number: i128) -> Residue {
  remainder = Int(number % prime)
  if remainder < 0 { remainder + prime } else { remainder }
}
