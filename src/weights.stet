// Derives weights by logarithmic least squares: they're the weights whose ratios come closest to
// the answers. Unlike the eigenvector method, that works when some pairs are unanswered. When all
// are answered, a weight is the geometric mean of its criterion's ratios.
import ./comparisons { Comparisons, Judgment }
import ./decision { Pair }
import ./links
import ./mean_ratio { MeanRatio }

// Weights are whole numbers, so that all that's worked out from them is exact. They add up to this,
// give or take their rounding.
pub const scale = 100_000_000

pub type Weight = Int where 0 <= it <= scale

// An answer that differs from the ratio that all of the other answers imply, by this factor.
pub data Disagreement { pair: Pair, answer: MeanRatio, implied: F64, factor: F64 }

// A scale of whole numbers can't express a smaller difference than about this.
const least_disagreement = 1.1

// The largest disagreement comes first.
pub type Fit { pub readonly weights: List<Weight>, pub readonly disagreements: List<Disagreement> }

type Matrix = List<List<F64>>

pub fn fit(comparisons: Comparisons) -> Fit {
  proved require links.is_connected(comparisons)

  claim result.weights.size == comparisons.criterion_count()

  answers = comparisons.judgments()
  (coefficients, targets) = normal_equations(comparisons.criterion_count(), answers)
  inverse = inverted(coefficients)
  logs = List.filled_by(comparisons.criterion_count(), at => dot(inverse[at], targets))
  var disagreements = answers.filter_map(answer => disagreement(answer, logs, inverse))

  // Rounding keeps equal disagreements in the order of their pairs.
  disagreements.sort_by(found => -(found.factor.ln() * 1e6).round())
  Fit { weights: normalized(logs), disagreements }
}

// An answer pulls the weights toward itself, which hides some of its error. So it's measured
// against the fit that leaves it out, which follows from its leverage without fitting again.
fn disagreement(answer: Judgment, logs: [F64], inverse: Matrix) -> Disagreement? {
  (first, second) = (answer.pair.first, answer.pair.second)
  leverage = inverse[first][first] + inverse[second][second] - 2.0 * inverse[first][second]

  // The leverage is 1 if nothing else connects the pair, and otherwise at most 1 - 1/n.
  if 1.0 - leverage < 0.5 / F64(logs.size) { return none }

  error = (answer.ratio.log - (logs[first] - logs[second])) / (1.0 - leverage)
  factor = error.abs().exp()
  if factor < least_disagreement { return none }
  implied = (answer.ratio.log - error).exp()
  Disagreement { pair: answer.pair, answer: answer.ratio, implied, factor }
}

// Returns the equations that the weights' logarithms solve. Answers fix only their differences, so
// every coefficient starts at 1, which picks the solution that adds up to 0.
fn normal_equations(count: Size, answers: [Judgment]) -> (Matrix, List<F64>) {
  var coefficients = List.filled(count, List.filled(count, 1.0)), targets = List.filled(count, 0.0)
  for answer in answers {
    (first, second) = (answer.pair.first, answer.pair.second)
    coefficients[first][first] += 1.0
    coefficients[second][second] += 1.0
    coefficients[first][second] -= 1.0
    coefficients[second][first] -= 1.0
    targets[first] += answer.ratio.log
    targets[second] -= answer.ratio.log
  }

  (coefficients, targets)
}

// Gauss-Jordan elimination, in place. Connected comparisons give a positive definite matrix, so no
// pivot is 0 and no rows need swapping.
fn inverted(take matrix: Matrix) -> Matrix {
  for pivot in 0..matrix.size {
    divisor = replace(edit matrix[pivot][pivot], 1.0)
    pivot_row = matrix[pivot].map(entry => entry / divisor)
    for at, edit row in matrix {
      if at == pivot { continue }
      factor = replace(edit row[pivot], 0.0)
      for column, edit entry in row { entry -= factor * pivot_row[column] }
    }

    matrix[pivot] = pivot_row
  }

  matrix
}

fn dot(left: [F64], right: [F64]) -> F64 {
  var sum = 0.0
  for at, entry in left { sum += entry * right[at] }
  sum
}

fn normalized(logs: [F64]) -> List<Weight> {
  claim result.size == logs.size

  // Measuring from the largest keeps a long chain of comparisons from overflowing.
  largest = logs.max() else return []
  sizes = logs.map(log => (log - largest).exp())
  sum = sizes.sum()
  sizes.map(size => {
    (size / sum * F64(scale)).round().to_int(0, scale) else panic("a share is from 0 to 1")
  })
}
