// The pairs and the scores on which people differ most.
import ./decision { Cell, Decision, Pair }
import ./ratio { Ratio }
import ./score { Score }

const max_listed = 3

// Each list has the largest difference first, and equal ones in the order that the form asks them.
pub data Differences { pairs: List<Pair>, cells: List<Cell> }

pub fn find(decision: Decision) -> Differences {
  if not decision.has_several_people() { return Differences { pairs: [], cells: [] } }

  Differences {
    pairs: largest(decision.pairs(), pair => ratio_spread(decision.ratios_for(pair))),
    cells: largest(decision.cells(), cell => score_spread(decision.scores_for(cell))),
  }
}

fn largest<T: Copy>(questions: [T], spread: fn(T) -> Int?) -> List<T> {
  var differing = questions.filter_map(question => (try spread(question), question))
  differing.sort_by_int(((size, _)) => -size)
  differing.first_items(max_listed).map(((_, question)) => question)
}

// Every strength divides this, so a ratio times it is whole, as is a quotient of two times its
// square.
const common_multiple = 2520

// Measures the largest answer divided by the smallest. Returns none if they don't differ.
fn ratio_spread(answers: [Ratio?]) -> Int? {
  sizes = answers.filter_map(
    answer => answer.map(ratio => common_multiple * ratio.numerator / ratio.denominator)
  )
  (lowest, highest) = (try sizes.min(), try sizes.max())
  if lowest == highest { none } else { highest * common_multiple.pow(2) / lowest }
}

// Measures the highest middle minus the lowest. Returns none if they don't differ.
fn score_spread(scores: [Score?]) -> Int? {
  halves = scores.filter_map(given => given.map(range => range.low + range.high))
  (lowest, highest) = (try halves.min(), try halves.max())
  if lowest == highest { none } else { highest - lowest }
}
