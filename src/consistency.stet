// Whether one person's answers are consistent enough: some disagree, but none is more than 2 times
// off the ratio that their other answers imply.
import ./analysis { Analysis }
import ./decision { Pair }
import ./twice_off
import ./weights { Disagreement }

// What Review and the record say about a person's comparisons.
pub type Consistency =
  | no_weights  // They don't connect the criteria, or there are no criteria.
  | all_agree
  | enough
  | to_revisit(List<Disagreement>)  // This has all that disagree, the milder ones too.

pub fn judge(own: Analysis) -> Consistency {
  require own.decision.answers.size == 1

  claim (result is :enough) == is_enough(own)

  :weighed(fit) = own.weighing else return :no_weights
  if fit.disagreements.is_empty() { return :all_agree }
  if is_enough(own) { :enough } else { :to_revisit(fit.disagreements) }
}

pub fn is_enough(own: Analysis) -> Bool {
  require own.decision.answers.size == 1

  // **Rule 10,** for the factors that were found. Only the check that doesn't round can excuse one
  // that came out as 2 or more.
  claim if result {
    own.weighing is :weighed(fit)
      and not fit.disagreements.is_empty()
      and every found in fit.disagreements {
        found.factor < 2.0 or any pairs: List<Pair> {
          pairs.has(found.pair) and twice_off.are_all(own.decision.answers[0], pairs)
        }
      }
  }

  // Nobody is sent back to answers that are all plainly less than 2 times off.
  claim if own.weighing is :weighed(fit)
      and fit.weights.size <= 1000
      and not fit.disagreements.is_empty() {
    result or any found in fit.disagreements { not (found.factor <= 1.999) }
  }

  :weighed(fit) = own.weighing else return false
  if fit.disagreements.is_empty() { return false }

  count = fit.weights.size
  if fit.disagreements.any(found => side_of_limit(found.factor, count) is :over) { return false }

  // Any of these could be a little over 2, so they pass only if they're exactly 2.
  borderline = fit.disagreements
    .filter(found => side_of_limit(found.factor, count) is :unclear)
    .map(found => found.pair)
  borderline.is_empty() or twice_off.are_all(own.decision.answers[0], borderline)
}

type Side = under | unclear | over

fn side_of_limit(factor: F64, criterion_count: Size) -> Side {
  claim if result is :under { factor < 2.0 }
  claim if factor <= 1.999 and criterion_count <= 1000 { result is :under }

  doubt = rounding_error(criterion_count)
  if factor < 2.0 - doubt { :under } else if factor <= 2.0 + doubt { :unclear } else { :over }
}

// How far a factor near 2 may be from its true value. A long, steep ring of comparisons is the
// worst case that's known, and is off by less than a tenth of this.
fn rounding_error(criterion_count: Size) -> F64 {
  square = F64(criterion_count) * F64(criterion_count)
  square * square * F64.epsilon()
}
