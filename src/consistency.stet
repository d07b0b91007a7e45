// Whether one person's answers are consistent enough: some disagree, but none is more than 2 times
// off the ratio that their other answers imply.
import ./analysis { Analysis }
import ./twice_off

pub fn is_enough(own: Analysis) -> Bool {
  require own.decision.answers.size == 1

  :weighed(fit) = own.weighing else return false
  if fit.disagreements.is_empty() { return false }

  doubt = rounding_error(fit.weights.size)
  if not fit.disagreements.all(found => found.factor <= 2.0 + doubt) { return false }

  // Any of these could be a little over 2, so they pass only if they're exactly 2.
  borderline = fit.disagreements.filter(found => found.factor >= 2.0 - doubt)
  borderline.is_empty()
    or twice_off.are_all(own.decision.answers[0], borderline.map(found => found.pair))
}

// How far a factor near 2 may be from its true value. A long, steep ring of comparisons is the
// worst case that's known, and is off by less than a tenth of this.
fn rounding_error(criterion_count: Size) -> F64 {
  square = F64(criterion_count) * F64(criterion_count)
  square * square * F64.epsilon()
}
