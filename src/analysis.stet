// A decision, with all that follows from it. Only `Analysis.of` makes one, so the results that are
// shown always belong to the answers that are shown.
import ./circles { Circle }
import ./decision { Decision, Pair }
import ./links
import ./weights { Fit }

pub type Weighing = no_criteria | unconnected(Pair) | weighed(Fit)

pub type Analysis {
  pub readonly decision: Decision,
  pub readonly circles: List<Circle>,
  pub readonly weighing: Weighing,
}

pub fn Analysis.of(take decision: Decision) -> Analysis {
  weighing = weigh(decision)
  Analysis { circles: circles.find(decision), weighing, decision }
}

fn weigh(decision: Decision) -> Weighing {
  if decision.criteria.is_empty() { return :no_criteria }
  if links.missing_link(decision) is some(gap) { return :unconnected(gap) }
  :weighed(weights.fit(decision))
}
