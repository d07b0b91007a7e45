// Whether the comparisons connect every criterion, directly or through others.
import ./decision { Decision, Pair }

// `sides` puts each criterion on one side or the other, and no comparison goes across.
spec fn is_uncrossed(decision: Decision, sides: [Bool]) -> Bool {
  sides.size == decision.criteria.size and every first in 0..sides.size {
    every second in 0..first {
      decision.comparison(first, second) is none or sides[first] == sides[second]
    }
  }
}

// The criteria can't be split in two without cutting a comparison.
pub spec fn is_connected(decision: Decision) -> Bool {
  every sides: List<Bool> {
    if is_uncrossed(decision, sides) {
      every side in sides { side == sides[0] }
    }
  }
}

// Labels the criteria, so that two have the same label if the comparisons connect them.
fn group_labels(decision: Decision) -> List<Size> {
  claim result.size == decision.criteria.size
  claim keeps_together(decision, result, result.size)
  claim joins_only_connected(decision, result)

  var labels = List<Size>.filled_by(decision.criteria.size, at => at)
  for first in 0..decision.criteria.size {
    for second in 0..first {
      invariant keeps_together(decision, labels, first) and joins_only_connected(decision, labels)
      invariant every done in 0..second {
        decision.comparison(first, done) is none or labels[first] == labels[done]
      }

      if decision.comparison(first, second) is not none and labels[first] != labels[second] {
        (absorbed, kept) = (labels[first], labels[second])
        labels = labels.map(label => if label == absorbed { kept } else { label })
      }
    }
  }

  labels
}

// Among the first `count` criteria, two that were compared have the same label.
spec fn keeps_together(decision: Decision, labels: [Size], count: Int) -> Bool {
  count <= labels.size == decision.criteria.size and every first in 0..count {
    every second in 0..first {
      decision.comparison(first, second) is none or labels[first] == labels[second]
    }
  }
}

spec fn joins_only_connected(decision: Decision, labels: [Size]) -> Bool {
  labels.size == decision.criteria.size and every sides: List<Bool> {
    if is_uncrossed(decision, sides) {
      every one in 0..labels.size {
        every other in 0..labels.size { labels[one] != labels[other] or sides[one] == sides[other] }
      }
    }
  }
}

// Returns two criteria that nothing connects yet, if there are any.
pub fn missing_link(decision: Decision) -> Pair? {
  claim (result is none) == is_connected(decision)

  labels = group_labels(decision)
  spec sides = labels.map(label => label == labels[0])
  prove is_uncrossed(decision, sides)
  Pair { first: 0, second: try labels.find_where(label => label != labels[0]) }
}
