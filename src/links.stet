// Whether the comparisons connect every criterion, directly or through others.
import ./comparisons { Comparisons }
import ./decision { Pair }

// `sides` puts each criterion on one side or the other, and no comparison goes across.
spec fn is_uncrossed(comparisons: Comparisons, sides: [Bool]) -> Bool {
  sides.size == comparisons.criterion_count() and every first in 0..sides.size {
    every second in 0..first {
      comparisons.get(first, second) is none or sides[first] == sides[second]
    }
  }
}

// The criteria can't be split in two without cutting a comparison.
pub spec fn is_connected(comparisons: Comparisons) -> Bool {
  every sides: List<Bool> {
    if is_uncrossed(comparisons, sides) {
      every side in sides { side == sides[0] }
    }
  }
}

// Labels the criteria, so that two have the same label if the comparisons connect them.
fn group_labels(comparisons: Comparisons) -> List<Size> {
  claim result.size == comparisons.criterion_count()
  claim keeps_together(comparisons, result, result.size)
  claim joins_only_connected(comparisons, result)

  var labels = List<Size>.filled_by(comparisons.criterion_count(), at => at)
  for first in 0..comparisons.criterion_count() {
    for second in 0..first {
      invariant keeps_together(comparisons, labels, first)
        and joins_only_connected(comparisons, labels)
      invariant every done in 0..second {
        comparisons.get(first, done) is none or labels[first] == labels[done]
      }

      if comparisons.get(first, second) is not none and labels[first] != labels[second] {
        (absorbed, kept) = (labels[first], labels[second])
        labels = labels.map(label => if label == absorbed { kept } else { label })
      }
    }
  }

  labels
}

// Among the first `count` criteria, two that were compared have the same label.
spec fn keeps_together(comparisons: Comparisons, labels: [Size], count: Int) -> Bool {
  count <= labels.size == comparisons.criterion_count() and every first in 0..count {
    every second in 0..first {
      comparisons.get(first, second) is none or labels[first] == labels[second]
    }
  }
}

spec fn joins_only_connected(comparisons: Comparisons, labels: [Size]) -> Bool {
  labels.size == comparisons.criterion_count() and every sides: List<Bool> {
    if is_uncrossed(comparisons, sides) {
      every one in 0..labels.size {
        every other in 0..labels.size { labels[one] != labels[other] or sides[one] == sides[other] }
      }
    }
  }
}

// Returns two criteria that nothing connects yet, if there are any.
pub fn missing_link(comparisons: Comparisons) -> Pair? {
  claim (result is none) == is_connected(comparisons)

  labels = group_labels(comparisons)
  spec sides = labels.map(label => label == labels[0])
  prove is_uncrossed(comparisons, sides)
  Pair { first: 0, second: try labels.find_where(label => label != labels[0]) }
}
