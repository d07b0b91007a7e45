import ./decision { Decision }
import ./ratio { times }
import ./samples { Sample, compared }

fn gap_in(decision: Decision) -> Pair? { missing_link(Comparisons.of(decision)) }

test "a chain of comparisons is enough, in any order" {
  expect gap_in(compared(4, [(2, 3, times(2)), (0, 3, times(1)), (1, 2, times(5))])) is none
}

test "two islands aren't connected, though every criterion has been compared" {
  islands = compared(4, [(0, 1, times(2)), (2, 3, times(2))])
  expect gap_in(islands) == Pair { first: 0, second: 2 }
}

test "no criteria, or one, need no comparisons" { expect gap_in(compared(each(0, 1), [])) is none }

test "answering each missing link connects everything, with none to spare" (sample: Sample) {
  var decision = sample.decision()
  groups = Set.of(group_labels(Comparisons.of(decision))).size
  for _ in 1..groups {
    pair = gap_in(decision) else panic("a group is still apart")
    decision.compare(0, pair.first, pair.second, times(1))
  }

  expect gap_in(decision) is none
}
