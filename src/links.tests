import ./ratio { times }
import ./samples { Sample, compared }

test "a chain of comparisons is enough, in any order" {
  expect missing_link(compared(4, [(2, 3, times(2)), (0, 3, times(1)), (1, 2, times(5))])) is none
}

test "two islands aren't connected, though every criterion has been compared" {
  islands = compared(4, [(0, 1, times(2)), (2, 3, times(2))])
  expect missing_link(islands) == Pair { first: 0, second: 2 }
}

test "no criteria, or one, need no comparisons" {
  expect missing_link(compared(each(0, 1), [])) is none
}

test "answering each missing link connects everything, with none to spare" (sample: Sample) {
  var decision = sample.decision()
  groups = Set.of(group_labels(decision)).size
  for _ in 1..groups {
    pair = missing_link(decision) else panic("a group is still apart")
    decision.compare(pair.first, pair.second, times(1))
  }

  expect missing_link(decision) is none
}
