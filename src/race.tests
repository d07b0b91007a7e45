fn winners(lines: [(Int, Int)]) -> List<Runner> {
  lines.map(((start, pace)) => Runner { start, pace, is_winner: true })
}

test "a runner in between keeps two others tied for longer" {
  expect first_pass(winners([(0, 0), (0, 2)]), margin: 10, last_step: 99)?.step == 6
  expect first_pass(winners([(0, 0), (0, 1), (0, 2)]), margin: 10, last_step: 99)?.step == 11
  expect first_pass(winners([(0, 0), (0, 1), (0, 2)]), margin: 10, last_step: 10) is none
}

test "a run that's wider than the margin stays a tie while it moves as one" {
  expect first_pass(winners([(0, 3), (10, 3), (20, 3)]), margin: 10, last_step: 99) is none
}
