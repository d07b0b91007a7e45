import ./form { decision_after, scores_after, three_criteria }

test "u undoes one edit at a time" {
  expect decision_after("{three_criteria}xxu").criteria == ["Clarity", "Effort"]
  expect decision_after("{three_criteria}uuuu") == Decision.new()
}

test "an edit that changes nothing isn't a step to undo" {
  expect scores_after("77u") == ". . ., . . ."
}
