import /src/form {
  Form, backspace, decision_after, down, left, plain_lines, right, scores_after, screen_after,
  two_designs, up,
}

test "designs are added, renamed and removed, once there are criteria" {
  expect screen_after("\t\t\t").contains("List your criteria first.")
  expect screen_after(two_designs).contains("How well does Tabs do on Clarity?")
  expect decision_after("{two_designs}{down}es\r{up}x").designs == ["Wizards"]
  expect screen_after("{two_designs}{down}xx").contains("Press a to list the designs")
}

test "digits score a cell, and Enter goes along each row" {
  expect scores_after("7\r25\r\r9") == "7 5 ., 9 . ."
  expect scores_after("{down}{down}{left}{right}3") == ". . ., . 3 ."
  expect scores_after("7{backspace}") == ". . ., . . ."
}

test "the table shows each design's own scores, and marks the selected one" {
  lines = plain_lines(screen_after("{two_designs}8\r4-6\r\r5\r7\r2{left}"))
  expect lines.has("Tabs 8 4–6") and lines.has("Wizard 5 [7] 2")
}

test "the table turns to the page of criteria that has the selected cell" {
  var form = Form.new(size: (40, 24))
  expect not form.press(two_designs).contains("Consistency")
  expect form.press("{right}{right}").contains("Criteria 3 to 3 of 3")
}
