import /src/form { clear_line, decision_after, screen_after, three_criteria, up }

test "criteria are added one after another, renamed and removed" {
  expect screen_after("").contains("Press a to list your criteria")
  expect decision_after(three_criteria).criteria == ["Clarity", "Effort", "Consistency"]
  expect decision_after("{three_criteria}{up}e{clear_line}Cost\r{up}x").criteria
    == ["Cost", "Consistency"]
}
