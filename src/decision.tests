test "a name is trimmed, and has to be one line that isn't blank" {
  expect parse_name("  Clarity\u{a0}") == "Clarity"
  expect parse_name(" ") fails :blank
  expect parse_name("two\nlines") fails :unprintable
}

test "no two criteria share a name, whatever its case" {
  var decision = Decision.new()
  decision.add_criterion("Clarity")
  decision.add_criterion("Effort")
  expect decision.add_criterion("CLARITY") fails :taken
  expect decision.rename_criterion(1, "clarity") fails :taken

  decision.rename_criterion(0, "clarity")
  expect decision.criterion_names() == ["clarity", "Effort"]
}
