import ./form { clear_line, decision_after, escape, screen_after, two_designs }

test "a refused name stays in the prompt, with the reason" {
  expect screen_after("aEffort\reffort\r").contains("That name is already in the list.")
  expect decision_after("aEffort\reffort\rs\r").criteria == ["Effort", "efforts"]
  expect screen_after("t{clear_line}\r").contains("Type a name first.")
}

test "a design can't be renamed to another's name" {
  expect screen_after("{two_designs}e{clear_line}WIZARD\r").contains("already in the list")
}

test "Esc drops what was typed, and shortcuts are plain letters in a name" {
  expect decision_after("aqux\rhalf{escape}").criteria == ["qux"]
}

test "the title can be changed" {
  expect screen_after("t{clear_line}Which editor?\r").starts_with(" Which editor?")
}

test "the title's prompt starts empty until a title has been set" {
  expect decision_after("tSettings page\r").title == "Settings page"
  expect decision_after("tSettings page\rts\r").title == "Settings pages"
  expect decision_after("tSettings page\rutMenu\r").title == "Menu"
}
