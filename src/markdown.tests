import ./ratio { times }
import ./record { Record }
import ./samples { ann_and_bo, compared, layout_decision, record_of }

test "names can't break a table or pass for the data" {
  var decision = layout_decision()
  decision.rename_design(0, "a|b <i>")
  decision.rename_design(1, "```scorecard")
  decision.rename_criterion(0, "```")
  notes = "\n```scorecard\nnull\n```\n"
  expect record_of(decision).contains(`| a\|b \<i> `)
  expect record.parse(record_of(decision, notes)) == Record { decision, notes }
}

test "a name that starts with > doesn't become a quotation" {
  var decision = layout_decision()
  decision.rename_criterion(0, ">99% uptime")
  expect record_of(decision).lines().has(`- \>99% uptime matters 3× as much as C1`)
}

// All that can begin a block in CommonMark, other than an indent. 12 stands for any number.
const block_marks: List<Text> = ["#", ">", "-", "+", "*", "_", "12.", "12)", "```", "~~~", "<", "["]

test "no name begins a block of Markdown, and each reads as it was typed" {
  (mark, rest) = (each(block_marks), each("", " cost", "cost"))
  var decision = compared(3, [(0, 1, times(2)), (1, 2, times(2)), (2, 0, times(2))])
  decision.rename_criterion(0, mark + rest)
  items =
    record_of(decision).lines().filter_map(line => line.strip_prefix("- ").map(item => "{item}"))
  expect not items.any(item => item.starts_with(mark))

  // It begins a circle, a disagreement and a comparison.
  expect items.count(item => item.replace(`\`, "").starts_with("{mark}{rest} ")) == 3
}

test "a person's name can't be read as Markdown or pass for the data" {
  var decision = ann_and_bo()
  decision.rename_person(0, "```scorecard")
  decision.rename_person(1, "1. *Bo*")
  text = record_of(decision)
  expect text.lines().has(`- 1\. \*Bo\*: Wizard wins.`)
    and text.lines().has(`## Answers from 1. \*Bo\*`)
  expect record.parse(text) == Record { decision }
}
