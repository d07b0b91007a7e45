import ./samples { Sample, ann_and_bo, compared }
import ./score { exactly }

test "a name is trimmed, and has to be one line that isn't blank" {
  expect parse_name("  Clarity\u{a0}") == "Clarity"
  expect parse_name(" ") fails :blank
  expect parse_name("two\nlines") fails :unprintable
}

test "no two criteria share a name, whatever its case" {
  var decision = Decision.new()
  decision.add_criterion("Clarity")
  decision.add_criterion("Effort")
  expect decision.add_criterion("CLARITY") fails :taken
  expect decision.rename_criterion(1, "clarity") fails :taken

  decision.rename_criterion(0, "clarity")
  expect decision.criteria == ["clarity", "Effort"]
}

test "a comparison reads as its reciprocal the other way round" (ratio: Ratio, is_flipped: Bool) {
  (first, second) = if is_flipped { (2, 0) } else { (0, 2) }
  decision = compared(3, [(first, second, ratio)])
  expect decision.answers[0].comparison(first, second) == ratio
  expect decision.answers[0].comparison(second, first) == ratio.reciprocal()
  expect decision.answers[0].comparison(0, 1) is none
    and decision.answers[0].comparison(2, 1) is none
}

test "removing a criterion leaves the other comparisons as they were" (sample: Sample, pick: u8) {
  before = sample.decision()
  removed = pick % before.criteria.size
  var after = copy before
  after.remove_criterion(removed)
  kept = List.filled_by(after.criteria.size, at => if at < removed { at } else { at + 1 })
  for pair in after.pairs() {
    expect after.answers[0].comparison(pair.first, pair.second)
      == before.answers[0].comparison(kept[pair.first], kept[pair.second])
  }
}

test "scores stay with their criteria as others come and go" {
  var decision = compared(3, [])
  decision.add_design("Tabs")
  expect decision.add_design("tabs") fails :taken
  for at in 0..3 {
    decision.set_score(0, Cell { design: 0, criterion: at }, exactly(at + 1))
  }

  decision.remove_criterion(1)
  decision.add_criterion("Cost")
  expect decision.answers[0].scores[0] == [some(exactly(1)), some(exactly(3)), none]
}

test "the first person takes over the answers so far, and later ones start blank" (sample: Sample) {
  before = sample.decision()
  var decision = copy before
  decision.add_person("Ann")
  decision.add_person("Bo")
  expect decision.only(0) == before and decision.only(1) == compared(sample.count, [])
}

test "no two people share a name, and each keeps their answers as others come and go" {
  var decision = ann_and_bo()
  expect decision.add_person("ann") fails :taken
  expect decision.rename_person(1, "ANN") fails :taken

  decision.rename_person(1, "Bob")
  decision.remove_person(0)
  expect decision.people == ["Bob"] and decision.answers == [ann_and_bo().answers[1]]
}

test "criteria and designs come and go for everyone" {
  var decision = ann_and_bo()
  decision.remove_criterion(0)
  decision.remove_design(1)
  decision.add_criterion("Cost")
  decision.add_design("Menu")
  expect decision == samples.team("Effort Cost", "Tabs Menu", [("Ann", "| 3"), ("Bo", "| 5")])
}
