import ./score { between, exactly }

test "a mean runs from the mean of the low ends to that of the high ends, among those who scored" {
  expect mean([none, none]) is none
  expect mean([some(between(5, 7)), none, some(between(6, 9))])
    == MeanScore { low: 11 * unit / 2, middle: 27 * unit / 4, high: 8 * unit }
}

test "the means of up to 22 people are exact" {
  count = each(1..=22)
  scores = List.filled_by(count, at => some(if at == 0 { between(1, 2) } else { exactly(1) }))
  expect mean(scores) is some(found) and (found.middle - unit) * 2 * count == unit
}

test "any number of equal scores have exactly the mean of one" (given: Score, others: u8) {
  expect mean(List.filled(1 + Int(others), some(given))) == mean([some(given)])
}
