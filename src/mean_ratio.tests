import ./ratio { times }
import ./samples { whole_scale }

fn mean_of(answers: [Ratio]) -> MeanRatio {
  tally(answers.map(answer => some(answer))).mean() else panic("there's an answer")
}

test "people who haven't answered are left out of the mean" {
  expect tally([none, none]).mean() is none
  expect tally([some(times(9)), none, some(times(1))]).mean() is some(found)
    and (found.strength() - 3.0).abs() < 1e-12
}

fn check_against_product(answers: [Ratio]) {
  var above = 1, below = 1
  for answer in answers {
    above *= answer.numerator
    below *= answer.denominator
  }

  log = mean_of(answers).log
  expect (log == 0.0) == (above == below) and (log > 0.0) == (above > below)
  expect (log.exp().powi(answers.size) * F64(below) / F64(above) - 1.0).abs() < 1e-12
}

test "the mean of any four answers is the root of their product, and is even just if they cancel" {
  scale = whole_scale()
  for picks in 0..scale.size.pow(4) {
    check_against_product(List.filled_by(4, at => scale[picks / scale.size.pow(at) % scale.size]))
  }
}

test "the mean of more answers is the root of their product" (first: Ratio, rest: List<Ratio>) {
  check_against_product([first] + rest.first_items(17))
}

test "reversing every answer gives the exact reciprocal" (first: Ratio, rest: List<Ratio>) {
  answers = [first] + rest
  expect mean_of(answers.map(answer => answer.reciprocal())) == mean_of(answers).reciprocal()
}

test "any number of equal answers have exactly the mean of one" {
  answer = each(whole_scale())
  for count in 1..=100 {
    expect mean_of(List.filled(count, answer)) == mean_of([answer])
  }
}
