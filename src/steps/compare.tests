import /src/form {
  Form, back_tab, decision_after, large_screen, left, plain_lines, right, screen_after,
  three_criteria,
}
import /src/samples { Sample, compared }

test "a digit answers a comparison, which is shown both ways round" {
  screen = screen_after("{three_criteria}\t3")
  expect screen.contains("Clarity matters 3× as much as Effort")
  expect screen.contains(" 3  Clarity to Effort") and screen.contains("1/3  Effort to Clarity")
}

test "each pair's row shows its own answer, and the reciprocal of that" (sample: Sample) {
  decision = sample.decision()
  var form = Form.new(decision, large_screen)
  lines = plain_lines(form.press("\t"))
  for pair in decision.pairs() {
    (one, other) = ("C{pair.first}", "C{pair.second}")
    (forward, backward): (Text, Text) = match decision.answers[0].comparison(
      pair.first, pair.second,
    ) {
      some(given) if given.numerator > 1 => ("{given.numerator}", "1/{given.numerator}")
      some(given) if given.denominator > 1 => ("1/{given.denominator}", "{given.denominator}")
      some(_) => ("1", "1")
      none => ("?", "?")
    }

    expect lines.has("{forward} {one} to {other} {backward} {other} to {one}")
  }
}

test "r reverses an answer, a digit then keeps its side, and x clears it" {
  expect screen_after("{three_criteria}\t3r").contains("Effort matters 3× as much as Clarity")
  expect screen_after("{three_criteria}\t3r7").contains("1/7  Clarity to Effort")
  expect decision_after("{three_criteria}\t3rr") == decision_after("{three_criteria}\t3")
  expect decision_after("{three_criteria}\t3x") == decision_after(three_criteria)
}

test "r gives the exact reciprocal of any answer, and the mark moves across" {
  strength = each(2..=9)
  var form = Form.new(compared(2, [(0, 1, times(strength))]), large_screen)
  expect form.press("\t").contains("[{strength}] {strength - 1}")
  expect form.press("r").contains("{strength - 1}[{strength}]")
  expect form.app.decision().answers[0].comparison(1, 0) == times(strength)
}

test "the arrows slide toward the criterion that matters more, and stop at 9" {
  expect screen_after("{three_criteria}\t{right}").contains("Effort matters 2× as much as Clarity")
  expect screen_after("{three_criteria}\t{right}{left}").contains("matters as much as Effort")
  expect screen_after("{three_criteria}\t8{left}{left}").contains("Clarity matters 9× as much")
}

test "Enter goes on to the next pair" {
  expect screen_after("{three_criteria}\t\r5").contains("Clarity matters 5× as much as Consistency")
}

test "the form names a gap in the comparisons, and g goes to it" {
  var form = Form.new()
  expect form.press("{three_criteria}\t3")
    .contains("1 of 3 answered. No comparisons connect Clarity with Consistency yet.")
  expect form.press("g2").contains("2 of 3 answered. Every criterion is connected.")
}

test "removing a criterion moves the selection off its pairs" {
  expect screen_after("{three_criteria}\t\r\r{back_tab}x\t4")
    .contains("Clarity matters 4× as much as Effort")
}
