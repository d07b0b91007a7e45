import /src/form {
  Form, as_person, back_tab, large_screen, line_with, plain_lines, screen_after, step_lines,
  three_criteria,
}
import /src/ratio { times }
import /src/samples { Crowd, careful_and_careless, compared, from_the_guide, tabs_or_wizard }

const enough = "These answers are consistent enough."

// Returns the review's lines from its first weight on.
fn review_lines(screen: Str) -> List<Text> {
  lines = step_lines(screen)
  heading = lines.find("Weights") else panic("the review should have weights")
  lines[heading + 1..]
}

test "weights appear once the comparisons are connected, and Enter on the last pair leads there" {
  expect screen_after("\t\t").contains("List your criteria first.")
  waiting = screen_after("{three_criteria}\t2\t")
  expect waiting.contains("No weights yet") and not waiting.contains("%")

  weighed = screen_after("{three_criteria}\t2\r\r3\r")
  expect weighed.contains("60.0%") and weighed.contains("30.0%") and weighed.contains("10.0%")
}

test "w pages through the weights when they don't all fit" {
  var form = Form.new()
  names = List.filled_by(9, at => "Item {at}\r").join("")
  expect not form.press("a{names}\r\t{"g1".repeat(8)}\t").contains("Item 8")
  expect form.press("w").contains("Item 8")
  expect form.press("w").contains("Item 0")
}

test "the review sends the team back to the answer that disagrees most" {
  var form = Form.new()

  // The criteria matter as 8, 4, 2 and 1, but B against D has been reversed by mistake.
  review = form.press("aA\rB\rC\rD\r\r\t2\r4\r2\r8\r4r\r2\r")
  expect ui.highlighted_text(form.frame())
    .contains("16× off D matters 4× as much as B, but the other answers favor B by 4×.")
  expect review.contains("A matters 2× as much as B, but the other answers imply 8×.")

  expect form.press("\r").contains("but the other answers favor B by 4×")
  expect form.press("r\r").contains("No answer disagrees with the others.")
}

test "the implied ratio is shown beside the question only on a revisit" {
  var form = Form.new()
  expect not form.press("{three_criteria}\t3\r2r\r1").contains("the other answers")
  expect form.press("\r\r").contains("the other answers")
  expect not form.press("\r{back_tab}").contains("the other answers")
}

test "a circular judgment is spelled out, until it's mended" {
  var form = Form.new()
  expect form.press("{three_criteria}\t3\r2r\r1\r")
    .contains("Clarity > Effort = Consistency > Clarity")
  expect not form.press("\rr\r").contains("circular")
}

test "the review tells of every circle, even before there are weights" {
  count = each(1..=4)
  triangles = List.filled_by(3 * count, at => (at, at / 3 * 3 + (at + 1) % 3, times(2)))
  var form = Form.new(compared(3 * count + 1, triangles), large_screen)
  screen = form.press("\t\t")
  expect screen.contains("{count} circular judgment") and screen.contains("C0 > C1 > C2 > C0")
  expect line_with(screen, " more") == if count > 2 { "and {count - 2} more" } else { "" }
}

test "answers up to exactly 2 times off get just their weights and a line, and Enter goes on" {
  (answers, clarity, effort, cost) = each(
    ("2 3 2", "54.0", "29.7", "16.3"),
    ("2 2 2", "49.3", "31.1", "19.6"),
    ("2 8 2", "64.3", "25.5", "10.1"),
    ("1/2 1/2 1/2", "19.6", "31.1", "49.3"),
    ("1/2 1/8 1/2", "10.1", "25.5", "64.3"),
  )

  var form = Form.new(tabs_or_wizard(answers))
  expect review_lines(form.press("\t\t"))
    == ["Clarity {clarity}%", "Effort {effort}%", "Cost {cost}%", enough]
  expect form.press("\r").contains("[Score]")
  expect form.app.decision() == tabs_or_wizard(answers) and not form.app.can_undo()
}

test "a revisit can make the answers consistent enough, and undo brings the list back" {
  var form = Form.new(tabs_or_wizard("2 9 2"))
  listed = form.press("\t\t")
  expect listed.count("× off") == 3 and not listed.contains(enough)
  expect form.press("\r3").contains("but the other answers imply 4.5×")
  expect review_lines(form.press("\r")) == ["Clarity 70.5%", "Effort 20.5%", "Cost 9.0%", enough]
  expect review_lines(form.press("u")) == review_lines(listed)
}

test "answers that are 49/24 times off are listed, though that's shown as 2" {
  var form = Form.new()
  listed = review_lines(form.press("aA\rB\rC\rD\r\r\t7\r\r4r\r6\r\r7\r"))
    .filter(line => line.starts_with("2× off"))
  expect listed.size == 4 and listed[0].contains("A matters 7× as much as B")
  expect review_lines(form.press("\r6\r")) == ["A 45.1%", "B 8.6%", "C 39.8%", "D 6.5%", enough]
}

test "answers that agree, or are unconnected, aren't called consistent enough" {
  (answers, expected) = each(
    ("2 4 2", "No answer disagrees with the others."),
    ("2 . 2", "No answer disagrees with the others."),
    ("2 . .", "No weights yet."),
  )

  var form = Form.new(tabs_or_wizard(answers))
  screen = form.press("\t\t")
  expect screen.contains(expected) and not screen.contains(enough)
}

test "while one answer is more than 2 times off, the milder ones are listed too" {
  var form = Form.new(tabs_or_wizard("2 3 2"), large_screen)
  screen = form.press("aSpeed\r\r\t\r\r\r2\r4\r2\r")
  expect review_lines(screen)[4] == "Answers that disagree most"
  listed = review_lines(screen)[5..]
  expect listed.size == 6 and not screen.contains(enough)
  expect listed[0].contains("3.5× off Clarity matters 2× as much as Speed")
  expect listed[5].contains("1.2× off Effort matters 2× as much as Cost")
  expect review_lines(form.press("{back_tab}{back_tab}x\t\t"))[3..] == [enough]
}

test "each person's review judges their own answers" {
  var form = Form.new(careful_and_careless())
  expect review_lines(form.press("\r\t\t"))[3..] == [enough]
  screen = form.press(as_person(1))
  expect screen.count("× off") == 3 and not screen.contains(enough)
}

test "a circle is still shown when the answers are consistent enough" {
  var form = Form.new(tabs_or_wizard("2 1 1"))
  screen = form.press("\t\t")
  expect screen.contains("Clarity > Effort = Cost = Clarity")
  expect review_lines(screen)[3..] == [enough]
  expect form.press("\r").contains("[Score]")
}

test "someone who skips a pair goes on from Review with Enter" {
  var form = Form.new(from_the_guide())
  review = form.press("{back_tab}paAnn\rBo\r\r\r\t\t\r")
  expect review.contains("No weights yet.") and review.contains("enter next")
  expect form.press("\r").contains("[Score]")

  lines = plain_lines(form.press("4\r4\r6\r8\r"))
  expect lines.has("1 Wizard 6.00 5.88–6.13") and lines.has("2 Tabs 5.50")
  expect lines.has("- Bo: incomplete")
}

test "going on from Review without weights gives no ranking" {
  var form = Form.new(from_the_guide())
  expect form.press("\tx\r\r").contains("[Score]")
  expect form.press("\t").contains("No ranking yet.")
}

test "Enter on Review revisits a listed answer or else goes on, as its hint says" (
  crowd: Crowd,
  pick: u8,
) {
  var form = Form.new(each(crowd.decision(), Decision.new()), large_screen)
  review = form.press("{as_person(pick % crowd.people)}\t\t")
  (hint, step) = if review.contains("× off") { ("revisit", "Compare") } else { ("next", "Score") }
  expect review.contains("[Review]") and review.contains("enter {hint}")
  expect form.press("\r").contains("[{step}]") and not form.app.can_undo()
}
