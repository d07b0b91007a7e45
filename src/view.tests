// These tests are of the frame, and of what holds across the steps. Each step has its own too.
import ./decision { Decision }
import ./form {
  Form, all_keys, back_tab, down, escape, right, screen_after, three_criteria, two_designs,
}
import ./ratio { times }
import ./samples { compared, scored }
import ./score { exactly }

test "Tab and Shift-Tab change the step, except while a name is being typed" {
  expect screen_after("\t").contains("List at least two criteria")
  expect screen_after("\t{back_tab}").contains("[Criteria]")
  expect screen_after("a\t").contains("[Criteria]")
}

test "Enter alone leads from step to step" {
  expect screen_after("{three_criteria}\r2\r\r3\r\r").contains("[Score]")
}

test "a small screen still shows the steps, and the answer that disagrees most" {
  var form = Form.new(size: (50, 18))
  screen = form.press("{three_criteria}\t3\r2r\r1\r")
  expect screen.contains("Result") and screen.contains("6× off")
}

test "no keys break the form, and undo always gets back to the start" (
  picks: List<u8>,
  size: (u8, u8),
) {
  var form = Form.new(size: (size.0 % 100, size.1 % 40))
  _ = form.press("{two_designs}8\r4\r4\r5-7\r7\r7\r")
  for pick in picks.first_items(60) { _ = form.press(all_keys[pick % all_keys.size]) }
  _ = form.press(escape)
  while form.app.can_undo() { _ = form.press("u") }
  expect form.app.decision() == Decision.new()
}

test "a question names its criteria, though the names are long" {
  criteria =
    "aEase of long-term maintenance for our team\rEase of long-term maintenance for customers\r\r"
  expect screen_after("{criteria}\t3").contains("customers")
  expect screen_after("{criteria}\t\t\taSingle page with a sidebar\r\r{right}")
    .contains("customers")
}

// Names that begin with this many words in common, and so are up to 57 characters long.
type SharedWords = Int where 0 <= it <= 11

test "each step shows the ends of the names that it asks or reports about" (
  in_criteria: SharedWords,
  in_designs: SharedWords,
) {
  rows = [9, 5, 1].map(points => List.filled(3, exactly(points)))
  var decision = scored(compared(3, [(0, 2, times(2)), (1, 2, times(3))]), rows)
  for at in 0..3 {
    decision.rename_criterion(at, "{"very ".repeat(in_criteria)}C{at}")
    decision.rename_design(at, "{"very ".repeat(in_designs)}D{at}")
  }

  var form = Form.new(decision)
  for ends in ["C0 C1", "C0 C1 C2", "D0 C0", "D0 D1 D2 C0 C1 C2", "C0 C1 C2"] {
    var screen = form.press("\t")
    if form.app.selection.step is :result { screen.add(form.press(down.repeat(12))) }
    for end in ends.words() { expect screen.contains(end) }
  }
}

// Checks how much of each bar on the screen is filled, to within a cell.
fn check_bars(screen: Str, percents: [Int]) {
  bars = screen.lines().filter(line => line.contains("█"))
  expect bars.size == percents.size
  for at, bar in bars {
    (filled, empty) = (bar.count("█"), bar.count("░"))
    expect (100 * filled - percents[at] * (filled + empty)).abs() <= 100
  }
}

test "a bar shows a weight out of 100%, or a total out of 9" {
  check_bars(screen_after("{two_designs}{back_tab}"), [60, 30, 10])
  check_bars(screen_after("{two_designs}3\r3\r3\r9\r9\r9\r"), [100, 33])
}

test "the keys of the busiest steps fit on one line of 80 columns" {
  var form = Form.new()
  screen = form.press(each("{three_criteria}\t3", "{two_designs}5"))
  expect screen.lines().any(line => line.contains("enter next") and line.contains("q quit"))
  expect form.press("?r10")
    .lines()
    .any(line => line.contains("enter retry") and line.contains("q quit"))
}
