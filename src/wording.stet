// The sentences and numbers that the form shows.
import ./circles { Circle }
import ./decision { Decision, Pair }
import ./ratio { Ratio, times }
import ./weights { Disagreement }

pub fn digit(number: Int) -> Char {
  require 0 <= number <= 9

  Char('0' + u8(number))
}

// Names the criterion that matters more first.
pub fn judgment(decision: Decision, pair: Pair, ratio: Ratio) -> Text {
  (more, less) = decision.names_of(if ratio.denominator > 1 { pair.reversed() } else { pair })
  if ratio.strength() == 1 { return "{more} matters as much as {less}" }
  "{more} matters {ratio.strength()}× as much as {less}"
}

pub fn disagreement(decision: Decision, found: Disagreement) -> Text {
  "{judgment(decision, found.pair, found.answer)}, but {implication(decision, found)}."
}

// Gives the implied ratio in the same direction as `judgment` gives the answer.
pub fn implication(decision: Decision, found: Disagreement) -> Text {
  is_reversed = found.answer.denominator > 1
  (_, less) = decision.names_of(if is_reversed { found.pair.reversed() } else { found.pair })
  implied = if is_reversed { 1.0 / found.implied } else { found.implied }
  if implied > 0.95 { return "the other answers imply {factor(implied)}" }
  "the other answers favor {less} by {factor(1.0 / implied)}"
}

pub fn factor(size: F64) -> Text { "{size.to_fixed(1).trim_suffix(".0")}×" }

// For example, "Clarity > Effort = Consistency > Clarity".
pub fn circle(decision: Decision, found: Circle) -> Text {
  var text: Text = decision.criteria[found.members[0]].name
  for link in found.links() {
    sign = if decision.comparison(link.first, link.second) == times(1) { "=" } else { ">" }
    text.add(" {sign} {decision.criteria[link.second].name}")
  }

  text
}

pub fn missing_link(decision: Decision, gap: Pair) -> Text {
  (first, second) = decision.names_of(gap)
  "No comparisons connect {first} with {second} yet."
}

// A tenth of a percent, in the units of a weight.
const tenth = weights.scale / 1000

fn tenths(count: Int) -> Text { "{count / 10}.{count % 10}" }

pub fn percent(weight: Size) -> Text { "{tenths((weight + tenth / 2) / tenth)}%" }
