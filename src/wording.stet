// The sentences and numbers that the form shows.
import ./decision { Decision, Pair }
import ./ratio { Ratio }
import ./weights

pub fn digit(number: Int) -> Char {
  require 0 <= number <= 9

  Char('0' + u8(number))
}

// Names the criterion that matters more first.
pub fn judgment(decision: Decision, pair: Pair, ratio: Ratio) -> Text {
  (more, less) = decision.names_of(if ratio.denominator > 1 { pair.reversed() } else { pair })
  if ratio.strength() == 1 { return "{more} matters as much as {less}" }
  "{more} matters {ratio.strength()}× as much as {less}"
}

pub fn missing_link(decision: Decision, gap: Pair) -> Text {
  (first, second) = decision.names_of(gap)
  "No comparisons connect {first} with {second} yet."
}

// A tenth of a percent, in the units of a weight.
const tenth = weights.scale / 1000

fn tenths(count: Int) -> Text { "{count / 10}.{count % 10}" }

pub fn percent(weight: Size) -> Text { "{tenths((weight + tenth / 2) / tenth)}%" }
