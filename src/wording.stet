// The sentences and numbers that the form shows.
import ./analysis { Analysis, Obstacle, Ranked }
import ./circles { Circle }
import ./decision { Cell, Decision, Pair }
import ./findings { Findings }
import ./mean_ratio { MeanRatio }
import ./mean_score { MeanScore, Units }
import ./ranking { Standing }
import ./scoring { MissingScore }
import ./sensitivity { Upset }
import ./weights { Disagreement }

// Names the criterion that matters more first.
pub fn judgment(decision: Decision, pair: Pair, ratio: MeanRatio) -> Text {
  (more, less) = decision.names_of(if ratio.log < 0.0 { pair.reversed() } else { pair })
  if ratio.log == 0.0 { return "{more} matters as much as {less}" }
  "{more} matters {strength(ratio)}× as much as {less}"
}

// A slight preference gets enough decimals that it doesn't look like none.
fn strength(ratio: MeanRatio) -> Text {
  var decimals = 2
  while ratio.strength() > 1.0 and trimmed(ratio.strength(), decimals) == "1" { decimals += 1 }
  trimmed(ratio.strength(), decimals)
}

fn trimmed(number: F64, decimals: Size) -> Text {
  var text = number.to_fixed(decimals)
  while text.ends_with("0") { _ = text.pop() }
  text.trim_suffix(".")
}

pub fn score_range(mean: MeanScore) -> Text {
  if mean.low == mean.high { return score_end(mean.low) }
  "{score_end(mean.low)}–{score_end(mean.high)}"
}

fn score_end(units: Units) -> Text {
  if units % mean_score.unit == 0 { return "{units / mean_score.unit}" }
  trimmed(F64(units) / F64(mean_score.unit), 2)
}

pub const consistent_enough = "These answers are consistent enough."

pub fn disagreement(decision: Decision, found: Disagreement) -> Text {
  "{judgment(decision, found.pair, found.answer)}, but {implication(decision, found)}."
}

// Gives the implied ratio in the same direction as `judgment` gives the answer.
pub fn implication(decision: Decision, found: Disagreement) -> Text {
  is_reversed = found.answer.log < 0.0
  (_, less) = decision.names_of(if is_reversed { found.pair.reversed() } else { found.pair })
  implied = if is_reversed { 1.0 / found.implied } else { found.implied }
  if implied > 0.95 { return "the other answers imply {factor(implied)}" }
  "the other answers favor {less} by {factor(1.0 / implied)}"
}

pub fn factor(size: F64) -> Text { "{trimmed(size, 1)}×" }

// For example, "Clarity > Effort = Consistency > Clarity".
pub fn circle(analysis: Analysis, found: Circle) -> Text {
  decision = analysis.decision
  var text: Text = decision.criteria[found.members[0]]
  for link in found.links() {
    sign = if analysis.comparisons.get(link.first, link.second)?.log == 0.0 { "=" } else { ">" }
    text.add(" {sign} {decision.criteria[link.second]}")
  }

  text
}

// With two or more people, each circle says whose it is.
pub fn all_circles(findings: Findings) -> List<Text> {
  team = findings.team
  if not team.decision.has_several_people() {
    return team.circles.map(found => circle(team, found))
  }

  var lines = team.circles.map(found => "{circle(team, found)}, in the team's comparisons")
  for person, name in team.decision.people {
    own = findings.own[person].analysis
    lines += own.circles.map(found => "{circle(own, found)}, in {name}'s own answers")
  }

  lines
}

pub fn missing_link(decision: Decision, gap: Pair) -> Text {
  (first, second) = decision.names_of(gap)
  "No comparisons connect {first} with {second} yet."
}

// A tenth of a percent, in the units of a weight.
const tenth = weights.scale / 1000

fn percentage_points(weight: Size) -> Text {
  tenths = (weight + tenth / 2) / tenth
  "{tenths / 10}.{tenths % 10}"
}

pub fn percent(weight: Size) -> Text { "{percentage_points(weight)}%" }

pub fn no_ranking(decision: Decision, obstacle: Obstacle) -> Text {
  reason: Text = match obstacle {
    :no_criteria => "There are no criteria."
    :unconnected(gap) => missing_link(decision, gap)
    :no_designs => "There are no designs."
    :unscored(missing) => missing_score(decision, missing)
  }

  "No ranking yet. {reason}"
}

fn missing_score(decision: Decision, missing: MissingScore) -> Text {
  design = decision.designs[missing.cell.design]
  criterion = decision.criteria[missing.cell.criterion]
  if decision.people.is_empty() { return "{design} has no score for {criterion}." }
  person = missing.person else return "Nobody has scored the designs on {criterion}."
  "{decision.people[person]} hasn't scored {design} on {criterion}."
}

// Names the designs whose standings pass the test, as in "A, B and C".
fn designs_where(decision: Decision, ranked: Ranked, passes: fn(Standing) -> Bool) -> Text? {
  var names = List<Text>()
  for at, standing in ranked.standings {
    if passes(standing) { names.push(decision.designs[at]) }
  }

  last = try names.pop()
  if names.is_empty() { last } else { "{names.join(", ")} and {last}" }
}

pub fn verdict(decision: Decision, ranked: Ranked) -> Text {
  // **Rule 4.** However many designs share first place, it's announced as a tie.
  claim result.ends_with(
    if is_first_shared(ranked.standings) { " tie for first." } else { " wins." }
  )

  winners = designs_where(decision, ranked, standing => standing.place == 1)
    else panic("a ranking has a first place")
  is_tie = ranked.standings.count(standing => standing.place == 1) > 1
  if is_tie { "{winners} tie for first." } else { "{winners} wins." }
}

spec fn is_first_shared(standings: [Standing]) -> Bool {
  any one in 0..standings.size {
    any other in 0..one { standings[one].place == 1 and standings[other].place == 1 }
  }
}

pub fn smallest_change(decision: Decision, ranked: Ranked) -> Text {
  upset = ranked.smallest_upset else return "No change to any one weight would alter the winner."
  weight = ranked.weights[upset.criterion]
  amount = if is_slight(upset) {
    "from {percent(weight)} by less than 0.1 percentage points"
  } else {
    "from {percent(weight)} {how_far(weight + upset.change)} ({change(upset)} percentage points)"
  }

  move =
    "{if upset.change < 0 { "lowering" } else { "raising" }} {decision.criteria[upset.criterion]}"
  effect = "{decision.designs[upset.rival]} ahead of {decision.designs[upset.winner]}"
  "The smallest change that alters the winner: {move} {amount} puts {effect}."
}

// A weight can't go past either end of its scale.
fn how_far(weight: Size) -> Text {
  shown = percent(weight)
  if shown is "0.0%" | "100.0%" { "to {shown}" } else { "past {shown}" }
}

// The change would round to 0.0.
fn is_slight(upset: Upset) -> Bool { upset.change.abs() < tenth / 2 }

fn change(upset: Upset) -> Text {
  sign = if upset.change < 0 { "-" } else { "+" }
  if is_slight(upset) { "{sign}<0.1" } else { "{sign}{percentage_points(upset.change.abs())}" }
}

pub const weight_headings: List<Text> = ["Criterion", "Weight", "Tips at", "Change", "In favor of"]

// Returns the cells below `weight_headings`, for each criterion.
pub fn weight_rows(decision: Decision, ranked: Ranked) -> List<List<Text>> {
  List.filled_by(decision.criteria.size, at => {
    (name, weight) = (decision.criteria[at], ranked.weights[at])
    upset = ranked.upsets[at] else return [name, percent(weight), "never", "", ""]
    rival = decision.designs[upset.rival]
    [name, percent(weight), percent(weight + upset.change), change(upset), rival]
  })
}

// Reasons to doubt the ranking, other than its weights.
pub fn cautions(analysis: Analysis, ranked: Ranked) -> List<Text> {
  var found = List<Text>()
  rivals =
    designs_where(analysis.decision, ranked, standing => standing.place > 1 and standing.could_win)
  if rivals is some(names) {
    found.push("Within the ranges of the scores, {names} could win instead.")
  }

  if not analysis.circles.is_empty() {
    whose = if analysis.decision.has_several_people() { " in the team's comparisons" } else { "" }
    found.push("The weights rest on {circle_count(analysis)}{whose}.")
  }

  found
}

pub fn circle_count(analysis: Analysis) -> Text {
  analysis.circles.size.with_noun("circular judgment", "circular judgments")
}

// A shared place is written as in "=2". The range is blank if the scores have none.
pub data RankingRow { place: Text, name: Text, total: Text, range: Text, standing: Standing }

// The best design comes first.
pub fn ranking_rows(decision: Decision, ranked: Ranked) -> List<RankingRow> {
  decimals = decimals_to_tell_apart(ranked.standings)
  var rows = List<RankingRow>()
  for at, standing in ranked.standings {
    is_sure = standing.lowest == standing.highest
    rows.push(RankingRow {
      place: "{if standing.is_tied(ranked.standings) { "=" } else { "" }}{standing.place}",
      name: decision.designs[at],
      total: points(standing.total, decimals),
      range: if is_sure {
        ""
      } else {
        "{points(standing.lowest, decimals)}–{points(standing.highest, decimals)}"
      },
      standing,
    })
  }

  rows.sorted_by(row => row.standing.place)
}

// Totals look the same only if they tie. Those that don't are over a millionth apart, so this ends.
fn decimals_to_tell_apart(standings: [Standing]) -> Size {
  totals = Set.of(standings.map(standing => standing.total))
  var decimals = 2
  while Set.of(totals.map(total => points(total, decimals))).size < totals.size { decimals += 1 }
  decimals
}

fn points(total: Int, decimals: Size) -> Text {
  (F64(coarse(total)) / F64(coarse(ranking.point))).to_fixed(decimals)
}

// Drops the digits of a total that an F64 or a bar can't hold. One person's totals lose nothing.
pub fn coarse(total: Int) -> Int { total / (mean_score.unit / 2) }

pub data Section { heading: Text, lines: List<Text> }

// Says where two or more people differ. A section with nothing to say is left out.
pub fn dissent(findings: Findings) -> List<Section> {
  decision = findings.team.decision
  if not decision.has_several_people() { return [] }

  sections = [
    Section {
      heading: "Each person's own winner",
      lines: List.filled_by(decision.people.size, person => {
        "{decision.people[person]}: {own_verdict(findings.own[person].analysis)}"
      }),
    },
    Section {
      heading: "Pairs on which people differ most",
      lines: findings.differences.pairs.map(pair => pair_difference(decision, pair)),
    },
    Section {
      heading: "Scores on which people differ most",
      lines: findings.differences.cells.map(cell => score_difference(decision, cell)),
    },
  ]

  sections.filter(section => not section.lines.is_empty())
}

fn own_verdict(own: Analysis) -> Text {
  if own.outcome is :ranked(ranked) { verdict(own.decision, ranked) } else { "incomplete" }
}

fn pair_difference(decision: Decision, pair: Pair) -> Text {
  (first, second) = decision.names_of(pair)
  "{first} to {second}: {who_said_what(decision, decision.ratios_for(pair))}"
}

fn score_difference(decision: Decision, cell: Cell) -> Text {
  question = "{decision.designs[cell.design]} on {decision.criteria[cell.criterion]}"
  "{question}: {who_said_what(decision, decision.scores_for(cell))}"
}

fn who_said_what<T: Shown>(decision: Decision, answers: [T?]) -> Text {
  var said = List<Text>()
  for person, answer in answers {
    if answer is some(given) { said.push("{decision.people[person]} says {given}") }
  }

  said.join(", ")
}
