// A slow, plain reading of NOTES.md, to compare reports with. It's given the weights, and shares no
// other code with the ranking, the search for upsets or the wording.
import ./decision { Decision }

// The ends of the team's score, in parts of a point.
data Range { low: Int, high: Int }

// A point has `parts` parts, which are enough for every mean to be exact.
pub type Model { pub weights: List<Int>, scores: List<List<Range>>, parts: Int }

pub fn Model.of(weights: [Int], decision: Decision) -> Model {
  var parts = 1
  for count in 1..=decision.answers.size { parts *= count / parts.gcd(count) }
  scores = List.filled_by(decision.designs.size, design => List.filled_by(weights.size, at => {
    given = decision.answers.filter_map(own => own.scores[design][at])
    each_person = parts / given.size
    Range {
      low: given.sum(range => range.low * each_person),
      high: given.sum(range => range.high * each_person),
    }
  }))

  Model { weights, scores, parts }
}

fn Model.margin(self) -> i128 { 200 * @weights.size * @parts }

fn Model.totals_by(self, halves: fn(Range) -> Int) -> List<i128> {
  @scores.map(row => List.filled_by(row.size, at => i128(@weights[at]) * halves(row[at])).sum())
}

fn Model.totals(self) -> List<i128> { @totals_by(range => range.low + range.high) }

// Goes down the totals, and starts a new place at each gap that's wider than the margin.
fn places_by(totals: [i128], margin: i128) -> List<Int> {
  order = List.filled_by(totals.size, at => at).sorted_by(at => -totals[at])
  var places = List.filled(totals.size, 1)
  for at in 1..order.size {
    (above, own) = (order[at - 1], order[at])
    places[own] = if totals[above] - totals[own] > margin { at + 1 } else { places[above] }
  }

  places
}

pub fn Model.places(self) -> List<Int> { places_by(@totals(), @margin()) }

// Every weight is multiplied by the others' old sum, so that nothing is rounded.
pub fn Model.places_after(self, criterion: Size, change: Int) -> List<Int> {
  rest = @weights.sum() - @weights[criterion]
  if rest == 0 { return @places() }
  var weights = @weights.map(weight => weight * (rest - change))
  weights[criterion] = (@weights[criterion] + change) * rest
  places_by(Model { ..self, weights }.totals(), @margin() * rest)
}

pub fn Model.is_upset_by(self, criterion: Size, change: Int) -> Bool {
  (before, after) = (@places(), @places_after(criterion, change))
  any at in 0..before.size { before[at] == 1 and after[at] > 1 }
}

fn Model.designs(self) -> List<Int> { List.filled_by(@scores.size, at => at) }

fn listed(designs: [Int]) -> Text {
  var text = ""
  for at, design in designs {
    if at > 0 {
      text.add(if at == designs.size - 1 { " and " } else { ", " })
    }

    text.add("D{design}")
  }

  text
}

pub fn Model.verdict(self) -> Text {
  match @designs().filter(at => @places()[at] == 1) {
    [only] => "D{only} wins."
    several => "{listed(several)} tie for first."
  }
}

fn Model.wins_at_its_best(self, design: Int) -> Bool {
  var totals = @totals_by(range => 2 * range.low)
  totals[design] = @totals_by(range => 2 * range.high)[design]
  leads = totals.map(total => totals[design] - total)
  winners = @designs().filter(at => @places()[at] == 1)
  winners.all(at => leads[at] > @margin()) and leads.all(lead => lead >= -@margin())
}

pub fn Model.caution(self) -> Text? {
  hopefuls = @designs().filter(at => @places()[at] != 1 and @wins_at_its_best(at))
  if hopefuls.is_empty() { return none }
  "Within the ranges of the scores, {listed(hopefuls)} could win instead."
}

fn Model.in_points(self, total: i128, decimals: Size) -> Text {
  (F64(Int(total / @parts)) / 2e8).to_fixed(decimals)
}

// A row has a place, a name, a total and a range.
pub fn Model.ranking(self, decimals: Size) -> List<List<Text>> {
  (places, totals) = (@places(), @totals())
  (lows, highs) = (@totals_by(range => 2 * range.low), @totals_by(range => 2 * range.high))
  @designs().sorted_by(at => places[at]).map(at => {
    tied = @designs().filter(other => places[other] == places[at])
    total = tied.map(other => totals[other]).max() else panic("a design ties with itself")
    row: List<Text> = [
      if tied == [at] { "{places[at]}" } else { "={places[at]}" },
      "D{at}",
      @in_points(total, decimals),
      if lows[at] == highs[at] {
        ""
      } else {
        "{@in_points(lows[at], decimals)}–{@in_points(highs[at], decimals)}"
      },
    ]

    row
  })
}
