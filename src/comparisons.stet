// The comparisons that the weights and the circles come from. Each is the mean of the answers that
// were given for its pair.
import ./decision { Decision, Pair }
import ./mean_ratio { MeanRatio, Tally }

// A criterion has a row, which compares it with each one before it.
pub type Comparisons { pub readonly against: List<List<MeanRatio?>> }
  claim every at, row in @against { row.size == at }

pub fn Comparisons.of(decision: Decision) -> Comparisons {
  claim never panics
  claim terminates
  claim result.criterion_count() == decision.criteria.size

  // So different people's answers can together connect the criteria.
  claim every first, row in result.against {
    every second, mean in row {
      (mean is none) == every own in decision.answers { own.against[first][second] is none }
    }
  }

  means(tallies(decision))
}

pub fn tallies(decision: Decision) -> List<List<Tally>> {
  claim are_tallies(decision, result)

  List.filled_by(decision.criteria.size, first => {
    List.filled_by(
      first,
      second => mean_ratio.tally(decision.answers.map(own => own.against[first][second])),
    )
  })
}

pub spec fn are_tallies(decision: Decision, rows: [List<Tally>]) -> Bool {
  rows.size == decision.criteria.size and every first, row in rows {
    row.size == first and every second, found in row {
      mean_ratio.is_tally(found, decision.answers.map(own => own.against[first][second]))
    }
  }
}

fn means(rows: [List<Tally>]) -> Comparisons {
  proved require every at, row in rows { row.size == at }

  Comparisons { against: rows.map(row => row.map(found => found.mean())) }
}

pub fn Comparisons.criterion_count(self) -> Size { @against.size }

// Returns how many times as much `first` matters as `second`, if anybody has said.
pub fn Comparisons.get(self, first: Size, second: Size) -> MeanRatio? {
  require first < @against.size and second < @against.size

  if first == second { return none }
  if first > second { return @against[first][second] }
  (try @against[second][first]).reciprocal()
}

// **Rule 1,** for the team.
pub proof fn reversing_gives_the_reciprocal(team: Comparisons, first: Size, second: Size) {
  require first < team.criterion_count() and second < first

  claim (team.get(first, second) is none) == (team.get(second, first) is none)
  claim if team.get(first, second) is some(forward) and team.get(second, first) is some(backward) {
    identical(backward.log, -forward.log)
  }
}

pub data Judgment { pair: Pair, ratio: MeanRatio }

// Lists the pairs that have been answered, in the order that the form asks them.
pub fn Comparisons.judgments(self) -> List<Judgment> {
  decision.pairs_among(@against.size)
    .filter_map(pair => { Judgment { pair, ratio: try @get(pair.first, pair.second) } })
}
