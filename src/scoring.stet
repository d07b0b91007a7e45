// The team's scores, and whether there are enough of them for a ranking.
import ./answers { Answers }
import ./decision { Cell, Decision }
import ./mean_score { MeanScore }

// Somebody has given each score, and whoever scored one design on a criterion has scored them all.
pub spec fn is_complete(decision: Decision) -> Bool {
  every design in 0..decision.designs.size {
    every criterion in 0..decision.criteria.size {
      (any own in decision.answers { own.scores[design][criterion] is not none })
        and every own in decision.answers {
          own.scores[design][criterion] is not none
            or every row in own.scores { row[criterion] is none }
        }
    }
  }
}

// `person` has scored other designs on that criterion. It's none if nobody has scored any.
pub data MissingScore { cell: Cell, person: Size? }

// Goes through the cells in the order that the form asks them.
pub fn first_missing(decision: Decision) -> MissingScore? {
  claim (result is none) == is_complete(decision)

  started = decision.answers.map(own => started_criteria(own))
  for design in 0..decision.designs.size {
    for criterion in 0..decision.criteria.size {
      cell = Cell { design, criterion }
      if not started.any(row => row[criterion]) { return MissingScore { cell, person: none } }
      for person, own in decision.answers {
        if started[person][criterion] and own.score(cell) is none {
          return MissingScore { cell, person }
        }
      }
    }
  }

  none
}

fn started_criteria(own: Answers) -> List<Bool> {
  List.filled_by(own.against.size, at => own.scores.any(row => row[at] is not none))
}

pub fn mean_for(decision: Decision, cell: Cell) -> MeanScore? {
  mean_score.mean(decision.scores_for(cell))
}

// Returns a row for each design. Somebody must have given each score.
pub fn means(decision: Decision) -> List<List<MeanScore>> {
  claim are_means(decision, result)

  List.filled_by(decision.designs.size, design => {
    List.filled_by(decision.criteria.size, criterion => {
      mean_for(decision, Cell { design, criterion }) else panic("every design has been scored")
    })
  })
}

// Ranges are compared by their middles, and a criterion that a person skipped doesn't count.
pub spec fn is_no_better(decision: Decision, one: Int, other: Int) -> Bool {
  0 <= one < decision.designs.size
    and 0 <= other < decision.designs.size
    and every own in decision.answers {
      every at in 0..decision.criteria.size {
        if own.scores[one][at] is some(lower) and own.scores[other][at] is some(higher) {
          lower.low + lower.high <= higher.low + higher.high
        }
      }
    }
}

pub spec fn are_means(decision: Decision, scores: [List<MeanScore>]) -> Bool {
  scores.size == decision.designs.size and every design, row in scores {
    row.size == decision.criteria.size and every at, mean in row {
      mean_score.is_mean(mean, decision.answers.map(own => own.scores[design][at]))
    }
  }
}

pub proof fn means_keep_the_order(
  decision: Decision,
  scores: [List<MeanScore>],
  one: Size,
  other: Size,
) {
  require is_complete(decision)
    and are_means(decision, scores)
    and is_no_better(decision, one, other)

  claim every at in 0..decision.criteria.size {
    scores[one][at].middle <= scores[other][at].middle
  } by {
    mean_score.means_keep_the_order(
      decision.answers.map(own => own.scores[one][at]),
      decision.answers.map(own => own.scores[other][at]),
      scores[one][at],
      scores[other][at],
    )
  }
}
