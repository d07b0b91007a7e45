// Decisions for the tests of several modules.
import ./decision { Cell, Decision }
import ./links
import ./ratio { Ratio, times }
import ./score { Score }

// The criteria are named C0, C1 and so on.
pub fn compared(count: Size, answers: [(Int, Int, Ratio)]) -> Decision {
  var decision = Decision.new()
  for at in 0..count {
    decision.add_criterion("C{at}") catch _ { panic("the names differ") }
  }

  for (first, second, ratio) in answers { decision.compare(first, second, ratio) }
  decision
}

// Adds a design for each row, named D0, D1 and so on. A row that's too short is repeated.
pub fn scored(take decision: Decision, rows: [List<Score>]) -> Decision {
  for design, row in rows {
    decision.add_design("D{design}") catch _ { panic("the names differ") }
    for criterion in 0..decision.criteria.size {
      decision.set_score(Cell { design, criterion }, row[criterion % row.size])
    }
  }

  decision
}

pub type CriterionCount = Int where 1 <= it <= 6

// A test takes one of these to get a generated decision, which is small enough for its answers to
// overlap.
pub data Sample { count: CriterionCount, answers: List<(u8, u8, Ratio)> }

pub fn Sample.decision(self) -> Decision {
  answers = @answers.map(((first, second, ratio)) => (first % @count, second % @count, ratio))
  compared(@count, answers.filter(((first, second, _)) => first != second))
}

pub fn Sample.connected(self) -> Decision {
  var decision = @decision()
  while links.missing_link(decision) is some(gap) {
    decision.compare(gap.first, gap.second, times(2))
  }

  decision
}
