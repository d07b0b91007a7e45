// What follows from the team's answers, and from each person's alone.
import ./analysis { Analysis }
import ./consistency
import ./decision { Decision }
import ./differences { Differences }

pub type Findings {
  pub readonly team: Analysis,
  // One for each person, if there are two or more. One person's is the team's.
  pub readonly separate: List<Analysis>,
  pub readonly differences: Differences,
  // One for each person, or just one if nobody is named.
  pub readonly is_consistent_enough: List<Bool>,
}
  claim @separate.size
    == if @team.decision.answers.size > 1 { @team.decision.answers.size } else { 0 }
  claim every person, own in @separate { own.decision.answers == [@team.decision.answers[person]] }

  // Each person is judged on their own answers, as they are now.
  claim @is_consistent_enough.size == @team.decision.answers.size
  claim every person, is_enough in @is_consistent_enough {
    is_enough == consistency.is_enough(if @separate.is_empty() { @team } else { @separate[person] })
  }

pub fn Findings.of(take decision: Decision) -> Findings {
  claim identical(result.team.decision, old decision)

  count = if decision.has_several_people() { decision.people.size } else { 0 }
  separate = List.filled_by(count, person => Analysis.of(decision.only(person)))
  team = Analysis.of(decision)
  is_consistent_enough: List<Bool> = if count == 0 {
    [consistency.is_enough(team)]
  } else {
    separate.map(own => consistency.is_enough(own))
  }

  Findings { separate, differences: differences.find(team.decision), is_consistent_enough, team }
}

pub fn Findings.own(self, person: Size) -> read Analysis {
  require person < @team.decision.answers.size

  // Nobody else's answers have gone into it.
  claim result.decision.answers == [@team.decision.answers[person]]

  if @separate.is_empty() { @team } else { @separate[person] }
}
