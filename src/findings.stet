// What follows from the team's answers, and from each person's alone.
import ./analysis { Analysis }
import ./consistency { Consistency }
import ./decision { Decision }
import ./differences { Differences }

pub type OwnFindings {
  pub readonly analysis: Frozen<Analysis>,
  pub readonly consistency: Consistency,
}
  // Each person is judged on their own answers, as they are now.
  claim (@consistency is :enough) == consistency.is_enough(@analysis.value)

fn OwnFindings.of(take own: Frozen<Analysis>) -> OwnFindings {
  claim identical(result.analysis, old own)

  OwnFindings { consistency: consistency.judge(own.value), analysis: own }
}

pub type Findings {
  pub readonly team: Frozen<Analysis>,
  // One for each person, or just one if nobody is named.
  pub readonly own: List<OwnFindings>,
  pub readonly differences: Differences,
}
  claim @own.size == @team.decision.answers.size

  // Nobody else's answers have gone into a person's own.
  claim every person, own in @own {
    own.analysis.decision.answers == [@team.decision.answers[person]]
  }

  // Someone who's alone has the team's.
  claim if @own.size == 1 { identical(@own[0].analysis, @team) }

pub fn Findings.of(take decision: Decision) -> Findings {
  claim identical(result.team.decision, old decision)

  team = Frozen.of(Analysis.of(decision))
  own = List.filled_by(team.decision.answers.size, person => OwnFindings.of(alone(team, person)))
  Findings { own, differences: differences.find(team.decision), team }
}

// With one person, the team's analysis is shared so that it isn't worked out twice.
fn alone(team: Frozen<Analysis>, person: Size) -> Frozen<Analysis> {
  require person < team.decision.answers.size

  claim result.decision.answers == [team.decision.answers[person]]
  claim if team.decision.answers.size == 1 { identical(result, team) }

  if not team.decision.has_several_people() { return team }
  Frozen.of(Analysis.of(team.decision.only(person)))
}
