// The state of the form: the decision, its earlier versions, and where the user is in it.
import ./analysis { Analysis }
import ./answers { Answers }
import ./decision { Decision, Pair, leaves_others_alone }
import ./findings { Findings, OwnFindings }
import ./history { Checkpoint, Edit, History, Scope }
import ./name_prompt { Prompt }
import ./ratio { Ratio }
import ./score { Score }
import ./selection { Selection }
import ./typing { Typing }

pub type App {
  pub readonly history: History,
  // Pass its methods `history.decision()`. `App.decision()` borrows all of the form, so it would be
  // copied.
  pub selection: Selection,
  pub typing: Typing = :nothing,
  pub prompt: Prompt? = none,
}

pub fn App.new(take findings: Findings) -> App {
  App { selection: Selection.new(findings.team.decision), history: History.new(findings) }
}

// Of the steps, only the result may show these, so that nobody is steered by the others.
pub fn App.findings(self) -> read Findings { @history.current.value }

pub fn App.analysis(self) -> read Analysis { @history.current.team.value }

pub fn App.own(self) -> read OwnFindings { @history.current.own[@selection.answering] }

pub fn App.decision(self) -> read Decision { @history.decision() }

pub fn App.answers(self) -> read Answers { @history.decision().answers[@selection.answering] }

// Every edit goes through here, so that it can be undone. One that fails changes nothing.
pub fn App.change<E>(edit self, scope: Scope = :other, apply: fn(edit Decision) fails E) fails E {
  @typing = :nothing
  var changed = copy @decision()
  apply(edit changed)
  @history.add(changed, Edit { scope, answering: @selection.answering })
}

pub fn App.can_undo(self) -> Bool { @history.can_undo() }

pub fn App.undo(edit self) {
  @typing = :nothing
  undone = @history.undo() else return
  @selection.follow_undo(@history.decision(), undone)
}

pub fn App.roll_back(edit self, to: Checkpoint) { @history.roll_back(to) }

pub fn App.remove_person(edit self, at: Size) {
  @change(:removal(at), (edit decision) => decision.remove_person(at))
  @selection.follow_removal(@history.decision(), at)
}

pub fn App.answer(edit self, pair: Pair, answer: Ratio?) {
  claim leaves_others_alone(
    old @history.current.team.decision,
    @history.current.team.decision,
    @selection.answering,
  )

  person = @selection.answering
  @change(:own, (edit decision) => decision.compare(person, pair.first, pair.second, answer))
}

pub fn App.set_score(edit self, score: Score?) {
  claim leaves_others_alone(
    old @history.current.team.decision,
    @history.current.team.decision,
    @selection.answering,
  )

  (person, cell) = (@selection.answering, @selection.cell)
  @change(:own, (edit decision) => decision.set_score(person, cell, score))
}
