// The state of the form: the decision, its earlier versions, and where the user is in it.
import ./analysis { Analysis, Obstacle }
import ./answers { Answers }
import ./decision { Cell, Decision, Pair, leaves_others_alone }
import ./findings { Findings }
import ./history { Checkpoint, Edit, History, Scope }
import ./name_prompt { Prompt }
import ./ratio { Ratio }
import ./score { Score }
import ./typing { Typing }

pub table Step | title: Str {
  criteria     | "Criteria"
  compare      | "Compare"
  review       | "Review"
  scores       | "Score"
  result       | "Result"
}

pub type App {
  pub readonly history: History,
  // Whose answers the steps show and change.
  pub readonly answering: Size = 0,
  pub readonly step: Step = :criteria,
  // The list of people is shown in place of the step.
  pub readonly is_listing_people: Bool,
  // The selected rows. A step brings its own back into range when it's drawn.
  pub criterion: Size = 0,
  pub pair: Size = 0,
  pub person: Size = 0,
  pub disagreement: Size = 0,
  pub cell: Cell = Cell { design: 0, criterion: 0 },
  pub typing: Typing = :nothing,
  // The review sent the user to this comparison, so Enter goes back there.
  pub readonly is_revisiting: Bool = false,
  pub prompt: Prompt? = none,
}

pub fn App.new(take findings: Findings) -> App {
  App {
    is_listing_people: findings.team.decision.has_several_people(),
    history: History.new(findings),
  }
}

// Of the steps, only the result may show these, so that nobody is steered by the others.
pub fn App.findings(self) -> read Findings { @history.current.value }

pub fn App.analysis(self) -> read Analysis { @history.current.team }

pub fn App.own_analysis(self) -> read Analysis { @history.current.own(@answering) }

pub fn App.is_consistent_enough(self) -> Bool { @history.current.is_consistent_enough[@answering] }

pub fn App.decision(self) -> read Decision { @history.current.team.decision }

pub fn App.answers(self) -> read Answers { @history.current.team.decision.answers[@answering] }

// Every edit goes through here, so that it can be undone. One that fails changes nothing.
pub fn App.change<E>(edit self, scope: Scope = :other, apply: fn(edit Decision) fails E) fails E {
  @typing = :nothing
  var changed = copy @decision()
  apply(edit changed)
  @history.add(changed, Edit { scope, answering: @answering })
}

pub fn App.can_undo(self) -> Bool { @history.can_undo() }

pub fn App.undo(edit self) {
  @typing = :nothing
  undone = @history.undo() else return
  match undone.scope {
    :own => @answer_as(undone.answering)
    :removal(at) => {
      if at <= @answering { @answering += 1 }
      if at == undone.answering { @answer_as(at) }
    }
    // If the person who's answering is gone, it was their addition that was undone.
    :other => if @answering >= @decision().answers.size { @answer_as(undone.answering) }
  }
}

pub fn App.roll_back(edit self, to: Checkpoint) { @history.roll_back(to) }

fn App.answer_as(edit self, person: Size) {
  if person != @answering { @leave_review() }
  @answering = person
  @person = person
}

fn App.leave_review(edit self) {
  @is_revisiting = false
  @disagreement = 0
}

pub fn App.open_people(edit self) {
  @is_listing_people = true
  @person = @answering
  @typing = :nothing
}

pub fn App.close_people(edit self) { @is_listing_people = false }

// Someone who hasn't begun a step starts at its first question, and not where the last person
// ended.
pub fn App.choose_person(edit self, person: Size) {
  @close_people()
  if person == @answering { return }

  @answer_as(person)
  if not @answers().has_comparisons() { @pair = 0 }
  if not @answers().has_scores() { @cell = Cell { design: 0, criterion: 0 } }
}

pub fn App.remove_person(edit self, at: Size) {
  @change(:removal(at), (edit decision) => decision.remove_person(at))
  if at == @answering { @leave_review() }
  if at < @answering or @answering == @decision().people.size { @answering -= 1 }
}

pub fn App.go_to(edit self, step: Step) {
  @step = step
  @close_people()
  @leave_review()
  @typing = :nothing
}

// Goes round from the last step to the first, and the other way.
pub fn App.move_step(edit self, by_steps: Int) {
  @go_to(Step.all[(Int(@step) + by_steps).floor_mod(Step.all.size)])
}

pub fn App.go_to_obstacle(edit self, obstacle: Obstacle) {
  match obstacle {
    :no_criteria => @go_to(:criteria)
    :unconnected(gap) => @open_pair(gap)
    :no_designs => @go_to(:scores)
    :unscored(missing) => {
      if missing.person is some(person) { @answer_as(person) }
      @cell = missing.cell
      @go_to(:scores)
    }
  }
}

pub fn App.answer(edit self, pair: Pair, answer: Ratio?) {
  claim leaves_others_alone(
    old @history.current.team.decision,
    @history.current.team.decision,
    @answering,
  )

  person = @answering
  @change(:own, (edit decision) => decision.compare(person, pair.first, pair.second, answer))
}

pub fn App.open_pair(edit self, pair: Pair) {
  @pair = @decision().pairs().find_where(listed => listed == pair or listed == pair.reversed())
    else panic("every pair of different criteria is listed")
  @go_to(:compare)
}

pub fn App.revisit(edit self, pair: Pair) {
  @open_pair(pair)
  @is_revisiting = true
}

pub fn App.next_pair(edit self) {
  is_last = @pair + 1 >= @decision().pairs().size
  if is_last or @is_revisiting { @go_to(:review) } else { @pair += 1 }
}

// Stops at the edges of the table, which may have shrunk since the cell was selected.
pub fn App.move_cell(edit self, down: Int, right: Int) {
  moved = Cell {
    design: (@cell.design + down).clamp(0, @decision().designs.size - 1),
    criterion: (@cell.criterion + right).clamp(0, @decision().criteria.size - 1),
  }

  if moved != @cell { @typing = :nothing }
  @cell = moved
}

// Goes along a design's row, and then on to the next design or the result.
pub fn App.next_cell(edit self) {
  if @cell.criterion + 1 < @decision().criteria.size { return @move_cell(0, 1) }
  if @cell.design + 1 < @decision().designs.size { return @move_cell(1, -@cell.criterion) }
  @go_to(:result)
}

pub fn App.set_score(edit self, score: Score?) {
  claim leaves_others_alone(
    old @history.current.team.decision,
    @history.current.team.decision,
    @answering,
  )

  (person, cell) = (@answering, @cell)
  @change(:own, (edit decision) => decision.set_score(person, cell, score))
}
