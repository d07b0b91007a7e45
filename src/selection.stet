// Where the user is in the form, and the ways that they move.
import ./analysis { Obstacle }
import ./decision { Cell, Decision, Pair }
import ./history { Edit }

pub table Step | title: Str {
  criteria     | "Criteria"
  compare      | "Compare"
  review       | "Review"
  scores       | "Score"
  result       | "Result"
}

pub type Selection {
  // Whose answers the steps show and change.
  pub readonly answering: Size = 0,
  pub readonly step: Step = :criteria,
  // The list of people is shown in place of the step.
  pub readonly is_listing_people: Bool,
  // The selected rows. A step brings its own back into range when it's drawn.
  pub criterion: Size = 0,
  pub pair: Size = 0,
  pub person: Size = 0,
  pub disagreement: Size = 0,
  pub cell: Cell = Cell { design: 0, criterion: 0 },
  // The review sent the user to this comparison, so Enter goes back there.
  pub readonly is_revisiting: Bool = false,
}

pub fn Selection.new(decision: Decision) -> Selection {
  Selection { is_listing_people: decision.has_several_people() }
}

pub fn Selection.go_to(edit self, step: Step) {
  @step = step
  @close_people()
  @leave_review()
}

// Goes round from the last step to the first, and the other way.
pub fn Selection.move_step(edit self, by_steps: Int) {
  @go_to(Step.all[(Int(@step) + by_steps).floor_mod(Step.all.size)])
}

pub fn Selection.go_to_obstacle(edit self, decision: Decision, obstacle: Obstacle) {
  match obstacle {
    :no_criteria => @go_to(:criteria)
    :unconnected(gap) => @open_pair(decision, gap)
    :no_designs => @go_to(:scores)
    :unscored(missing) => {
      if missing.person is some(person) { @answer_as(person) }
      @cell = missing.cell
      @go_to(:scores)
    }
  }
}

pub fn Selection.open_pair(edit self, decision: Decision, pair: Pair) {
  @pair = decision.pairs().find_where(listed => listed == pair or listed == pair.reversed())
    else panic("every pair of different criteria is listed")
  @go_to(:compare)
}

pub fn Selection.revisit(edit self, decision: Decision, pair: Pair) {
  @open_pair(decision, pair)
  @is_revisiting = true
}

pub fn Selection.next_pair(edit self, decision: Decision) {
  is_last = @pair + 1 >= decision.pairs().size
  if is_last or @is_revisiting { @go_to(:review) } else { @pair += 1 }
}

// Stops at the edges of the table, which may have shrunk since the cell was selected.
pub fn Selection.move_cell(edit self, decision: Decision, down: Int, right: Int) {
  @cell = Cell {
    design: (@cell.design + down).clamp(0, decision.designs.size - 1),
    criterion: (@cell.criterion + right).clamp(0, decision.criteria.size - 1),
  }
}

// Goes along a design's row, and then on to the next design or the result.
pub fn Selection.next_cell(edit self, decision: Decision) {
  if @cell.criterion + 1 < decision.criteria.size { return @move_cell(decision, 0, 1) }
  if @cell.design + 1 < decision.designs.size { return @move_cell(decision, 1, -@cell.criterion) }
  @go_to(:result)
}

fn Selection.answer_as(edit self, person: Size) {
  if person != @answering { @leave_review() }
  @answering = person
  @person = person
}

fn Selection.leave_review(edit self) {
  @is_revisiting = false
  @disagreement = 0
}

pub fn Selection.open_people(edit self) {
  @is_listing_people = true
  @person = @answering
}

pub fn Selection.close_people(edit self) { @is_listing_people = false }

// Someone who hasn't begun a step starts at its first question, and not where the last person
// ended.
pub fn Selection.choose_person(edit self, decision: Decision, person: Size) {
  @close_people()
  if person == @answering { return }

  @answer_as(person)
  if not decision.answers[person].has_comparisons() { @pair = 0 }
  if not decision.answers[person].has_scores() { @cell = Cell { design: 0, criterion: 0 } }
}

// `decision` no longer has the person who was at this position.
pub fn Selection.follow_removal(edit self, decision: Decision, at: Size) {
  if at == @answering { @leave_review() }
  if at < @answering or @answering == decision.people.size { @answering -= 1 }
}

// `decision` is the one that the undo has brought back.
pub fn Selection.follow_undo(edit self, decision: Decision, undone: Edit) {
  match undone.scope {
    :own => @answer_as(undone.answering)
    :removal(at) => {
      if at <= @answering { @answering += 1 }
      if at == undone.answering { @answer_as(at) }
    }
    // If the person who's answering is gone, it was their addition that was undone.
    :other => if @answering >= decision.answers.size { @answer_as(undone.answering) }
  }
}
