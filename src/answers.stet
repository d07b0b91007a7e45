// One person's comparisons and scores, by the positions of the criteria and the designs.
import json { Json }
import ./decision { Cell }
import ./ratio { Ratio }
import ./score { Score }

pub type Answers {
  // `against[i][j]` is how many times as much criterion i matters as criterion j, which comes
  // before it. So a pair is stored once, and its two directions can't disagree.
  pub readonly against: List<List<Ratio?>>,
  // A design has a row, with a score or none for each criterion.
  pub readonly scores: List<List<Score?>>,
}
  claim every at, row in @against { row.size == at },
    "a criterion must have a comparison, or null, for each one before it"
  claim every row in @scores { row.size == @against.size },
    "a design must have a score, or null, for each criterion"

pub Answers is Json

pub fn Answers.of(take against: List<List<Ratio?>>, take scores: List<List<Score?>>) -> Answers {
  proved require every at, row in against { row.size == at }
  proved require every row in scores { row.size == against.size }

  Answers { against, scores }
}

pub fn Answers.blank(criterion_count: Size, design_count: Size) -> Answers {
  Answers {
    against: List.filled_by(criterion_count, at => List<Ratio?>.filled(at, none)),
    scores: List.filled(design_count, List<Score?>.filled(criterion_count, none)),
  }
}

pub fn Answers.add_criterion(edit self) {
  @against.push(List.filled(@against.size, none))
  for edit row in @scores { row.push(none) }
}

pub fn Answers.remove_criterion(edit self, at: Size) {
  require at < @against.size

  _ = @against.remove(at)
  for later in at..@against.size { _ = @against[later].remove(at) }
  for edit row in @scores { _ = row.remove(at) }
}

pub fn Answers.add_design(edit self) { @scores.push(List.filled(@against.size, none)) }

pub fn Answers.remove_design(edit self, at: Size) {
  require at < @scores.size

  _ = @scores.remove(at)
}

// Returns how many times as much `first` matters as `second`, if this person has said.
pub fn Answers.comparison(self, first: Size, second: Size) -> Ratio? {
  require first < @against.size and second < @against.size

  if first == second { return none }
  if first > second { return @against[first][second] }
  (try @against[second][first]).reciprocal()
}

// **Rule 1.** Read the other way round, a comparison is its exact reciprocal.
pub proof fn reversing_gives_the_reciprocal(own: Answers, first: Size, second: Size) {
  require first < own.against.size and second < own.against.size

  claim if own.comparison(first, second) is some(forward) {
    own.comparison(second, first) is some(backward)
      and forward.numerator * backward.numerator == forward.denominator * backward.denominator
  }
}

// An answer of none clears the comparison.
pub fn Answers.compare(edit self, first: Size, second: Size, answer: Ratio?) {
  require first < @against.size and second < @against.size and first != second

  claim @comparison(first, second) == answer

  if first > second {
    @against[first][second] = answer
  } else {
    @against[second][first] = answer.map(ratio => ratio.reciprocal())
  }
}

pub fn Answers.score(self, cell: Cell) -> Score? { @scores[cell.design][cell.criterion] }

pub fn Answers.set_score(edit self, cell: Cell, score: Score?) {
  require cell.design < @scores.size and cell.criterion < @against.size

  @scores[cell.design][cell.criterion] = score
}

pub fn Answers.has_comparisons(self) -> Bool {
  @against.any(row => row.any(answer => answer is not none))
}

pub fn Answers.has_scores(self) -> Bool { @scores.any(row => row.any(score => score is not none)) }

pub fn Answers.first_unscored(self) -> Cell? {
  for design, row in @scores {
    if row.find(none) is some(criterion) { return Cell { design, criterion } }
  }

  none
}
