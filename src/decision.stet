// What the team has entered, and the ways that it can change.
import json { Json }
import unicode
import ./ratio { Ratio }
import ./score { Score }

// A name is one line that isn't blank.
pub type Name = Text where is_name(it), "must be one line that isn't blank"

// `against[i]` is how many times as much this criterion matters as the one at position i, which
// comes before it. So a pair is stored once, and its two directions can't disagree.
pub data Criterion { name: Name, against: List<Ratio?> }

// The positions of two criteria.
pub data Pair { first: Size, second: Size }

pub fn Pair.reversed(self) -> Pair { Pair { first: @second, second: @first } }

// There's a score, or none yet, for each criterion.
pub data Design { name: Name, scores: List<Score?> }

// The positions of a design and a criterion.
pub data Cell { design: Size, criterion: Size }

pub type Decision {
  pub title: Name = "Untitled decision",
  pub readonly criteria: List<Criterion> = [],
  pub readonly designs: List<Design> = [],
}
  claim every at, criterion in @criteria { criterion.against.size == at },
    "a criterion must have a comparison, or null, for each one before it"
  claim every design in @designs { design.scores.size == @criteria.size },
    "a design must have a score, or null, for each criterion"

pub Decision is Json { is_saved = true }

pub table NameProblem | message: Str {
  blank               | "Type a name first."
  unprintable         | "A name can't have control characters."
  taken               | "That name is already in the list."
}

fn is_name(text: Str) -> Bool {
  not unicode.trim(text).is_empty() and not text.chars.any(char => char.is_unsafe_to_print())
}

pub fn parse_name(typed: Str) -> Name {
  trimmed = unicode.trim(typed)
  if trimmed.is_empty() { fail NameProblem.blank }
  Name.of(trimmed) else fail NameProblem.unprintable
}

// Fails if another of `names` is the same as `name`. The one at `own` is being renamed.
fn check_unused(name: Str, names: [Name], own: Size? = none) {
  key = unicode.name_key(name)
  for at, other in names {
    if own != at and unicode.name_key(other) == key { fail NameProblem.taken }
  }
}

pub fn Decision.new() -> Decision { Decision {} }

pub fn Decision.has_title(self) -> Bool { @title != Decision.new().title }

pub fn Decision.criterion_names(self) -> List<Name> { @criteria.map(criterion => criterion.name) }

pub fn Decision.add_criterion(edit self, name: Name) {
  check_unused(name, @criterion_names())
  @criteria.push(Criterion { name, against: List.filled(@criteria.size, none) })
  for edit design in @designs { design.scores.push(none) }
}

pub fn Decision.rename_criterion(edit self, at: Size, name: Name) {
  require at < @criteria.size

  check_unused(name, @criterion_names(), own: at)
  @criteria[at].name = name
}

pub fn Decision.remove_criterion(edit self, at: Size) {
  require at < @criteria.size

  _ = @criteria.remove(at)
  for later in at..@criteria.size { _ = @criteria[later].against.remove(at) }
  for edit design in @designs { _ = design.scores.remove(at) }
}

// Lists each pair once. A new criterion's pairs come last, so that the others keep their places.
pub fn pairs_among(criterion_count: Size) -> List<Pair> {
  var pairs = List<Pair>()
  for second in 0..criterion_count {
    for first in 0..second { pairs.push(Pair { first, second }) }
  }

  pairs
}

pub fn Decision.pairs(self) -> List<Pair> { pairs_among(@criteria.size) }

pub fn Decision.names_of(self, pair: Pair) -> (Str, Str) {
  (@criteria[pair.first].name, @criteria[pair.second].name)
}

// Returns how many times as much `first` matters as `second`, if the team has said.
pub fn Decision.comparison(self, first: Size, second: Size) -> Ratio? {
  require first < @criteria.size and second < @criteria.size

  if first == second { return none }
  if first > second { return @criteria[first].against[second] }
  (try @criteria[second].against[first]).reciprocal()
}

// **Rule 1.** Read the other way round, a comparison is its exact reciprocal.
pub proof fn reversing_gives_the_reciprocal(decision: Decision, first: Size, second: Size) {
  require first < decision.criteria.size and second < decision.criteria.size

  claim if decision.comparison(first, second) is some(forward) {
    decision.comparison(second, first) is some(backward)
      and forward.numerator * backward.numerator == forward.denominator * backward.denominator
  }
}

// An answer of none clears the comparison.
pub fn Decision.compare(edit self, first: Size, second: Size, answer: Ratio?) {
  require first < @criteria.size and second < @criteria.size and first != second

  claim @comparison(first, second) == answer

  if first > second {
    @criteria[first].against[second] = answer
  } else {
    @criteria[second].against[first] = answer.map(ratio => ratio.reciprocal())
  }
}

pub fn Decision.design_names(self) -> List<Name> { @designs.map(design => design.name) }

pub fn Decision.add_design(edit self, name: Name) {
  check_unused(name, @design_names())
  @designs.push(Design { name, scores: List.filled(@criteria.size, none) })
}

pub fn Decision.rename_design(edit self, at: Size, name: Name) {
  require at < @designs.size

  check_unused(name, @design_names(), own: at)
  @designs[at].name = name
}

pub fn Decision.remove_design(edit self, at: Size) {
  require at < @designs.size

  _ = @designs.remove(at)
}

pub fn Decision.score(self, cell: Cell) -> Score? { @designs[cell.design].scores[cell.criterion] }

pub fn Decision.set_score(edit self, cell: Cell, score: Score?) {
  require cell.design < @designs.size and cell.criterion < @criteria.size

  @designs[cell.design].scores[cell.criterion] = score
}

pub fn Decision.first_unscored(self) -> Cell? {
  claim (result is none) == @is_scored()

  for at, design in @designs {
    if design.scores.find(none) is some(criterion) { return Cell { design: at, criterion } }
  }

  none
}

pub spec fn Decision.is_scored(self) -> Bool {
  every design in @designs {
    every score in design.scores { score is not none }
  }
}
