// What the team has entered, and the ways that it can change.
part unnamed

import json { Json }
import unicode
import ./answers { Answers }
import ./ratio { Ratio }
import ./score { Score }

// A name is one line that isn't blank.
pub type Name = Text where is_name(it), "must be one line that isn't blank"

// The positions of two criteria.
pub data Pair { first: Size, second: Size }

pub fn Pair.reversed(self) -> Pair { Pair { first: @second, second: @first } }

// The positions of a design and a criterion.
pub data Cell { design: Size, criterion: Size }

pub type Decision {
  pub title: Name = "Untitled decision",
  pub readonly criteria: List<Name> = [],
  pub readonly designs: List<Name> = [],
  pub readonly people: List<Name> = [],
  // One set for each person. Until somebody is named, there's one set that's nobody's.
  pub readonly answers: List<Answers>,
}
  claim @answers.size == max(@people.size, 1), "each person must have one set of answers"
  claim every own in @answers { own.against.size == @criteria.size },
    "each set of answers must have a row of comparisons for each criterion"
  claim every own in @answers { own.scores.size == @designs.size },
    "each set of answers must have a row of scores for each design"

pub Decision is Json {
  is_saved = true
  version = 2
  fn upgrade(take old: Unnamed) -> Decision { old.decision() }
}

pub table NameProblem | message: Str {
  blank               | "Type a name first."
  unprintable         | "A name can't have control characters."
  taken               | "That name is already in the list."
}

fn is_name(text: Str) -> Bool {
  not unicode.trim(text).is_empty() and not text.chars.any(char => char.is_unsafe_to_print())
}

pub fn parse_name(typed: Str) -> Name {
  trimmed = unicode.trim(typed)
  if trimmed.is_empty() { fail NameProblem.blank }
  Name.of(trimmed) else fail NameProblem.unprintable
}

// Fails if another of `names` is the same as `name`. The one at `own` is being renamed.
fn check_unused(name: Str, names: [Name], own: Size? = none) {
  key = unicode.name_key(name)
  for at, other in names {
    if own != at and unicode.name_key(other) == key { fail NameProblem.taken }
  }
}

pub fn Decision.new() -> Decision { Decision { answers: [Answers.blank(0, 0)] } }

pub fn Decision.has_title(self) -> Bool { @title != Decision.new().title }

pub fn Decision.add_criterion(edit self, name: Name) {
  check_unused(name, @criteria)
  @criteria.push(name)
  for edit own in @answers { own.add_criterion() }
}

pub fn Decision.rename_criterion(edit self, at: Size, name: Name) {
  require at < @criteria.size

  check_unused(name, @criteria, own: at)
  @criteria[at] = name
}

pub fn Decision.remove_criterion(edit self, at: Size) {
  require at < @criteria.size

  _ = @criteria.remove(at)
  for edit own in @answers { own.remove_criterion(at) }
}

// Lists each pair once. A new criterion's pairs come last, so that the others keep their places.
pub fn pairs_among(criterion_count: Size) -> List<Pair> {
  var pairs = List<Pair>()
  for second in 0..criterion_count {
    for first in 0..second { pairs.push(Pair { first, second }) }
  }

  pairs
}

pub fn Decision.pairs(self) -> List<Pair> { pairs_among(@criteria.size) }

pub fn Decision.names_of(self, pair: Pair) -> (Str, Str) {
  (@criteria[pair.first], @criteria[pair.second])
}

// An answer of none clears the comparison.
pub fn Decision.compare(edit self, person: Size, first: Size, second: Size, answer: Ratio?) {
  require person < @answers.size
  require first < @criteria.size and second < @criteria.size and first != second

  claim @answers[person].comparison(first, second) == answer
  claim leaves_others_alone(old self, self, person)

  @answers[person].compare(first, second, answer)
}

pub fn Decision.add_design(edit self, name: Name) {
  check_unused(name, @designs)
  @designs.push(name)
  for edit own in @answers { own.add_design() }
}

pub fn Decision.rename_design(edit self, at: Size, name: Name) {
  require at < @designs.size

  check_unused(name, @designs, own: at)
  @designs[at] = name
}

pub fn Decision.remove_design(edit self, at: Size) {
  require at < @designs.size

  _ = @designs.remove(at)
  for edit own in @answers { own.remove_design(at) }
}

// Lists the cells in the order that the form asks them.
pub fn Decision.cells(self) -> List<Cell> {
  var cells = List<Cell>()
  for design in 0..@designs.size {
    for criterion in 0..@criteria.size { cells.push(Cell { design, criterion }) }
  }

  cells
}

pub fn Decision.set_score(edit self, person: Size, cell: Cell, score: Score?) {
  require person < @answers.size and cell.design < @designs.size and cell.criterion < @criteria.size

  claim @answers[person].score(cell) == score
  claim leaves_others_alone(old self, self, person)

  @answers[person].set_score(cell, score)
}

// Returns each person's answer for the pair, all read the same way round.
pub fn Decision.ratios_for(self, pair: Pair) -> List<Ratio?> {
  @answers.map(own => own.comparison(pair.first, pair.second))
}

pub fn Decision.scores_for(self, cell: Cell) -> List<Score?> {
  @answers.map(own => own.score(cell))
}

pub fn Decision.has_several_people(self) -> Bool { @people.size > 1 }

// The first person takes over the answers so far.
pub fn Decision.add_person(edit self, name: Name) {
  check_unused(name, @people)
  if not @people.is_empty() { @answers.push(Answers.blank(@criteria.size, @designs.size)) }
  @people.push(name)
}

pub fn Decision.rename_person(edit self, at: Size, name: Name) {
  require at < @people.size

  check_unused(name, @people, own: at)
  @people[at] = name
}

pub fn Decision.remove_person(edit self, at: Size) {
  require at < @people.size and @people.size > 1

  _ = @people.remove(at)
  _ = @answers.remove(at)
}

// The decision as it would be with nobody named, and only this person's answers.
pub fn Decision.only(self, person: Size) -> Decision {
  require person < @answers.size

  Decision { title: @title, criteria: @criteria, designs: @designs, answers: [@answers[person]] }
}

// **Rule 9.**
pub spec fn leaves_others_alone(before: Decision, after: Decision, person: Int) -> Bool {
  after.people == before.people
    and after.answers.size == before.answers.size
    and every at, own in before.answers { at == person or after.answers[at] == own }
}
