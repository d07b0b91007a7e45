// What the team has entered, and the ways that it can change.
import unicode

// A name is one line that isn't blank.
pub type Name = Text where is_name(it), "must be one line that isn't blank"

pub data Criterion { name: Name }

pub type Decision {
  pub title: Name = "Untitled decision",
  pub readonly criteria: List<Criterion> = [],
}

pub table NameProblem | message: Str {
  blank               | "Type a name first."
  unprintable         | "A name can't have control characters."
  taken               | "That name is already in the list."
}

fn is_name(text: Str) -> Bool {
  not unicode.trim(text).is_empty() and not text.chars.any(char => char.is_unsafe_to_print())
}

pub fn parse_name(typed: Str) -> Name {
  trimmed = unicode.trim(typed)
  if trimmed.is_empty() { fail NameProblem.blank }
  Name.of(trimmed) else fail NameProblem.unprintable
}

// Fails if another of `names` is the same as `name`. The one at `own` is being renamed.
fn check_unused(name: Str, names: [Name], own: Size? = none) {
  key = unicode.name_key(name)
  for at, other in names {
    if own != at and unicode.name_key(other) == key { fail NameProblem.taken }
  }
}

pub fn Decision.new() -> Decision { Decision {} }

pub fn Decision.criterion_names(self) -> List<Name> { @criteria.map(criterion => criterion.name) }

pub fn Decision.add_criterion(edit self, name: Name) {
  check_unused(name, @criterion_names())
  @criteria.push(Criterion { name })
}

pub fn Decision.rename_criterion(edit self, at: Size, name: Name) {
  require at < @criteria.size

  check_unused(name, @criterion_names(), own: at)
  @criteria[at].name = name
}

pub fn Decision.remove_criterion(edit self, at: Size) {
  require at < @criteria.size

  _ = @criteria.remove(at)
}
