// How a decision is saved while nobody is named. Records from before there were people have this
// form too.
part of decision

type Unnamed {
  title: Name = "Untitled decision",
  criteria: List<Criterion> = [],
  designs: List<Design> = [],
}
  claim every at, criterion in @criteria { criterion.against.size == at },
    "a criterion must have a comparison, or null, for each one before it"
  claim every design in @designs { design.scores.size == @criteria.size },
    "a design must have a score, or null, for each criterion"

pub Unnamed is Json

data Criterion { name: Name, against: List<Ratio?> }
data Design { name: Name, scores: List<Score?> }

fn Unnamed.decision(self) -> Decision {
  against = @criteria.map(criterion => criterion.against)
  scores = @designs.map(design => design.scores)
  Decision {
    title: @title,
    criteria: @criteria.map(criterion => criterion.name),
    designs: @designs.map(design => design.name),
    answers: [Answers.of(against, scores)],
  }
}

// `json.decode_saved` reads either form.
pub fn Decision.encode(self) -> Text {
  if not @people.is_empty() { return json.encode(self) }

  own = @answers[0]
  json.encode(Unnamed {
    title: @title,
    criteria: List.filled_by(@criteria.size, at => {
      Criterion { name: @criteria[at], against: own.against[at] }
    }),
    designs: List.filled_by(@designs.size, at => {
      Design { name: @designs[at], scores: own.scores[at] }
    }),
  })
}
