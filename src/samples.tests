// Decisions for the tests of several modules.
import random
import ./analysis { Analysis, Ranked }
import ./comparisons { Comparisons }
import ./decision { Cell, Decision }
import ./findings { Findings }
import ./links
import ./mean_score { MeanScore }
import ./ratio { Ratio, times }
import ./record
import ./score { Score, between, exactly }

// The criteria are named C0, C1 and so on.
pub fn compared(count: Size, answers: [(Int, Int, Ratio)]) -> Decision {
  var decision = Decision.new()
  for at in 0..count {
    decision.add_criterion("C{at}") catch _ { panic("the names differ") }
  }

  for (first, second, ratio) in answers { decision.compare(0, first, second, ratio) }
  decision
}

// Adds a design for each row, named D0, D1 and so on. A row that's too short is repeated.
pub fn scored(take decision: Decision, rows: [List<Score>]) -> Decision {
  for design, row in rows {
    decision.add_design("D{design}") catch _ { panic("the names differ") }
    for criterion in 0..decision.criteria.size {
      decision.set_score(0, Cell { design, criterion }, row[criterion % row.size])
    }
  }

  decision
}

pub fn ranked_of(decision: Decision) -> Ranked {
  :ranked(ranked) = Analysis.of(decision).outcome else panic("it should have a ranking")
  ranked
}

pub fn record_of(decision: Decision, notes: Str = "") -> Text {
  record.render(Findings.of(decision), notes)
}

// The mean of one person's score.
pub fn alone(given: Score) -> MeanScore {
  mean_score.mean([some(given)]) else panic("there's a score")
}

pub type CriterionCount = Int where 1 <= it <= 6

// A test takes one of these to get a generated decision, which is small enough for its answers to
// overlap.
pub data Sample { count: CriterionCount, answers: List<(u8, u8, Ratio)> }

pub fn Sample.decision(self) -> Decision {
  answers = @answers.map(((first, second, ratio)) => (first % @count, second % @count, ratio))
  compared(@count, answers.filter(((first, second, _)) => first != second))
}

pub fn Sample.connected(self) -> Decision { connected_by(@decision(), person: 0) }

// This person answers whichever pairs it takes to connect the criteria.
fn connected_by(take decision: Decision, person: Size) -> Decision {
  while links.missing_link(Comparisons.of(decision)) is some(gap) {
    decision.compare(person, gap.first, gap.second, times(2))
  }

  decision
}

pub fn whole_scale() -> List<Ratio> {
  List.filled_by(8, at => times(9 - at).reciprocal()) + List.filled_by(9, at => times(at + 1))
}

// Each criterion is compared with the next, round a ring that goes steeply down and up again. Every
// answer is exactly 2 times off, and floating point is at its worst.
pub fn ring_twice_off(count: Size) -> Decision {
  slope = (count - 1) / 2
  var ratios: List<Ratio> = [times(2)]
  ratios += List.filled(slope, times(9)) + List.filled(slope, times(9).reciprocal())
  ratios.grow_to(count, times(1))
  compared(count, List.filled_by(count, at => (at, (at + 1) % count, ratios[at])))
}

// Each criterion matters as much as the next two, except that the first answer is 2. So that one is
// exactly 2 times off, but for the effect of `last`, which fades quickly along the strip.
pub fn strip(count: Size, last: Ratio) -> Decision {
  var decision = compared(count, [])
  for pair in decision.pairs() {
    if pair.second - pair.first <= 2 { decision.compare(0, pair.first, pair.second, times(1)) }
  }

  decision.compare(0, 0, 1, times(2))
  decision.compare(0, count - 2, count - 1, last)
  decision
}

// How a criterion is compared with those before it.
pub type Shape =
  | steep   // It matters 7 to 9 times less than the last one, so the weights soon round to 0.
  | tree    // It's compared with just one of them.
  | sparse  // It's compared with one or two.
  | dense   // It's compared with all of them.

pub type LargeCount = Int where 1 <= it <= 40

// A connected decision that's too large to generate an answer at a time.
pub data Large { count: LargeCount, shape: Shape, seed: u32 }

pub fn Large.decision(self) -> Decision { shaped(@count, @shape, @seed) }

pub fn shaped(count: Size, shape: Shape, seed: u32) -> Decision {
  var rng = random.new(seed), answers = List<(Int, Int, Ratio)>()
  for at in 1..count {
    partners: List<Int> = match shape {
      :steep => [at - 1]
      :tree => [rng.below(at)]
      :sparse => [at - 1, rng.below(at)]
      :dense => List.filled_by(at, partner => partner)
    }

    for partner in partners {
      ratio = times(rng.between(if shape is :steep { 7 } else { 1 }, 9))
      is_reversed = shape is not :steep and rng.chance(0.5)
      answers.push((partner, at, if is_reversed { ratio.reciprocal() } else { ratio }))
    }
  }

  compared(count, answers)
}

// Adds up to seven designs. Each starts as a copy of the one before, and is then scored anew from
// some criterion on. So there are ties, and with steep weights, totals that barely differ.
pub fn Large.contest(self) -> Decision {
  var rng = random.new(@seed), row = List<Score>(), rows = List<List<Score>>()
  alike = rng.below(min(@count, 8))
  for _ in 0..rng.between(1, 7) {
    if rng.chance(0.8) { row.truncate(alike) }
    while row.size < @count {
      end = rng.between(1, 9)
      row.push(between(end, if rng.chance(0.5) { end } else { rng.between(1, 9) }))
    }

    rows.push(row)
  }

  scored(@decision(), rows)
}

// A person's comparisons in the order that the form asks them, and then their scores for each
// design, as in "9 . 1/2 | 8 4-6 . | 5 5 .". A dot is unanswered, and so is anything that's left
// off.
pub fn answer_as(edit decision: Decision, person: Size, written: Str) {
  parts = written.split('|').map(part => part.words().list())
  for at, word in parts[0] {
    pair = decision.pairs()[at]
    decision.compare(person, pair.first, pair.second, Ratio.read(word))
  }

  for design, row in parts[1..] {
    for criterion, word in row {
      ends = word.split('-').filter_map(end => score.Points.of(try end.to_int()))
      given = ends.first().map(low => between(low, ends[ends.size - 1]))
      decision.set_score(person, Cell { design, criterion }, given)
    }
  }
}

// Each person has a name, and answers that are written for `answer_as`.
pub fn team(criteria: Str, designs: Str, people: [(Text, Text)]) -> Decision {
  var decision = Decision.new()
  {
    for name in criteria.words() { decision.add_criterion(name) }
    for name in designs.words() { decision.add_design(name) }
    for (name, _) in people { decision.add_person(name) }
  } catch _ {
    panic("the names differ")
  }

  for person, (_, written) in people { answer_as(edit decision, person, written) }
  decision
}

// The keys of README.md's first example.
pub const guide_keys = "aClarity\rEffort\r\r\r3\r\raTabs\rWizard\r\r8\r4\r5\r6-8\r"

// What those keys make. Tabs wins, 7.00 to 5.50.
pub fn from_the_guide() -> Decision {
  var decision = team("Clarity Effort", "Tabs Wizard", [])
  answer_as(edit decision, 0, "3 | 8 4 | 5 6-8")
  decision
}

pub fn layout_decision() -> Decision {
  var decision =
    scored(compared(2, [(0, 1, times(3))]), [[exactly(4), between(7, 9)], [exactly(7), exactly(5)]])
  decision.title = "Which layout?"
  decision
}

pub fn ann_and_bo() -> Decision {
  team("Clarity Effort", "Tabs Wizard", [("Ann", "9 | 9 3 | 5 5-7"), ("Bo", "1 | 7 5 | 5 7-9")])
}

// Nobody's own answers go round in a circle, but the team's do.
pub fn circular_together() -> Decision {
  team("A B C", "Tabs", [("Ann", "2 2 2 | 5 5 5"), ("Bo", "1/2 1/2 2"), ("Cy", "2 1/2 1/2")])
}

// Ann's answers go round in a circle, but the team's don't.
pub fn circular_alone() -> Decision {
  team("A B C", "Tabs", [("Ann", "2 1/2 2 | 5 5 5"), ("Bo", "2 8 2")])
}

// Neither has enough answers for a ranking, but together they do.
pub fn shared_out() -> Decision {
  team("Clarity Effort Cost", "Tabs Wizard", [
    ("Ann", "2 | 8 | 4"),
    ("Bo", ". . 2 | . 3 2 | . 6 9"),
  ])
}

// Three criteria with these comparisons, and two scored designs. Nobody is named.
pub fn tabs_or_wizard(written: Str) -> Decision {
  var decision = team("Clarity Effort Cost", "Tabs Wizard", [])
  answer_as(edit decision, 0, "{written} | 8 4 5 | 5 7 6")
  decision
}

// Ann's answers are consistent enough, and so are the team's means, but Bo's aren't.
pub fn careful_and_careless() -> Decision {
  team("Clarity Effort Cost", "Tabs Wizard", [
    ("Ann", "2 3 2 | 8 4 5 | 5 7 6"),
    ("Bo", "2 9 2 | 8 4 5 | 5 7 6"),
  ])
}

pub type Headcount = Int where 1 <= it <= 12

// A decision with people named P0, P1 and so on.
pub data Crowd { count: CriterionCount, people: Headcount, seed: u32 }

// Each person answers some pairs, and scores all of the designs on some criteria. Answers are drawn
// from the low end of each scale half of the time, so that they often cancel or tie.
pub fn Crowd.decision(self) -> Decision {
  var rng = random.new(@seed), decision = compared(@count, [])
  (top, keenness) = (if rng.chance(0.5) { 3 } else { 9 }, rng.float())
  {
    for design in 0..rng.between(1, 4) { decision.add_design("D{design}") }
    for person in 0..@people { decision.add_person("P{person}") }
  } catch _ {
    panic("the names differ")
  }

  for person in 0..@people {
    for pair in decision.pairs() {
      if not rng.chance(keenness) { continue }
      asked = if rng.chance(0.5) { pair } else { pair.reversed() }
      decision.compare(person, asked.first, asked.second, times(rng.between(1, top)))
    }

    for criterion in 0..@count {
      if not rng.chance(keenness) { continue }
      for design in 0..decision.designs.size {
        end = rng.between(1, top)
        given = between(end, if rng.chance(0.5) { end } else { rng.between(1, top) })
        decision.set_score(person, Cell { design, criterion }, given)
      }
    }
  }

  decision
}

// The last person fills in whatever the team needs for a ranking.
pub fn Crowd.complete(self) -> Decision {
  var decision = connected_by(@decision(), person: @people - 1)
  for criterion in 0..@count {
    if decision.answers.any(own => own.scores[0][criterion] is not none) { continue }
    for design in 0..decision.designs.size {
      decision.set_score(@people - 1, Cell { design, criterion }, between(design + 1, 4))
    }
  }

  decision
}

// Makes a decision with the same criteria and designs, in which each person copies the answers of
// one of `source`'s people, or else answers nothing.
pub fn copying(source: Decision, originals: [Size?]) -> Decision {
  var decision = team(source.criteria.join(" "), source.designs.join(" "), [])
  for person, original in originals {
    decision.add_person("P{person}") catch _ { panic("the names differ") }
    own = source.answers[original else continue]
    for pair in decision.pairs() {
      decision.compare(person, pair.first, pair.second, own.comparison(pair.first, pair.second))
    }

    for design, row in own.scores {
      for criterion, given in row {
        decision.set_score(person, Cell { design, criterion }, given)
      }
    }
  }

  decision
}
