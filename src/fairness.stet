// **Rule 8.** Everyone counts equally. Nothing here runs.
import ./analysis { Analysis }
import ./answers { Answers }
import ./comparisons { Comparisons }
import ./decision { Decision }
import ./mean_ratio { Tally }
import ./mean_score { MeanScore }
import ./ratio { Ratio }
import ./score { Score }
import ./scoring

// Both have the same weights or none, and the same ranking or none.
spec fn is_same_result(one: Analysis, other: Analysis) -> Bool {
  identical(one.weighing, other.weighing)
    and (one.outcome is :ranked(_)) == (other.outcome is :ranked(_))
    and if one.outcome is :ranked(first) and other.outcome is :ranked(second) {
      first.weights == second.weights and first.standings == second.standings
    }
}

spec fn is_same_form(one: Decision, other: Decision) -> Bool {
  one.criteria == other.criteria and one.designs == other.designs
}

pub proof fn the_order_of_people_is_ignored(one: Analysis, other: Analysis) {
  require is_same_form(one.decision, other.decision)
  require is_permutation(one.decision.answers, other.decision.answers)

  claim is_same_result(one, other)

  reordering_keeps_the_means(one.decision, other.decision)
  only_the_means_count(one, other)
}

pub proof fn someone_who_answers_nothing_is_ignored(
  one: Analysis,
  other: Analysis,
  silent: Answers,
) {
  require is_same_form(one.decision, other.decision)
  require other.decision.answers == one.decision.answers + [silent] and is_blank(silent)

  claim is_same_result(one, other)

  silence_keeps_the_means(one.decision, other.decision, silent)
  only_the_means_count(one, other)
}

spec fn is_blank(own: Answers) -> Bool {
  (every row in own.against {
    every answer in row { answer is none }
  })
    and every row in own.scores {
      every given in row { given is none }
    }
}

spec fn have_same_means(one: Decision, other: Decision) -> Bool {
  is_same_form(one, other)
    and scoring.is_complete(one) == scoring.is_complete(other)
    and have_same_tallies(one, other)
    and have_same_scores(one, other)
}

spec fn have_same_tallies(one: Decision, other: Decision) -> Bool {
  every first in 0..one.criteria.size {
    every second in 0..first {
      is_same_tally(ratios(one, first, second), ratios(other, first, second))
    }
  }
}

spec fn have_same_scores(one: Decision, other: Decision) -> Bool {
  every design in 0..one.designs.size {
    every at in 0..one.criteria.size {
      is_same_mean(scores(one, design, at), scores(other, design, at))
    }
  }
}

spec fn ratios(decision: Decision, first: Int, second: Int) -> [Ratio?] {
  if not 0 <= second < first < decision.criteria.size { return [] }
  decision.answers.map(own => own.against[first][second])
}

spec fn scores(decision: Decision, design: Int, at: Int) -> [Score?] {
  if not (0 <= design < decision.designs.size and 0 <= at < decision.criteria.size) { return [] }
  decision.answers.map(own => own.scores[design][at])
}

spec fn is_same_tally(one: [Ratio?], other: [Ratio?]) -> Bool {
  every found: Tally {
    mean_ratio.is_tally(found, one) == mean_ratio.is_tally(found, other)
  }
}

spec fn is_same_mean(one: [Score?], other: [Score?]) -> Bool {
  every found: MeanScore {
    mean_score.is_mean(found, one) == mean_score.is_mean(found, other)
  }
}

proof fn reordering_keeps_the_means(one: Decision, other: Decision) {
  require is_same_form(one, other) and is_permutation(one.answers, other.answers)

  claim have_same_means(one, other)

  prove every first in 0..one.criteria.size {
    every second in 0..first {
      is_same_tally(ratios(one, first, second), ratios(other, first, second))
    }
  } by {
    permutation_map(one.answers, other.answers, own => own.against[first][second])
  }

  prove every design in 0..one.designs.size {
    every at in 0..one.criteria.size {
      is_same_mean(scores(one, design, at), scores(other, design, at))
    }
  } by {
    permutation_map(one.answers, other.answers, own => own.scores[design][at])
  }
}

proof fn silence_keeps_the_means(one: Decision, other: Decision, silent: Answers) {
  require is_same_form(one, other) and other.answers == one.answers + [silent] and is_blank(silent)

  claim have_same_means(one, other)

  prove every first in 0..one.criteria.size {
    every second in 0..first {
      is_same_tally(ratios(one, first, second), ratios(other, first, second))
    }
  } by {
    prove ratios(other, first, second) == ratios(one, first, second) + [none]
  }

  prove every design in 0..one.designs.size {
    every at in 0..one.criteria.size {
      is_same_mean(scores(one, design, at), scores(other, design, at))
    }
  } by {
    prove scores(other, design, at) == scores(one, design, at) + [none]
  }
}

proof fn only_the_means_count(one: Analysis, other: Analysis) {
  require have_same_means(one.decision, other.decision)

  claim is_same_result(one, other)

  the_comparisons_are_equal(one.decision, other.decision)
  if one.outcome is :ranked(first) and other.outcome is :ranked(second) {
    the_scores_are_equal(one.decision, other.decision, first.scores, second.scores)
  }
}

proof fn the_comparisons_are_equal(one: Decision, other: Decision) {
  require is_same_form(one, other) and have_same_tallies(one, other)

  claim comparisons.tallies(one) == comparisons.tallies(other)
  claim identical(Comparisons.of(one), Comparisons.of(other))
}

proof fn the_scores_are_equal(
  one: Decision,
  other: Decision,
  first: [List<MeanScore>],
  second: [List<MeanScore>],
) {
  require is_same_form(one, other) and have_same_scores(one, other)
  require scoring.are_means(one, first) and scoring.are_means(other, second)

  claim first == second

  prove every design in 0..one.designs.size {
    every at in 0..one.criteria.size { first[design][at] == second[design][at] }
  } by {
    mean_score.there_is_one_mean(scores(other, design, at), first[design][at], second[design][at])
  }
}
