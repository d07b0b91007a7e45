// A decision, with all that follows from it. Only `Analysis.of` makes one, so the results that are
// shown always belong to the answers that are shown.
import ./circles { Circle }
import ./comparisons { Comparisons }
import ./decision { Decision, Pair }
import ./links
import ./mean_score { MeanScore }
import ./ranges
import ./ranking { Standing }
import ./scoring { MissingScore }
import ./sensitivity { Upset }
import ./weights { Fit, Weight }

pub type Weighing = no_criteria | unconnected(Pair) | weighed(Fit)

// The first thing that has to be done before there can be a ranking.
pub type Obstacle = no_criteria | unconnected(Pair) | no_designs | unscored(MissingScore)

pub data Ranked {
  // One for each criterion.
  weights: List<Weight>,
  upsets: List<Upset?>,
  // One for each design.
  scores: List<List<MeanScore>>,
  standings: List<Standing>,
  smallest_upset: Upset?,
}

pub type Outcome = waiting(Obstacle) | ranked(Ranked)

pub type Analysis {
  pub readonly decision: Decision,
  pub readonly comparisons: Comparisons,
  pub readonly circles: List<Circle>,
  pub readonly weighing: Weighing,
  pub readonly outcome: Outcome,
}
  // **Rule 2.** There's a ranking when the form is ready for one, and never before.
  claim (@outcome is :ranked(_)) == is_ready(@decision, @comparisons)

  // **Rule 3.**
  claim if @outcome is :ranked(ranked) { respects_scores(@decision, ranked.standings) }

  // **Rules 4 and 5,** for the scores that the team gave.
  claim if @outcome is :ranked(ranked) {
    scoring.are_means(@decision, ranked.scores)
      and shows_ties(ranked)
      and has_smallest_upset(ranked)
  }

  // The numbers beside the ranking belong to those scores too.
  claim if @outcome is :ranked(ranked) { has_right_numbers(ranked) and has_each_upset(ranked) }

  // The team is never told that the winner would lose with the weights left as they are.
  claim if @outcome is :ranked(ranked) { has_no_empty_change(ranked) }

  // A winner never looks safe when the ranges in the scores could make it lose.
  claim if @outcome is :ranked(ranked) { has_rival_if_at_risk(ranked) }

  // The ranking uses the weights that the review shows.
  claim if @outcome is :ranked(ranked) {
    @weighing is :weighed(fit) and ranked.weights == fit.weights
  }

  // Those are the fit to the decision's comparisons, and the circles are the ones found in them.
  claim identical(@comparisons, Comparisons.of(@decision))
  claim if @weighing is :weighed(fit) {
    links.is_connected(@comparisons)
      and identical(fit, weights.fit(@comparisons))
      and fit.weights.size == @decision.criteria.size
  }

  claim @circles == circles.find(@comparisons)

  // Who gave an answer doesn't matter, since only the means are used. fairness.stet builds on this.
  claim identical(@weighing, weigh(@comparisons))
  claim if @outcome is :ranked(ranked) {
    ranked.standings == ranking.rank(ranked.weights, ranked.scores)
  }

spec fn is_ready(decision: Decision, comparisons: Comparisons) -> Bool {
  decision.criteria.size > 0
    and links.is_connected(comparisons)
    and decision.designs.size > 0
    and scoring.is_complete(decision)
}

// No design is ahead of one that everyone scores at least as well on every criterion. So two with
// the same scores share a place.
spec fn respects_scores(decision: Decision, standings: [Standing]) -> Bool {
  standings.size == decision.designs.size and every one in 0..standings.size {
    every other in 0..standings.size {
      if scoring.is_no_better(decision, one, other) {
        standings[one].place >= standings[other].place
      }
    }
  }
}

spec fn shows_ties(ranked: Ranked) -> Bool {
  totals = ranked.scores.map(scores => ranking.exact_total(ranked.weights, scores))
  ranking.follows_totals(ranked.standings, totals, ranking.allowed_gap(ranked.weights.size))
}

spec fn has_smallest_upset(ranked: Ranked) -> Bool {
  ranking.has_winners(ranked.standings)
    and (if ranked.smallest_upset is some(upset) {
      is_possible(upset, ranked) and ranked.upsets.has(ranked.smallest_upset)
    })
    and every other: Upset {
      if is_possible(other, ranked) { sensitivity.is_within(ranked.smallest_upset, other) }
    }
}

spec fn has_right_numbers(ranked: Ranked) -> Bool {
  totals = ranked.scores.map(scores => ranking.exact_total(ranked.weights, scores))
  ranking.counts_places(ranked.standings)
    and ranking.shows_totals(ranked.standings, totals)
    and ranking.shows_ranges(ranked.standings, ranked.weights, ranked.scores)
}

// Each criterion has the least upset that its weight can cause, and none only if it can't cause
// one.
spec fn has_each_upset(ranked: Ranked) -> Bool {
  ranked.upsets.size == ranked.weights.size and every at, found in ranked.upsets {
    (if found is some(upset) { upset.criterion == at and is_possible(upset, ranked) })
      and every other: Upset {
        if other.criterion == at and is_possible(other, ranked) {
          sensitivity.is_within(found, other)
        }
      }
  }
}

spec fn has_no_empty_change(ranked: Ranked) -> Bool {
  every found in ranked.upsets {
    if found is some(upset) { upset.change != 0 }
  }
}

spec fn has_rival_if_at_risk(ranked: Ranked) -> Bool {
  places = ranked.standings.map(standing => standing.place)
  if ranges.winners_can_lose(ranked.weights, ranked.scores, places) {
    any standing in ranked.standings { standing.place > 1 and standing.could_win }
  }
}

spec fn is_possible(upset: Upset, ranked: Ranked) -> Bool {
  sensitivity.is_real(upset, ranked.weights, ranked.scores, ranked.standings)
}

pub fn Analysis.of(take decision: Decision) -> Analysis {
  claim identical(result.decision, old decision)

  comparisons = Comparisons.of(decision)
  weighing = weigh(comparisons)
  outcome: Outcome = match weighing {
    :no_criteria => :waiting(:no_criteria)
    :unconnected(gap) => :waiting(:unconnected(gap))
    :weighed(fit) => judge(decision, fit.weights)
  }

  Analysis { circles: circles.find(comparisons), comparisons, weighing, outcome, decision }
}

fn weigh(comparisons: Comparisons) -> Weighing {
  if comparisons.criterion_count() == 0 { return :no_criteria }
  if links.missing_link(comparisons) is some(gap) { return :unconnected(gap) }
  :weighed(weights.fit(comparisons))
}

fn judge(decision: Decision, shares: [Weight]) -> Outcome {
  claim (result is :ranked(_)) == (decision.designs.size > 0 and scoring.is_complete(decision))
  claim if result is :ranked(ranked) { respects_scores(decision, ranked.standings) }

  claim if result is :ranked(ranked) {
    scoring.are_means(decision, ranked.scores) and shows_ties(ranked) and has_smallest_upset(ranked)
  }

  claim if result is :ranked(ranked) {
    ranked.weights == shares and has_right_numbers(ranked) and has_each_upset(ranked)
  }

  claim if result is :ranked(ranked) { ranked.standings == ranking.rank(shares, ranked.scores) }
  claim if result is :ranked(ranked) { has_no_empty_change(ranked) }
  claim if result is :ranked(ranked) { has_rival_if_at_risk(ranked) }

  if decision.designs.is_empty() { return :waiting(:no_designs) }
  if scoring.first_missing(decision) is some(missing) { return :waiting(:unscored(missing)) }

  scores = scoring.means(decision)
  standings = ranking.rank(shares, scores)
  prove every one in 0..scores.size {
    every other in 0..scores.size {
      if scoring.is_no_better(decision, one, other) {
        standings[one].place >= standings[other].place
      }
    }
  } by {
    if scoring.is_no_better(decision, one, other) {
      scoring.means_keep_the_order(decision, scores, one, other)
      ranking.lower_scores_total_less(shares, scores[one], scores[other])
    }
  }

  proof ranges.a_rival_can_win(shares, scores, standings.map(standing => standing.place))

  upsets = sensitivity.upsets(shares, scores, standings)
  prove every found in upsets {
    if found is some(upset) { upset.change != 0 }
  } by {
    if found is some(upset) {
      sensitivity.an_upset_takes_a_change(upset, shares, scores, standings)
    }
  }

  smallest_upset = sensitivity.smallest(upsets)
  :ranked(Ranked { weights: shares, upsets, scores, standings, smallest_upset })
}
