// What the ranges in the scores leave open: how low or high a total could be, and who could win.
import ./ranking { allowed_gap, exact_total }
import ./score { Score }
import ./weights { Weight }

pub spec fn at_bottom(ranges: [Score]) -> [Score] {
  ranges.map(range => Score { low: range.low, high: range.low })
}

pub spec fn at_top(ranges: [Score]) -> [Score] {
  ranges.map(range => Score { low: range.high, high: range.high })
}

fn lowest(shares: [Weight], ranges: [Score]) -> Int {
  claim result == exact_total(shares, at_bottom(ranges))

  ranking.total(shares, ranges.map(range => score.exactly(range.low)))
}

fn highest(shares: [Weight], ranges: [Score]) -> Int {
  claim result == exact_total(shares, at_top(ranges))

  ranking.total(shares, ranges.map(range => score.exactly(range.high)))
}

// One score has been picked from each range.
spec fn is_choice(picked: [Score], ranges: [Score]) -> Bool {
  picked.size == ranges.size and every at, range in ranges {
    picked[at].low == picked[at].high and range.low <= picked[at].low <= range.high
  }
}

spec fn wins_with(
  picked: [List<Score>],
  design: Int,
  shares: [Weight],
  designs: [List<Score>],
) -> Bool {
  0 <= design < picked.size == designs.size and every other in 0..designs.size {
    is_choice(picked[other], designs[other])
      and (other == design
        or exact_total(shares, picked[design])
          > exact_total(shares, picked[other]) + allowed_gap(shares.size))
  }
}

// Some choice of scores within everyone's ranges would put the design first, alone.
pub spec fn can_win(design: Int, shares: [Weight], designs: [List<Score>]) -> Bool {
  opaque
  any picked: List<List<Score>> { wins_with(picked, design, shares, designs) }
}

// Some choice of scores within everyone's ranges puts a design clear of all that are in first
// place.
pub spec fn winners_can_lose(shares: [Weight], designs: [List<Score>], places: [Size]) -> Bool {
  opaque
  any picked: List<List<Score>> {
    any design in 0..designs.size { beats_winners(picked, design, shares, designs, places) }
  }
}

spec fn beats_winners(
  picked: [List<Score>],
  design: Int,
  shares: [Weight],
  designs: [List<Score>],
  places: [Size],
) -> Bool {
  0 <= design < picked.size == designs.size
    and places.size == designs.size
    and every other in 0..designs.size {
      is_choice(picked[other], designs[other])
        and (places[other] != 1
          or exact_total(shares, picked[design])
            > exact_total(shares, picked[other]) + allowed_gap(shares.size))
    }
}

pub data Outlook { lowest: Int, highest: Int, could_win: Bool }

pub fn outlooks(shares: [Weight], designs: [List<Score>]) -> List<Outlook> {
  require designs.all(scores => scores.size == shares.size)

  claim result.size == designs.size
  claim every at, scores in designs {
    result[at].lowest == exact_total(shares, at_bottom(scores))
      and result[at].highest == exact_total(shares, at_top(scores))
  }

  claim every at in 0..designs.size { result[at].could_win == can_win(at, shares, designs) } by {
    the_extremes_are_a_choice(at, shares, designs)
    no_choice_does_better(at, shares, designs)
    prove result[at].could_win == wins_at_best(at, shares, designs)
  }

  margin = ranking.tie_margin(shares.size)
  lows = designs.map(scores => lowest(shares, scores))
  highs = designs.map(scores => highest(shares, scores))

  List.filled_by(designs.size, at => Outlook {
    lowest: lows[at],
    highest: highs[at],
    could_win: beats_others(at, highs[at], lows, margin),
  })
}

fn beats_others(design: Size, own: Int, totals: [Int], margin: Size) -> Bool {
  every other in 0..totals.size { other == design or own > totals[other] + margin }
}

// The design's best beats everyone else's worst.
spec fn wins_at_best(design: Int, shares: [Weight], designs: [List<Score>]) -> Bool {
  0 <= design < designs.size and every other in 0..designs.size {
    other == design
      or exact_total(shares, at_top(designs[design]))
        > exact_total(shares, at_bottom(designs[other])) + allowed_gap(shares.size)
  }
}

proof fn the_extremes_are_a_choice(design: Size, shares: [Weight], designs: [List<Score>]) {
  require designs.size <= 1 << 48 and every scores in designs { scores.size <= 1 << 48 }

  claim if wins_at_best(design, shares, designs) { can_win(design, shares, designs) }

  if wins_at_best(design, shares, designs) {
    picked = designs.map(scores => at_bottom(scores)).with_item_at(design, at_top(designs[design]))
    prove wins_with(picked, design, shares, designs)
  }
}

proof fn no_choice_does_better(design: Size, shares: [Weight], designs: [List<Score>]) {
  require every scores in designs { scores.size == shares.size }

  claim if can_win(design, shares, designs) { wins_at_best(design, shares, designs) }

  prove every picked: List<List<Score>> {
    if wins_with(picked, design, shares, designs) { wins_at_best(design, shares, designs) }
  } by {
    ranking.lower_scores_total_less(shares, picked[design], at_top(designs[design]))
    prove every other in 0..designs.size {
      exact_total(shares, at_bottom(designs[other])) <= exact_total(shares, picked[other])
    } by {
      ranking.lower_scores_total_less(shares, at_bottom(designs[other]), picked[other])
    }
  }
}
