// What the ranges in the scores leave open: how low or high a total could be, and who could win.
import ./mean_score { MeanScore }
import ./ranking { allowed_gap, exact_total }
import ./weights { Weight }

pub spec fn at_bottom(ranges: [MeanScore]) -> [MeanScore] {
  ranges.map(range => MeanScore { low: range.low, middle: range.low, high: range.low })
}

pub spec fn at_top(ranges: [MeanScore]) -> [MeanScore] {
  ranges.map(range => MeanScore { low: range.high, middle: range.high, high: range.high })
}

fn lowest(shares: [Weight], ranges: [MeanScore]) -> Int {
  claim result == exact_total(shares, at_bottom(ranges))

  ranking.total(shares, ranges.map(range => mean_score.sure(range.low)))
}

fn highest(shares: [Weight], ranges: [MeanScore]) -> Int {
  claim result == exact_total(shares, at_top(ranges))

  ranking.total(shares, ranges.map(range => mean_score.sure(range.high)))
}

// One score has been picked from each range.
spec fn is_choice(picked: [MeanScore], ranges: [MeanScore]) -> Bool {
  picked.size == ranges.size and every at, range in ranges {
    picked[at].low == picked[at].high and range.low <= picked[at].low <= range.high
  }
}

// To win, a design has to overtake one that's now in first place, but may tie with any other.
spec fn wins_against(own: Int, theirs: Int, their_place: Int, margin: Int) -> Bool {
  theirs <= own + margin and (their_place != 1 or own > theirs + margin)
}

spec fn wins_with(
  picked: [List<MeanScore>],
  design: Int,
  shares: [Weight],
  designs: [List<MeanScore>],
  places: [Size],
) -> Bool {
  0 <= design < picked.size == designs.size
    and places.size == designs.size
    and every other in 0..designs.size {
      (own, theirs) = (exact_total(shares, picked[design]), exact_total(shares, picked[other]))
      is_choice(picked[other], designs[other])
        and (other == design or wins_against(own, theirs, places[other], allowed_gap(shares.size)))
    }
}

// Some choice of scores within everyone's ranges would put the design first, and clear of any
// others that are in first place now.
pub spec fn can_win(
  design: Int,
  shares: [Weight],
  designs: [List<MeanScore>],
  places: [Size],
) -> Bool {
  opaque
  any picked: List<List<MeanScore>> { wins_with(picked, design, shares, designs, places) }
}

// Some choice of scores within everyone's ranges puts a design clear of all that are in first
// place.
pub spec fn winners_can_lose(shares: [Weight], designs: [List<MeanScore>], places: [Size]) -> Bool {
  opaque
  any picked: List<List<MeanScore>> {
    any design in 0..designs.size { beats_winners(picked, design, shares, designs, places) }
  }
}

spec fn beats_winners(
  picked: [List<MeanScore>],
  design: Int,
  shares: [Weight],
  designs: [List<MeanScore>],
  places: [Size],
) -> Bool {
  0 <= design < picked.size == designs.size
    and places.size == designs.size
    and every other in 0..designs.size {
      is_choice(picked[other], designs[other])
        and (places[other] != 1
          or exact_total(shares, picked[design])
            > exact_total(shares, picked[other]) + allowed_gap(shares.size))
    }
}

pub data Outlook { lowest: Int, highest: Int, could_win: Bool }

pub fn outlooks(shares: [Weight], designs: [List<MeanScore>], places: [Size]) -> List<Outlook> {
  require places.size == designs.size and designs.all(scores => scores.size == shares.size)

  claim result.size == designs.size
  claim every at, scores in designs {
    result[at].lowest == exact_total(shares, at_bottom(scores))
      and result[at].highest == exact_total(shares, at_top(scores))
  }

  claim every at in 0..designs.size {
    result[at].could_win == can_win(at, shares, designs, places)
  } by {
    the_extremes_are_a_choice(at, shares, designs, places)
    no_choice_does_better(at, shares, designs, places)
    prove result[at].could_win == wins_at_best(at, shares, designs, places)
  }

  margin = ranking.tie_margin(shares.size)
  lows = designs.map(scores => lowest(shares, scores))
  highs = designs.map(scores => highest(shares, scores))

  List.filled_by(designs.size, at => Outlook {
    lowest: lows[at],
    highest: highs[at],
    could_win: takes_first(at, highs[at], lows, places, margin),
  })
}

fn takes_first(design: Size, own: Int, totals: [Int], places: [Size], margin: Size) -> Bool {
  every other in 0..totals.size {
    lead = own - totals[other]
    other == design or (if places[other] == 1 { lead > margin } else { lead >= -margin })
  }
}

// The design's best is enough against everyone else's worst.
spec fn wins_at_best(
  design: Int,
  shares: [Weight],
  designs: [List<MeanScore>],
  places: [Size],
) -> Bool {
  0 <= design < designs.size == places.size and every other in 0..designs.size {
    own = exact_total(shares, at_top(designs[design]))
    theirs = exact_total(shares, at_bottom(designs[other]))
    other == design or wins_against(own, theirs, places[other], allowed_gap(shares.size))
  }
}

proof fn the_extremes_are_a_choice(
  design: Size,
  shares: [Weight],
  designs: [List<MeanScore>],
  places: [Size],
) {
  require designs.size <= 1 << 48 and every scores in designs { scores.size <= 1 << 48 }

  claim if wins_at_best(design, shares, designs, places) {
    can_win(design, shares, designs, places)
  }

  if wins_at_best(design, shares, designs, places) {
    picked = designs.map(scores => at_bottom(scores)).with_item_at(design, at_top(designs[design]))
    prove wins_with(picked, design, shares, designs, places)
  }
}

proof fn no_choice_does_better(
  design: Size,
  shares: [Weight],
  designs: [List<MeanScore>],
  places: [Size],
) {
  require every scores in designs { scores.size == shares.size }

  claim if can_win(design, shares, designs, places) {
    wins_at_best(design, shares, designs, places)
  }

  prove every picked: List<List<MeanScore>> {
    if wins_with(picked, design, shares, designs, places) {
      wins_at_best(design, shares, designs, places)
    }
  } by {
    ranking.lower_scores_total_less(shares, picked[design], at_top(designs[design]))
    prove every other in 0..designs.size {
      exact_total(shares, at_bottom(designs[other])) <= exact_total(shares, picked[other])
    } by {
      ranking.lower_scores_total_less(shares, at_bottom(designs[other]), picked[other])
    }
  }
}

// Under a choice that beats the winners, the design with the highest total wins.
pub proof fn a_rival_can_win(shares: [Weight], designs: [List<MeanScore>], places: [Size]) {
  claim if winners_can_lose(shares, designs, places) {
    any rival in 0..places.size {
      places[rival] != 1 and can_win(rival, shares, designs, places)
    }
  }

  prove every picked: List<List<MeanScore>> {
    if any design in 0..designs.size { beats_winners(picked, design, shares, designs, places) } {
      any rival in 0..places.size {
        places[rival] != 1 and can_win(rival, shares, designs, places)
      }
    }
  } by {
    spec top = leader(shares, picked, picked.size)
    prove places[top] != 1 and wins_with(picked, top, shares, designs, places)
    prove can_win(top, shares, designs, places)
  }
}

// The design with the highest total, among the first `count`.
spec fn leader(shares: [Weight], picked: [List<MeanScore>], count: Int) -> Int {
  claim if 0 < count <= picked.size {
    0 <= result < count and every other in 0..count {
      exact_total(shares, picked[other]) <= exact_total(shares, picked[result])
    }
  }

  if not 1 < count <= picked.size { return 0 }
  (earlier, last) = (leader(shares, picked, count - 1), count - 1)
  if exact_total(shares, picked[last]) > exact_total(shares, picked[earlier]) {
    last
  } else {
    earlier
  }
}
