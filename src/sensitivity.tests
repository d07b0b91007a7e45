import ./samples { alone }
import ./score { Score, exactly }

const percent = weights.scale / 100

fn upsets_for(shares: [Weight], designs: [List<MeanScore>]) -> List<Upset?> {
  upsets(shares, designs, ranking.rank(shares, designs))
}

// Describes each criterion's upset, with its change in percentage points.
fn described(shares: [Weight], rows: [List<Int>]) -> List<Text> {
  upsets_for(shares, rows.map(row => row.map(points => alone(exactly(points))))).map(found => {
    upset = found else return "never"
    "{(F64(upset.change) / F64(percent)).to_fixed(1)} for {upset.rival}"
  })
}

test "a weight can be raised or lowered to alter the winner" {
  expect described([60 * percent, 30 * percent, 10 * percent], [[8, 4, 4], [5, 7, 7]])
    == ["-10.0 for 1", "11.7 for 1", "15.0 for 1"]
}

test "the design that overtakes first needn't be the runner-up" {
  expect described([80 * percent, 20 * percent], [[6, 3], [5, 3], [3, 9]])
    == ["-13.3 for 2", "13.3 for 2"]
}

test "drawing level at 0 or 100% isn't an upset" {
  thirds: List<Weight> = [33_333_333, 33_333_333, 33_333_333]
  expect described(thirds, [[9, 5, 5], [1, 5, 5]]) == ["never", "never", "never"]

  // Without the first criterion, the two would tie but for the rounding of the weights.
  expect described([87_096_774, 9_677_419, 3_225_806], [[9, 3, 1], [1, 1, 7]])[0] == "never"
  expect described([87_096_774, 9_677_419, 3_225_806], [[9, 1, 7], [1, 3, 1]])[0] == "never"
}

test "one criterion, or one design, has no upset" {
  expect described([weights.scale], [[3], [4]]) == ["never"]
  expect described([50 * percent, 50 * percent], [[3, 4]]) == ["never", "never"]
}

test "the least change breaks a tie for first" {
  (high, low) = (alone(exactly(9)), alone(exactly(1)))
  found = upsets_for([50 * percent, 50 * percent], [[high, low], [low, high]])
  expect smallest(found) is some(upset) and upset.change.abs() < percent / 1000
}

// Sets one weight, scales the others, and says whether a design that was first has been passed.
fn is_upset_at(shares: [Weight], designs: [List<MeanScore>], criterion: Size, weight: Int) -> Bool {
  before = ranking.rank(shares, designs)
  rest = weights.scale - shares[criterion]
  changed = List<Weight>.filled_by(shares.size, at => {
    if at == criterion { weight } else { shares[at] * (weights.scale - weight) / rest }
  })

  after = ranking.rank(changed, designs)
  any at in 0..designs.size { before[at].place == 1 and after[at].place > 1 }
}

test "ranking again at each whole percent agrees" (
  sizes: [score.Points; 3],
  rows: [[Score; 3]; 3],
) {
  shares: List<Weight> = sizes.map(size => size * weights.scale / sizes.sum())
  designs = rows.map(row => row.map(given => alone(given)))
  slack = percent / 100
  for criterion, found in upsets_for(shares, designs) {
    for weight in 0..=weights.scale by percent {
      if is_upset_at(shares, designs, criterion, weight) {
        expect found is some(upset)
          and upset.change.abs() <= (weight - shares[criterion]).abs() + slack
      }
    }

    if found is some(upset) {
      past =
        (shares[criterion] + upset.change + upset.change.sign() * slack).clamp(0, weights.scale)
      expect is_upset_at(shares, designs, criterion, past)
    }
  }
}
