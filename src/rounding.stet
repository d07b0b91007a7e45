// Why the margin for a tie is wide enough for the rounding of the weights. Nothing here runs.
part of ranking

// How far `one` leads `other` under weights that aren't rounded.
spec fn true_lead(sizes: [Int], one: [MeanScore], other: [MeanScore], count: Int) -> Int {
  range_list(0, min(min(count, sizes.size), min(one.size, other.size)))
    .sum(at => sizes[at] * (one[at].middle - other[at].middle))
}

// **Rule 4.** The true weights are `sizes` divided by `unit`. If each is rounded by at most 1, two
// designs that truly tie are within the margin, however many and however uneven the weights are.
pub proof fn rounding_keeps_a_tie(
  shares: [Weight],
  sizes: [Int],
  unit: Int,
  one: [MeanScore],
  other: [MeanScore],
) {
  require sizes.size == shares.size and one.size == shares.size and other.size == shares.size
  require unit > 0 and every at, share in shares { (share * unit - sizes[at]).abs() <= unit }
  require true_lead(sizes, one, other, shares.size) == 0

  claim (exact_total(shares, one) - exact_total(shares, other)).abs() <= allowed_gap(shares.size)

  rounding_adds_up(shares, sizes, unit, one, other, shares.size)
}

// Two scores differ by at most 8 points, so that's the most that each rounded weight adds to a
// lead.
proof fn rounding_adds_up(
  shares: [Weight],
  sizes: [Int],
  unit: Int,
  one: [MeanScore],
  other: [MeanScore],
  count: Int,
) {
  require sizes.size == shares.size and one.size == shares.size and other.size == shares.size
  require unit > 0 and every at, share in shares { (share * unit - sizes[at]).abs() <= unit }
  require 0 <= count <= shares.size

  spec lead = range_list(0, count).sum(at => shares[at] * one[at].middle)
    - range_list(0, count).sum(at => shares[at] * other[at].middle)
  claim (lead * unit - true_lead(sizes, one, other, count)).abs()
    <= 8 * mean_score.unit * count * unit

  if count == 0 { return }
  last = count - 1
  rounding_adds_up(shares, sizes, unit, one, other, last)
  gap = one[last].middle - other[last].middle
  product_is_small(shares[last] * unit - sizes[last], unit, gap)
  prove true_lead(sizes, one, other, count)
    == true_lead(sizes, one, other, last) + sizes[last] * gap
  prove lead
    == range_list(0, last).sum(at => shares[at] * one[at].middle)
      - range_list(0, last).sum(at => shares[at] * other[at].middle)
      + shares[last] * gap
}

proof fn product_is_small(error: Int, unit: Int, gap: Int) {
  require error.abs() <= unit and gap.abs() <= 8 * mean_score.unit

  claim (error * gap).abs() <= 8 * mean_score.unit * unit
}
