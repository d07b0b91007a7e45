import big { Nat }
import random
import ./answers { Answers }
import ./decision { Decision, Pair }
import ./ratio { Ratio, times }
import ./samples { Sample, compared, ring_twice_off, strip, team, whole_scale }

fn passes(decision: Decision) -> Bool { is_enough(Analysis.of(decision)) }

fn passes_with(criteria: Str, written: Str) -> Bool {
  passes(team(criteria, "", [("Ann", written)]))
}

test passes_with {
  "A B C", "2 3 2"         => true
  "A B C", "2 2 2"         => true
  "A B C", "2 8 2"         => true
  "A B C", "1/2 1/2 1/2"   => true
  "A B C", "1/2 1/8 1/2"   => true
  "A B C", "2 9 2"         => false
  "A B C", "2 4 2"         => false
  "A B C", "2 . 2"         => false
  "A B C D", "2 3 2"       => false
  "A B C D", "2 2 2 9"     => true
  "A B C D", "2 3 2 2 4 2" => false
  "A", ""                  => false
  "", ""                   => false
}

test "exactly 2 times off is enough, and rounding stays well within what's allowed for" {
  count = each(3, 4, 5, 6, 7, 10, 25, 40, 150)
  own = Analysis.of(ring_twice_off(count))
  :weighed(fit) = own.weighing else panic("a ring is connected")
  expect is_enough(own)
  expect fit.disagreements.all(found => (found.factor - 2.0).abs() < rounding_error(count) / 10.0)
}

// The last answer's effect on the first changes direction with each criterion between them.
fn strip_tipped(count: Size, is_over: Bool) -> Decision {
  strip(count, last: if is_over == (count % 2 == 1) { times(2) } else { times(2).reciprocal() })
}

test "the slightest bit more than 2 times off isn't enough" {
  expect not passes(strip_tipped(each(4..=60), is_over: true))
}

test "a little less than 2 times off is enough" {
  expect passes(strip_tipped(each(4..=24), is_over: false))
}

// The rest is a slow model of the rule, in whole numbers, which leaves each answer out in turn.
fn determinant(rows: [List<Int>]) -> Int {
  if rows.is_empty() { return 1 }
  var sum = 0
  for at, entry in rows[0] {
    if entry == 0 { continue }
    minor = determinant(rows[1..].map(row => row[..at] + row[at + 1..]))
    sum += if at % 2 == 0 { entry * minor } else { -entry * minor }
  }

  sum
}

// Each criterion's errors cancel, but for the one whose logarithm is held at 0. The determinant is
// 0 if the answers are unconnected.
fn equations(own: Answers, held: Size) -> List<List<Int>> {
  count = own.against.size
  var rows = List.filled(count, List.filled(count, 0))
  rows[held][held] = 1
  for row in 0..count {
    for column in 0..count {
      if row == held or own.comparison(row, column) is none { continue }
      rows[row][row] += 1
      rows[row][column] -= 1
    }
  }

  rows
}

// An answer is off by this root of larger / smaller.
data Factor { larger: Nat, smaller: Nat, root: Size }

fn power(base: Int, exponent: Size) -> Nat { Nat.from_u64(u64(base)).pow(exponent) }

fn Factor.compare(self, tenths: Int) -> Int {
  @larger.mul(power(10, @root)).compare(@smaller.mul(power(tenths, @root)))
}

// Cramer's rule gives the power of each strength in the ratio that the other answers imply.
fn exact_factor(take own: Answers, pair: Pair) -> Factor? {
  said = try own.comparison(pair.first, pair.second)
  own.compare(pair.first, pair.second, none)
  var rows = equations(own, held: pair.second)
  root = determinant(rows)
  if root == 0 { return none }

  var above = power(said.numerator, root), below = power(said.denominator, root)
  for strength in 2..=9 {
    for at, edit row in rows {
      if at == pair.second { continue }
      given = List.filled_by(row.size, other => own.comparison(at, other))
      row[pair.first] = given.count(ratio => ratio?.numerator == strength)
        - given.count(ratio => ratio?.denominator == strength)
    }

    exponent = determinant(rows)
    edit side = if exponent < 0 { above } else { below }
    side = side.mul(power(strength, exponent.abs()))
  }

  if above.compare(below) < 0 { swap(edit above, edit below) }
  Factor { larger: above, smaller: below, root }
}

fn model_passes(decision: Decision) -> Bool {
  own = decision.answers[0]
  factors = decision.pairs().filter_map(pair => exact_factor(own, pair))
  determinant(equations(own, held: 0)) != 0
    and factors.any(factor => factor.compare(tenths: 11) >= 0)
    and factors.all(factor => factor.compare(tenths: 20) <= 0)
}

test "the model agrees on all answers for three criteria" {
  (ab, ac) = (each(whole_scale()), each(whole_scale()))
  for bc in whole_scale() {
    decision = compared(3, [(0, 1, ab), (0, 2, ac), (1, 2, bc)])
    expect passes(decision) == model_passes(decision)
  }
}

test "the model agrees on any answers" (sample: Sample) {
  expect passes(sample.decision()) == model_passes(sample.decision())
}

// A consistent view, rounded to the scale, with a few pairs skipped and a few a notch too strong.
fn careful(count: Size, seed: u32) -> Decision {
  var rng = random.new(seed), decision = compared(count, [])
  sizes = List.filled_by(count, _ => rng.between(1, 8))
  for pair in decision.pairs() {
    if rng.chance(0.2) { continue }
    asked = if sizes[pair.first] < sizes[pair.second] { pair.reversed() } else { pair }
    nearest = (2 * sizes[asked.first] + sizes[asked.second]) / (2 * sizes[asked.second])
    decision.compare(0, asked.first, asked.second, times(nearest + Int(rng.chance(0.2))))
  }

  decision
}

test "the model agrees on careful answers, which are often near the limit" {
  count = each(4..=6)
  decisions = List.filled_by(100, seed => careful(count, u32(seed)))
  for decision in decisions { expect passes(decision) == model_passes(decision) }
  expect 20 <= decisions.count(passes) <= 80
}

test "the model agrees on which way a strip tips" {
  is_over = each(true, false)
  expect model_passes(strip_tipped(each(4..=9), is_over)) != is_over
}
