import ./decision { Decision }
import ./ratio { times }
import ./samples { compared, ring_twice_off, strip, whole_scale }

fn is_first_twice_off(decision: Decision) -> Bool {
  are_all(decision.answers[0], [Pair { first: 0, second: 1 }])
}

test "a number times its reciprocal is 1" (number: Residue) {
  expect if reciprocal(number) is some(found) { product(number, found) == 1 } else { number == 0 }
}

test "among three criteria, it's twice or half the product of the other two answers" {
  (ab, ac) = (each(whole_scale()), each(whole_scale()))
  for bc in whole_scale() {
    decision = compared(3, [(0, 1, ab), (0, 2, ac), (1, 2, bc)])
    above = ab.numerator * bc.numerator * ac.denominator
    below = ab.denominator * bc.denominator * ac.numerator
    expect are_all(decision.answers[0], decision.pairs())
      == (above == 2 * below or below == 2 * above)
  }
}

test "every answer on a long ring is exactly 2 times off" {
  ring = ring_twice_off(100)
  answered = ring.pairs().filter(pair => pair.second - pair.first is 1 | 99)
  expect answered.size == 100 and are_all(ring.answers[0], answered)
}

test "an answer at the far end of a strip counts, however little it moves the first" {
  count = each(5, 20, 40, 80)
  expect is_first_twice_off(strip(count, last: times(1)))
  expect not is_first_twice_off(strip(count, last: times(each(2..=9))))
}

test "every pair has to be exactly 2 times off" {
  pairs = [Pair { first: 0, second: 1 }, Pair { first: 1, second: 2 }]
  expect not are_all(strip(5, last: times(1)).answers[0], pairs)
}
