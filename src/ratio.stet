// How many times as much one criterion matters as another, on the usual scale from 1/9 to 9. It's
// kept as a fraction, so that a reciprocal is exact.

pub type Strength = Int where 1 <= it <= 9

pub data Ratio { numerator: Strength, denominator: Strength }
  where numerator == 1 or denominator == 1, "must be from 1 to 9, or the reciprocal of that"

pub fn times(strength: Strength) -> Ratio { Ratio { numerator: strength, denominator: 1 } }

pub fn Ratio.reciprocal(self) -> Ratio {
  claim result.numerator * @numerator == result.denominator * @denominator

  Ratio { numerator: @denominator, denominator: @numerator }
}

pub fn Ratio.strength(self) -> Strength { max(@numerator, @denominator) }

// Keeps the side that's favored.
pub fn Ratio.with_strength(self, strength: Strength) -> Ratio {
  if @denominator > 1 { times(strength).reciprocal() } else { times(strength) }
}

// Returns the next ratio up the scale, or none at its end.
pub fn Ratio.raised(self) -> Ratio? {
  if @denominator > 1 { return times(@denominator - 1).reciprocal() }
  times(try Strength.of(@numerator + 1))
}

pub fn Ratio.lowered(self) -> Ratio? { @reciprocal().raised().map(ratio => ratio.reciprocal()) }

pub Ratio is Shown {
  fn text(self) -> Text {
    if @denominator == 1 { "{@numerator}" } else { "1/{@denominator}" }
  }
}

pub Ratio is FromText {
  fn read(text: Str) -> Ratio? {
    if text.strip_prefix("1/") is some(below) { return (try whole_ratio(below)).reciprocal() }
    whole_ratio(text)
  }
}

fn whole_ratio(text: Str) -> Ratio? { times(try Strength.of(try text.parse_digits(10))) }

test "a ratio reads back from its text" (ratio: Ratio) { expect Ratio.read("{ratio}") == ratio }

test "the scale runs from 1/9 through 1 to 9" {
  var seen: List<Ratio> = [times(9).reciprocal()]
  while seen[seen.size - 1].raised() is some(next) { seen.push(next) }
  expect seen.map(ratio => "{ratio}").join(" ")
    == "1/9 1/8 1/7 1/6 1/5 1/4 1/3 1/2 1 2 3 4 5 6 7 8 9"
}

test "lowering undoes raising" (ratio: Ratio) {
  if ratio.raised() is some(next) { expect next.lowered() == ratio }
}
