// How well a design does on a criterion. Higher is always better.
import json { Json }

pub const worst = 1
pub const best = 9

pub type Points = Int where worst <= it <= best

// A team that's sure gives the same number for both ends.
pub data Score { low: Points, high: Points } where low <= high, "low can't be above high"

pub Score is Json

pub fn exactly(points: Points) -> Score { Score { low: points, high: points } }

pub fn between(one: Points, other: Points) -> Score {
  Score { low: min(one, other), high: max(one, other) }
}

pub Score is Shown {
  fn text(self) -> Text {
    if @low == @high { "{@low}" } else { "{@low}–{@high}" }
  }
}

expect "{exactly(4)} {between(7, 4)}" == "4 4–7"
