// As one weight moves in one direction, each design's total moves along a straight line. This finds
// the first step at which a winner is no longer in first place.
//
// It isn't enough for a rival to lead by more than the margin, since a third design between the two
// may keep them in one tie.
import ./ranking

// A total is multiplied by a sum of weights here, which makes it too large for an Int.
pub data Runner { start: i128, pace: Int, is_winner: Bool }

pub data Pass { step: Size, winner: Size, rival: Size }

pub spec fn total_at(runner: Runner, step: Int) -> Int { runner.start + runner.pace * step }

pub spec fn totals_at(runners: [Runner], step: Int) -> [Int] {
  runners.map(runner => total_at(runner, step))
}

// At that step, a ranking would put the rival ahead of the winner.
pub spec fn is_passed(runners: [Runner], margin: Int, pass: Pass) -> Bool {
  pass.winner < runners.size
    and runners[pass.winner].is_winner
    and ranking.is_ahead(pass.rival, pass.winner, totals_at(runners, pass.step), margin)
}

// Skips from one step at which the tie for first might break to the next. A lone winner is a tie of
// one.
pub fn first_pass(runners: [Runner], margin: i128, last_step: Size) -> Pass? {
  require margin >= 0

  claim if result is some(pass) { pass.step <= last_step and is_passed(runners, margin, pass) }
  claim every other: Pass {
    if other.step <= last_step and is_passed(runners, margin, other) {
      result is some(pass) and pass.step <= other.step
    }
  }

  claim terminates

  var step: Size = 0
  while step <= last_step {
    // No winner is passed at any of the steps that have been skipped.
    invariant every other: Pass {
      if is_passed(runners, margin, other) { step <= other.step }
    }

    totals = runners.map(runner => runner.start + i128(runner.pace) * step)
    prove totals == totals_at(runners, step)
    winner = try lowest_winner(runners, totals)
    front = leaders(totals, totals[winner])
    for at in 1..front.size {
      if totals[front[at - 1]] > totals[front[at]] + margin {
        return Pass { step, winner, rival: front[0] }
      }
    }

    next = next_parting(runners, front, margin, step, last_step + 1)
    prove every other: Pass {
      if is_passed(runners, margin, other) { next <= other.step }
    } by {
      if step <= other.step < next and front.find(other.winner) is some(at) {
        nobody_is_ahead(front, totals_at(runners, other.step), margin, at)
      }
    }

    step = next
  }

  none
}

fn lowest_winner(runners: [Runner], totals: [i128]) -> Size? {
  require totals.size == runners.size

  claim if result is some(lowest) { lowest < runners.size and runners[lowest].is_winner }
  claim every at in 0..runners.size {
    if runners[at].is_winner { result is some(lowest) and totals[lowest] <= totals[at] }
  }

  var lowest: Size? = none
  for at, runner in runners {
    if not runner.is_winner or (lowest is some(other) and totals[other] <= totals[at]) { continue }
    lowest = at
  }

  lowest
}

// Lists the runners whose totals are at least `floor`, with the highest first.
fn leaders(totals: [i128], floor: i128) -> List<Size> {
  claim are_leaders(result, totals, floor)

  var front = List<Size>()
  for at, total in totals {
    if total >= floor { front.push(at) }
  }

  front.sorted_by(at => -totals[at])
}

spec fn are_leaders(front: [Size], totals: [Int], floor: Int) -> Bool {
  (every member in front { member < totals.size and totals[member] >= floor })
    and (every at in 0..totals.size { totals[at] < floor or front.has(at) })
    and every later in 0..front.size {
      every earlier in 0..later { totals[front[earlier]] >= totals[front[later]] }
    }
}

// No member of `front` is clear of the next, and no runner is clear of its first.
spec fn holds_together(front: [Size], totals: [Int], margin: Int) -> Bool {
  front.size > 0
    and (every member in front { member < totals.size })
    and (every at in 1..front.size { totals[front[at - 1]] <= totals[front[at]] + margin })
    and every total in totals { total <= totals[front[0]] + margin }
}

// Returns the first step after `step` at which `front` doesn't hold together, or else `end`.
fn next_parting(runners: [Runner], front: [Size], margin: i128, step: Size, end: Size) -> Size {
  proved require step < end and holds_together(front, totals_at(runners, step), margin)

  claim step < result <= end
  claim every later in step..result { holds_together(front, totals_at(runners, later), margin) }

  var soonest = end
  for at in 1..front.size {
    soonest = runners[front[at - 1]].gets_clear(runners[front[at]], margin, step, soonest)
  }

  for at, rival in runners {
    invariant every done in 1..front.size {
      stays_close(runners[front[done - 1]], runners[front[done]], margin, step, soonest)
    }

    invariant every done in 0..at {
      stays_close(runners[done], runners[front[0]], margin, step, soonest)
    }

    soonest = rival.gets_clear(runners[front[0]], margin, step, soonest)
  }

  soonest
}

spec fn stays_close(one: Runner, other: Runner, margin: Int, step: Int, end: Int) -> Bool {
  every later in step..end { total_at(one, later) <= total_at(other, later) + margin }
}

// Returns the first step after `step` at which this leads `other` by more than the margin, or else
// `end`.
fn Runner.gets_clear(self, other: Runner, margin: i128, step: Size, end: Size) -> Size {
  proved require step < end and total_at(self, step) <= total_at(other, step) + margin

  claim step < result <= end and stays_close(self, other, margin, step, result)

  if @pace <= other.pace { return end }
  Size(min((other.start + margin - @start) / (@pace - other.pace) + 1, i128(end)))
}

proof fn nobody_is_ahead(front: [Size], totals: [Int], margin: Int, at: Int) {
  require holds_together(front, totals, margin) and 0 <= at < front.size

  claim every rival in 0..totals.size { not ranking.is_ahead(rival, front[at], totals, margin) }

  if at > 0 { nobody_is_ahead(front, totals, margin, at - 1) }
}
