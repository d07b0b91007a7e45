# Design Choice Scorecard

A full-screen terminal form for choosing among designs. Your team compares what matters in pairs,
and the form derives weights, finds circular judgments and sends you back to the answers that
disagree most. You then score the designs, with ranges where you're unsure. It saves a decision
record with the ranking, and the smallest change to one weight that would alter the winner.

    stet build
    tmp/main layout.md

That opens layout.md, or starts it. With no name it uses decision.md. The record is Markdown, and
is saved as you work. You can add notes at its end, but the rest is rewritten.

## Keys

Tab and Shift-Tab change the step, the arrows move, and Enter goes on. `u` undoes, `t` sets the
title and `q` quits.

| Step | Keys |
|-|-|
| Criteria | `a` adds, `e` renames and `x` removes |
| Compare | ← and → slide toward what matters more, or `1` to `9` say how many times as much. `r` reverses, `x` clears, and `g` goes to a pair that nothing connects yet |
| Review | Enter revisits the selected answer, and Enter there comes back. `w` pages through the weights |
| Score | `a`, `e` and `x` edit the designs. `1` (worst) to `9` (best) score a cell, `4-7` gives a range, `?` gives the whole range, and Backspace clears |
| Result | The arrows scroll. If there's no ranking yet, Enter goes to what's missing |

To try it, start a new record and type this, where ⏎ is Enter:

    aClarity⏎Effort⏎⏎⏎3⏎⏎aTabs⏎Wizard⏎⏎8⏎4⏎5⏎6-8⏎

    Tabs wins.
    The smallest change that alters the winner: lowering Clarity from 75.0% past
    50.0% (-25.0 percentage points) puts Wizard ahead of Tabs.

## How it decides

The weights are the logarithmic least squares fit to your answers, so you needn't answer every pair.
A design's total is the weighted mean of its scores, with a range counted as its middle. When one
weight changes, the others keep their proportions. NOTES.md has the finer points.

## What's proved

These hold for every decision, whatever weights are derived from it:

- A comparison that's read the other way round is its exact reciprocal.
- A ranking is made when the comparisons connect every criterion and every design has all of its
  scores, and never before.
- A design never outranks one that's at least as good on every criterion, with ranges compared by
  their middles.
- The ranking uses the team's scores, and the same weights as the review. Those weights and the
  circular judgments are worked out from the comparisons as they are now.
- Designs share a place if their totals are equal, or within the margin that allows for rounding (a
  millionth of a point for each criterion). Where there's a clear gap, the higher total is ahead. A
  place is 1 more than the number of designs ahead.
- The verdict ends in "tie for first" if two or more designs share first place, and otherwise in
  "wins".
- A total is the weighted sum of the design's scores, and tied designs all get the highest of
  theirs. Its lowest and highest totals have every score at the bottom and the top of its range.
- A design counts as able to win just if some choice of scores, within everyone's ranges, has it
  lead the present winners, with no design leading it. A lead is more than the margin. If any choice
  has a design lead the present winners, at least one design counts as able to win in their place.
- After the change that's given for a weight, ranking again by the same rule for ties puts the named
  design ahead of a winner. No smaller change to that weight takes any winner out of first place,
  and if none is found, there's none. Changes are counted in millionths of a percentage point, and
  are never 0. The smallest change is the least of these.

It's also proved that two designs which tie under the unrounded weights stay within the margin, for
any number of criteria, as long as each weight is off by at most a millionth of a percentage point.
That the weights are that close is only tested.

## What's only tested

The proofs start from the derived weights and, apart from the verdict's ending, stop before anything
is put into words. So these are only tested:

- The weights and the disagreements, which use floating point. The weights are compared with a
  second solver on generated decisions of up to 40 criteria, and on four of 150, including some so
  uneven that most weights round to 0.
- That rounding doesn't turn drawing level into overtaking, once a weight has been changed.
- Finding circular judgments, and telling you of them.
- The names, words and rounded numbers on the screen and in the record, including which designs the
  verdict and the warning about ranges name. The result is compared with a plain model on generated
  decisions.
- Which missing answer or score you're sent to, the keys, and undo.
- Saving and reopening, including crashes, a full disk, two copies on one file, and a file that's
  changed or removed while the form is open.

The proofs don't rule out a panic: indexes and overflow are checked at run time, as is the data in a
record that's opened.

## The code

| In src/ | |
|-|-|
| decision, ratio, score | What the team enters |
| links, weights, circles, ranking, ranges | What follows from it |
| sensitivity, race | The least change to each weight that alters the winner |
| rounding | The proof that the margin for a tie is wide enough |
| analysis | Puts those together, and states the rules about the ranking |
| wording | The sentences that the screen and the record share |
| app, view, steps/ | The form |
| record, storage, main | The file, and starting up |
| samples.tests, model.tests | Generated decisions, and the plain model |
