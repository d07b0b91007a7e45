# Design Choice Scorecard

A full-screen terminal form for choosing among designs. Your team compares what matters in pairs,
and the form derives weights, finds circular judgments and sends you back to the answers that
disagree most. You then score the designs, with ranges where you're unsure. It saves a decision
record with the ranking, and the smallest change to one weight that would alter the winner.

    stet build
    tmp/main layout.md

That opens layout.md, or starts it. With no name it uses decision.md. The record is Markdown, and
is saved as you work. You can add notes at its end, but the rest is rewritten.

## Keys

Tab and Shift-Tab change the step, the arrows move, and Enter goes on. `u` undoes, `t` sets the
title and `q` quits.

| Step | Keys |
|-|-|
| Criteria | `a` adds, `e` renames and `x` removes |
| Compare | ← and → slide toward what matters more, or `1` to `9` say how many times as much. `r` reverses, `x` clears, and `g` goes to a pair that nothing connects yet |
| Review | Enter revisits the selected answer, and Enter there comes back. `w` pages through the weights |
| Score | `a`, `e` and `x` edit the designs. `1` (worst) to `9` (best) score a cell, `4-7` gives a range, `?` gives the whole range, and Backspace clears |
| Result | The arrows scroll. If there's no ranking yet, Enter goes to what's missing |

To try it, start a new record and type this, where ⏎ is Enter:

    aClarity⏎Effort⏎⏎⏎3⏎⏎aTabs⏎Wizard⏎⏎8⏎4⏎5⏎6-8⏎

    Tabs wins.
    The smallest change that alters the winner: lowering Clarity from 75.0% past
    50.0% (-25.0 percentage points) puts Wizard ahead of Tabs.

## How it decides

The weights are the logarithmic least squares fit to your answers, so you needn't answer every pair.
A design's total is the weighted mean of its scores, with a range counted as its middle. When one
weight changes, the others keep their proportions. NOTES.md has the finer points.

## What's proved

These hold for every decision, whatever weights are derived from it:

- A comparison that's read the other way round is its exact reciprocal.
- A ranking is made when the comparisons connect every criterion and every design has all of its
  scores, and never before.
- A design never outranks one that's at least as good on every criterion, with ranges compared by
  their middles.
- Designs share a place if their totals are equal, or within the margin that allows for rounding (a
  millionth of a point for each criterion). Where there's a clear gap, the higher total is ahead.
- The smallest change puts the named design ahead of a winner by more than that margin, and no
  smaller change to any one weight does that for any design. If none is found, there's none.

## What's only tested

- The weights and the disagreements, which use floating point, and that their rounding stays within
  the margin for a tie.
- Finding circular judgments, and which designs could win within their ranges.
- The keys, undo, and the words and rounded numbers on the screen and in the record.
- Saving and reopening, including crashes, a full disk and two copies on one file.

The proofs don't rule out a panic: indexes and overflow are checked at run time, as is the data in a
record that's opened.

## The code

| In src/ | |
|-|-|
| decision, ratio, score | What the team enters |
| links, weights, circles, ranking, sensitivity | What follows from it |
| analysis | Puts those together, and states the rules about the ranking |
| wording | The sentences that the screen and the record share |
| app, view, steps/ | The form |
| record, storage, main | The file, and starting up |
