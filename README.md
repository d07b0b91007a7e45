# Design Choice Scorecard

This is a full-screen terminal form that helps a team choose among designs. You list what matters,
compare those criteria in pairs, and score each design on them. The form derives a weight for each
criterion, and points out judgments that disagree or go round in a circle. It saves a decision
record with the ranking, and the smallest change to one weight that would alter the winner.

## A first decision

Build the program, and start a new record:

    stet build
    tmp/main layout.md

Say that you're choosing between two layouts, Tabs and Wizard. Type the keys in each row in turn,
where ⏎ is Enter.

| Step | Keys | What they enter |
|-|-|-|
| Criteria | `aClarity⏎Effort⏎⏎` | `a` adds the criteria Clarity and Effort. A blank name ends the list. |
| | `⏎` | This goes on to Compare. |
| Compare | `3⏎` | Clarity matters 3 times as much as Effort. |
| Review | `⏎` | You see weights of 75% and 25%, and go on to Score. |
| Score | `aTabs⏎Wizard⏎⏎` | `a` adds the two designs. |
| | `8⏎4⏎` | Tabs scores 8 on Clarity and 4 on Effort, where 1 is worst and 9 is best. |
| | `5⏎6-8⏎` | Wizard scores 5 on Clarity. You're unsure about Effort, so it gets 6 to 8. |

The last step, Result, ranks Tabs at 7.00 and Wizard at 5.50, and says:

    Tabs wins.
    The smallest change that alters the winner: lowering Clarity from 75.0% past
    50.0% (-25.0 percentage points) puts Wizard ahead of Tabs.

Press `q` to quit. The record, layout.md, is a Markdown file that was saved as you worked, and the
same command reopens it. If you give no name, the program uses decision.md.

## Keys

Tab and Shift-Tab change the step, the arrows move, and Enter goes on. `p` lists the people, `u`
undoes, `t` sets the title and `q` quits.

| Step | Keys |
|-|-|
| Criteria | `a` adds, `e` renames and `x` removes |
| Compare | ← and → slide toward what matters more, or `1` to `9` say how many times as much. `r` reverses, `x` clears, and `g` goes to a pair that nothing connects yet |
| Review | Enter revisits the selected answer, and Enter there comes back. If none is listed, Enter goes on to Score, even with no weights yet. `w` pages through the weights |
| Score | `a`, `e` and `x` edit the designs. `1` (worst) to `9` (best) score a cell, `4-7` gives a range, `?` gives the whole range, and Backspace clears |
| Result | The arrows scroll. If there's no ranking yet, Enter goes to what's missing |

## Consistent enough

The scale has only whole numbers, so even careful answers are a little off the ratios that your
other answers imply. If some disagree, but none is more than 2 times off, Review shows your weights
and "These answers are consistent enough." Enter then goes on to Score, and the record has that line
in place of the answers that disagree. Exactly 2 times off is still enough.

Say that Clarity matters 2 times as much as Effort, and Effort 2 times as much as Cost. That implies
4 for Clarity to Cost, so any other answer from 2 to 8 is consistent enough, but 9 isn't.

If any answer is more than 2 times off, Review and the record list all that disagree, the milder
ones too. The line doesn't appear when no answer disagrees, or until your comparisons connect every
criterion. A circular judgment is shown even if the answers are consistent enough.

Each person is judged on their own answers, after every edit and undo, and the record has the line
or the list under their name. An earlier record gets the new wording when it's next saved.

## People

You can fill in the form together, with nobody named. To answer separately, press `p` on any step.
In that list `a` adds a person, `e` renames one and `x` removes one with their answers. Enter
answers as the selected person, and Esc goes back. The first person takes over the answers so far,
and later ones start blank.

The title, the criteria and the designs are shared. Every step names the person who is answering,
and Compare, Review and Score show only that person's answers, so nobody is steered by the others.
If undo changes somebody's answer, the form switches to them.

Nobody has to answer everything. You can skip any pair and any criterion, as long as the team covers
them between you. But if you score one design on a criterion, you have to score them all.

Result ranks by the team's answers. With two or more people it also gives, as the record does:

- each person's own winner, or "incomplete" if their answers alone give no ranking
- every circular judgment, and whether it's the team's or a person's
- the three pairs and the three scores on which people differ most, and who said what

Once somebody is named, the record has the team's comparisons and scores, and each person's under
their name.

To try it, go to Result in the first example, and type these keys, where ⇥ is Tab.

| Keys | What they enter |
|-|-|
| `paAnn⏎Bo⏎⏎` | This adds Ann, who takes over the answers so far, and Bo. |
| `⏎⇥⇥` | You now answer as Bo, and go round to Compare. |
| `1⏎⏎` | For Bo, Clarity matters as much as Effort. You go on through Review to Score. |
| `4⏎4⏎6⏎8⏎` | Bo scores Tabs 4 and 4, and Wizard 6 and 8. |

Result now includes these lines:

    Each person's own winner
    - Ann: Tabs wins.
    - Bo: Wizard wins.

## How it decides

The team's comparison of a pair is the geometric mean of the answers given for it, so answers of 9
and 1 count as 3. Its score runs from the mean of the low ends to the mean of the high ends, among
those who gave one.

The weights are the logarithmic least squares fit to those comparisons, so you needn't answer every
pair. A design's total is the weighted mean of its scores, with a range counted as its middle. When
one weight changes, the others keep their proportions. NOTES.md has the finer points.

## Limits

**Numbers.** The scales have only the whole numbers from 1 to 9, and each digit takes effect as you
type it. On Compare and Score, `0`, `.`, `,` or `/` straight after a digit refuses the whole run of
digits and dashes just typed, as in `10`, `7.5`, `0.5`, `4-10` or `1/3`. The answer goes back to
what it was, with nothing to undo. Digits, dashes and those marks are then ignored until you press
Enter, which stays on the question, or any other key, which acts as usual. To enter 1/3, type `3`
and then `r`.

Not every number off the scale is caught. `12` gives 2, because the second digit corrects the first.
`.5` gives 5, because a mark that doesn't follow a digit does nothing.

**Editing the record.** You can add notes at the end of a record, but the rest is rewritten. If the
text above the data isn't what the form would write, every step says "The file's report doesn't
match its data. The next edit rewrites it." until a save succeeds. That happens if the data or the
report was edited by hand, or has an earlier version's wording, so move any text that you want to
keep to the end first. Just looking never changes the file.

**Other files.** Above its "scorecard rewrites" comment, or above its data if it has none, a record
may have only one title line and blank lines. Line endings and a byte-order mark don't matter. Any
other file, such as minutes that quote a record, is refused and left alone, even if it becomes so
while the form is open.

## What's proved

These hold for every decision, whatever its weights come out as. They're about the numbers that the
program works out, before it rounds them for the screen or the record. Deriving the weights, showing
the results and saving them are only tested, as the next section says.

**Answers and people**

- A comparison that's read the other way round is its exact reciprocal, for a person and for the
  team.
- Giving or clearing a comparison or a score never changes anybody else's answers.
- The weights and the circular judgments come from the comparisons as they are now. A person's own
  weights, circles and ranking come from their answers alone. With one person, the ranking uses the
  same weights as Review.
- The order of the people, or adding someone who answers nothing, never changes the weights or the
  ranking.

**Consistent enough**

- Answers are called consistent enough only if some disagree, and none of those is more than 2 times
  off. Finding the ones that disagree and measuring them, even at exactly 2, is only tested.
- If some disagree, and none is measured at more than 1.999 times off, they're always called
  consistent enough. That's proved for up to 1,000 criteria.
- Each person is judged on their own answers, as they are now.

**The ranking**

- There's a ranking once all of these are so, and never before: the team's comparisons connect every
  criterion, there's a design, somebody has scored each criterion, and whoever scored one design on
  a criterion has scored them all.
- A design never outranks one that everyone scores at least as well on every criterion that they
  scored. Ranges are compared by their middles.
- The team's score is the mean of those that were given, to within 3 billionths of a point.
- A design's total is the weighted sum of those scores. Its lowest total has each score at the
  bottom of its range, and its highest has each at the top.
- A design's place is 1 more than the number of designs ahead of it.

**Ties**

- Designs tie if their totals are within a **margin** that allows for rounding: a millionth of a
  point for each criterion. Otherwise the higher total is ahead, unless a run of totals joins the
  two, each within the margin of the next.
- Tied designs share a place, and all get the highest of their totals.
- The verdict ends in "tie for first" if two or more designs share first place, and otherwise in
  "wins".
- Rounding the weights never breaks a true tie, as long as each is off by at most a millionth of a
  percentage point. That they're that close is only tested.

**How the winner could lose**

- The change that's found for a weight puts another design ahead of a winner. No smaller change to
  that weight takes any winner out of first place, and if no change is found, there's none.
- The smallest change is the least of those, and is never 0. Changes are found to a millionth of a
  percentage point but shown to a tenth, so the number that you see may fall just short.
- A design "could win instead" exactly when some choice of scores, within the team's ranges, has it
  lead all of the present winners with no design leading it. To lead is to be ahead by more than the
  margin. So there's no warning if the ranges could only break a tie for first.
- If the ranges let any design lead all of the present winners, at least one is found that could win
  instead.

## What's only tested

The proofs start from the derived weights and, apart from the verdict's ending, stop before anything
is put into words. So the following are tested, but not proved.

- The team's comparisons are geometric means, and answers that cancel give exactly "as much as".
- The means of up to 22 people's scores are exact, and rounding those of more people keeps a tie.
- People who all give the same answers get the result of one person.
- The weights fit the comparisons and add up to 100%, and the answers that disagree are found. These
  use floating point. The weights are compared with a second solver on generated decisions of up to
  40 criteria, and on four of 150, including some so uneven that most weights round to 0.
- The form measures how far off an answer is, and checks for exactly 2 times off. That check uses
  remainders of a large prime, and could be fooled about once in 10^18. "Consistent enough" is
  compared with an exact model on decisions of up to six criteria, and tried on larger ones that are
  at or barely over 2.
- Review and the record say "consistent enough" for the right person, and going on from there
  changes no answer. The weights and the ranking don't depend on that judgment.
- Rounding doesn't turn drawing level into overtaking, once a weight has been changed.
- Circular judgments are found, and you're told of them.
- The pairs and scores on which people differ most are found.
- The screen and the record have the right names, words and rounded numbers, including the designs
  that the verdict and the warning about ranges name. The result is compared with a plain model on
  generated decisions.
- You're sent to the right missing answer or score. The keys and undo do as this guide says, and
  leave the right person answering. A step shows only that person's answers.
- A refused number leaves every answer as it was. Generated keys are compared with the same keys
  without those numbers.
- Everyone's answers are saved and reopen, as do records from before there were people. The tests
  include crashes, a full disk, two copies on one file, and a file that's changed or removed while
  the form is open.
- A file that isn't a record is never changed, and a copy that was refused a save never overwrites
  the other's work. You're warned of a report that doesn't match its data.

The proofs don't rule out a panic: indexes and overflow are checked at run time, as is the data in a
record that's opened.

## The code

| In src/ | |
|-|-|
| decision, answers, ratio, score | What the team enters |
| comparisons, mean_ratio, scoring, mean_score | The means of people's answers |
| links, weights, circles, ranking, ranges | What follows from those |
| sensitivity, race | The least change to each weight that alters the winner |
| rounding | The proof that the margin for a tie is wide enough |
| analysis | Puts those together, and states the rules about the ranking |
| fairness | The proof that everyone counts equally |
| consistency, twice_off | Whether a person's answers agree, are consistent enough or need revisiting |
| findings, differences | The team's analysis and each person's, and where people differ |
| wording | The sentences that the screen and the record share |
| app, history, selection | The form's state, undo, and where the user is |
| typing, name_prompt | Typing a number, and typing a name |
| view, steps/, styles | The screen: its frame, each step and the list of people |
| record, unnamed | Recognizing a record, cutting it up and putting it together |
| report, markdown | The record's report, and writing safe Markdown |
| storage, main | Saving, the rule for when that's allowed, and starting up |
| samples.tests, form.tests, model.tests | What the tests share: decisions, a form to type into, and the plain model |

A module's tests are beside it, and the scripts in test/ run the built program on a terminal.
`stet prove --thorough` checks the proofs, and `stet test --thorough --scripts` runs all the tests.
