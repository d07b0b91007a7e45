# Notes

## Rules that must always hold
1. Reversing a comparison gives its exact reciprocal.
2. No ranking appears until the comparisons connect every criterion.
3. A design never outranks one that everyone scores at least as well on every criterion that they
   scored. So a design that is worse on every criterion never outranks the better one.
4. Ties are shown as ties.
5. The change that's said to alter the winner does alter it, and no smaller change to one weight
   would.
6. If our judgments go round in a circle, we're told. Review shows it even when the answers are
   consistent enough.
7. Our work isn't lost. The record reopens with everyone's answers as they were left, and a save
   never overwrites somebody else's answers or notes, even when it's tried again after a refusal.
8. Everyone counts equally. The order of the people, or adding someone who answers nothing, never
   changes the weights or the ranking. If all give the same answers, those are as for one person.
9. Answering as one person never changes another's answers.
10. Answers are never called consistent enough while one of them is more than 2 times off.
11. Calling answers consistent enough changes no answer, weight, total or place.
12. A file that isn't a record is never changed.
13. A refused number leaves every answer as it was.

## Other rules
These are the ones that neither SPEC.md nor README.md gives.

### The form
- A name is one line that isn't blank. Two criteria, two designs or two people can't be given names
  that differ only in case.
- The title's prompt starts empty while the title is "Untitled decision".
- Removing a criterion or a design removes everyone's answers about it. Nothing asks first, since
  undo goes back as far as the start of the session.
- On the Compare step, a digit keeps the side that's already favored, or else favors the left.
- Refusing a number drops a half-typed range. A dash doesn't end the refusal, so `7.5-9` can't turn
  an earlier 3 into 3–9.

### People
- Adding someone selects them in the list, but only Enter answers as them. The last person can't be
  removed.
- Choosing another person keeps the step, the pair and the cell, except that someone with no
  comparisons starts at the first pair, and someone with no scores at the first cell.
- If the person who's answering is removed, the next in the list takes over, or else the one before.
- Undoing the removal of a criterion, a design or a person leaves the same person answering, unless
  the one who comes back was answering when they were removed.
- A record with several people opens on their list, with the first one answering. `u`, `t` and `q`
  work in the list, and Tab leaves it.

### The team's answers and dissent
- The team's comparison of a pair isn't rounded to the scale. Each answered pair counts once toward
  the weights, however many people answered it.
- Result names the first missing score in the order that the form asks, and whose it is if the
  criterion is half scored. Enter goes there as that person, or otherwise as whoever is answering.
- The team's comparisons and scores are shown with up to two decimals. A comparison has more if it
  would otherwise look like "as much as".
- With two or more people, their own winners, the circles and the differences are shown even while
  the team has no ranking.
- A pair's difference is its largest answer divided by its smallest, and a score's is its highest
  middle minus its lowest. Those with no difference are left out, and equal ones go in the order
  that the form asks them.

### Answers that disagree, and circles
- An answer disagrees if it's at least 1.1 times off the ratio that all of the other answers imply.
  That ratio is shown beside the question only on a revisit, so it doesn't steer a first answer. It
  stays for as long as the answer disagrees, even once the answers have become consistent enough.
- Someone whose own comparisons don't connect every criterion has no answers that disagree, in the
  review or the record. Their circles are still shown.
- The team's means are never judged to be consistent enough or not.
- "Consistent enough" goes by the unrounded number, so an answer that's listed as "2× off" may be
  2.04 times off.
- An answer that isn't exactly 2 times off, but is too near for floating point to tell on which side,
  counts as more. That's within 3 trillionths with 10 criteria, and 3 hundred-millionths with 100.
- A circle may include answers of "as much as", if it has at least one of "more". Enough circles are
  listed to include every preference that's on one, and not every possible circle.
- Circular judgments don't hold the ranking back. It carries a warning, on the screen and in the
  record.
- Review sends you back only to answers that disagree. A long circle whose answers all have support
  can have none, and is then shown above "No answer disagrees with the others."

### The ranking
- A design whose scores have ranges shows its lowest and highest totals beside its total.
- Tied designs are marked as in "=1".
- A change to a weight is measured in percentage points, and not relative to the weight.
- Drawing level doesn't alter the winner: a design has to overtake one. So a tie for first is altered
  by any change that separates the tied designs, which a third design between them can put off.
- The design that a change is said to favor is the one that then has the highest total.
- Totals and their ranges have two decimals, or more if two totals that don't tie would look the
  same.

### The file
- A record's title line begins with "# ", and may be missing. Its comment is a line above the data
  that begins with "<!-- scorecard rewrites".
- In a record with no comment, a "## Data" heading counts as part of the data if it's the last thing
  above the data block. So a title, that heading and the block are a record.
- The report is compared with the data only when the record is opened.
- A record whose data was edited by hand to repeat a name opens, so that one can be renamed. Until
  then the report can't tell the two apart.
- No file is created until something is entered, and an empty file is a new record. A record that's
  removed or emptied while the form is open is written again at the next edit, unless saving is
  being refused.
- A save is refused if somebody else has changed the decision in the file, or if the file is damaged
  or no longer a record. Saving then stays refused until the file holds what this copy last read or
  saved, or exactly what it now shows. An empty or missing file doesn't count, since another program
  may be in the middle of rewriting it.
- If the form has saved anything, it checks as it ends that the file still has that decision, and
  otherwise saves again.
- A save that fails or is refused is shown and tried again. If it still fails when the form ends,
  the record is printed instead. It never goes to a second file, so it's lost if the terminal is
  closed while a save is failing.
- The exit code is 0 after `q`, 130 after Ctrl-C, 2 for a wrong command line, and 1 if the record
  can't be opened or saved or there's no terminal.
