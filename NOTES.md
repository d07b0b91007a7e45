# Notes

## Open questions
The spec leaves these open. Each says what the program does for now.

1. **How does a range rank?** By its middle. The lowest and highest totals are shown beside it, with
   the designs that could win instead within their ranges. There's no warning if the ranges could
   only break a tie for first.
2. **Does a missing score count as "unsure"?** No. It holds the ranking back, so that nobody wins on
   a score that the team never gave. A team with no idea can enter the whole range.
3. **What is a change to one weight?** That weight moves, and the others keep their proportions and
   share what's left of 100%. The change is measured in percentage points, and not relative to the
   weight.
4. **Does drawing level alter the winner?** No, a design has to overtake a winner. So a tie for
   first is altered by any change that separates the tied designs, which a third design between
   them can put off.
5. **Should circular judgments hold the ranking back?** No. The ranking carries a warning, on the
   screen and in the record.
6. **Should a circle always send us back to an answer?** Only answers that disagree are listed. A
   long circle whose answers all have support (seen with 32 criteria) can have none, so the review
   shows it above "No answer disagrees with the others."
7. **Should work that can't be saved go to a second file?** No, it's printed. So it's lost if the
   terminal is closed while a save is failing.
8. **Should notes above the record's data be kept?** No, only those at its end, as the record says.
9. **Should a record whose data was edited by hand to repeat a name be refused?** No. It opens, so
   that one can be renamed, and until then the report can't tell the two apart.

## Rules that must always hold
1. Reversing a comparison gives its exact reciprocal.
2. No ranking appears until the comparisons connect every criterion.
3. A design that is worse on every criterion never outranks the better one.
4. Ties are shown as ties.
5. The change that's said to alter the winner does alter it, and no smaller change to one weight
   would.
6. If our judgments go round in a circle, we're told.
7. Our work isn't lost: the record reopens as we left it, and a save never overwrites somebody
   else's answers or notes.

## Other rules
- A name is one line that isn't blank. Two criteria, or two designs, can't be given names that differ
  only in case.
- Removing a criterion removes its comparisons and scores. Nothing asks first, since undo goes back
  as far as the start of the session.
- On the Compare step, a digit keeps the side that's already favored, or else favors the left.
- An answer disagrees if it's at least 1.1 times off the ratio that all of the other answers imply.
  That ratio is shown beside the question only on a revisit, so it doesn't steer a first answer.
- A circle may include answers of "as much as", if it has at least one of "more". Enough circles are
  listed to include every preference that's on one, and not every possible circle.
- Tied designs are marked as in "=1", and the next place is skipped. A run of totals, each within the
  margin of the next, is one tie, and each of its designs shows the highest total.
- The designs that "could win instead" are those that could lead all of the present winners by more
  than the margin, with no design leading them by that much. So they may tie with each other.
- The design that a change is said to favor is the one that then has the highest total.
- Totals and their ranges have two decimals, or more if two totals that don't tie would look the
  same.
- No file is created until something is entered. An empty file is a new record, and any other file
  that isn't a record is refused and left alone. A record that's removed or emptied while the form
  is open is written again at the next edit.
- If the form has saved anything, it checks as it ends that the file still has that decision, and
  otherwise saves again.
- A failed save is shown and tried again. It also fails if somebody else has changed the decision in
  the file. If it still fails when the form ends, the record is printed instead.
- The exit code is 0 after `q`, 130 after Ctrl-C, 2 for a wrong command line, and 1 if the record
  can't be opened or saved or there's no terminal.
