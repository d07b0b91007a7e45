# Notes

## Open questions
The spec leaves these open. Each says what the program does for now.

1. **How does a range rank?** By its middle. The lowest and highest totals are shown beside it, with
   the designs that could pass the winner within their ranges.
2. **Does a missing score count as "unsure"?** No. It holds the ranking back, so that nobody wins on
   a score that the team never gave. A team with no idea can enter the whole range.
3. **What is a change to one weight?** That weight moves, and the others keep their proportions and
   share what's left of 100%. The change is measured in percentage points, and not relative to the
   weight.
4. **Does drawing level alter the winner?** No, a design has to overtake a winner. So a tie for
   first is altered by any change that separates the tied designs.
5. **Should circular judgments hold the ranking back?** No. The ranking carries a warning, on the
   screen and in the record.

## Rules that must always hold
1. Reversing a comparison gives its exact reciprocal.
2. No ranking appears until the comparisons connect every criterion.
3. A design that is worse on every criterion never outranks the better one.
4. Ties are shown as ties.
5. The change that's said to alter the winner does alter it, and no smaller change to one weight
   would.
6. If our judgments go round in a circle, we're told.
7. Our work isn't lost: the record reopens as we left it, and a save never overwrites somebody
   else's changes.
