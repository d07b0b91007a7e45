# Notes

## Open questions
The spec leaves these open. Each says what the program does for now.

1. **In a record with no comment, is the "## Data" heading part of its data?** Yes, if it's the last
   thing above the data block. So a title, that heading and the block are a record.
2. **If a save is refused because the file is damaged or no longer a record, and the file is then
   emptied or removed, is the record written again?** No. It's treated as somebody else's change,
   since rules 13 and 14 would be broken if that text were only being rewritten.
3. **Is a dash one of the marks that are ignored after a number is refused?** Yes. If it ended the
   refusal, `7.5-9` would turn an earlier 3 into 3–9 with no message left, against rule 15.

## Rules that must always hold
1. Reversing a comparison gives its exact reciprocal.
2. No ranking appears until the comparisons connect every criterion.
3. A design that is worse on every criterion never outranks the better one.
4. Ties are shown as ties.
5. The change that's said to alter the winner does alter it, and no smaller change to one weight
   would.
6. If our judgments go round in a circle, we're told. Review shows it even when the answers are
   consistent enough.
7. Our work isn't lost: the record reopens as we left it, and a save never overwrites somebody
   else's answers or notes.
8. Everyone counts equally. The order of the people, or adding someone who answers nothing, never
   changes the weights or the ranking. If all give the same answers, those are as for one person.
9. If everyone scores one design at least as well as another on every criterion that they scored,
   the other never outranks it.
10. Answering as one person never changes another's answers, and everyone's reopen as they were
    left.
11. Answers are never called consistent enough while one of them is more than 2 times off.
12. Calling answers consistent enough changes no answer, weight, total or place.
13. A file that isn't a record is never changed.
14. A copy that was refused a save never overwrites the other's answers or notes.
15. A refused number leaves every answer as it was.

## Other rules
### The form
- A name is one line that isn't blank. Two criteria, two designs or two people can't be given names
  that differ only in case.
- The title's prompt starts empty while the title is "Untitled decision".
- Removing a criterion or a design removes everyone's answers about it. Nothing asks first, since
  undo goes back as far as the start of the session.
- On the Compare step, a digit keeps the side that's already favored, or else favors the left.
- `0` counts as a digit, so `0.5` is refused. A mark that doesn't follow a digit does nothing, so
  `.5` gives 5. Refusing a number also drops a half-typed range.

### People
- The first person added takes over the answers so far, and later ones start blank. Adding someone
  selects them in the list, but only Enter answers as them. The last person can't be removed.
- Once somebody is named, every step shows who is answering. Compare, Review and Score show and
  change only that person's answers.
- Choosing another person keeps the step, the pair and the cell, except that someone with no
  comparisons starts at the first pair, and someone with no scores at the first cell.
- Undoing an answer switches to the person who gave it. If the person who's answering is removed,
  the next in the list takes over, or else the one before.
- Undoing the removal of a criterion, a design or a person leaves the same person answering, unless
  the one who comes back was answering when they were removed.
- Someone whose own comparisons don't connect every criterion has no answers that disagree, in the
  review or the record, and isn't called consistent enough. Their circles are still shown.
- A record with several people opens on their list, with the first one answering. `u`, `t` and `q`
  work in the list, and Tab leaves it.

### The team's answers
- The team's comparison of a pair is the geometric mean of the answers given for it. It isn't
  rounded to the scale, and answers that cancel give exactly "as much as". Each answered pair counts
  once toward the weights, and different people's answers can together connect the criteria.
- The team's score runs from the mean of the low ends to the mean of the high ends, among those who
  scored it.
- A missing score isn't "unsure". A person may skip a criterion, but whoever scores one design on it
  must score them all, and somebody must score each criterion. Until then there's no ranking.
- Result names the first missing score in the order that the form asks, and whose it is if the
  criterion is half scored. Enter goes there as that person, or otherwise as whoever is answering.
- The team's comparisons and scores are shown with up to two decimals. A comparison has more if it
  would otherwise look like "as much as".

### Dissent
- With two or more people, Result and the record give each person's own winner, tie or "incomplete",
  every circle and whose it is, and the three pairs and three scores on which people differ most.
  They do so even while the team has no ranking.
- A pair's difference is its largest answer divided by its smallest, and a score's is its highest
  middle minus its lowest. Those with no difference are left out, and equal ones go in the order
  that the form asks them.
- Once somebody is named, the record has the team's comparisons and scores, and under each name that
  person's comparisons and scores, and either their answers that disagree or the line that says
  they're consistent enough.

### Consistent enough
- A person's answers are consistent enough if some disagree, but none is more than 2 times off the
  ratio that their other answers imply. Exactly 2 is enough. Each person is judged alone, after every
  edit and undo, and the team's means aren't judged.
- Review and the record then say "These answers are consistent enough." in place of the answers that
  disagree and their heading, and Enter goes on to Score. Otherwise all that disagree are listed.
- It goes by the unrounded number, so an answer that's listed as "2× off" may be 2.04 times off.
- An answer that isn't exactly 2 times off, but is too near for floating point to tell on which side,
  counts as more. That's within 3 trillionths with 10 criteria, and 3 hundred-millionths with 100.
- A revisit shows the implied ratio for as long as that answer disagrees, even once the answers have
  become consistent enough.

### Weights and the ranking
- An answer disagrees if it's at least 1.1 times off the ratio that all of the other answers imply.
  That ratio is shown beside the question only on a revisit, so it doesn't steer a first answer.
- A circle may include answers of "as much as", if it has at least one of "more". Enough circles are
  listed to include every preference that's on one, and not every possible circle.
- Circular judgments don't hold the ranking back. It carries a warning, on the screen and in the
  record.
- The review sends you back only to answers that disagree, and only if yours aren't consistent
  enough. A long circle whose answers all have support can have none that disagree, and is then shown
  above "No answer disagrees with the others."
- A range ranks by its middle. The lowest and highest totals are shown beside it, with the designs
  that could win instead. There's no warning if the ranges could only break a tie for first.
- Tied designs are marked as in "=1", and the next place is skipped. A run of totals, each within the
  margin of the next, is one tie, and each of its designs shows the highest total.
- The designs that "could win instead" are those that could lead all of the present winners by more
  than the margin, with no design leading them by that much. So they may tie with each other.
- When one weight changes, the others keep their proportions and share what's left of 100%. The
  change is measured in percentage points, and not relative to the weight.
- Drawing level doesn't alter the winner: a design has to overtake one. So a tie for first is altered
  by any change that separates the tied designs, which a third design between them can put off.
- The design that a change is said to favor is the one that then has the highest total.
- Totals and their ranges have two decimals, or more if two totals that don't tie would look the
  same.

### The file
- Only the notes at the end of a record are kept, and not any between its comment and its data.
- A record's title line begins with "# ", and may be missing. Its comment is a line above the data
  that begins with "<!-- scorecard rewrites". Lines may end in LF, CRLF or CR.
- The report is compared with the data only when the record is opened.
- A record whose data was edited by hand to repeat a name opens, so that one can be renamed. Until
  then the report can't tell the two apart.
- No file is created until something is entered. An empty file is a new record, and any other file
  that isn't a record is refused and left alone. A record that's removed or emptied while the form
  is open is written again at the next edit, unless saving is being refused.
- Once a save is refused because somebody else changed the decision, saving stays refused until the
  file holds what this copy last read or saved, or exactly what it now shows. An empty or missing
  file doesn't count.
- If the form has saved anything, it checks as it ends that the file still has that decision, and
  otherwise saves again.
- A failed save is shown and tried again. It also fails if somebody else has changed the decision in
  the file. If it still fails when the form ends, the record is printed instead. It never goes
  to a second file, so it's lost if the terminal is closed while a save is failing.
- The exit code is 0 after `q`, 130 after Ctrl-C, 2 for a wrong command line, and 1 if the record
  can't be opened or saved or there's no terminal.
