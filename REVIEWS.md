# Reviews

## 2027-01-08, of 78e1e98

There are two bugs, and both lose something from the file. None was found in the weights, the
ranking or "consistent enough".

"The example" below is the record that README.md's first keys make: Clarity to Effort 3, Tabs 8, 4
and Wizard 5, 6-8.

### Bugs, worst first

1. **A document that only quotes a record is overwritten.**
   - Input: write minutes.md with a heading and some prose, then the whole of the example quoted in
     a code block of four backticks, and then `## Actions`. Run `tmp/main minutes.md`, and type `t`,
     `Layout`, Enter and `q`.
   - Right: it's refused, and the file is unchanged. NOTES.md says that a file that isn't a record
     "is refused and left alone". The rule that drops notes above the data is about a record's own
     notes, and these minutes aren't a record.
   - Seen: it opens, gives no warning and exits with 0. The minutes' heading and all of their prose
     above the quotation are gone, and undo doesn't bring them back. The quotation's closing fence
     is left behind, above `## Actions`.

2. **An idle second copy can overwrite an answer that somebody else has saved.** It takes a
   coincidence, since both have to try the same edit.
   - Input: open the example in two terminals, A and B, and go to Compare in both. A presses `2`. A
     second later B presses `5`, sees "Not saved", presses `u`, and leaves the form open. Then A
     presses `5`, and at once `q`.
   - Right: the file keeps A's 5. Rule 7 says that the record reopens as we left it, and that a save
     never overwrites somebody else's answers.
   - Seen, three times out of three: A exits with 0, and the file has 5. Within a second, with no key
     pressed in B, the file is back at 3. B exits with 0 too, and nobody is told. If A waits two
     seconds before `q`, the file still goes back to 3 with no warning on A's screen, but A then
     exits with 1.

### Known gaps, for the owner to decide

README.md or NOTES.md allows each of these, and some were settled earlier. Each was tried, and could
hurt a user.

- **Two people can't answer at once.** If Ann and Bo each open the record and answer as themselves,
  the second to edit can't save. Bo's record is printed on `q`, without Ann's new answers or the
  notes. If the terminal is closed while that save is failing, the unsaved work is lost.
- **Text above a record's data is dropped without asking.** So a record that's pasted into a longer
  document, and not quoted, also loses all that comes before it.
- **A record that's moved while the form is open** is written again under its old name, without its
  notes. The moved file has the notes, and the new one has the later edits.
- **Ranges that could break a tie get no warning.** With A at 1-9 and B at 5 on both of two criteria,
  Result says only that they tie and "No change to any one weight would alter the winner."
- **The margin can make a tie of a real difference.** Let each of seven criteria matter 9 times as
  much as the next, with no other comparisons, and let two designs differ only on the last, by 8 to
  4. They "tie for first".
- **"2× off" can be too much.** Give only A to B 7, C to B 4, C to D 7 and A to D 6. Each is 2.04
  times off, so Review sends you back to four answers marked "2× off", though 2 is said to be enough.
- **A circle can be "consistent enough".** Answers of 2, 1 and 1 get both messages. This is the open
  question in NOTES.md.
- **A name that's repeated by hand** opens with no warning, and gives "puts Tabs ahead of Tabs".

### What was tried

All of it ran through the built program, on a terminal.

- 4,000 generated decisions of up to 7 criteria, 5 designs and 5 people, with ties, ranges and
  skipped answers. Verdicts, places, totals, each weight's smallest change, whether there's a circle,
  how many answers disagree and "consistent enough" all matched a model written for this review.
- 500 runs of 300 random keys, on screens from 1 by 1 to 200 by 60. None panicked, and undoing
  everything always gave back the first decision.
- README.md's examples, a revisit and its undo, and long, pasted, accented, emoji and Persian names.
  Steep chains and rings of comparisons.
- Records that were cut short, doubled, reached through a link, or had CRLF or a byte-order mark. A
  missing folder, piping the program into itself, and four signals and a closed terminal just after
  an edit. A save keeps a symbolic link, but parts the file from its hard links.
- 200 criteria, 200 designs and 8 people. No step took as long as 2 seconds.
