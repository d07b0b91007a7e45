# Reviews

## 2027-01-08, of 78e1e98

There are two bugs, and both lose something from the file. None was found in the weights, the
ranking or "consistent enough".

"The example" below is the record that README.md's first keys make: Clarity to Effort 3, Tabs 8, 4
and Wizard 5, 6-8.

### Bugs, worst first

1. **A document that only quotes a record is overwritten.**
   - Input: write minutes.md with a heading and some prose, then the whole of the example quoted in
     a code block of four backticks, and then `## Actions`. Run `tmp/main minutes.md`, and type `t`,
     `Layout`, Enter and `q`.
   - Right: it's refused, and the file is unchanged. NOTES.md says that a file that isn't a record
     "is refused and left alone". The rule that drops notes above the data is about a record's own
     notes, and these minutes aren't a record.
   - Seen: it opens, gives no warning and exits with 0. The minutes' heading and all of their prose
     above the quotation are gone, and undo doesn't bring them back. The quotation's closing fence
     is left behind, above `## Actions`.

2. **An idle second copy can overwrite an answer that somebody else has saved.** It takes a
   coincidence, since both have to try the same edit.
   - Input: open the example in two terminals, A and B, and go to Compare in both. A presses `2`. A
     second later B presses `5`, sees "Not saved", presses `u`, and leaves the form open. Then A
     presses `5`, and at once `q`.
   - Right: the file keeps A's 5. Rule 7 says that the record reopens as we left it, and that a save
     never overwrites somebody else's answers.
   - Seen, three times out of three: A exits with 0, and the file has 5. Within a second, with no key
     pressed in B, the file is back at 3. B exits with 0 too, and nobody is told. If A waits two
     seconds before `q`, the file still goes back to 3 with no warning on A's screen, but A then
     exits with 1.

### Known gaps, for the owner to decide

README.md or NOTES.md allows each of these, and some were settled earlier. Each was tried, and could
hurt a user.

- **Two people can't answer at once.** If Ann and Bo each open the record and answer as themselves,
  the second to edit can't save. Bo's record is printed on `q`, without Ann's new answers or the
  notes. If the terminal is closed while that save is failing, the unsaved work is lost.
- **Text above a record's data is dropped without asking.** So a record that's pasted into a longer
  document, and not quoted, also loses all that comes before it.
- **A record that's moved while the form is open** is written again under its old name, without its
  notes. The moved file has the notes, and the new one has the later edits.
- **Ranges that could break a tie get no warning.** With A at 1-9 and B at 5 on both of two criteria,
  Result says only that they tie and "No change to any one weight would alter the winner."
- **The margin can make a tie of a real difference.** Let each of seven criteria matter 9 times as
  much as the next, with no other comparisons, and let two designs differ only on the last, by 8 to
  4. They "tie for first".
- **"2× off" can be too much.** Give only A to B 7, C to B 4, C to D 7 and A to D 6. Each is 2.04
  times off, so Review sends you back to four answers marked "2× off", though 2 is said to be enough.
- **A circle can be "consistent enough".** Answers of 2, 1 and 1 get both messages. This is the open
  question in NOTES.md.
- **A name that's repeated by hand** opens with no warning, and gives "puts Tabs ahead of Tabs".

### What was tried

All of it ran through the built program, on a terminal.

- 4,000 generated decisions of up to 7 criteria, 5 designs and 5 people, with ties, ranges and
  skipped answers. Verdicts, places, totals, each weight's smallest change, whether there's a circle,
  how many answers disagree and "consistent enough" all matched a model written for this review.
- 500 runs of 300 random keys, on screens from 1 by 1 to 200 by 60. None panicked, and undoing
  everything always gave back the first decision.
- README.md's examples, a revisit and its undo, and long, pasted, accented, emoji and Persian names.
  Steep chains and rings of comparisons.
- Records that were cut short, doubled, reached through a link, or had CRLF or a byte-order mark. A
  missing folder, piping the program into itself, and four signals and a closed terminal just after
  an edit. A save keeps a symbolic link, but parts the file from its hard links.
- 200 criteria, 200 designs and 8 people. No step took as long as 2 seconds.

## 2027-01-08, a second review, of 968b793

The code is as it was for the review above, so its two bugs are still open. This one looked
elsewhere, and found two more: a rare one that loses data, and a common one that's slight. It found
no wrong number. "The example" is the same record as above.

### Bugs, worst first

1. **A save that was refused as a conflict goes through while another program rewrites the file.**
   - Input: add a note to the end of the example, x.md, and open it in terminal B. Open it in A too,
     and type Tab, `7` and `q`. In B type Tab and `5`, see "Not saved", and leave the form open. Then
     rewrite the file unchanged, by a command that's slow to start writing, as a download is:
     `r=$(cat x.md); (sleep 1; printf '%s\n' "$r") > x.md`
   - Right: the file keeps A's 7 and the note, and B still can't save. Rule 7 says that a save never
     overwrites somebody else's answers or notes. NOTES.md lets an emptied record be written again
     "at the next edit", but B made no further edit, and had already been told of the conflict.
   - Seen, three times out of three: the file ends up with B's 5 and no note, and B exits with 0.
     With a pause of 50 ms it happened 4 times in 20, and with `sleep 0` not once in 20. If B has
     only looked, nothing is lost.

2. **Enter does nothing on Review until your own comparisons connect every criterion.**
   - Input: go on from README.md's first keys with `paAnn⏎Bo⏎⏎⏎⇥⇥⏎⏎`. Bo skips the one pair, which
     Ann has answered, and presses Enter on Review.
   - Right: by README.md, Bo goes on to Score. It says of Review's answers "If none is listed, Enter
     goes on", and that you can skip any pair that the team covers. The ticket leaves this screen
     "as today", so the owner may prefer to correct the guide.
   - Seen: Review stays on "No weights yet. No comparisons connect Clarity with Effort yet.", though
     the team has a ranking. Enter does nothing with nobody named either. Tab still goes on.

### More known gaps, for the owner to decide

README.md and NOTES.md allow each of these, or don't rule it out. Each was tried.

- **Half of careful people are still told that they're circular.** This bears on the open question in
  NOTES.md. Of 1,000 wholly consistent views of five criteria, with sizes drawn evenly from 1 to 9
  and ratios rounded to the scale, none was sent back and 866 were "consistent enough". But 428 of
  those also got the warning that the weights rest on circular judgments. Answers of 1, 2 and 1 do
  it. So the record still makes many look careless, which the ticket set out to stop.
- **After adding a design, the form can ask about an old one.** As Bo, skip Clarity, give Tabs 4 and
  Wizard 6 on Effort, and type `aMenu⏎⏎7⏎8⏎`. Both scores go to Tabs, and the 8 replaces its 4. The
  question does name Tabs.
- **A number that's off the scale becomes another, with no message.** A score of `10` is kept as 1,
  the worst, and `7.5` as 5. Compare shows ratios such as 1/3, but typing `1/3` gives 3.
- **A tie between rivals isn't shown.** With Clarity to Effort 3, Tabs 8, 4, and both Wizard and Menu
  5, 7, the smallest change "puts Wizard ahead of Tabs". It doesn't say that Menu would tie with it.
- **An editor can undo saved answers without a warning on the screen.** Load the record in an editor,
  change an answer in the form, and then save a note from the editor's older copy. The form says
  nothing until the next edit or `q`, and if its terminal is closed first, that answer is lost.

### What was tried

All of it ran through the built program, on a terminal.

- 1,000 runs of 250 random actions, which mixed answering, adding, removing, changing person and
  undoing part of the way. Everyone's saved answers matched a model of the keys.
- 2,000 generated teams of 2 to 29 people. The record's mean comparisons and scores, where people
  differ most, each circle's links and owner, and the implied ratios and their order matched a model.
- Real screens from 30 columns wide or 12 rows high, paging and scrolling with 30 designs and 30
  people, going to a missing score, Japanese names, resizing, and Ctrl-Z just after an edit. Two
  things are cut short: "3280.5× off" at 80 columns, and the right end of the slider at 40.
- Data with merge conflicts, unknown or repeated fields or a later version, and notes that hold a
  data block. Very long and non-UTF-8 file names, dangling and looping links, file modes, a renamed
  folder, a limit on file size, and a kill during a prompt or a held key. Invisible characters in
  names, which reopen as they were, though a name of just one of them looks blank.
- 500 edits in a row. Each took 1 ms with 10 criteria, 5 designs and 8 people. With 100, 100 and 8,
  each took 0.12 s, and memory reached 1.1 GB.
