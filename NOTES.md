# Notes

There are no open questions. The limits that these rules mention are listed in README.md, under "Limits".

## What must always hold
1. Saving my copy never alters, removes or reorders a character that is hidden from me. Only a
   custodian's decision removes or moves one that it strands.
2. No reply shows me wording that is hidden from me, not even a conflict report, the change feed, or a
   note that has a whole line pasted from a review. There are these exceptions:
   - A note may quote my own save back to me, and keeps wording that is hidden only after it's quoted.
   - A note shows unmarked wording that isn't recognized as a passage's, such as part of a line.
   - Someone who knows the wording can put it in the public text, as a stale or repeated save may.
3. An edit confined to passages that are hidden from me leaves my text and my revision number exactly as
   they were. The exception is a save that would reorder my copy, if a custodian accepts it.
4. An edit that is hidden from me never makes my save a conflict, and whether my save is held never
   depends on the wording that is hidden from me. I may learn that it's held, and so that something
   hidden lies there, but never its wording, length or readers.
5. Hidden passages keep their place among the text that survives. A deletion that would strand one
   changes nothing until a custodian decides. The exceptions are the limits where the service guesses an
   edit wrongly, as it does when like clauses are deleted or reordered.
6. A save that is accepted is kept, and never silently undoes someone else's. The exceptions are that a
   repeated save, or a sentence that is moved and mostly reworded, can bring back what someone else has
   deleted or hidden, and that changes to two parts of a spaced figure or a date are both made.
7. Once a sentence has lost half or more of its own words, a hidden figure never stays in it unless a
   custodian decides so. Nor is anyone else's change merged into it, whichever is saved first, unless
   both removed those words alike. Each save, and each side of a merge, is counted alone.
8. Rewording every row of a table in the same way, with its labels and separators left alone, is saved
   at once, and each figure stays with its label. If it's away from the figures, someone else's figures
   also merge with it, each by its label. There are these exceptions:
   - It's held if it removes the characters on both sides of each figure or every word of its clause,
     or runs it into a number.
   - Moving words past a label or a figure, as from "A Grade" to "Grade A", can look like moving the
     label, or like deleting or editing the figure. That is held, or conflicts.
   - If just one row says "TBC", that is one of its own words. Filling it in then takes half of them,
     and conflicts with any other change to that row.
   - If the rows read alike but for `a.`, `b.` or `1.`, `2.`, filling in some of them can conflict with it.
9. A figure in an empty cell never stays in a row that has lost a cell, unless a custodian decides so.
   Nor is a new one merged into such a row, whichever is saved first. Cells are counted by their
   separators, so the exceptions are the limits where those don't show the loss.
10. A hidden line keeps a line to itself, unless a custodian decides otherwise. Changing the text on
    either side of it, or shortening its run of blank lines to no fewer than one for each hidden line,
    is saved at once unless another rule holds it. The exception is a save that rewords a paragraph
    among lines that come and go, which may be matched wrongly and held.
11. A copy is never saved or held unless it names the caller's present role.
12. Placing only moves or drops stranded passages, whole. It never copies one, changes its wording or
    readers, or drops one that the custodian didn't name, and everything else is as `remove` would leave
    it. So a team that can read none of them gets the same text, revision and feed however they're placed.
13. A decision and its note are kept together or not at all, even across a crash. A note is never added
    or replaced later, and makes no difference to the circular, its revisions or its feeds.

## Other rules

### Circulars and passages
- A circular can't be deleted, retitled or taken back from a team. Its title and its list of teams are
  visible to all of those teams.
- A team can hide public text or write a new passage, but has to be among the passage's readers.
- To an outsider, hiding public text looks like deleting it, and counts as a revision of their copy.
- Marks come back tidied: readers in the circular's order, neighbors joined, and empty passages dropped.
- No reply quotes an earlier revision, except in a custodian's note, since its wording may have been
  hidden since. So feed entries have sizes and no text.
- Text that is typed exactly where something is hidden goes before it, unless it begins with a line
  break, closing punctuation or a space within a sentence, or is joined to the word that follows.

### Sentences and rows
- A sentence ends at a line break, or at `.`, `!` or `?` and a space. For own words, a line of dots
  doesn't end one, and a line with no words isn't one.
- An own word that is used twice in its sentence is lost only if both uses go. Changing who may read
  a word replaces it. One that both sides of a merge removed alike counts as an own word that is kept.
- If a sentence is split, a figure or someone else's change may only stay in a part that has more than
  half of the own words. But a row, which is a whole line with no full stop, may gain one, as in "approx.".
- A hidden sentence or paragraph counts as inside the next sentence if that begins with a space or a
  mark, such as a bullet. To the editor it looks just like a figure that begins that sentence.
- A row that a copy has more than once belongs to the last sentence before it that isn't repeated. If
  that heading is moved, the row counts as moved too.
- Renumbering a sentence doesn't change it. One that is moved, or loses half or more of its own words,
  counts as added where it ends up, and so may be a copy of a changed one.
- An unchanged sentence doesn't separate a sentence from its copy if it was copied too, as when a whole
  paragraph is. Nothing shows which of the two is the old one, so that save is held.
- A cell ends at the nearest tab, `|` or comma, of whichever kind, and even in prose. Splitting a row into
  two lines can leave it with fewer separators.

### Blank lines
- Text that takes the place of as many blank lines counts as typed on them, even if others are left.
- A paragraph is deleted along with the blank lines below it. So if what is left is just the run that
  was above it, a hidden line below it counts as deleted too.
- Deleting `Two.` from `⟦hr|One. ⟧Two.` is held if that would leave `One.` on the hidden line below, even
  for a harmless `⟦hr|One.\n⟧`. The review lists `One.` as stranded.
- If a run is left too short for its hidden lines, the last ones are stranded.
- What follows a copy's last line break counts as a blank line. Whole lines that are added there go
  before what is hidden on it.

### Paragraph numbers
- Replacing an empty numbered paragraph with a new one counts as typing in it, so the two share that number.
- A Roman numeral has to be written in the usual way, so "did." isn't a paragraph's number, but "mix." is.
- Whether rows are a pay scale is judged in the copy before the save. A figure in a passage that the editor
  can read doesn't make its row read differently.
- If a numbered row loses just the same words as the next, its number counts as a word that it keeps,
  unless it's written as "2.", "2)" or "2.1."

### Merging
- Replacing a whole sentence conflicts with a move of it, as deleting it does, even if both sides write
  the same in its place. Its words count as added whatever marks they're given.
- If both sides remove just part of a sentence, it's a conflict if the later save adds those words
  elsewhere, since they may have been hidden. It isn't if the earlier one does, along with others.
- A space that is added at either end of a row changes it. After a line's only sentence and its full
  stop, added text is inside that sentence unless it ends in a full stop too.

### Held saves and decisions
- Sending a held copy again gives the same held save, unless someone has changed the author's copy since.
- Its author is told only whether it was accepted or rejected, by whom, and what they may read of any note.
- A held save is merged with later saves when it's decided. It can only be rejected if they conflict,
  or if its author has left the team. Accepting it isn't subject to the size limit, and the feeds
  credit it to its author.
- A held save from an earlier release has no record of the copy that was downloaded. Its own words are
  taken in the copy that was current when it was held.
- Two lines don't read alike if their marks differ, so a tag can follow either of them.
- The space after a paragraph's number isn't part of it. So a tag follows a line that is renumbered, but
  not one that gains or loses its number along with that space.
- A tag is written just as the review has it, so `⟦01⟧` isn't one. It may go in a passage's wording, but
  not in its list of readers. `⟦1|…⟧` is a passage for a team named 1.
- A `layout` or `drop` that is null counts as left out. An empty `drop` doesn't.
- A note that is all hidden from its reader is `""`. An author who has moved to a team that the circular
  isn't shared with gets the note without any of its passages.

### Accounts
- The administrator chooses each first password, so staff should change theirs.
