# Notes

## Open questions
- **Should a merge be refused if it would put a new figure in a row that has just lost a cell?** The rule
  for columns speaks only of holding a save. But if the column is deleted first, a stale copy that fills in
  a blank cell has its figure land in the next column, against rule 19. Here that's a conflict.
- **Is a sentence that was copied too still "unchanged" between a sentence and its copy?** If a paragraph
  of two sentences is copied, nothing shows which second sentence is the old one. Here it doesn't count, so
  the save is held, by rule 4.

## What must always hold
1. Saving my copy never alters, removes or reorders a character that is hidden from me. Only a
   custodian's decision removes or moves one that it strands.
2. No reply shows me wording that is hidden from me, not even a conflict report, the change feed or a
   note. The exception is wording that is hidden only after a note quotes it. A note may also quote my
   own save back to me.
3. An edit confined to passages that are hidden from me leaves my text and my revision number
   exactly as they were.
4. Hidden passages keep their place among the text that survives. A deletion that would strand one
   changes nothing until a custodian decides.
5. A save that is accepted is kept, and never silently undoes someone else's.
6. A figure never stays in a sentence that has lost half or more of its own words, unless a custodian
   decides so.
7. Rewording every row of a table in the same way, with its labels left alone, is saved at once, and
   each figure stays with its label. But it's held, by rule 4, if it removes the characters on both
   sides of each figure or every word of its clause, runs it into a number, or moves words in a way
   that looks like that. A label that changes places with a word, as from "A Grade" to "Grade A", may
   count as moved. It's held by rule 19 if it removes a separator, so those have to be left alone too.
8. Whether my save is held never depends on the wording that is hidden from me. I may learn that it's
   held, and so that something hidden lies there, but never its wording, length or readers.
9. My change never lands in a sentence that someone else has since stripped of half or more of its own
   words, nor theirs in one that I have, unless we both removed them alike.
10. If someone rewords every row of a table in the same way, away from the figures and with the labels
    and separators left alone, my figures still merge, each by its label. Two such rewordings are conflicts:
    - If just one row says "TBC", that is one of its own words. Filling it in then takes half of them,
      and conflicts with any other change to that row.
    - Moving words past the label or the figure can look like moving the label, or editing the figure.
11. An edit that is hidden from me never makes my save a conflict.
12. A copy is never saved or held unless it names the caller's present role.
13. A hidden line keeps a line to itself, unless a custodian decides otherwise. Changing the text on
    either side of it, or shortening its run of blank lines to no fewer than one for each hidden line,
    is saved at once unless another rule holds it.
14. Placing only moves or drops stranded passages, whole. It never copies one, changes its wording or
    readers, or drops one that the custodian didn't name. Everything else is as `remove` would leave it.
15. A team that can read none of the stranded passages gets the same text, revision and feed wherever
    they're placed, and whichever are dropped.
16. A decision and its note are kept together or not at all, even across a crash. A note is never added
    or replaced later.
17. A decision does just the same to the circular, its revisions and its feeds with a note as without one.
18. A whole line pasted from a review never shows the author wording that has always been hidden from them.
19. A figure in a blank cell never stays in a row that has lost a cell, unless a custodian decides so.

## Other rules
- To an outsider, hiding public text looks like deleting it, and counts as a revision of their copy.
- No reply quotes an earlier revision, except in a custodian's note, since its wording may have been
  hidden since. So feed entries have sizes and no text, and a save that is repeated under an idempotency
  key gets 409 `already_done`. A role can still test guesses at wording that it once could read, by
  saving from that revision.
- A team can hide public text or write a new passage, but has to be among the passage's readers.
- Marks come back tidied: readers in the circular's order, neighbors joined, and empty passages dropped.
- Text that is typed exactly where something is hidden goes before it, unless it begins with a line
  break, closing punctuation or a space within a sentence, or is joined to the word that follows.
- Text that takes the place of as many blank lines counts as typed on them, even if others are left.
- A paragraph is deleted along with the blank lines below it. So if what is left is just the run that
  was above it, a hidden line below it counts as deleted too.
- Deleting `Two.` from `⟦hr|One. ⟧Two.` is held if that would leave `One.` on the hidden line below, even
  for a harmless `⟦hr|One.\n⟧`. The review lists `One.` as stranded.
- If a run is left too short for its hidden lines, the last ones are stranded.
- What follows a copy's last line break counts as a blank line. Whole lines that are added there go
  before what is hidden on it.
- A row that a copy has more than once belongs to the last sentence before it that isn't repeated. If
  that heading is moved, the row counts as moved too.
- Replacing an empty numbered paragraph with a new one counts as typing in it, so the two share that number.
- A Roman numeral has to be written in the usual way, so "did." isn't a paragraph's number, but "mix." is.
- Whether rows are a pay scale is judged in the copy before the save. A figure in a passage that the editor
  can read doesn't make its row read differently.
- If a numbered row loses just the same words as the next, its number counts as a word that it keeps,
  unless it's written as "2.", "2)" or "2.1."
- A cell ends at the nearest tab, `|` or comma, of whichever kind, and even in prose. Splitting a row into
  two lines can leave it with fewer separators.
- Renumbering a sentence doesn't change it. One that is moved, or loses half or more of its own words,
  counts as added where it ends up, and so may be a copy of a changed one.
- An own word that is used twice in its sentence is lost only if both uses go. Changing who may read
  a word replaces it.
- A sentence ends at a line break, or at `.`, `!` or `?` and a space. For own words, a line of dots
  doesn't end one, and a line with no words isn't one.
- Splitting a sentence is held if the figure's part has half of the own words or fewer. But a row,
  which is a whole line with no full stop, may gain one, as in "approx.".
- A hidden sentence or paragraph counts as inside the next sentence if that begins with a space or a
  mark, such as a bullet. To the editor it looks just like a figure that begins that sentence.
- Replacing a whole sentence conflicts with a move of it, as deleting it does, even if both sides write
  the same in its place. Its words count as added whatever marks they're given.
- If both sides remove just part of a sentence, it's a conflict if the later save adds those words
  elsewhere, since they may have been hidden. It isn't if the earlier one does, along with others.
- It's a conflict if each side has a sentence once, and merging would give it twice running, as when
  both add it and one also deletes the sentence before it.
- An own word that both sides removed alike still counts among the sentence's own words, as a kept one.
- If one side splits a sentence, the other's change merges only into a part that has more than half
  of the own words.
- A space that is added at either end of a row changes it. After a line's only sentence and its full
  stop, added text is inside that sentence unless it ends in a full stop too.
- Sending a held copy again gives the same held save. Its author is told only whether it was accepted
  or rejected, by whom, and what they may read of any note.
- A note is kept whole, and one with broken marks isn't refused. Its author may then lose the custodian's
  own words, along with what the marks might enclose.
- A note that is all hidden from its reader is `""`. An author who has moved to a team that the circular
  isn't shared with gets the note without any of its passages.
- A held save is merged with later saves when it's decided. It can only be rejected if they conflict,
  or if its author has left the team. Accepting it isn't subject to the size limit, and the feeds
  credit it to its author.
- Lines don't read alike if their marks differ, so a tag doesn't follow a line that the same save hides or
  releases part of.
- The space after a paragraph's number isn't part of it. So a tag follows a line that is renumbered, but
  not one that gains or loses its number along with that space.
- A tag is written just as the review has it, so `⟦01⟧` isn't one. It may go in a passage's wording, but
  not in its list of readers. `⟦1|…⟧` is still a passage for a team named 1.
- A `layout` or `drop` that is null counts as left out. An empty `drop` doesn't.
- A tag that comes to the same place as a passage that isn't stranded keeps their old order too.
- A held save from an earlier release has no record of the copy that was downloaded. Its own words are
  taken in the copy that was current when it was held.
- A circular can't be deleted, retitled or taken back from a team. Its title and its list of teams are
  visible to all of those teams.
- The administrator chooses each first password, so staff should change theirs.
