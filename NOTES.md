# Notes

## Open questions
- **May an editor learn that something is hidden?** A save that would strand a hidden passage waits
  for a custodian, and its editor is told that it waits. So they can learn that something hidden lies
  in what they deleted, and by trying smaller deletions, where. They never learn its wording, its
  length or its readers, and custodians see each try that is held. The other reading is to apply the
  deletion at once and ask afterward, which would show the other teams a broken circular meanwhile.
- **What counts as stranded?** The spec doesn't say. README.md gives the rule that was chosen, which
  asks a custodian when in doubt.

## What must always hold
1. Saving my copy never alters, removes or reorders a character that is hidden from me.
2. No reply shows me wording that is hidden from me, not even a conflict report or the change feed.
3. An edit confined to passages that are hidden from me leaves my text and my revision number
   exactly as they were.
4. Hidden passages keep their place among the text that survives. A deletion that would strand one
   changes nothing until a custodian decides.
5. A save that is accepted is kept, and never silently undoes someone else's.

## Other rules
- To an outsider, hiding public text looks like deleting it, and counts as a revision of their copy.
- No reply quotes an earlier revision, since its wording may have been hidden since. So feed entries
  have sizes and no text, and a save that is repeated under an idempotency key gets 409
  `already_done`. A role can still test guesses at wording that it once could read, by saving from
  that revision.
- A team can hide public text or write a new passage, but has to be among the passage's readers.
- Marks come back tidied: readers in the circular's order, neighbors joined, and empty passages dropped.
- Text that is typed exactly where something is hidden goes before it, unless it begins with a line
  break, closing punctuation or a space within a sentence, or is joined to the word that follows.
- A row that is overwritten with one much like it counts as edited, and keeps its hidden figure. The
  service sees only the two texts, so it can't tell that from a new row.
- If two people make the same edit, it's made once. It's a conflict if one deleted what the other moved.
- Sending a held copy again gives the same held save. Its author is told only whether it was accepted
  or rejected, and by whom.
- A held save is merged with later saves when it's decided. It can only be rejected if they conflict,
  or if its author has left the team. Accepting it isn't subject to the size limit, and the feeds
  credit it to its author.
- A circular can't be deleted, retitled or taken back from a team. Its title and its list of teams are
  visible to all of those teams.
- The administrator chooses each first password, so staff should change theirs.
