# Notes

## Open questions
- **May an editor learn that something is hidden?** A save that would strand a hidden passage waits
  for a custodian, and its editor is told that it waits. So they can learn that something hidden lies
  in what they deleted, and by trying smaller deletions, where. They never learn its wording, its
  length or its readers, and custodians see each try that is held. The other reading is to apply the
  deletion at once and ask afterward, which would show the other teams a broken circular meanwhile.
- **What counts as stranded?** The spec doesn't say. README.md gives the rule that was chosen, which
  asks a custodian when in doubt.

## What must always hold
1. Saving my copy never alters, removes or reorders a character that is hidden from me.
2. No reply shows me wording that is hidden from me, not even a conflict report or the change feed.
3. An edit confined to passages that are hidden from me leaves my text and my revision number
   exactly as they were.
4. Hidden passages keep their place among the text that survives. A deletion that would strand one
   changes nothing until a custodian decides.
5. A save that is accepted is kept, and never silently undoes someone else's.
