# Reviews

## 2027-01-07, of ba5ba37

I read the code, and ran the built server. Five bugs are below, and then the known gaps that could hurt.

These all held up:
- Strangers, other teams and removed staff, a repeated save, 40 saves and 8 decisions from 8 callers at
  once, and a kill and restart.
- Both lists past 100 rows, the 20 waiting saves, the 1,000th revision back, and copies of up to 200,000
  bytes in eight shapes. No timed request took a second.
- CR LF, marks garbled by a wrong encoding, and new columns in pipe, tab and comma tables.
- About 120,000 random saves from stale and current copies, with each feed's patch applied, and about
  24,000 decisions compared with their reviews. There was no panic or mismatch.

### Bugs, worst first
Each circular is for finance, hr and press, and starts at revision 1. `\n` is a line break.

**1. A rejection's note shows a hidden line, if that line was edited after the review.**
- Draft `Pay rises by ⟦finance|3%⟧ from April.\nLeave is unchanged.\n⟦finance|Reserve:\nWe can go to 5.5%.\nTell nobody.⟧\n`.
  Press saves `Leave is unchanged.\n\n` (202), and a custodian gets the review. Finance changes `5.5%.`
  to `5.5%, at a push.` (200). The custodian pastes a whole line of the review:
  `{"verdict":"reject","revision":1,"note":"See:\nWe can go to 5.5%.\nThanks"}`.
- Right: press never gets that line, which has always been hidden from it (SPEC.md, rule 2, and README.md's
  "You can paste in lines of the review"). Without finance's save, the line is left out.
- Seen: 204, and press's `GET /held/:id` has the whole note, with `We can go to 5.5%.` It can't be replaced.

**2. A note shows a hidden line of the review, if the save runs two passages together.**
- Draft `Pay is due in May.\n⟦hr|Redundancies:\n40 posts go in Leeds.⟧\nLeave is unchanged.\n⟦hr|The depot closes in June.\nTell nobody.⟧\nEnd.\n`.
  Press saves `Pay is due in May.\nEnd.\n` (202). Line 3 of the review's `text_if_kept` is
  `40 posts go in Leeds.The depot closes in June.` The custodian sends just that line as the note, with
  `reject` or `keep`.
- Right: press gets none of it, for the same reasons.
- Seen: 204, and press's `GET /held/:id` has both of hr's sentences.

**3. Deleting the first of two like clauses gives its figure to the second.**
- Draft `Pay rises by TBC for clerks and TBC for nurses.\n`. From revision 1, press saves
  `Pay rises by TBC for nurses.\n`, and finance saves `Pay rises by ⟦finance|3%⟧ for clerks and TBC for nurses.\n`.
- Right: a conflict, since one side deleted the figure that the other filled in. Nobody gave the nurses 3%.
- Seen: 200 for both, in either order, and the text is `Pay rises by ⟦finance|3%⟧ for nurses.\n`. README.md
  warns of changing fewer than half of the own words, but here the clerks' whole clause was deleted.
- It needs no second editor. Draft `Pay rises by ⟦finance|3%⟧ for clerks and ⟦finance|5%⟧ for nurses.\n`, and
  have press save `Pay rises by  for nurses.\n` (202). The clerks' 3% should be stranded (rule 4). The review
  lists only the nurses' 5%, so `remove` deletes that, and leaves `Pay rises by ⟦finance|3%⟧ for nurses.\n`.
  `place` can't put it right, since the 3% has no tag.

**4. A hidden paragraph numbered `1.2`, `(2)`, `(b)`, `b)` or `b.` is run into another paragraph, unheld.**
- Draft `1.1 Clerks are paid monthly.\n1.2 ⟦hr|Forty posts go.⟧\n1.3 Leave is unchanged.\n`. Press deletes
  the empty paragraph and renumbers: `1.1 Clerks are paid monthly.\n1.2 Leave is unchanged.\n`.
- Right: 202, since the deletion strands the paragraph (SPEC.md, and README.md's "or its number does").
  That's what `2.`, `2)` and `1.2.` get. NOTES.md names only those forms, but nothing warns that the other
  usual ones go unprotected.
- Seen: 200, and line 2 is `1.2 ⟦hr|Forty posts go.⟧Leave is unchanged.`
- Adding a paragraph misplaces it too. From the same draft, press saves
  `1.1 Clerks are paid monthly.\n1.2 Nurses are paid weekly.\n1.3 \n1.4 Leave is unchanged.\n`. The passage should
  be at 1.3. It gets 200, with `1.2 Nurses are paid weekly.⟦hr|Forty posts go.⟧` and an empty 1.3.

**5. Two changes to a figure with a space between its thousands merge into a third figure.**
- Draft `Pay is £25 000 a year.\n`, with a plain space, U+00A0 or U+202F. From revision 1, finance saves
  `£26 000`, and press saves `£25 500`.
- Right: 409, since README.md says that changes to one figure conflict. `£25,000` gets that.
- Seen: 200 for both, and the text is `Pay is £26 500 a year.\n`.

### Known gaps, for the owner to decide
README.md or NOTES.md names each of these. I saw each one, and none gives a warning unless it says so.

Hidden wording gets out:
- A hidden line that is pasted into a note after `> `, or in quotation marks, is shown to the author whole.
  The custodian can't see what the author will get, and can't take a note back.
- A line that is quoted in a note and hidden later stays readable there.
- Finance rewrites `The offer is ⟦finance|900⟧ now.\nRoom 900 is shut.\n` as `Our final offer, 900, stands.\n`.
  That's saved at once. So is retyping `⟦finance|21500⟧` as a public `21,500`.
- Hr hides `The Leeds depot closes in June.`, and a stale press copy moves it and rewords it as
  `Leeds will shut.` That merges, and is public.

A figure ends up against the wrong words:
- These are saved at once: `The London allowance` to `The Leeds allowance`, `Clerk, point 1` to `point 2`,
  `Grade B: approx.` to `Grade X: approx.`, and a table's heading from `London` to `Leeds`. London to Leeds
  also merges with someone else's filling in the figure.
- Adding words does it too. In bug 3's second draft, `by  for porters,  for clerks and  for nurses` gives the
  clerks' 3% to the porters.
- In a pay scale whose rows are `1.`, `2.` and `3.`, each with only a hidden figure, adding a row `0.` moves
  every figure up a row. Deleting row 2 is held, but row 3's figure is the one that's listed and removed.
- If `Clerk:` is moved from under London to under Leeds, the review's layout takes London's figure along.

Others:
- The note `Please keep the first sentence.\nTell nobody.⟧` reaches its author as `""`.
- A paragraph that is added below a hidden line can end up above it.
- Rule 3 doesn't hold for a save that a custodian accepts. In
  `⟦finance,hr|Alpha is first. ⟧⟦press|Xray is next. ⟧⟦finance,press|Beta is last. ⟧`, finance moves Alpha to the
  end. That's held as `disturbs_team`, and `keep` then reorders press's copy and moves its revision.
