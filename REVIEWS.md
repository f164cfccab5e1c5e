# Reviews

Bugs 1, 2, 4, 6 and 7 below have since been fixed, and so has the gap about a hidden line that is pasted after
`> `, if it has two words or more. The reviews are left as they were written.

## 2027-01-07, of ba5ba37

I read the code, and ran the built server. Five bugs are below, and then the known gaps that could hurt.

These all held up:
- Strangers, other teams and removed staff, a repeated save, 40 saves and 8 decisions from 8 callers at
  once, and a kill and restart.
- Both lists past 100 rows, the 20 waiting saves, the 1,000th revision back, and copies of up to 200,000
  bytes in eight shapes. No timed request took a second.
- CR LF, marks garbled by a wrong encoding, and new columns in pipe, tab and comma tables.
- About 120,000 random saves from stale and current copies, with each feed's patch applied, and about
  24,000 decisions compared with their reviews. There was no panic or mismatch.

### Bugs, worst first
Each circular is for finance, hr and press, and starts at revision 1. `\n` is a line break.

**1. A rejection's note shows a hidden line, if that line was edited after the review.**
- Draft `Pay rises by ⟦finance|3%⟧ from April.\nLeave is unchanged.\n⟦finance|Reserve:\nWe can go to 5.5%.\nTell nobody.⟧\n`.
  Press saves `Leave is unchanged.\n\n` (202), and a custodian gets the review. Finance changes `5.5%.`
  to `5.5%, at a push.` (200). The custodian pastes a whole line of the review:
  `{"verdict":"reject","revision":1,"note":"See:\nWe can go to 5.5%.\nThanks"}`.
- Right: press never gets that line, which has always been hidden from it (SPEC.md, rule 2, and README.md's
  "You can paste in lines of the review"). Without finance's save, the line is left out.
- Seen: 204, and press's `GET /held/:id` has the whole note, with `We can go to 5.5%.` It can't be replaced.

**2. A note shows a hidden line of the review, if the save runs two passages together.**
- Draft `Pay is due in May.\n⟦hr|Redundancies:\n40 posts go in Leeds.⟧\nLeave is unchanged.\n⟦hr|The depot closes in June.\nTell nobody.⟧\nEnd.\n`.
  Press saves `Pay is due in May.\nEnd.\n` (202). Line 3 of the review's `text_if_kept` is
  `40 posts go in Leeds.The depot closes in June.` The custodian sends just that line as the note, with
  `reject` or `keep`.
- Right: press gets none of it, for the same reasons.
- Seen: 204, and press's `GET /held/:id` has both of hr's sentences.

**3. Deleting the first of two like clauses gives its figure to the second.**
- Draft `Pay rises by TBC for clerks and TBC for nurses.\n`. From revision 1, press saves
  `Pay rises by TBC for nurses.\n`, and finance saves `Pay rises by ⟦finance|3%⟧ for clerks and TBC for nurses.\n`.
- Right: a conflict, since one side deleted the figure that the other filled in. Nobody gave the nurses 3%.
- Seen: 200 for both, in either order, and the text is `Pay rises by ⟦finance|3%⟧ for nurses.\n`. README.md
  warns of changing fewer than half of the own words, but here the clerks' whole clause was deleted.
- It needs no second editor. Draft `Pay rises by ⟦finance|3%⟧ for clerks and ⟦finance|5%⟧ for nurses.\n`, and
  have press save `Pay rises by  for nurses.\n` (202). The clerks' 3% should be stranded (rule 4). The review
  lists only the nurses' 5%, so `remove` deletes that, and leaves `Pay rises by ⟦finance|3%⟧ for nurses.\n`.
  `place` can't put it right, since the 3% has no tag.

**4. A hidden paragraph numbered `1.2`, `(2)`, `(b)`, `b)` or `b.` is run into another paragraph, unheld.**
- Draft `1.1 Clerks are paid monthly.\n1.2 ⟦hr|Forty posts go.⟧\n1.3 Leave is unchanged.\n`. Press deletes
  the empty paragraph and renumbers: `1.1 Clerks are paid monthly.\n1.2 Leave is unchanged.\n`.
- Right: 202, since the deletion strands the paragraph (SPEC.md, and README.md's "or its number does").
  That's what `2.`, `2)` and `1.2.` get. NOTES.md names only those forms, but nothing warns that the other
  usual ones go unprotected.
- Seen: 200, and line 2 is `1.2 ⟦hr|Forty posts go.⟧Leave is unchanged.`
- Adding a paragraph misplaces it too. From the same draft, press saves
  `1.1 Clerks are paid monthly.\n1.2 Nurses are paid weekly.\n1.3 \n1.4 Leave is unchanged.\n`. The passage should
  be at 1.3. It gets 200, with `1.2 Nurses are paid weekly.⟦hr|Forty posts go.⟧` and an empty 1.3.

**5. Two changes to a figure with a space between its thousands merge into a third figure.**
- Draft `Pay is £25 000 a year.\n`, with a plain space, U+00A0 or U+202F. From revision 1, finance saves
  `£26 000`, and press saves `£25 500`.
- Right: 409, since README.md says that changes to one figure conflict. `£25,000` gets that.
- Seen: 200 for both, and the text is `Pay is £26 500 a year.\n`.

### Known gaps, for the owner to decide
README.md or NOTES.md names each of these. I saw each one, and none gives a warning unless it says so.

Hidden wording gets out:
- A hidden line that is pasted into a note after `> `, or in quotation marks, is shown to the author whole.
  The custodian can't see what the author will get, and can't take a note back.
- A line that is quoted in a note and hidden later stays readable there.
- Finance rewrites `The offer is ⟦finance|900⟧ now.\nRoom 900 is shut.\n` as `Our final offer, 900, stands.\n`.
  That's saved at once. So is retyping `⟦finance|21500⟧` as a public `21,500`.
- Hr hides `The Leeds depot closes in June.`, and a stale press copy moves it and rewords it as
  `Leeds will shut.` That merges, and is public.

A figure ends up against the wrong words:
- These are saved at once: `The London allowance` to `The Leeds allowance`, `Clerk, point 1` to `point 2`,
  `Grade B: approx.` to `Grade X: approx.`, and a table's heading from `London` to `Leeds`. London to Leeds
  also merges with someone else's filling in the figure.
- Adding words does it too. In bug 3's second draft, `by  for porters,  for clerks and  for nurses` gives the
  clerks' 3% to the porters.
- In a pay scale whose rows are `1.`, `2.` and `3.`, each with only a hidden figure, adding a row `0.` moves
  every figure up a row. Deleting row 2 is held, but row 3's figure is the one that's listed and removed.
- If `Clerk:` is moved from under London to under Leeds, the review's layout takes London's figure along.

Others:
- The note `Please keep the first sentence.\nTell nobody.⟧` reaches its author as `""`.
- A paragraph that is added below a hidden line can end up above it.
- Rule 3 doesn't hold for a save that a custodian accepts. In
  `⟦finance,hr|Alpha is first. ⟧⟦press|Xray is next. ⟧⟦finance,press|Beta is last. ⟧`, finance moves Alpha to the
  end. That's held as `disturbs_team`, and `keep` then reorders press's copy and moves its revision.

## 2027-01-07, second review, of bedae45

The code hasn't changed since the review above, so its five bugs are still open. I ran the built server
where that one hadn't, and found seven more, numbered on from those.

These all held up:
- Upgrading the data of 38c4b16 with a save waiting, and then placing that save with a note.
- A data file that is cut short or has a bit flipped, and a second server on the same data. Each is refused.
- Odd names, queries and bodies, a changed password across a restart, naming an editor as `ADMIN_NAME`, a new
  team's feed, and a repeat under an idempotency key. The logs had none of the hidden wording I looked for.
- Six ways of rewording every row, in tables of up to 4,000 rows. Each figure stayed with its label.
- About 40,000 drawn merges in which one side hid or deleted a sentence, or put a figure in it, while the other
  added, deleted, edited or moved sentences. No such sentence came back, and no figure left its own.

I also compared about 36,000 other drawn merges, with repeats, and 13,000 saves around hidden passages with
what the editors meant. Those found bug 10 and the gap about moving an empty paragraph.

### Bugs, worst first
Each circular is for finance, hr and press, and each save is from revision 1. `\n` is a line break.

**6. Deleting a table's column puts its hidden figures in the next column.**
- Draft `Grade,Bonus,Pay\nClerk,⟦hr|£500⟧,\nNurse,,⟦hr|£28000⟧\n`. Press deletes the Bonus column, and saves
  `Grade,Pay\nClerk,\nNurse,\n`.
- Right: 202, with the £500 stranded, since its cell and its heading are gone (SPEC.md, and rule 4).
- Seen: 200, and the text is `Grade,Pay\nClerk,⟦hr|£500⟧\nNurse,⟦hr|£28000⟧\n`. The clerk's bonus is now their pay.
- If the Pay cell has a figure, the two run together, with commas, tabs or pipes. From
  `| Grade | Bonus | Pay |\n| Clerk | ⟦hr|£500⟧ | £21,000 |\n`, saving `| Grade | Pay |\n| Clerk | £21,000 |\n` gets
  200, and the cell is `⟦hr|£500⟧£21,000`.
- When it is held, the wrong figure is listed, much as in bug 3. Draft
  `| Grade | 2026 | 2027 |\n| Clerk | ⟦finance|£20,000⟧ | ⟦finance|£21,000⟧ |\n`, and have press save
  `| Grade | 2027 |\n| Clerk |  |\n`. The review lists only £21,000, so `remove` deletes 2027's pay, and leaves
  2026's under 2027.

**7. A sentence that is copied above its original takes the original's figure.**
- Draft `Clerks get ⟦finance|3%⟧ from April.\n`. Press adds a line for nurses, and changes the clerks' date:
  `Nurses get  from April.\nClerks get  from May.\n`.
- Right: the 3% stays with the clerks, or the save is held. Their sentence survives, with its label and the
  words on both sides of the figure (SPEC.md's "positions among the surviving text", and rule 4).
- Seen: 200, and the text is `Nurses get ⟦finance|3%⟧ from April.\nClerks get  from May.\n`.
- A merge does it too. Draft `Clerks get TBC from April.\n`. Finance replaces `TBC` with `⟦finance|3%⟧`, and press
  saves `Nurses get TBC from April.\nClerks get TBC from May.\n`. Both get 200, in either order, and the nurses get
  the 3%.

**8. Reordering the clauses of a sentence leaves each figure with someone else.**
- Draft `From April, clerks get ⟦finance|3%⟧, nurses get ⟦finance|5%⟧ and porters get ⟦finance|7%⟧.\n`. Press moves
  the clerks to the end: `From April, nurses get , porters get  and clerks get .\n`.
- Right: 202. README.md holds a save that removes every word of a figure's clause, and "moving text counts as
  removing it". Its warning is about changing a few words, and here a whole clause was moved.
- Seen: 200, and all three are wrong: nurses get 3%, porters 5% and clerks 7%.
- Swapping two does it too, if the capital changes. From
  `Clerks get ⟦finance|3%⟧ and nurses get ⟦finance|5%⟧ from April.\n`, saving
  `Nurses get  and clerks get  from April.\n` gets 200, and swaps their pay.

**9. A team can publish a hidden figure unheld, if the same save adds a like sentence that hides the same one.**
- Draft `Clerks get ⟦finance|3%⟧ from April.\n`. Finance adds a line, changes the clerks' date and loses their
  marks: `Nurses get ⟦finance|3%⟧ from April.\nClerks get 3% from May.\n`.
- Right: 202, since it shows a passage's words to more readers. README.md's exception is for a save that also
  deletes or hides the same word in the public text, and this one doesn't.
- Seen: 200, and `Clerks get 3% from May.` is public.

**10. Sending a save twice adds its lines twice.**
- Draft `- Leave is unchanged.\n- Claims are due within 30 days.\n`. Press adds two lines between those:
  `- Arrears come in June.\n- Payslips are online.\n` (200). Finance changes `30` to `60` (200). Press sends its
  request again, as after a lost reply, with no idempotency key.
- Right: no change, or a conflict. README.md says that a change that both sides made alike is made once.
- Seen: 200, and the lines are Leave, Arrears, Payslips, Arrears, Payslips and Claims.
- It needs no repeat. If finance's one save adds the same two lines and changes `30`, the text is the same.

**11. Typing `2%` just where a figure is hidden runs the two together, unheld.**
- Draft `Pay rises by ⟦finance|3%⟧ from April.\n`. Press fills in the gap: `Pay rises by 2% from April.\n`.
- Right: 202, by README.md's "typing a number just where one is hidden". A bare `2` gets that.
- Seen: 200, and the text is `Pay rises by 2%⟦finance|3%⟧ from April.\n`. `£2k` does the same, and so does hr's
  typing `⟦hr|2%⟧`, where neither team can see that there are two figures.

**12. A held copy that is sent again is queued again, if anyone has changed the public text since.**
- Draft `Pay rises by ⟦finance|3%⟧ from April.\nLeave is unchanged.\nThe end is here now.\n`. Press deletes the
  first line (202). Finance changes `now` to `today` (200). Press sends the same request again.
- Right: the same `id`, by NOTES.md's "Sending a held copy again gives the same held save".
- Seen: 202 with a new `id`, and both wait for a custodian.

### More gaps, for the owner to decide
These follow from rules in README.md or NOTES.md, or break none. Each gets 200, with no warning.
- A repeated save publishes what has been hidden since. Press adds `Leeds closes.\n`, hr hides that line with its
  line break, and press sends its request again. The line is public once more. README.md doesn't tell clients
  to send an idempotency key.
- A passage is released if its case changes. Finance rewrites `There will be ⟦finance|redundancies⟧ in May.` as
  `Redundancies will be in May.`
- Deleting all that a hidden line is about leaves it under something else. In
  `Nurses\nPay is weekly.\nClerks\nPay is monthly.\n⟦hr|Forty of them go.\n⟧Porters\nPay is daily.\n`, press deletes
  the clerks' two lines, and it's now forty nurses who go. A figure on the line below its label does the same.
- Moving an empty paragraph leaves its passage behind, if a new one takes its number. From
  `1. ⟦hr|Forty posts go.⟧\n2. Leave is unchanged.\n3. Pensions are not affected.\n`, press writes a new paragraph 1,
  and moves the empty one to 3. The passage is run on to the end of the new paragraph, and 3 is empty.
- Closing up the double space that a hidden figure leaves, as a spelling checker would, gives its readers
  `by ⟦finance|3%⟧from April`.
- Changes to two parts of one date merge. `30 May` to `31 May`, and to `30 June`, give `31 June`.
