# Circular with hidden passages

This is an HTTP service where staff edit a pay circular that has confidential figures and paragraphs in it.
Each editor downloads the text that their team may read, changes it freely and sends it back whole.
The service merges that around what is hidden from them, and asks a custodian when it can't.

It's proved that a team's save never alters what is hidden from it, and that its downloads, feeds and
conflict reports never show that. It's only tested that a hidden figure stays with the right words, and
sometimes it doesn't. See [Limits](#limits), and [what is proved](#what-is-proved-and-what-is-tested).

## Running it

Build the server and start it:

    stet build
    ADMIN_NAME=admin ADMIN_PASSWORD='a long password' tmp/main

It listens on `HOST` and `PORT` (127.0.0.1:8080), and keeps its data in `DATA` (data/). The
administrator makes the accounts, and is also the first custodian.

Run this example in another shell. Pat, of the press office, edits around a figure that only finance may
read. Then Pat rewrites its sentence, so that save is held until the administrator places the figure.

```sh
api() { curl -s -H "Authorization: Bearer $1" -X "$2" "127.0.0.1:8080$3" ${4:+--json "$4"}; echo; }
field() { sed "s/.*\"$1\":\"\([^\"]*\)\".*/\1/"; }
log_in() { curl -s 127.0.0.1:8080/login --json "{\"name\":\"$1\",\"password\":\"$2\"}" | field token; }

admin=$(log_in admin 'a long password')
api $admin POST /staff '{"name":"pat","password":"another password","role":"press"}'
pat=$(log_in pat 'another password')
id=$(api $admin POST /circulars '{"title":"Pay 2027","teams":["finance","press"],
  "text":"Pay rises by ⟦finance|3%⟧ from April.\nLeave is unchanged.\n"}' | field id)

api $pat GET /circulars/$id      # Pay rises by  from April.
api $pat PUT /circulars/$id '{"revision":1,"role":"press",
  "text":"Pay rises by  from May.\nLeave is unchanged.\n"}'
api $admin GET /circulars/$id    # Pay rises by ⟦finance|3%⟧ from May.

held=$(api $pat PUT /circulars/$id '{"revision":2,"role":"press",
  "text":"Leave is unchanged.\nFrom May, the rise is .\n"}' | field id)
api $admin GET /held/$held/review    # Its layout has ⟦1⟧ for the stranded 3%.
api $admin POST /held/$held/decision '{"verdict":"place","revision":2,
  "layout":"Leave is unchanged.\nFrom May, the rise is ⟦1⟧.\n",
  "note":"Agreed. It now reads: From May, the rise is ⟦finance|3%⟧."}'
api $pat GET /held/$held         # Its note is: Agreed. It now reads: From May, the rise is .
api $admin GET /circulars/$id    # From May, the rise is ⟦finance|3%⟧.
api $pat GET "/circulars/$id/changes?after=1&role=press"
```

## Using it

**Roles.** Each person is a `custodian`, who sees everything, or belongs to one team. A team sees the
circulars that are shared with it. Each role numbers the revisions of its own copy, from 1.

**Passages.** `⟦finance,hr|wording⟧` may be read by those teams, and `⟦custodian|wording⟧` by no team.
Readers see the marks, and everyone else sees nothing in its place. To hide or release something, add
or remove the marks and save. Only these two brackets are marks, so `[[…]]` is public text.

**Saving.** Name the `revision` and the `role` that came with your download. Without a role you get 400
`bad_request`, and if it isn't your present one, 409 `role_changed`. The feed has the same rule, but
needs no role if `after` is 0. If others have saved since, their changes are merged with yours. The save is
then made (200), [held for a custodian](#why-a-save-is-held) (202) or refused as a
[conflict](#why-two-saves-conflict) (409).

**Send an idempotency key with every save.** Put a new random value in the `idempotency-key` header, and
use the same one if you retry. For a day, a repeat of a save that was made then gets 409 `already_done`, and
a repeat of one that was held gets the same `id`. Without a key, a repeat is merged as a new save, which
[can do harm](#repeated-saves).

| Route | Who | What it does |
|-|-|-|
| `POST /login`, `/logout`, `/password` | anyone with an account | `{name, password}` gives a `token`. `/password` takes `{old_password, new_password}` |
| `GET`, `POST /staff` | administrator | Lists staff, or adds `{name, password, role}` |
| `PUT`, `DELETE /staff/:id` | administrator | Sets `{role}`, or removes them |
| `POST /circulars` | custodian | Drafts `{title, teams, text}` |
| `POST /circulars/:id/teams` | custodian | Shares it with `{team}` |
| `GET /circulars` | staff | Lists your circulars, 100 at a time. Pass `next` as `?from=` |
| `GET /circulars/:id` | staff | Your `text`, `revision` and `role` |
| `PUT /circulars/:id` | staff | Saves `{revision, role, text}`. 200 has your new copy, 202 the held save's `id`, and 409 `conflict` the lines that clash and your current copy |
| `GET /circulars/:id/changes?after=N&role=R` | staff | The next 200 `entries` of your role's feed, and a `patch` from revision N to the latest. Its `{at, remove, insert}` count UTF-8 bytes of revision N |
| `GET /held`, `/held/:id` | its author, custodian | The saves that wait, paged like circulars, or one save's status, with any `note` |
| `GET /held/:id/review` | custodian | Why it's held, what is stranded, the text that it would give, and a `layout` with its `tags` |
| `POST /held/:id/decision` | custodian | `{verdict, revision}`, with the review's revision. `keep` and `remove` accept the save, and keep or remove what is stranded. `place` accepts it with an optional `layout` and `drop`. `reject` drops it. Each takes an optional `note` |

## The rules

Each reason below has a file of the same name in src/reasons/. The words that they rely on, such as a
sentence's own words, are explained under [Terms](#terms).

### Why a save is held

A held save changes nothing until a custodian decides on it. These reasons leave something hidden
**stranded**, and the review gives them as the concern `strands_passage`:
- **Lost surroundings.** The save removes the characters on both sides of it, or every word of its clause,
  sentence or line. A hidden paragraph is stranded when the sentences on both sides of it go. Moving a
  sentence counts as removing it, and so does swapping two rows' labels. Other moved text counts if the
  service sees that it moved. The spaces and tabs around a hidden line may go.
- **Lost own words.** The save removes half or more of the own words of the sentence that it's in.
- **Copied sentence.** The save changes the sentence that it's in, and adds another with more than half of
  its own words, with no unchanged sentence between them. You can still copy a sentence that you leave
  unchanged.
- **Lost cell.** The save leaves a row with fewer of the separator beside an empty cell that has something
  hidden in it, as by deleting a column. All that is hidden in that row is stranded, even if every row is
  changed alike.
- **Lost number.** The save removes a hidden paragraph's number.
- **Joined number.** The save puts a digit or another hidden figure right against a hidden figure, as by
  trimming the tabs at the end of a row, or typing bare digits just where one is hidden.
- **Joined line.** The save joins a hidden line to another line, by deleting it or typing on it.

Two more reasons strand nothing:
- **Released wording** (`releases_wording`). The save is seen to show a passage's words, or part of one, to
  more readers, and isn't a custodian's. A sign or other punctuation counts too, if the rest of its sentence
  reads as it did.
- **Disturbed team** (`disturbs_team`). The save would reorder another team's copy without editing any of
  it, supposing that they may read all that is hidden from the editor.

### Why two saves conflict

The two sides are your changes, and all those saved since you downloaded your copy. Only what shows in your
role's copy counts. An edit that the service finds alike on both sides is made once, and counts for neither.
A held save is judged in the same way when it's reviewed or decided.
- **Overlap.** The changes overlap or touch, or have no white space between them, as in one word or in
  `25,000`.
- **Moved sentence.** One side deletes a sentence and the other moves it, whichever is saved first. A side
  counts as moving a sentence that it removes if it adds half or more of its words, anywhere. A move that
  both made alike is made once.
- **Doubled sentence.** Each side has a sentence once, and merging would give it twice running.
- **Lost own words.** One side removes half or more of a sentence's own words, as they were in the copy that
  you downloaded, and the other changes anything inside that sentence. Text that is added at either end of
  a row is inside it, and a whole new line before or after it isn't.
- **Copied sentence.** One side changes and copies a sentence, and the other changes anything inside it.
- **Lost cell.** One side writes a passage in an empty cell, and the other takes a separator from that row.

For the last three, it doesn't matter which side is yours, or whether the text already has a hidden figure.

### Deciding on a held save

**Placing what is stranded.** A review's `layout` is the full text that `remove` would give, with a tag
for each entry of `stranded`: `⟦1⟧` for the first, and so on. `tags` has `{tag, line, followed}` for
each, where `line` is where the passage begins in the custodian's present copy. If there's an obstacle,
`layout` is null and `tags` is empty. The verdict `place` accepts the save, and takes two optional fields:
- `layout` is the review's, with the tags moved anywhere, even into another passage. Each is replaced by
  its entry, which keeps its own readers. Without it, the review's is used, less the tags in `drop`.
- `drop` lists the numbers of the entries to remove.

Each number has to appear just once, as a tag or in `drop`, and the rest of the layout has to have the
same characters and readers as the review's. Otherwise you get 400 `bad_layout`, which names a tag or a
line, and the save still waits. A valid layout is never held again.

**A tag follows its line** in the author's copy, to the same place in that line, and `followed` is then
true. The line break and any paragraph number are left out. What's left has to have a letter or digit,
and just one line may read so, both now and once the save is accepted. Every other tag is where `keep`
would put its passage, and passages that come to one place keep their old order.

That's only a suggestion, so read the layout before you place it. A tag doesn't follow a line that is
reworded at all, even by a space or its marks, or one that reads like another, such as "Clerk:" under two
headings. Nor does it follow if its passage is a hidden line, an otherwise empty numbered paragraph, or
before or inside a paragraph's number.

**A note** may go with any verdict, as `note`. It's 1 to 2,000 characters, and keeps its spaces and line
breaks. Once the save is decided, `GET /held/:id` has it, and it can't be added or replaced later.
Custodians get it just as it was written. You can paste in lines of the review, since the save's author
gets it without what is hidden from their present role:
- A passage is left out, with its marks, unless they may read it. Tags such as `⟦1⟧` stay.
- So is a line that reads just as a line of a hidden passage does, apart from the spaces around it, even
  with no marks. It stays if they can read the same line elsewhere in the circular, or in their own save.
  The same goes for each part of a line that is several of those run together, so any whole line of a
  review is safe to paste.
- A hidden passage's line of two words or more is left out wherever it stands, as after `> `. It stays if
  they can read that wording, as whole words, in their copy or their own save.
- A passage counts if it was hidden from them at any time since the save was held, even if it has been
  edited or deleted since, and whichever revision the decision names.
- Broken marks hide all that they might enclose. A passage that isn't closed runs to the end of the note.
  Only custodians get one whose readers aren't this circular's teams, or what comes before a `⟧` that
  wasn't opened, back to the previous passage or the start of the note. So paste whole passages.

Who may read each part is settled when you decide.

### Terms

**A hidden line** is whatever is hidden on a blank line of the editor's copy, which is one that is empty or
has only spaces and tabs. It keeps a line to itself, whether or not the passage has a line break of its own.
You can add, delete or reword the text on either side, and shorten a run of blank lines as far as one for
each hidden line in it. That's saved at once, unless another rule holds it.

**Cells** are parted by tabs, by `|` or by commas. One is empty if it shows no letter or digit in the
editor's copy. Only the separators right beside it are counted, so a row of `|` cells may lose the comma
of "£21,000". A hidden line or an empty numbered paragraph isn't a row, and keeps its own rules.

**A paragraph's number** begins a sentence, and is followed by white space. It's written as `2.`, `2)`,
`2.1.`, `1.2`, `1.2.3`, `(2)`, `(b)`, `b)`, `b.` or `(ii)`, with any digits, one small letter or a small
Roman numeral. A number with nothing after it stands for the hidden paragraph that is there, however it's
renumbered.

**A pay scale** keeps each figure by its number instead. It's two or more rows running that show only a
number, or the same wording after it, such as "a year". Rows that are numbered on from a paragraph that
reads differently, or up to one, are part of that list and not a scale. Nor are rows numbered `2.`, `2)`
or `2.1.`

**A sentence's own words** are the distinct words in it that neither the sentence before it nor the
one after it has, in the editor's copy before the save. In a table, they're usually a row's label.
- A row is a sentence, and a paragraph's number such as "2." is no part of any.
- A word is a run of letters and digits, and case matters. Words that are all digits are left out,
  unless the sentence has no other own word. Then the first of them is its only one.
- Replacing a word or moving it counts as removing it. So does leaving it in another sentence than
  the figure or, in a merge, the other side's change.

So changing "Grade B" to "Grade X" is held, even if it's harmless, and changing "Grade" to "Band" in
every row isn't. In the same way, the first conflicts with filling in B's pay, and the second merges.

## Limits

The service sees two texts, and not what the editor meant. So it holds or refuses some harmless saves, and
misses some harmful ones. Unless it says otherwise, each case below is saved or merged with no warning.

### A figure can end up against the wrong words
- A save may change fewer than half of the own words, even the one that matters, as from "The London
  allowance is" to "The Leeds allowance is". Several small saves can replace a whole sentence that way, and
  so can the two sides of a merge, since each is counted alone.
- It may add words and remove none, as from "Grade B" to "Grade B trainee". A new clause for porters that is
  put before a like one for clerks takes the clerks' figure.
- It may change a number in a sentence that has other own words, as from "Clerk, point 1" to "Clerk, point
  2", or any number but the first in one that hasn't.
- It may change a word that a neighbor has too, or a sentence that has no own words, such as the row
  "Clerk" next to "Senior Clerk".
- It may change what a figure means from outside its sentence, as in a table's heading, or a label that a
  full stop parts from the figure (`Grade B: approx. £900`). Replacing a section with a new one that has the
  same rows looks like that too.
- It may reword next to a figure that looks like a hidden paragraph: one that has a line to itself, comes
  after a full stop (`p.a. ⟦finance|£900⟧`), or touches a sentence's first word (`⟦finance|£900 ⟧is due`).
- Deleting the first of two like clauses, as in "by 3% for clerks and 5% for nurses", gives its figure to the
  second. If both are hidden the save is held, but the review lists the wrong one, and `place` can't put
  that right. If someone else has just filled the first one in, the two saves merge.
- Reordering the like clauses of a sentence leaves the figures in their old order.
- Copying a sentence and changing the original can give the figure to the copy, if either is left with half
  of the own words or fewer, or an unchanged sentence is between them. So it can if the sentence has no own
  words, or is a row that is copied on its own line.
- A lost cell isn't noticed if one save deletes a column and adds another, or moves one, since each row has
  as many separators as before. Nor is it if the figure's cell shows a letter or digit, if its row shows only
  tabs, or if cells are parted by something else, such as spaces or semicolons.

### A figure can be garbled
- Typing `2%` or `£2k` just where a figure is hidden runs the two together, since no digit touches it. That
  happens even if the new one is in another team's passage, so that neither team sees both.
- Closing up the double space that a hidden figure leaves, as a spelling checker would, runs the figure into
  the next word.
- Changes to two parts of a figure with a space in it are both made, so `£26 000` and `£25 500` merge into
  `£26 500`. In the same way, `31 May` and `30 June` merge into `31 June`.

### Numbered paragraphs and pay scales can be mistaken
- A list looks like a pay scale if it has only hidden paragraphs, or they aren't numbered on from the
  others. When it's renumbered, they stay by their old numbers.
- A pay scale looks like a list if it has just one row, a row that shows more than the others, or numbers
  such as `2.` When a row is added, its figures keep their order, and not their numbers. Deleting a row is
  held, but the review can list the wrong figure.
- Rows that read alike but for `a.`, `b.` and so on are handled less well than with `a)`. Filling in some of
  them can conflict with rewording them all, as with `1.` and `2.` Cutting two such rows to one can list the
  wrong figure.
- Deleting an empty numbered paragraph next to another may list the other.
- Moving an empty numbered paragraph leaves its passage behind, if a new paragraph takes its number.
- A hidden paragraph doesn't keep its number if that's in another form, such as `2`, `(B)` or `IV.`

### A hidden line can be misplaced
- Blank lines look alike, so a hidden line may end up on the other side of a new paragraph than you meant.
- If a save rewords a paragraph while it adds and deletes lines around it, or puts a very similar one on a
  hidden line's other side, the wrong two may be matched. The save is then held, or the line is misplaced.
- Deleting all that a hidden line is about leaves it under whatever came before. The same goes for a hidden
  figure on the line below its label.

### Hidden wording can get out
- Nothing can stop someone who knows a secret from typing it into the public text or a note. A release isn't
  noticed if the wording is retyped differently, as from `21500` to `21,500`, or if its case changes.
- Taking the marks off a word can be missed if the same save rewords its sentence, and also deletes or hides
  the same word in the public text, or adds a like sentence that hides the same word.
- A sentence that is moved, and keeps fewer than half of its words, looks like one that is deleted and a new
  one. So that merges with someone else's deleting or hiding it, in either order, and the new one stays.
- A role can test guesses at wording that it once could read, by saving from that revision.
- If a custodian accepts a save that was held as `disturbs_team`, that team's copy and revision can change,
  though nothing that it reads was edited.
- The service can't tell if a client names its own role for a copy that was downloaded in another.

### Repeated saves
An idempotency key prevents all of these, except where two people add the same lines.
- Sending a save again can add its lines twice, if someone has since changed the text next to them. So can
  two people who add the same lines, if one also changes that text.
- Sending a save again can publish a line that it added, even if someone has since hidden that line.
- Sending a held copy again queues a second held save, if someone has since changed the author's copy.

### A review's layout can be wrong
- A tag that hasn't followed its line may be against the wrong words, or run into another figure. `place`
  still puts it there unless you move it or drop it.
- One that has followed can be wrong too. Its row may now be under another heading, or be a new row that
  reads as a deleted one did. A hidden paragraph that ends in its own line break goes with the line below.
- An entry is all that is hidden from the author at one place, and can't be split. Passages that aren't
  stranded have no tag, and can't be moved here. To change those, save the circular afterward.

### A note can show too much, or too little
- You can't see beforehand what the author will get of a note, and you can't take one back. Hiding the same
  wording later doesn't take it out.
- Unmarked wording that isn't recognized is shown, even if you copied it from inside a passage. That includes
  part of a line, one that you reworded or wrapped, a one-word line such as a figure that you put among other
  text, and a line that was gone before the save was held. For a save that was held by an earlier release,
  versions that it had already dropped can't be looked in.
- A note with broken marks isn't refused, and its author may lose your own words too. One that ends in a
  stray `⟧` can reach them as `""`.

### Sizes
A circular has at most 16 teams, a save can't grow its copy past 200,000 bytes, and an editor may have
20 saves waiting. You can save from, or get a patch from, any of your role's last 1,000 revisions. A
layout is limited only by the request's size, which is 32 MB, as for a save.

There is no storage quota, and no limit on a whole circular, since that would tell an editor how much
is hidden. Those revisions are kept in memory, and once it's full nobody can save. The worst case for a
200,000-byte circular is 16 teams and 1,000 rewrites of all of it, which takes about 4 GB. A longer one
takes more in proportion, and two teams can grow one without end, if one writes passages that the other
then hides from it. While a save waits, all the custodians' later revisions of that circular are kept too,
however many there are, so don't leave one waiting for ever.

## What is proved, and what is tested

The proofs are about requests that finish, and say nothing of panics, time or memory. They trust the
server library to know who is calling and to store the rows. `stet prove --list-claims` lists them.

The service guesses an editor's **edits** by comparing two texts, and the proofs take that guess as given.
So it isn't proved that a figure stays with the right words, or that a review lists the right passages as
stranded. [Limits](#limits) has cases where each goes wrong.

### Proved

**Hidden text is kept.**
- No route lets a team alter, remove or reorder a character that is hidden from it, or change its
  readers. Only the administrator gives out roles, and a held save is decided once, by a custodian.
  These three are also checked on every change.
- A custodian's `keep` leaves all the hidden characters too. `remove` takes out just the passages that
  the review lists as stranded, and puts the rest where `keep` would. Either is refused unless it
  names the circular's current revision.
- `place` gives what `remove` would, with each stranded passage that isn't in `drop` put at its tag,
  whole, just once and with its own readers. It too has to name the current revision.
- A layout with the wrong text or numbers is refused, and changes nothing. That a valid one is accepted
  whenever `keep` would be is only tested.
- A hidden character never moves past a character that the edits keep, unless a custodian places it.
- A save that isn't held never joins a hidden line to the editor's text, or to what is hidden on another
  line. That it stays between the right paragraphs is only tested.
- A save that is held, conflicts or is refused leaves every circular unchanged.
- A save has to name the caller's present role, and so does a request for the feed after a revision.

**Hidden text isn't shown.** None of this covers what a custodian quotes in a note.
- A download is made from just the characters that the caller's role may read. The text in a save's
  reply or a conflict report is that same copy, and a feed's patch quotes only that copy.
- A role's revision number moves just when its copy changes, by one for a save or a decision.
- A team that can read none of the stranded passages gets the text and revision that `remove` would give
  it, wherever they're placed and whichever are dropped. That its feed is the same is only tested.
- A change to what is hidden from you makes no difference to your next download, feed, list of held
  saves or held save's status, or to the error that you get in place of one of those or a review.
- Nor does it alter the reply to your next save, so it never causes a conflict. The one exception is
  whether the save is held. That depends on where something is hidden, and never on its wording, length
  or readers.
- Each of those replies is worked out for the person who asked, and is sent unaltered.
- The list of circulars has only ids, titles and your own revisions, and a held save's status has none
  of its text. Only a custodian gets a review.

**Notes.**
- A decision's note is stored with its verdict, exactly as written, and never changes. A refused decision
  stores neither.
- With a valid note or without, a decision is made or refused alike, and leaves the same circulars,
  revisions and feeds.
- A custodian gets all of a note. An author in one of the circular's teams gets none of the parts that the
  service recognized as hidden from them. Recognizing those parts is only tested, so it isn't proved that a
  note shows no hidden wording.

**Merging.**
- A save that gets 200 is stored as the caller's own copy, and is the merge of what they sent with
  that copy as it was. An accepted held save is also merged with its author's copy as it is then.
- There's no conflict if nobody has changed your copy since the revision that you name. Rebuilding that
  revision is only tested.
- A merged text has every edit of both sides, whole, and no others.
- If both sides' edits remove a sentence, and just one adds that very sentence somewhere else, they
  don't merge, whichever is saved first.

**Own words.**
- A sentence's own words are found as described above, given where sentences and their numbers end, and
  which rows are a pay scale's.
- A save is held if its edits leave a hidden figure with half or fewer of its sentence's own words,
  or remove the characters on both sides of one that isn't a hidden line.
- In a copy of up to 10,000 characters, a merge never puts one side's change where the other has
  left half or fewer of the own words. Finding which sentences a side has changed is only tested.

### Checked on every save
It's proved that no save gets past these checks.
- The edits turn the one text into the other, and the editor ends up with exactly the merged copy.
- An edit confined to what another role can't read leaves that role's text and revision alone, or else
  the save is held. A custodian who then accepts it can change both.

### Only tested
These are checked by tests, and aren't proved.
- That the edits are the ones that a person would say were made, so that figures stay with their
  labels. The tests generate tables, sections, numbered paragraphs, pay scales and blank lines for this,
  and merge pairs of saves in both orders.
- The other reasons for holding a save: lost number, joined number, copied sentence, lost cell, released
  wording, and surroundings that are lost as a whole clause or sentence.
- The other reasons for a conflict: copied sentence, lost cell, doubled sentence, two changes to one word or
  figure that don't touch, and a moved sentence that is edited too.
- That a harmless save isn't held, and doesn't conflict.
- The review's `layout` and `tags`: that it shows the text that `remove` would give, which tags follow their
  lines, and that `place` takes its suggestions. They're compared with a plain model on generated saves.
- Where sentences end and what is inside one, and judging a longer copy in blocks.
- Reading and writing the marks and tags, rebuilding an earlier revision, and that a feed's patch gives the
  latest text. The server is compared with a plain model, as four roles save from copies of any age.
- That whole sequences of replies, from every route, have no trace of a hidden edit. The server runs
  with and without one, and what outsiders get is compared. Response times aren't. A note is an exception,
  since it loses a line that reads as a hidden one does.
- That whole lines of a review show nothing hidden when they're pasted into a note, however the circular
  has changed since, and that a hidden line of two words or more is left out wherever it stands.
- What an author gets of a note after moving to a team outside the circular.
- Which rows the two lists have, who may call the other routes, and that saves, decisions and notes
  survive crashes and races.
