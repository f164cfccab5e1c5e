// Sending a copy back.
import error
import json { Json }
import server/http { Request, Response, SignedIn }
import server/verbs { Verbs }
import ./access { Visit }
import ./circular { Revision }
import ./held { HeldSave, HeldSaves, Proposal, StaleCopy }
import ./history { History }
import ./letters { Letter }
import ./markup
import ./merge { Conflict, Merge }
import ./requests
import ./state { database, State }

pub fn add_routes(edit router: http.Router<Text>) {
  router.with(requests.whole_circular, group => group.write("PUT /circulars/:id", save))
}

// `revision` is the one that the editor downloaded.
pub data EditedCopy is Json { revision: Revision, text: Text }
pub data SavedReply is Json { status: Text = "saved", revision: Int, text: Text }
pub data HeldReply is Json { status: Text = "held", id: Text }

pub type Outcome = saved(SavedReply) | held(HeldReply) | conflict(ConflictReport)

fn save(caller: SignedIn<Text>, request: Request, id: Str, sent: EditedCopy) -> Response {
  new_id = requests.random_id()
  database.write(request, caller, (state, tx) => {
    claim before save_for(_, user_id, asked, text, _, _) {
      user_id == old tx.user_id and asked == id and text == sent
    }

    claim if succeeds {
      any save_for(_, _, _, _, _, _) returned outcome { identical(result, response_to(outcome)) }
    }

    outcome = save_for(edit state, tx.user_id, id, sent, new_id, tx.now)

    // Some of its wording may be hidden by the time of a repeat.
    if outcome is :saved(_) { tx.mark_response_secret() }
    response_to(outcome)
  })
}

fn response_to(outcome: Outcome) -> Response {
  match outcome {
    :saved(reply) => http.json_of(200, reply)
    :held(reply) => http.json_of(202, reply)
    :conflict(report) => http.json(409, json.encode(report))
  }
}

// `new_id` is for the save, if it's held.
pub fn save_for(
  edit state: State,
  user_id: Str,
  id: Str,
  sent: EditedCopy,
  new_id: Str,
  now: Moment,
) -> Outcome {
  // A save is stored as the user's own copy, and that's what they're sent back.
  claim if succeeds and result is :saved(reply) {
    access.role_in(old state, user_id, id) is some(role)
      and (old state).circulars.row(id) is some(before)
      and state.circulars.row(id) is some(after)
      and merged(access.open(old state, user_id, id), (old state).history, sent).outcome
        is :merged(wanted)
      and after.copy_for(role) == wanted
      and after.hides_the_same(before, role)
      and reply.text == after.text_for(role)
      and reply.revision == after.revision(role)
  }

  // Otherwise no circular changes, and a conflict report quotes only the user's current copy.
  claim if fails or result is not :saved(_) { identical(state.circulars, (old state).circulars) }
  claim if succeeds and result is :conflict(report) {
    access.role_in(old state, user_id, id) is some(role)
      and state.circulars.row(id) is some(stored)
      and report.text == stored.text_for(role)
  }

  visit = access.open(state, user_id, id)
  Merged { downloaded, outcome } = merged(visit, state.history, sent)
  wanted = match take outcome {
    :merged(text) => text
    :overlaps(conflicts) | :strips(conflicts) => return :conflict(conflict_report(visit, conflicts))
  }

  current = visit.text()
  proposal = Proposal {
    stale_copy: if downloaded == current {
      none
    } else {
      StaleCopy { downloaded, sent: sent.text }
    },
    base: current,
    text: markup.render(wanted, visit.circular.teams),
  }

  requests.check_growth(proposal.base.size, proposal.text.size)
  var circular = copy visit.circular

  // allow(slow-guard): One more pass over the copy is little beside the save itself.
  if not circular.save(visit.role, wanted) {
    held_id = hold(edit state.held, new_id, HeldSave {
      circular: id,
      author_id: user_id,
      author: visit.employee.name,
      role: visit.employee.role,
      held_at: now,
      status: :waiting(proposal),
    })

    return :held(HeldReply { id: held_id })
  }

  reply = SavedReply {
    revision: circular.revision(visit.role),
    text: circular.text_for(visit.role),
  }

  state.put_circular(id, circular, visit.employee.name, now)
  :saved(reply)
}

data Merged { downloaded: Text, outcome: Merge }

// Merges what was sent with the changes to the user's copy since the revision that they name.
fn merged(visit: Visit, history: History, sent: EditedCopy) -> Merged {
  claim if succeeds {
    visit.text_at(history, sent.revision) == result.downloaded
      and markup.parse(sent.text, visit.circular.teams) returns edited
      and result.outcome == merge.merge(
        markup.parse_stored(result.downloaded, visit.circular.teams),
        edited,
        visit.letters(),
      )
  }

  downloaded = visit.text_at(history, sent.revision)
    else fail error.conflict("That revision is unknown or too old.", code: "unknown_revision")

  requests.check_growth(downloaded.size, sent.text.size)
  (base, edited) =
    (markup.parse_stored(downloaded, visit.circular.teams), parse_copy(visit, sent.text))
  Merged { outcome: merge.merge(base, edited, visit.letters()), downloaded }
}

fn parse_copy(visit: Visit, source: Str) -> List<Letter> {
  text = requests.parse_text(source, visit.circular.teams)
  if not text.all(letter => visit.role.sees(letter)) {
    fail error.forbidden("Each passage has to name your own team.", code: "not_your_passage")
  }

  text
}

const max_waiting_per_author = 20

// Returns the held save's id. An editor who sends the same copy again gets the same one.
fn hold(edit saves: HeldSaves, new_id: Str, take held: HeldSave) -> Text {
  waiting = saves.all_by(it => it.author).under(held.author_id).to_list()
  for (id, earlier) in waiting {
    if earlier.asks_the_same(held) { return id }
  }

  if waiting.size >= max_waiting_per_author {
    fail error.conflict(
      "Too many of your saves are waiting for a custodian.",
      code: "too_many_held",
    )
  }

  saves.insert(new_id, held)
  new_id
}

// This quotes only the caller's current copy. Their own text and the version that they began from
// may have wording that has since been hidden.
pub data ConflictReport is Json {
  error: Text = "conflict",
  message: Text = "Someone else has changed the same text.",
  conflicts: List<Conflict>,
  revision: Int,
  text: Text,
}

fn conflict_report(visit: Visit, take conflicts: List<Conflict>) -> ConflictReport {
  ConflictReport { conflicts, revision: visit.revision(), text: visit.text() }
}
