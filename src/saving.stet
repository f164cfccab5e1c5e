// Sending a copy back.
import error
import json { Json }
import server/http { Request, Response, SignedIn }
import server/verbs { Verbs }
import ./access { Visit }
import ./circular { Revision }
import ./conflicts { Conflict }
import ./held { HeldSave, HeldSaves, Proposal, StaleCopy }
import ./history { History }
import ./letters { Letter, Role }
import ./markup
import ./merge
import ./requests
import ./roles { RoleName }
import ./state { database, State }

pub fn add_routes(edit router: http.Router<Text>) {
  router.with(requests.whole_circular, group => group.write("PUT /circulars/:id", save))
}

// `revision` and `role` are those that the editor downloaded.
pub data EditedCopy is Json { revision: Revision, role: RoleName, text: Text }
pub data SavedReply is Json { status: Text = "saved", revision: Int, text: Text }
pub data HeldReply is Json { status: Text = "held", id: Text }

pub type Outcome = saved(SavedReply) | held(HeldReply) | conflict(ConflictReport)

fn save(caller: SignedIn<Text>, request: Request, id: Str, sent: EditedCopy) -> Response {
  new_id = requests.random_id()
  database.write(request, caller, (state, tx) => {
    claim before save_for(_, user_id, asked, text, _, _) {
      user_id == old tx.user_id and asked == id and text == sent
    }

    claim if succeeds {
      any save_for(_, _, _, _, _, _) returned outcome { identical(result, response_to(outcome)) }
    }

    outcome = save_for(edit state, tx.user_id, id, sent, new_id, tx.now)

    // Some of its wording may be hidden by the time of a repeat.
    if outcome is :saved(_) { tx.mark_response_secret() }
    response_to(outcome)
  })
}

fn response_to(outcome: Outcome) -> Response {
  match outcome {
    :saved(reply) => http.json_of(200, reply)
    :held(reply) => http.json_of(202, reply)
    :conflict(report) => http.json(409, json.encode(report))
  }
}

// `new_id` is for the save, if it's held.
pub fn save_for(
  edit state: State,
  user_id: Str,
  id: Str,
  sent: EditedCopy,
  new_id: Str,
  now: Moment,
) -> Outcome {
  // A save is stored as the user's own copy, and that's what they're sent back.
  claim if succeeds and result is :saved(reply) {
    access.role_in(old state, user_id, id) is some(role)
      and (old state).circulars.row(id) is some(before)
      and state.circulars.row(id) is some(after)
      and prepared(
        copies_for(access.open(old state, user_id, id), (old state).history, sent.revision),
        sent.text,
      ) is :ready(wanted, _)
      and after.copy_for(role) == wanted
      and after.hides_the_same(before, role)
      and reply.text == after.text_for(role)
      and reply.revision == after.revision(role)
      and reply.text == markup.render(wanted, before.teams)
      and reply.revision == before.revision(role) + Int(wanted != before.copy_for(role))
  }

  // Otherwise no circular changes, and a conflict report quotes only the user's current copy.
  claim if fails or result is not :saved(_) { identical(state.circulars, (old state).circulars) }
  claim if succeeds and result is :conflict(report) {
    access.role_in(old state, user_id, id) is some(role)
      and state.circulars.row(id) is some(stored)
      and report.text == stored.text_for(role)
  }

  // A copy is never saved or held unless it names the user's present role.
  claim if succeeds {
    (old state).staff.row(user_id) is some(user) and sent.role == user.role
  }

  visit = access.open(state, user_id, id)
  visit.check_role(sent.role)

  (wanted, proposal) = match prepared(copies_for(visit, state.history, sent.revision), sent.text) {
    :ready(text, proposed) => (text, proposed)
    :conflicts(conflicts) => return :conflict(conflict_report(visit, conflicts))
  }

  var circular = copy visit.circular

  // allow(slow-guard): One more pass over the copy is little beside the save itself.
  if not circular.save(visit.role, wanted) {
    held = HeldSave {
      circular: id,
      author_id: user_id,
      author: visit.employee.name,
      role: visit.employee.role,
      held_at: now,
      held_in: visit.circular.revision(:custodian),
      status: :waiting(proposal),
    }

    waiting = waiting_for(state.held, user_id)
    if same_save(waiting, held) is some(earlier) { return :held(HeldReply { id: earlier }) }
    if waiting.size >= max_waiting_per_author { fail too_many_held() }
    state.held.insert(new_id, held)
    return :held(HeldReply { id: new_id })
  }

  reply = SavedReply {
    revision: circular.revision(visit.role),
    text: circular.text_for(visit.role),
  }

  state.put_circular(id, circular, visit.employee.name, now)
  :saved(reply)
}

// All that a save is merged with. Both texts are copies for the user's own role.
pub data Copies { role: Role, teams: List<RoleName>, downloaded: Text?, current: List<Letter> }

pub fn copies_for(visit: Visit, history: History, downloaded: Revision) -> Copies {
  claim result.role == visit.role and result.current == visit.circular.copy_for(visit.role)
  claim result.downloaded == history.text_at(visit.id, visit.circular, visit.role, downloaded)

  Copies {
    role: visit.role,
    teams: visit.circular.teams,
    downloaded: visit.text_at(history, downloaded),
    current: visit.letters(),
  }
}

// The copy that the user wants once it's merged, and what to keep of it if it's held.
type Prepared = ready(List<Letter>, Proposal) | conflicts(List<Conflict>)

fn prepared(copies: Copies, sent: Str) -> Prepared {
  claim if succeeds and result is :ready(wanted, proposal) {
    copies.downloaded is some(downloaded)
      and markup.parse(sent, copies.teams) returns edited
      and merge.merge(markup.parse_stored(downloaded, copies.teams), edited, copies.current)
        == :merged(wanted)
      and proposal.base == markup.render(copies.current, copies.teams)
      and proposal.text == markup.render(wanted, copies.teams)
  }

  // There's no conflict but the merge's, so there's none if nobody has changed the user's copy.
  claim if succeeds and result is :conflicts(_) {
    copies.downloaded is some(downloaded)
      and markup.parse_stored(downloaded, copies.teams) != copies.current
  }

  downloaded = copies.downloaded
    else fail error.conflict("That revision is unknown or too old.", code: "unknown_revision")

  requests.check_growth(downloaded.size, sent.size)
  (base, edited) = (markup.parse_stored(downloaded, copies.teams), parse_copy(copies, sent))
  wanted = match merge.merge(base, edited, copies.current) {
    :merged(text) => text
    :collides(conflicts) | :in_doubt(conflicts) => return :conflicts(conflicts)
  }

  current = markup.render(copies.current, copies.teams)
  proposal = Proposal {
    stale_copy: if downloaded == current { none } else { StaleCopy { downloaded, sent } },
    base: current,
    text: markup.render(wanted, copies.teams),
  }

  requests.check_growth(proposal.base.size, proposal.text.size)
  :ready(wanted, proposal)
}

fn parse_copy(copies: Copies, source: Str) -> List<Letter> {
  text = requests.parse_text(source, copies.teams)
  if not text.all(letter => copies.role.sees(letter)) {
    fail error.forbidden("Each passage has to name your own team.", code: "not_your_passage")
  }

  text
}

const max_waiting_per_author = 20

fn waiting_for(saves: HeldSaves, author_id: Str) -> List<(Text, HeldSave)> {
  saves.all_by(it => it.author).under(author_id).to_list()
}

// An editor who sends the same copy again gets the same held save.
fn same_save(waiting: [(Text, HeldSave)], held: HeldSave) -> Text? {
  for (id, earlier) in waiting {
    if earlier.asks_the_same(held) { return id }
  }

  none
}

pub fn too_many_held() -> error.Error {
  error.conflict("Too many of your saves are waiting for a custodian.", code: "too_many_held")
}

// This quotes only the caller's current copy. Their own text and the version that they began from
// may have wording that has since been hidden.
pub data ConflictReport is Json {
  error: Text = "conflict",
  message: Text = "Someone else has changed the same text.",
  conflicts: List<Conflict>,
  revision: Int,
  text: Text,
}

fn conflict_report(visit: Visit, take conflicts: List<Conflict>) -> ConflictReport {
  ConflictReport { conflicts, revision: visit.revision(), text: visit.text() }
}
