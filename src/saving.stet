// Sending a copy back.
import error
import json { Json }
import server/http { Request, Response, SignedIn }
import server/verbs { Verbs }
import ./access { Visit }
import ./circular { Revision }
import ./held { HeldSave, Proposal, StaleCopy }
import ./letters { Letter }
import ./markup
import ./merge { Conflict }
import ./requests
import ./state { database, State }

pub fn add_routes(edit router: http.Router<Text>) {
  router.with(requests.whole_circular, group => group.write("PUT /circulars/:id", save))
}

// `revision` is the one that the editor downloaded.
data EditedCopy is Json { revision: Revision, text: Text }
data SavedReply is Json { status: Text = "saved", revision: Int, text: Text }
data HeldReply is Json { status: Text = "held", id: Text }

fn save(caller: SignedIn<Text>, request: Request, id: Str, sent: EditedCopy) -> Response {
  new_id = requests.random_id()
  database.write(request, caller, (state, tx) => {
    visit = access.open(state, tx.user_id, id)
    teams = visit.circular.teams
    base_text = visit.text_at(state.history, sent.revision)
      else fail error.conflict("That revision is unknown or too old.", code: "unknown_revision")

    requests.check_growth(base_text.size, sent.text.size)
    (base, edited) = (markup.parse_stored(base_text, teams), parse_copy(visit, sent.text))
    wanted = match merge.merge(base, edited, visit.letters()) {
      :merged(text) => text
      :overlaps(conflicts) | :strips(conflicts) => return conflict_report(visit, conflicts)
    }

    current = visit.text()
    proposal = Proposal {
      stale_copy: if base_text == current {
        none
      } else {
        StaleCopy { downloaded: base_text, sent: sent.text }
      },
      base: current,
      text: markup.render(wanted, teams),
    }

    requests.check_growth(proposal.base.size, proposal.text.size)
    var circular = copy visit.circular

    // allow(slow-guard): One more pass over the copy is little beside the save itself.
    if not circular.save(visit.role, wanted) {
      held_id = hold(edit state, new_id, HeldSave {
        circular: id,
        author_id: tx.user_id,
        author: visit.employee.name,
        role: visit.employee.role,
        held_at: tx.now,
        status: :waiting(proposal),
      })

      return http.json_of(202, HeldReply { id: held_id })
    }

    reply = SavedReply {
      revision: circular.revision(visit.role),
      text: circular.text_for(visit.role),
    }

    state.put_circular(id, circular, visit.employee.name, tx.now)
    tx.mark_response_secret()  // Some of its wording may be hidden by the time of a repeat.
    http.json_of(200, reply)
  })
}

fn parse_copy(visit: Visit, source: Str) -> List<Letter> {
  text = requests.parse_text(source, visit.circular.teams)
  if not text.all(letter => visit.role.sees(letter)) {
    fail error.forbidden("Each passage has to name your own team.", code: "not_your_passage")
  }

  text
}

const max_waiting_per_author = 20

// Returns the held save's id. An editor who sends the same copy again gets the same one.
fn hold(edit state: State, new_id: Str, take held: HeldSave) -> Text {
  waiting = state.held.all_by(it => it.author).under(held.author_id).to_list()
  for (id, earlier) in waiting {
    if earlier.asks_the_same(held) { return id }
  }

  if waiting.size >= max_waiting_per_author {
    fail error.conflict(
      "Too many of your saves are waiting for a custodian.",
      code: "too_many_held",
    )
  }

  state.held.insert(new_id, held)
  new_id
}

// This quotes only the caller's current copy. Their own text and the version that they began from
// may have wording that has since been hidden.
data ConflictReport is Json {
  error: Text = "conflict",
  message: Text = "Someone else has changed the same text.",
  conflicts: List<Conflict>,
  revision: Int,
  text: Text,
}

fn conflict_report(visit: Visit, take conflicts: List<Conflict>) -> Response {
  (revision, text) = (visit.revision(), visit.text())
  http.json(409, json.encode(ConflictReport { conflicts, revision, text }))
}
