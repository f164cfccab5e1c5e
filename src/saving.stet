// Sending a copy back.
import error
import json { Json }
import server/http { Request, Response, SignedIn }
import server/verbs { Verbs }
import ./access { Visit }
import ./circular { Revision }
import ./letters { Letter }
import ./requests
import ./state { database }

pub fn add_routes(edit router: http.Router<Text>) {
  router.with(requests.whole_circular, group => group.write("PUT /circulars/:id", save))
}

// `revision` is the one that the editor downloaded.
data EditedCopy is Json { revision: Revision, text: Text }
data SavedReply is Json { status: Text = "saved", revision: Int, text: Text }

fn save(caller: SignedIn<Text>, request: Request, id: Str, sent: EditedCopy) -> Response {
  database.write(request, caller, (state, tx) => {
    visit = access.open(state, tx.user_id, id)
    if sent.revision != visit.circular.revision(visit.role) {
      fail error.conflict("The circular has changed.", code: "conflict")
    }

    requests.check_growth(visit.circular.text_for(visit.role).size, sent.text.size)
    wanted = parse_copy(visit, sent.text)
    var circular = copy visit.circular
    if not circular.save(visit.role, wanted) {
      fail error.conflict("A custodian has to make this change.", code: "needs_custodian")
    }

    reply = SavedReply {
      revision: circular.revision(visit.role),
      text: circular.text_for(visit.role),
    }

    state.put_circular(id, circular, visit.employee.name, tx.now)
    tx.mark_response_secret()  // Some of its wording may be hidden by the time of a repeat.
    http.json_of(200, reply)
  })
}

fn parse_copy(visit: Visit, source: Str) -> List<Letter> {
  text = requests.parse_text(source, visit.circular.teams)
  if not text.all(letter => visit.role.sees(letter)) {
    fail error.forbidden("Each passage has to name your own team.", code: "not_your_passage")
  }

  text
}
