// The custodians' queue of held saves, in which an editor can also follow their own.
import json { Json }
import server/http { Request, SignedIn }
import server/verbs { Verbs }
import ./access
import ./held { HeldSave }
import ./roles
import ./state { database }

pub fn add_routes(edit router: http.Router<Text>) {
  router.read("GET /held", list)
  router.read("GET /held/:id", show)
}

// An editor gets this too, so it has no wording, and doesn't say why the save was held.
data HeldReply is Json {
  id: Text,
  circular: Text,
  author: Text,
  role: Text,
  held_at: Moment,
  status: Text,
  decided_by: Text?,
}

fn reply_for(id: Str, save: HeldSave) -> HeldReply {
  (status, decided_by): (Str, Text?) = match save.status {
    :waiting(_) => ("held", none)
    :accepted(by) => ("accepted", by)
    :rejected(by) => ("rejected", by)
  }

  HeldSave { circular, author, role, held_at, .. } = save
  HeldReply { id, circular, author, role, held_at, status, decided_by }
}

data ListQuery is http.Query { from: Text = "" }
data ListReply is Json { held: List<HeldReply>, next: Text? }

fn list(caller: SignedIn<Text>, request: Request, wanted: ListQuery) -> ListReply {
  database.read(request, state => {
    page = if access.employee(state, caller.id).role == roles.custodian {
      state.held.all_by(it => it.queue).page(wanted.from, 100, reply_for)
    } else {
      state.held.all_by(it => it.author).under(caller.id).page(wanted.from, 100, reply_for)
    }

    ListReply { held: page.items, next: page.next }
  })
}

fn show(caller: SignedIn<Text>, request: Request, id: Str) -> HeldReply {
  database.read(request, state => reply_for(id, access.held_save(state, caller.id, id)))
}
