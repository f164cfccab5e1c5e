// The custodians' queue of held saves, in which an editor can also follow their own.
import json { Json }
import server/http { Request, SignedIn }
import server/verbs { Verbs }
import ./access
import ./held { HeldSave, Proposal }
import ./roles
import ./state { database, State }

pub fn add_routes(edit router: http.Router<Text>) {
  router.read("GET /held", list)
  router.read("GET /held/:id", show)
}

// An editor gets this too, so it has none of the save's wording, and doesn't say why it was held.
pub data StatusReply is Json {
  id: Text,
  circular: Text,
  author: Text,
  role: Text,
  held_at: Moment,
  status: Text,
  decided_by: Text?,
  note: Text? = none,
}

fn reply_for(id: Str, save: HeldSave) -> StatusReply {
  (status, decided_by): (Str, Text?) = match save.status {
    :waiting(_) => ("held", none)
    :accepted(by) => ("accepted", by)
    :rejected(by) => ("rejected", by)
  }

  HeldSave { circular, author, role, held_at, .. } = save
  StatusReply { id, circular, author, role, held_at, status, decided_by }
}

// What a waiting save proposes makes no difference to that.
pub proof fn reply_ignores_proposal(id: Str, save: HeldSave, one: Proposal, other: Proposal) {
  claim reply_for(id, HeldSave { ..save, status: :waiting(one) })
    == reply_for(id, HeldSave { ..save, status: :waiting(other) })
}

data ListQuery is http.Query { from: Text = "" }
pub data ListReply is Json { held: List<StatusReply>, next: Text? }

fn list(caller: SignedIn<Text>, request: Request, wanted: ListQuery) -> ListReply {
  claim before list_for(_, user_id, _) { user_id == caller.id }
  claim if succeeds {
    any list_for(_, _, _) returned reply { reply == result }
  }

  database.read(request, state => list_for(state, caller.id, wanted.from))
}

pub fn list_for(state: State, user_id: Str, from: Str) -> ListReply {
  // That an editor is shown only their own saves is only tested.
  claim if succeeds {
    every item in result.held {
      state.held.row(item.id) is some(save) and item == reply_for(item.id, save)
    }
  }

  page = if access.employee(state, user_id).role == roles.custodian {
    state.held.all_by(it => it.queue).page(from, 100, reply_for)
  } else {
    state.held.all_by(it => it.author).under(user_id).page(from, 100, reply_for)
  }

  ListReply { held: page.items, next: page.next }
}

fn show(caller: SignedIn<Text>, request: Request, id: Str) -> StatusReply {
  claim before status_for(_, user_id, _) { user_id == caller.id }
  claim if succeeds {
    any status_for(_, _, _) returned reply { reply == result }
  }

  database.read(request, state => status_for(state, caller.id, id))
}

pub fn status_for(state: State, user_id: Str, id: Str) -> StatusReply {
  claim if succeeds {
    state.held.row(id) is some(save)
      and result
        == StatusReply { ..reply_for(id, save), note: access.note_on(state, user_id, save) }
      and (save.author_id == user_id or state.staff.row(user_id)?.role == roles.custodian)
  }

  found = access.held_save(state, user_id, id)
  StatusReply { ..reply_for(id, found), note: access.note_on(state, user_id, found) }
}
