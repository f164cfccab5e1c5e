// Proves that a change to what is hidden from someone makes no difference to their replies, even to
// a refusal. Each proof makes a reply, stores such a change, and makes the reply again. Nothing
// calls this code.
import error
import ./access { Visit }
import ./circular { Circular }
import ./circular_routes { Download }
import ./decisions { ReviewReply }
import ./feed { FeedQuery, FeedReply }
import ./held_routes
import ./history { History }
import ./roles
import ./saving { EditedCopy, Outcome }
import ./state { State }

// Someone stores a new version of a circular.
pub data Change { id: Text, circular: Circular, author: Text, at: Moment }

// Whether it changes only passages that the user can't read, or a circular that they can't open.
spec fn Change.is_hidden_from(self, user_id: Str, state: State) -> Bool {
  stored = state.circulars.row(@id) else return false
  role = access.role_in(state, user_id, @id) else return @circular.teams == stored.teams
  stored.looks_like(@circular, role)
}

// Every GET that reads a circular or a held save, but for the list of circulars, which has a claim
// of its own. Add a case for each new one.
pub type Get =
  | download(id: Text)
  | changes(id: Text, query: FeedQuery)
  | held_list(from: Text)
  | held_status(id: Text)
  | review(id: Text)

type Reply =
  | download(Download)
  | changes(FeedReply)
  | held_list(held_routes.ListReply)
  | held_status(held_routes.StatusReply)
  | review(ReviewReply)

type Answer<T> = replied(T) | refused(error.Error)

fn answer<T>(reply: fn() -> T fails error.Error) -> Answer<T> {
  :replied(reply() catch refusal { return :refused(refusal) })
}

fn reply_to(get: Get, state: State, user_id: Str) -> Reply {
  match get {
    :download(id) => :download(circular_routes.download_for(state, user_id, id))
    :changes(id, query) => :changes(feed.feed_for(state, user_id, id, query))
    :held_list(from) => :held_list(held_routes.list_for(state, user_id, from))
    :held_status(id) => :held_status(held_routes.status_for(state, user_id, id))
    :review(id) => :review(decisions.review_for(state, user_id, id))
  }
}

pub fn hidden_change_alters_no_get(
  edit state: State,
  user_id: Str,
  get: Get,
  change: Change,
) -> ProofOnly<Bool> fails nothing {
  claim result

  // Nothing is hidden from a custodian.
  if state.staff.get(user_id)?.role == roles.custodian { return proof_only(true) }

  before = answer(() => reply_to(get, state, user_id))
  state.put_circular(change.id, change.circular, change.author, change.at)
  spec is_hidden = change.is_hidden_from(user_id, old state)
  proof if is_hidden
      and get is :changes(id, query)
      and access.open(old state, user_id, id) returns visit {
    rebuilds_alike(visit, (old state).history, state.history, query.after)
  }

  after = answer(() => reply_to(get, state, user_id))
  proof_only(not is_hidden or identical(before, after))
}

// The inputs of `PUT /circulars/:id`.
pub data Put { id: Text, sent: EditedCopy, new_id: Text, at: Moment }

fn answer_to(put: Put, take state: State, user_id: Str) -> Answer<Outcome> {
  // allow(lost-edit): Only the reply is compared.
  outcome = saving.save_for(edit state, user_id, put.id, put.sent, put.new_id, put.at) catch e {
    return :refused(e)
  }

  :replied(outcome)
}

// A save gets the same reply too, so a hidden change never causes a conflict or shows in its
// report. The one exception is a save that is held in just one of the two, and only if the change
// hid something in a new place or emptied one.
pub fn hidden_change_alters_no_save(
  edit state: State,
  user_id: Str,
  put: Put,
  change: Change,
) -> ProofOnly<Bool> fails nothing {
  claim result

  before = answer_to(put, copy state, user_id)
  state.put_circular(change.id, change.circular, change.author, change.at)
  spec is_hidden = change.is_hidden_from(user_id, old state)
  proof if is_hidden
      and access.open(old state, user_id, put.id) returns one
      and access.open(state, user_id, put.id) returns other {
    rebuilds_alike(one, (old state).history, state.history, put.sent.revision)
    prove one.role == other.role
      and one.employee == other.employee
      and one.circular.looks_like(other.circular, one.role)
    prove one.text() == other.text()
    prove one.circular.name_of(one.role) == one.employee.role
    if saving.copies_for(one, (old state).history, put.sent.revision) returns first
        and saving.copies_for(other, state.history, put.sent.revision) returns second {
      prove first == second
    }

    if change.keeps_outline_of(user_id, old state) {
      circular.planned_alike(one.circular, other.circular, one.role)
    }
  }

  after = answer_to(put, copy state, user_id)

  spec is_one_held = (before is :replied(:saved(_)) and is_held(after))
    or (after is :replied(:saved(_)) and is_held(before))

  // Comparing each kind of reply on its own keeps the search short.
  prove if is_hidden and change.keeps_outline_of(user_id, old state) { not is_one_held } by {
    prove if before is :replied(:saved(_)) { after is :replied(:saved(_)) }
    prove if after is :replied(:saved(_)) { before is :replied(:saved(_)) }
  }

  prove if is_hidden and not is_one_held { identical(before, after) } by {
    prove if is_hidden and (before is :replied(:conflict(_)) or after is :replied(:conflict(_))) {
      identical(before, after)
    }

    prove if is_hidden and before is :replied(:saved(_)) and after is :replied(:saved(_)) {
      identical(before, after)
    }

    prove if is_hidden and is_held(before) and is_held(after) { identical(before, after) }
    prove if is_hidden and before is :refused(_) and not is_held(before) {
      identical(before, after)
    }

    prove if is_hidden and after is :refused(_) and not is_held(after) { identical(before, after) }
  }

  proof_only(
    not is_hidden
      or identical(before, after)
      or (is_one_held and not change.keeps_outline_of(user_id, old state))
  )
}

spec fn Change.keeps_outline_of(self, user_id: Str, state: State) -> Bool {
  stored = state.circulars.row(@id) else return true
  role = access.role_in(state, user_id, @id) else return true
  stored.has_outline_of(@circular, role)
}

spec fn is_held(outcome: Answer<Outcome>) -> Bool {
  outcome is :replied(:held(_))
    or (outcome is :refused(refusal) and identical(refusal, saving.too_many_held()))
}

proof fn rebuilds_alike(visit: Visit, one: History, other: History, wanted: Int) {
  require one.is_same_for(other, visit.id, visit.employee.role)

  claim one.rewound(visit.id, visit.employee.role, visit.text(), visit.revision(), wanted)
    == other.rewound(visit.id, visit.employee.role, visit.text(), visit.revision(), wanted)

  history.rewinds_alike(
    one,
    other,
    visit.id,
    visit.employee.role,
    visit.text(),
    visit.revision(),
    wanted,
  )
}
