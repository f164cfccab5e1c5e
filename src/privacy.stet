// Proves that a change to what is hidden from someone makes no difference to their replies, even to
// a refusal. Each proof makes a reply, stores such a change, and makes the reply again. Nothing
// calls this code.
import error
import ./access
import ./circular { Circular }
import ./circular_routes { Download }
import ./decisions { ReviewReply }
import ./feed { FeedReply }
import ./held_routes
import ./history
import ./roles
import ./state { State }

// Someone stores a new version of a circular.
pub data Change { id: Text, circular: Circular, author: Text, at: Moment }

// Whether it changes only passages that the user can't read, or a circular that they can't open.
spec fn Change.is_hidden_from(self, user_id: Str, state: State) -> Bool {
  stored = state.circulars.row(@id) else return false
  role = access.role_in(state, user_id, @id) else return @circular.teams == stored.teams
  stored.looks_like(@circular, role)
}

// Every GET that reads a circular or a held save, but for the list of circulars, which has a claim
// of its own. Add a case for each new one.
pub type Get =
  | download(id: Text)
  | changes(id: Text, after: Size)
  | held_list(from: Text)
  | held_status(id: Text)
  | review(id: Text)

type Reply =
  | download(Download)
  | changes(FeedReply)
  | held_list(held_routes.ListReply)
  | held_status(held_routes.HeldReply)
  | review(ReviewReply)

type Answer<T> = replied(T) | refused(error.Error)

fn answer<T>(reply: fn() -> T fails error.Error) -> Answer<T> {
  :replied(reply() catch refusal { return :refused(refusal) })
}

fn reply_to(get: Get, state: State, user_id: Str) -> Reply {
  match get {
    :download(id) => :download(circular_routes.download_for(state, user_id, id))
    :changes(id, after) => :changes(feed.feed_for(state, user_id, id, after))
    :held_list(from) => :held_list(held_routes.list_for(state, user_id, from))
    :held_status(id) => :held_status(held_routes.status_for(state, user_id, id))
    :review(id) => :review(decisions.review_for(state, user_id, id))
  }
}

pub fn hidden_change_alters_no_get(
  edit state: State,
  user_id: Str,
  get: Get,
  change: Change,
) -> ProofOnly<Bool> fails nothing {
  claim result

  // Nothing is hidden from a custodian.
  if state.staff.get(user_id)?.role == roles.custodian { return proof_only(true) }

  before = answer(() => reply_to(get, state, user_id))
  state.put_circular(change.id, change.circular, change.author, change.at)
  spec is_hidden = change.is_hidden_from(user_id, old state)
  proof if is_hidden
      and get is :changes(id, from)
      and access.open(old state, user_id, id) returns visit {
    history.rewinds_alike(
      (old state).history,
      state.history,
      id,
      visit.employee.role,
      visit.text(),
      visit.revision(),
      from,
    )
  }

  after = answer(() => reply_to(get, state, user_id))
  proof_only(not is_hidden or identical(before, after))
}
