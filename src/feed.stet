// A role's change feed.
import error
import json { Json }
import server/http { Request, SignedIn }
import server/verbs { Verbs }
import ./access
import ./history { Entry }
import ./patch
import ./requests
import ./roles { RoleName }
import ./state { database, State }

pub fn add_routes(edit router: http.Router<Text>) {
  router.with(requests.whole_circular, group => group.read("GET /circulars/:id/changes", changes))
}

const page_size = 200

// `after` is the last revision that the client has, or 0 if it has none. `role` is whose that is.
pub data FeedQuery is http.Query { after: Size = 0, role: RoleName? = none }

pub data EntryReply is Json {
  revision: Int,
  author: Text,
  saved_at: Moment,
  bytes_added: Int,
  bytes_removed: Int,
}

pub data SpliceReply is Json { at: Int, remove: Int, insert: Text }

// The entries have no wording. The patch goes straight from `after` to the latest revision, so all
// that it inserts is in the caller's copy now. A patch for each entry would go on showing wording
// that was hidden later.
pub data FeedReply { revision: Int, entries: List<EntryReply>, patch: List<SpliceReply>? }
FeedReply is Json { writes_null = true }

fn changes(caller: SignedIn<Text>, request: Request, id: Str, query: FeedQuery) -> FeedReply {
  claim before feed_for(_, user_id, asked, sent) {
    user_id == caller.id and asked == id and sent == query
  }

  claim if succeeds {
    any feed_for(_, _, _, _) returned reply { reply == result }
  }

  database.read(request, state => feed_for(state, caller.id, id, query))
}

pub fn feed_for(state: State, user_id: Str, id: Str, query: FeedQuery) -> FeedReply {
  // All the wording that it sends is in the user's copy now, whatever they could read earlier.
  claim if succeeds and result.patch is some(splices) {
    state.circulars.row(id) is some(stored)
      and access.role_in(state, user_id, id) is some(role)
      and every splice in splices { patch.is_part_of(splice.insert, stored.text_for(role)) }
  }

  // It starts from a revision only if that is named as the user's present role's.
  claim if succeeds and query.after >= 1 {
    state.staff.row(user_id) is some(user) and query.role == user.role
  }

  if query.after >= 1 and query.role is none {
    fail error.bad_request("Name the role whose revision that is.")
  }

  visit = access.open(state, user_id, id)
  (after, revision) = (query.after, visit.revision())
  if query.role is some(stated) { visit.check_role(stated) }
  error.check(after <= revision, "There is no such revision.", code: "unknown_revision")

  page = state.history.entries(id, visit.employee.role, after, min(revision - after, page_size))
  entries = entry_replies(page, after)

  known: Text? = if after == 0 { "" } else { visit.text_at(state.history, after) }

  splices = known.map(text => patch.between(text, visit.text()))
  FeedReply { revision, entries, patch: splices.map(all => all.map(splice_reply)) }
}

fn entry_replies(page: [Entry], after: Size) -> List<EntryReply> {
  List.filled_by(page.size, i => {
    Entry { author, saved_at, bytes_added, bytes_removed } = page[i]
    EntryReply { revision: after + 1 + i, author, saved_at, bytes_added, bytes_removed }
  })
}

fn splice_reply(splice: patch.Splice) -> SpliceReply {
  SpliceReply { at: splice.at, remove: splice.remove, insert: splice.insert }
}
