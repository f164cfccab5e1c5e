// A role's change feed.
import error
import json { Json }
import server/http { Request, SignedIn }
import server/verbs { Verbs }
import ./access
import ./patch
import ./requests
import ./state { database }

pub fn add_routes(edit router: http.Router<Text>) {
  router.with(requests.whole_circular, group => group.read("GET /circulars/:id/changes", changes))
}

const page_size = 200

// `after` is the last revision that the client has, or 0 if it has none.
data FeedQuery is http.Query { after: Size = 0 }

data EntryReply is Json {
  revision: Int,
  author: Text,
  saved_at: Moment,
  bytes_added: Int,
  bytes_removed: Int,
}

data SpliceReply is Json { at: Int, remove: Int, insert: Text }

// The entries have no wording. The patch goes straight from `after` to the latest revision, so all
// that it inserts is in the caller's copy now. A patch for each entry would go on showing wording
// that was hidden later.
data FeedReply { revision: Int, entries: List<EntryReply>, patch: List<SpliceReply>? }
FeedReply is Json { writes_null = true }

fn changes(caller: SignedIn<Text>, request: Request, id: Str, query: FeedQuery) -> FeedReply {
  database.read(request, state => {
    visit = access.open(state, caller.id, id)
    revision = visit.circular.revision(visit.role)
    error.check(query.after <= revision, "There is no such revision.", code: "unknown_revision")

    name = visit.employee.role
    rows = state.history.feed.all().under((id, name)).after((id, name, query.after))
    entries = rows.limit(page_size).to_list().map(((key, entry)) => EntryReply {
      revision: key.2,
      author: entry.author,
      saved_at: entry.saved_at,
      bytes_added: entry.bytes_added,
      bytes_removed: entry.bytes_removed,
    })

    known: Text? = if query.after == 0 {
      ""
    } else {
      state.history.text_at(id, visit.circular, visit.role, query.after)
    }

    splices = known.map(text => patch.between(text, visit.circular.text_for(visit.role)))
    FeedReply { revision, entries, patch: splices.map(all => all.map(splice_reply)) }
  })
}

fn splice_reply(splice: patch.Splice) -> SpliceReply {
  SpliceReply { at: splice.at, remove: splice.remove, insert: splice.insert }
}
