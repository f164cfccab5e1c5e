// Each role's change feed, and the earlier versions of its copy. Both are made from that role's
// copies alone, so they have no trace of an edit that it couldn't see.
//
// An earlier version may have wording that has since been hidden. So use one only to compare with,
// and never send it.
import server/store
import ./circular { Circular, Revision }
import ./letters { Role }
import ./patch { Splice }

// How many revisions back a role's copy can be rebuilt.
const kept_versions = 1_000

pub data Entry { author: Text, saved_at: Moment, bytes_added: Int, bytes_removed: Int }

// Turns a revision's text into the one before it.
data Undo { splices: List<Splice> }

// The keys are a circular's id, a role's name and a revision of that role's.
pub type History {
  pub readonly feed: store.Table<(Text, Text, Int), Entry> = store.Table(),
  undo: store.Table<(Text, Text, Int), Undo> = store.Table(),
}

pub History is store.Tables

pub fn History.new() -> History { History {} }

// Adds an entry for each role that has a new revision. `before` is none for a new circular.
pub fn History.record(
  edit self,
  id: Str,
  before: Circular?,
  after: Circular,
  author: Str,
  now: Moment,
) {
  for role in after.all_roles() {
    (name, revision) = (after.name_of(role), after.revision(role))
    if @feed.has((id, name, revision)) { continue }

    previous = if revision > 1 and before is some(earlier) { earlier.text_for(role) } else { "" }
    splices = patch.between(after.text_for(role), previous)
    @feed.insert((id, name, revision), Entry {
      author,
      saved_at: now,
      bytes_added: splices.sum(splice => splice.remove),
      bytes_removed: splices.sum(splice => splice.insert.size),
    })

    @undo.insert((id, name, revision), Undo { splices })
    @undo.remove((id, name, revision - kept_versions))
  }
}

// Returns none if that revision is too old, or doesn't exist yet.
pub fn History.text_at(self, id: Str, circular: Circular, role: Role, wanted: Revision) -> Text? {
  (name, latest) = (circular.name_of(role), circular.revision(role))
  if not (latest - kept_versions <= wanted <= latest) { return none }

  var text = circular.text_for(role)
  for revision in reverse wanted + 1..=latest {
    undo = @undo.get((id, name, revision)) else panic("a recent revision can't be undone")
    text = patch.applied(text, undo.splices)
  }

  text
}
