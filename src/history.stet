// Each role's change feed, and the earlier versions of its copy. Both are made from that role's
// copies alone, so they have no trace of an edit that it couldn't see.
//
// An earlier version may have wording that has since been hidden. So use one only to compare with,
// and never send it.
import server/store
import ./circular { Circular, Revision }
import ./letters { Role }
import ./markup { Passage }
import ./patch { Splice }
import ./roles

// How many revisions back a role's copy can be rebuilt.
const kept_versions = 1_000

pub data Entry { author: Text, saved_at: Moment, bytes_added: Int, bytes_removed: Int }

// Turns a revision's text into the one before it.
data Undo { splices: List<Splice> }

// About how many bytes of memory a splice takes, besides its text.
const splice_overhead = 60

// Many small splices take more room than the whole of the text that they give.
fn Undo.new(take splices: List<Splice>, later_size: Size, earlier: Str) -> Undo {
  if splices.sum(splice => splice_overhead + splice.insert.size) <= splice_overhead + earlier.size {
    return Undo { splices }
  }

  Undo { splices: [Splice { at: 0, remove: later_size, insert: earlier }] }
}

// The keys are a circular's id, a role's name and a revision of that role's.
pub type History {
  feed: store.Table<(Text, Text, Int), Entry> = store.Table(),
  undo: store.Table<(Text, Text, Int), Undo> = store.Table(),
}

pub History is store.Tables

pub fn History.new() -> History { History {} }

// Adds an entry for each role that has a new revision. `before` is none for a new circular. The
// custodians' versions are kept back to `waiting_since`, however long ago that is.
pub fn History.record(
  edit self,
  id: Str,
  before: Circular?,
  after: Circular,
  author: Str,
  now: Moment,
  waiting_since: Revision? = none,
) {
  // No other role's feed or earlier versions change.
  claim every key: (Text, Text, Int) {
    if key.0 != id or has_no_news(before, after, key.1) { @agrees_with(old self, key) }
  }

  for role in after.all_roles() {
    (name, revision) = (after.name_of(role), after.revision(role))
    if has_no_news(before, after, name) { continue }

    previous = if revision > 1 and before is some(earlier) { earlier.text_for(role) } else { "" }
    text = after.text_for(role)
    splices = patch.between(text, previous)
    @feed.insert((id, name, revision), Entry {
      author,
      saved_at: now,
      bytes_added: splices.sum(splice => splice.remove),
      bytes_removed: splices.sum(splice => splice.insert.size),
    })

    @undo.insert((id, name, revision), Undo(splices, text.size, previous))
    var oldest = revision - kept_versions
    if role is :custodian and waiting_since is some(since) { oldest = min(oldest, since) }
    @forget_before(id, name, oldest)
  }
}

fn History.forget_before(edit self, id: Str, name: Str, oldest: Int) {
  claim every key: (Text, Text, Int) {
    if key.0 != id or key.1 != name { @agrees_with(old self, key) }
  }

  var revision = oldest
  while @undo.has((id, name, revision)) {
    @undo.remove((id, name, revision))
    revision -= 1
  }
}

// Whether the role with this name has the same revision in both, or has none after.
fn has_no_news(before: Circular?, after: Circular, name: Str) -> Bool {
  role = after.role_named(name) else return true
  before is some(earlier)
    and earlier.role_named(name) == role
    and earlier.revision(role) == after.revision(role)
}

pub spec fn History.agrees_with(self, other: History, key: (Text, Text, Int)) -> Bool {
  @feed.row(key) == other.feed.row(key) and @undo.row(key) == other.undo.row(key)
}

// The entries of the `count` revisions that follow `after`.
pub fn History.entries(self, id: Str, name: Str, after: Size, count: Size) -> List<Entry> {
  claim result.size == count
  claim every i, entry in result { @feed.row((id, name, after + 1 + i)) == entry }

  List.filled_by(
    count,
    i => @feed.get((id, name, after + 1 + i)) else panic("a revision has no entry"),
  )
}

// Returns none if that revision is too old, or doesn't exist yet.
pub fn History.text_at(self, id: Str, circular: Circular, role: Role, wanted: Revision) -> Text? {
  claim (result is none)
    == not (circular.revision(role) - kept_versions <= wanted <= circular.revision(role))
  claim if result is some(earlier) {
    earlier.bytes == @rewound(
      id,
      circular.name_of(role),
      circular.text_for(role),
      circular.revision(role),
      wanted,
    )
  }

  (name, latest) = (circular.name_of(role), circular.revision(role))
  if not (latest - kept_versions <= wanted <= latest) { return none }

  var text = circular.text_for(role)
  for revision in reverse wanted..latest {
    invariant text.bytes == @rewound(id, name, circular.text_for(role), latest, revision)

    undo = @undo.get((id, name, revision + 1)) else panic("a recent revision can't be undone")
    text = patch.applied(text, undo.splices)
  }

  text
}

// Calls `look` on each passage that has been changed or removed since the custodians' revision
// `since`, as far back as versions are kept.
pub fn History.each_former_passage(
  self,
  id: Str,
  circular: Circular,
  since: Revision,
  look: fn(Passage),
) {
  var text = circular.text_for(:custodian)
  for revision in reverse since..circular.revision(:custodian) {
    undo = @undo.get((id, roles.custodian, revision + 1)) else return
    earlier = patch.applied(text, undo.splices)
    kept = Set.of(markup.passages(text))
    for passage in markup.passages(earlier) {
      if not kept.has(passage) { look(markup.parse_passage(passage, circular.teams)) }
    }

    text = earlier
  }
}

// A role's text at the revision `wanted`, given its text at `latest`.
pub spec fn History.rewound(
  self,
  id: Str,
  name: Str,
  text: [u8],
  latest: Int,
  wanted: Int,
) -> [u8] {
  decreases latest - wanted

  if wanted >= latest { return text }
  later = @rewound(id, name, text, latest, wanted + 1)
  revision = Revision.of(wanted + 1) else return []
  undo = @undo.row((id, name, revision)) else return []
  patch.patched(later, undo.splices, later.size)
}

pub spec fn History.is_same_for(self, other: History, id: Str, name: Str) -> Bool {
  every revision: Int { @agrees_with(other, (id, name, revision)) }
}

// A role's earlier versions are rebuilt from its own rows alone.
pub proof fn rewinds_alike(
  one: History,
  other: History,
  id: Str,
  name: Str,
  text: [u8],
  latest: Int,
  wanted: Int,
) {
  require one.is_same_for(other, id, name)
  decreases latest - wanted

  claim one.rewound(id, name, text, latest, wanted) == other.rewound(id, name, text, latest, wanted)

  if wanted < latest {
    rewinds_alike(one, other, id, name, text, latest, wanted + 1)
  }
}
