// Saves that wait for a custodian.
import server/store
import ./circular { Revision }
import ./notes { Note }
import ./roles { RoleName }

// Both are copies for the editor's role: the one that was current, and the one that they want.
pub data Proposal { base: Text, text: Text, stale_copy: StaleCopy? = none }

// What the editor downloaded and sent, if others had saved in between.
pub data StaleCopy { downloaded: Text, sent: Text }

pub type Status = waiting(Proposal) | accepted(by: Text) | rejected(by: Text)

pub data HeldSave {
  circular: Text,
  author_id: Text,
  author: Text,
  role: RoleName,
  held_at: Moment,
  held_in: Revision = 1,  // The custodians' revision at the time, which its author mustn't learn.
  status: Status,
  note: Note? = none,  // It comes with the decision.
}

// Whether both wait to make the same change to the same copy, whichever revision they came from.
pub fn HeldSave.asks_the_same(self, other: HeldSave) -> Bool {
  (:waiting(one), :waiting(another)) = (@status, other.status) else return false
  @circular == other.circular
    and @role == other.role
    and one.base == another.base
    and one.text == another.text
}

pub type HeldSaves = store.Table<Text, HeldSave, store.InMemory, HeldIndexes>

// These find only the saves that still wait, oldest first.
pub data HeldIndexes {
  queue: store.Index<Moment>,
  author: store.Index<(Text, Moment)>,
  circular: store.Index<(Text, Int)>,
}

pub HeldIndexes is store.Indexes<Text, HeldSave> {
  fn add_keys(edit self, _id: Text, save: HeldSave) {
    if save.status is not :waiting(_) { return }
    @queue.add(save.held_at)
    @author.add((save.author_id, save.held_at))
    @circular.add((save.circular, save.held_in))
  }
}

// The custodians' revision of a circular when the oldest of its waiting saves was held.
pub fn waiting_since(saves: HeldSaves, circular_id: Str) -> Revision? {
  saves.all_by(it => it.circular).under(circular_id).limit(1).values().first()?.held_in
}
