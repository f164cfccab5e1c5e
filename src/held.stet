// Saves that wait for a custodian.
import server/store
import ./notes { Note }
import ./roles { RoleName }

// Both are copies for the editor's role: the one that was current, and the one that they want.
pub data Proposal { base: Text, text: Text, stale_copy: StaleCopy? = none }

// What the editor downloaded and sent, if others had saved in between.
pub data StaleCopy { downloaded: Text, sent: Text }

pub type Status = waiting(Proposal) | accepted(by: Text) | rejected(by: Text)

pub data HeldSave {
  circular: Text,
  author_id: Text,
  author: Text,
  role: RoleName,
  held_at: Moment,
  status: Status,
  note: Note? = none,  // It comes with the decision.
}

// Whether both wait to make the same change to the same copy, whichever revision they came from.
pub fn HeldSave.asks_the_same(self, other: HeldSave) -> Bool {
  (:waiting(one), :waiting(another)) = (@status, other.status) else return false
  @circular == other.circular
    and @role == other.role
    and one.base == another.base
    and one.text == another.text
}

pub type HeldSaves = store.Table<Text, HeldSave, store.InMemory, HeldIndexes>

// These find only the saves that still wait, oldest first.
pub data HeldIndexes { queue: store.Index<Moment>, author: store.Index<(Text, Moment)> }

pub HeldIndexes is store.Indexes<Text, HeldSave> {
  fn add_keys(edit self, _id: Text, save: HeldSave) {
    if save.status is not :waiting(_) { return }
    @queue.add(save.held_at)
    @author.add((save.author_id, save.held_at))
  }
}
