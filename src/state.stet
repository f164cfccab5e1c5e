// The stored data, and the rules that every change to it follows.
import server/saved_state { Tx }
import server/store
import ./circular { Circular }
import ./held { HeldIndexes, HeldSave }
import ./history { History }
import ./roles { RoleName }

// The rank that server/members gives the administrator, who manages the accounts.
pub const administrator_rank = 1

pub data Employee { name: Text, role: RoleName }
pub Employee is store.Row { removed = ["former_revisions"] }

pub data CircularIndexes { role: store.Index<Text> }

pub CircularIndexes is store.Indexes<Text, Circular> {
  fn add_keys(edit self, _id: Text, circular: Circular) {
    @role.add(roles.custodian)
    for team in circular.teams { @role.add(team) }
  }
}

pub type State {
  pub staff: store.Table<Text, Employee> = store.Table(),  // by member id
  pub held: store.Table<Text, HeldSave, store.InMemory, HeldIndexes> = store.Table(),
  pub readonly history: History = History(),
  pub readonly circulars: store.Table<Text, Circular, store.InMemory, CircularIndexes> =
    store.Table(),
}

pub State is store.Tables

pub fn State.new() -> State { State {} }

pub const database = saved_state.Database<State>.new()

// The only way to store a circular, so that the feeds miss nothing.
pub fn State.put_circular(edit self, id: Str, take circular: Circular, author: Str, now: Moment) {
  @history.record(id, @circulars.get(id), circular, author, now, held.waiting_since(@held, id))
  @circulars.put(id, circular)
}

pub State is saved_state.Stored {
  keeps_members = true

  // This runs after every change, whichever route made it. It's proved that no route breaks a
  // rule, and nothing would be saved if one did.
  fn rules(before: State, after: State, edit tx: Tx) {
    // A new table won't compile until it's listed here.
    State { staff, circulars, held, history: _ } = after

    by_administrator = staff.all_changes(before.staff, (_, _, _) => tx.role >= administrator_rank)
    kept_by_administrator =
      tx.keeps_rule("only the administrator gives out roles", by_administrator)
    proved require kept_by_administrator

    role_name = before.staff.get(tx.user_id)?.role
    keeps_hidden = circulars.all_changes(before.circulars, (_, old_row, new_row) => {
      role_name == roles.custodian or keeps_hidden_from(role_name, old_row, new_row)
    })

    kept_hidden =
      tx.keeps_rule("a team's change alters nothing that is hidden from it", keeps_hidden)
    proved require kept_hidden

    by_custodian = held.all_old_rows(before.held, save => {
      role_name == roles.custodian and save.status is :waiting(_)
    })

    kept_by_custodian = tx.keeps_rule("a held save is decided once, by a custodian", by_custodian)
    proved require kept_by_custodian
  }
}

// This is false for a change that adds or removes a circular, or by a team that it isn't shared
// with.
fn keeps_hidden_from(role_name: RoleName?, old_row: Circular?, new_row: Circular?) -> Bool {
  (some(name), some(before), some(after)) = (role_name, old_row, new_row) else return false
  before.role_named(name) is some(role) and after.hides_the_same(before, role)
}
