// Who may do what. Handlers don't work out the caller's role themselves.
import error
import ./circular { Circular, Revision }
import ./held { HeldSave }
import ./history { History }
import ./letters { Letter, Role }
import ./state { Employee, State }
import ./roles { RoleName }

pub fn employee(state: State, user_id: Str) -> Employee {
  state.staff.get(user_id) else fail error.forbidden("You have no role.", code: "no_role")
}

pub fn custodian(state: State, user_id: Str) -> Employee {
  found = employee(state, user_id)
  if found.role != roles.custodian {
    fail error.forbidden("Only a custodian may do that.", code: "custodians_only")
  }

  found
}

// The role in which the user sees a stored circular, if they may.
pub spec fn role_in(state: State, user_id: Str, id: Str) -> Role? {
  (try state.circulars.row(id)).role_named((try state.staff.row(user_id)).role)
}

// A circular that someone has opened, and the role in which they see it.
pub check Visit {
  pub readonly id: Text,
  pub readonly circular: Circular,
  pub readonly employee: Employee,
  pub readonly role: Role,
}

// Routes read a circular's text through these, so they can't ask for another role's.
pub fn Visit.letters(self) -> List<Letter> { @circular.copy_for(@role) }

pub fn Visit.text(self) -> Text { @circular.text_for(@role) }

pub fn Visit.revision(self) -> Revision { @circular.revision(@role) }

pub fn Visit.text_at(self, history: History, revision: Revision) -> Text? {
  history.text_at(@id, @circular, @role, revision)
}

// Each role numbers its own revisions. If one were taken for another role's, all that differs
// between the two copies would look like the editor's work, and hidden passages would look deleted.
// So a client has to say whose it is.
pub fn Visit.check_role(self, stated: RoleName) {
  if stated != @employee.role {
    fail error.conflict(
      "That copy is another role's. Download the circular again.",
      code: "role_changed",
    )
  }
}

// A circular that isn't shared with the caller's team gets 404, as if it didn't exist.
pub fn open(state: State, user_id: Str, id: Str) -> Visit {
  claim succeeds == (role_in(state, user_id, id) is not none)
  claim if succeeds {
    result.id == id
      and state.circulars.row(id) == result.circular
      and state.staff.row(user_id) == result.employee
      and role_in(state, user_id, id) == result.role
  }

  caller = employee(state, user_id)
  circular = error.found(state.circulars.get(id))
  role = error.found(circular.role_named(caller.role))
  Visit { id, circular, employee: caller, role }
}

// A held save is for its author and the custodians.
pub fn held_save(state: State, user_id: Str, id: Str) -> HeldSave {
  is_custodian = employee(state, user_id).role == roles.custodian
  save = error.found(state.held.get(id))
  if not is_custodian and save.author_id != user_id { fail error.not_found() }
  save
}

// A note is read in the caller's present role, which may not be the one that they saved in.
pub fn note_on(state: State, user_id: Str, save: HeldSave) -> Text? {
  claim if succeeds {
    match save.note {
      some(kept) => result == kept.text_for(role_in(state, user_id, save.circular))
      none => result is none
    }
  }

  note = try save.note
  circular = state.circulars.get(save.circular) else panic("a held save's circular is gone")
  note.text_for(circular.role_named(employee(state, user_id).role))
}
