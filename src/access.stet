// Who may do what. Handlers don't work out the caller's role themselves.
import error
import ./circular { Circular }
import ./held { HeldSave }
import ./letters { Role }
import ./state { Employee, State }
import ./roles

pub fn employee(state: State, user_id: Str) -> Employee {
  state.staff.get(user_id) else fail error.forbidden("You have no role.", code: "no_role")
}

pub fn custodian(state: State, user_id: Str) -> Employee {
  found = employee(state, user_id)
  if found.role != roles.custodian {
    fail error.forbidden("Only a custodian may do that.", code: "custodians_only")
  }

  found
}

// A circular that someone has opened, and the role in which they see it.
pub check Visit {
  pub readonly circular: Circular,
  pub readonly employee: Employee,
  pub readonly role: Role,
}

// A circular that isn't shared with the caller's team gets 404, as if it didn't exist.
pub fn open(state: State, user_id: Str, id: Str) -> Visit {
  caller = employee(state, user_id)
  circular = error.found(state.circulars.get(id))
  role = error.found(circular.role_named(caller.role))
  Visit { circular, employee: caller, role }
}

// A held save is for its author and the custodians.
pub fn held_save(state: State, user_id: Str, id: Str) -> HeldSave {
  is_custodian = employee(state, user_id).role == roles.custodian
  save = error.found(state.held.get(id))
  if not is_custodian and save.author_id != user_id { fail error.not_found() }
  save
}
