// Who may do what. Handlers don't work out the caller's role themselves.
import error
import ./circular { Circular }
import ./letters { Role }
import ./state { Employee, State }
import ./roles

pub fn employee(state: State, user_id: Str) -> Employee {
  state.staff.get(user_id) else fail error.forbidden("You have no role.", code: "no_role")
}

pub fn custodian(state: State, user_id: Str) -> Employee {
  found = employee(state, user_id)
  if found.role != roles.custodian {
    fail error.forbidden("Only a custodian may do that.", code: "custodians_only")
  }

  found
}

// A circular that someone has opened, and the role in which they see it.
pub check Visit {
  pub readonly circular: Circular,
  pub readonly employee: Employee,
  pub readonly role: Role,
}

// A circular that isn't shared with the caller's team gets 404, as if it didn't exist.
pub fn open(state: State, user_id: Str, id: Str) -> Visit {
  caller = employee(state, user_id)
  circular = error.found(state.circulars.get(id))
  role = error.found(circular.role_named(caller.role))
  Visit { circular, employee: caller, role }
}
