// Logging in, and the accounts that the administrator makes for staff. Nobody joins by themselves.
import error
import json { Json }
import server/account
import server/http { Anyone, Created, NoLimit, Reply, Request, Response, SignedIn, Staff }
import server/members
import server/verbs { Verbs }
import ./roles { RoleName }
import ./state { database, Employee }

pub fn add_routes(edit router: http.Router<Text>) {
  router.write("POST /logout", log_out)
  router.read("GET /staff", list_staff)
  router.write("PUT /staff/:id", change_role)
  router.write("DELETE /staff/:id", remove_employee)

  // These hash a password, so they get a longer time limit.
  router.with(members.slow, group => {
    group.write("POST /login", log_in)
    group.write("POST /password", change_password)
    group.write("POST /staff", add_employee)
  })
}

// The administrator is also the first custodian.
pub fn add_administrator() {
  members.add_admin_from_env_with("ADMIN_NAME", "ADMIN_PASSWORD", database, (draft, admin) => {
    draft.state.staff.put(admin.id, Employee { name: admin.name, role: roles.custodian })
  })
}

// server/members limits the rate of this itself.
fn log_in(_: Anyone<NoLimit>, request: Request) -> Response {
  members.log_in_by_name(request, database)
}

fn log_out(caller: SignedIn<Text>, request: Request) -> Response {
  members.log_out(request, caller, database)
}

data NewPassword is Json { old_password: account.Password, new_password: account.Password }

fn change_password(caller: SignedIn<Text>, request: Request, form: NewPassword) -> Response {
  members.new_password(
    request,
    caller,
    form.old_password,
    form.new_password,
    database,
    (_, member) => { member.to_response() },
  )
}

data NewEmployee is Json { name: Text, password: Text, role: RoleName }
data EmployeeReply is Json { id: Text, name: Text, role: Text }

fn add_employee(caller: Staff<Text>, request: Request, new: NewEmployee) -> Response {
  password = members.hash_password(new.password, database)
  database.write(request, caller, (state, tx) => {
    member = members.add_account(edit tx, new.name, password, database)
    state.staff.put(member.id, Employee { name: member.name, role: new.role })
    Created(EmployeeReply { id: member.id, name: member.name, role: new.role }).respond()
  })
}

data StaffReply is Json { staff: List<EmployeeReply> }

fn list_staff(_: Staff<Text>, request: Request) -> StaffReply {
  database.read(request, state => {
    var staff = List<EmployeeReply>()
    for (id, employee) in state.staff.all().to_list() {
      staff.push(EmployeeReply { id, name: employee.name, role: employee.role })
    }

    StaffReply { staff }
  })
}

data NewRole is Json { role: RoleName }

fn change_role(caller: Staff<Text>, request: Request, id: Str, new: NewRole) -> Response {
  database.write(request, caller, (state, tx) => {
    employee = error.found(state.staff.get(id))
    state.staff.put(id, Employee { ..employee, role: new.role })
    tx.withhold_stored_responses(id)  // They were written for the old role.
    http.empty(204)
  })
}

fn remove_employee(caller: Staff<Text>, request: Request, id: Str) -> Response {
  database.write(request, caller, (state, tx) => {
    if not state.staff.has(id) { fail error.not_found() }
    members.remove_account(edit tx, id, members.as_staff(caller), database)
    state.staff.remove(id)
    http.empty(204)
  })
}
