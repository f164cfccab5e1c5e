// Logging in, and the accounts that the administrator makes for staff. Nobody joins by themselves.
import json { Json }
import server/http { Anyone, Created, NoLimit, Reply, Request, Response, Staff }
import server/members
import server/verbs { Verbs }
import ./roles { RoleName }
import ./state { database, Employee }

pub fn add_routes(edit router: http.Router<Text>) {
  // These hash a password, so they get a longer time limit.
  router.with(members.slow, group => {
    group.write("POST /login", log_in)
    group.write("POST /staff", add_employee)
  })
}

// The administrator is also the first custodian.
pub fn add_administrator() {
  members.add_admin_from_env_with("ADMIN_NAME", "ADMIN_PASSWORD", database, (draft, admin) => {
    draft.state.staff.put(admin.id, Employee { name: admin.name, role: roles.custodian })
  })
}

// server/members limits the rate of this itself.
fn log_in(_: Anyone<NoLimit>, request: Request) -> Response {
  members.log_in_by_name(request, database)
}

data NewEmployee is Json { name: Text, password: Text, role: RoleName }
data EmployeeReply is Json { id: Text, name: Text, role: Text }

fn add_employee(caller: Staff<Text>, request: Request, new: NewEmployee) -> Response {
  password = members.hash_password(new.password, database)
  database.write(request, caller, (state, tx) => {
    member = members.add_account(edit tx, new.name, password, database)
    state.staff.put(member.id, Employee { name: member.name, role: new.role })
    Created(EmployeeReply { id: member.id, name: member.name, role: new.role }).respond()
  })
}
