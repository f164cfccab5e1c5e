// Drafting a circular, sharing it with teams and downloading it.
import error
import json { Json }
import server/http { Created, Reply, Request, Response, SignedIn }
import server/verbs { Verbs }
import ./access
import ./circular { Circular, Title }
import ./letters { max_teams }
import ./requests
import ./roles { RoleName }
import ./state { database }

pub fn add_routes(edit router: http.Router<Text>) {
  router.with(requests.whole_circular, group => {
    group.read("GET /circulars", list)
    group.write("POST /circulars", create)
    group.read("GET /circulars/:id", download)
    group.write("POST /circulars/:id/teams", share)
  })
}

data ListQuery is http.Query { from: Text = "" }
data Summary is Json { id: Text, title: Text, revision: Int }
data ListReply is Json { circulars: List<Summary>, next: Text? }

fn list(caller: SignedIn<Text>, request: Request, wanted: ListQuery) -> ListReply {
  database.read(request, state => {
    role_name = access.employee(state, caller.id).role
    rows = state.circulars.all_with_key(it => it.role, role_name)
    page = rows.page(wanted.from, 100, (id, circular) => {
      role = try circular.role_named(role_name)
      Summary { id, title: circular.title, revision: circular.revision(role) }
    })

    ListReply { circulars: page.items, next: page.next }
  })
}

data NewCircular is Json { title: Title, teams: List<RoleName>, text: Text }

fn create(caller: SignedIn<Text>, request: Request, new: NewCircular) -> Response {
  id = requests.random_id()
  database.write(request, caller, (state, tx) => {
    author = access.custodian(state, tx.user_id)
    check_teams(new.teams)
    requests.check_growth(0, new.text.size)
    circular = Circular(new.title, new.teams, requests.parse_text(new.text, new.teams))
    state.put_circular(id, circular, author.name, tx.now)
    Created(Summary { id, title: new.title, revision: 1 }).respond()
  })
}

fn check_teams(teams: [RoleName]) {
  error.check(
    teams.size <= max_teams,
    "A circular has at most {max_teams} teams.",
    code: "bad_teams",
  )
  error.check(Set.of(teams).size == teams.size, "A team is named twice.", code: "bad_teams")
  error.check(not teams.has(roles.custodian), "Custodians aren't a team.", code: "bad_teams")
}

data Download is Json { title: Text, teams: List<RoleName>, role: Text, revision: Int, text: Text }

fn download(caller: SignedIn<Text>, request: Request, id: Str) -> Download {
  database.read(request, state => {
    visit = access.open(state, caller.id, id)
    Download {
      title: visit.circular.title,
      teams: visit.circular.teams,
      role: visit.employee.role,
      revision: visit.circular.revision(visit.role),
      text: visit.circular.text_for(visit.role),
    }
  })
}

data NewTeam is Json { team: RoleName }

fn share(caller: SignedIn<Text>, request: Request, id: Str, new: NewTeam) -> Response {
  database.write(request, caller, (state, tx) => {
    author = access.custodian(state, tx.user_id)
    var circular = error.found(state.circulars.get(id))
    check_teams(circular.teams + [new.team])
    circular.share_with(new.team)
    state.put_circular(id, circular, author.name, tx.now)
    http.empty(204)
  })
}
