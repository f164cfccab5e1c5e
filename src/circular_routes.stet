// Drafting a circular, sharing it with teams and downloading it.
import error
import json { Json }
import server/http { Created, Reply, Request, Response, SignedIn }
import server/verbs { Verbs }
import ./access
import ./circular { Circular, Title }
import ./letters { max_teams }
import ./requests
import ./roles { RoleName }
import ./state { database, State }

pub fn add_routes(edit router: http.Router<Text>) {
  router.with(requests.whole_circular, group => {
    group.read("GET /circulars", list)
    group.write("POST /circulars", create)
    group.read("GET /circulars/:id", download)
    group.write("POST /circulars/:id/teams", share)
  })
}

data ListQuery is http.Query { from: Text = "" }
data Summary is Json { id: Text, title: Text, revision: Int }
data ListReply is Json { circulars: List<Summary>, next: Text? }

fn list(caller: SignedIn<Text>, request: Request, wanted: ListQuery) -> ListReply {
  claim before list_for(_, user_id, _) { user_id == caller.id }
  claim if succeeds {
    any list_for(_, _, _) returned reply { reply == result }
  }

  database.read(request, state => list_for(state, caller.id, wanted.from))
}

fn list_for(state: State, user_id: Str, from: Str) -> ListReply {
  // Each item is the title of a circular that the user may open, and their own role's revision.
  claim if succeeds {
    every item in result.circulars {
      state.circulars.row(item.id) is some(stored)
        and access.role_in(state, user_id, item.id) is some(role)
        and item.title == stored.title
        and item.revision == stored.revision(role)
    }
  }

  role_name = access.employee(state, user_id).role
  rows = state.circulars.all_with_key(it => it.role, role_name)
  page = rows.page(from, 100, (id, circular) => {
    role = try circular.role_named(role_name)
    Summary { id, title: circular.title, revision: circular.revision(role) }
  })

  ListReply { circulars: page.items, next: page.next }
}

data NewCircular is Json { title: Title, teams: List<RoleName>, text: Text }

fn create(caller: SignedIn<Text>, request: Request, new: NewCircular) -> Response {
  id = requests.random_id()
  database.write(request, caller, (state, tx) => {
    author = access.custodian(state, tx.user_id)
    check_teams(new.teams)
    requests.check_growth(0, new.text.size)
    circular = Circular(new.title, new.teams, requests.parse_text(new.text, new.teams))
    state.put_circular(id, circular, author.name, tx.now)
    Created(Summary { id, title: new.title, revision: 1 }).respond()
  })
}

fn check_teams(teams: [RoleName]) {
  error.check(
    teams.size <= max_teams,
    "A circular has at most {max_teams} teams.",
    code: "bad_teams",
  )
  error.check(Set.of(teams).size == teams.size, "A team is named twice.", code: "bad_teams")
  error.check(not teams.has(roles.custodian), "Custodians aren't a team.", code: "bad_teams")
}

pub data Download is Json {
  title: Text,
  teams: List<RoleName>,
  role: Text,
  revision: Int,
  text: Text,
}

fn download(caller: SignedIn<Text>, request: Request, id: Str) -> Download {
  claim before download_for(_, user_id, asked) { user_id == caller.id and asked == id }
  claim if succeeds {
    any download_for(_, _, _) returned reply { reply == result }
  }

  database.read(request, state => download_for(state, caller.id, id))
}

pub fn download_for(state: State, user_id: Str, id: Str) -> Download {
  // Whoever the circular is shared with gets it, as their own role's copy and revision.
  claim succeeds == (access.role_in(state, user_id, id) is not none)
  claim if succeeds {
    state.circulars.row(id) is some(stored)
      and access.role_in(state, user_id, id) is some(role)
      and result.text == stored.text_for(role)
      and result.revision == stored.revision(role)
  }

  visit = access.open(state, user_id, id)
  Download {
    title: visit.circular.title,
    teams: visit.circular.teams,
    role: visit.employee.role,
    revision: visit.revision(),
    text: visit.text(),
  }
}

data NewTeam is Json { team: RoleName }

fn share(caller: SignedIn<Text>, request: Request, id: Str, new: NewTeam) -> Response {
  database.write(request, caller, (state, tx) => {
    author = access.custodian(state, tx.user_id)
    var circular = error.found(state.circulars.get(id))
    check_teams(circular.teams + [new.team])
    circular.share_with(new.team)
    state.put_circular(id, circular, author.name, tx.now)
    http.empty(204)
  })
}
