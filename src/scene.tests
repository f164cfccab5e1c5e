// Helpers and sample texts for the tests in scenes/, which run the real server on a simulated
// network, disk and clock. The helpers all name a held save by its id.
import json
import server/scenarios { Reply, TestClient, anonymous, as_user }
import ./main

const administrator = ["ADMIN_NAME=admin", "ADMIN_PASSWORD=admin password"]

pub fn with_server(steps: fn()) { scenarios.run(main.main, settings: administrator, steps) }

pub fn try_log_in(name: Str, password: Str) -> Reply {
  anonymous().post("/login", json.object().put("name", name).put("password", password).finish())
}

pub fn log_in(name: Str) -> TestClient {
  as_user(name).with_login(try_log_in(name, "{name} password"))
}

pub fn try_hire(by: TestClient, name: Str, role: Str) -> Reply {
  body = json.object().put("name", name).put("password", "{name} password").put("role", role)
  by.post("/staff", body.finish())
}

pub fn hire(name: Str, role: Str) -> TestClient {
  expect try_hire(log_in("admin"), name, role).status() == 201
  log_in(name)
}

pub fn staff_id(name: Str) -> Text { try_log_in(name, "{name} password").text_at("id") }

// Has the administrator give someone another role.
pub fn move(name: Str, role: Str) {
  body = json.object().put("role", role).finish()
  expect log_in("admin").put("/staff/{staff_id(name)}", body).status() == 204
}

// Expects that a request was refused, and returns the status and the error's code.
pub fn refusal(reply: Reply) -> (Int, Text) {
  expect reply.status() >= 400
  (reply.status(), reply.text_at("error"))
}

pub fn try_draft(by: TestClient, teams: [Str], text: Str) -> Reply {
  body = json.object().put("title", "Pay 2027").put("teams", teams).put("text", text)
  by.post("/circulars", body.finish())
}

// A custodian, a member of each of three teams, and the path of a circular that they share.
pub data Office {
  custodian: TestClient,
  finance: TestClient,
  hr: TestClient,
  press: TestClient,
  path: Text,
}

pub fn Office.new(text: Str) -> Office {
  custodian = hire("cora", "custodian")
  id = try_draft(custodian, ["finance", "hr", "press"], text).text_at("id")
  (finance, hr, press) = (hire("fay", "finance"), hire("hal", "hr"), hire("pat", "press"))
  Office { custodian, finance, hr, press, path: "/circulars/{id}" }
}

pub fn Office.everyone(self) -> List<TestClient> { [@custodian, @finance, @hr, @press] }

pub fn Office.revisions(self) -> List<Int> { @everyone().map(client => @copy_of(client).0) }

// Returns the revision and the text that this client downloads.
pub fn Office.copy_of(self, client: TestClient) -> (Int, Text) {
  reply = client.get(@path)
  (reply.int_at("revision"), reply.text_at("text"))
}

pub fn save_as(client: TestClient, path: Str, role: Str, revision: Int, text: Str) -> Reply {
  client.put(
    path,
    json.object().put("role", role).put("revision", revision).put("text", text).finish(),
  )
}

// The role that each of the office's people was hired in.
pub table first_role(name: Str) -> Str {
  "cora" => "custodian"
  "fay"  => "finance"
  "hal"  => "hr"
  "pat"  => "press"
  else   => panic("they aren't in the office")
}

pub fn Office.save(self, client: TestClient, revision: Int, text: Str) -> Reply {
  save_as(client, @path, first_role(client.name), revision, text)
}

// Downloads the client's copy, replaces some of it, and sends it back.
pub fn Office.replace(self, client: TestClient, from: Str, to: Str) -> Reply {
  (revision, text) = @copy_of(client)
  expect text.contains(from)
  @save(client, revision, text.replace(from, to))
}

pub fn Office.feed(self, client: TestClient, after: Int) -> Reply {
  client.get("{@path}/changes?after={after}&role={first_role(client.name)}")
}

// Has the press office save this from revision 1, expects that it's held, and returns its id.
pub fn Office.hold(self, text: Str) -> Text { held_id(@save(@press, 1, text)) }

// Expects that a save was held.
pub fn held_id(reply: Reply) -> Text {
  expect reply.status() == 202
  reply.text_at("id")
}

pub fn Office.review(self, id: Str) -> Reply { @custodian.get("/held/{id}/review") }

// Expects that a save was held, and returns what its review lists as stranded, as JSON.
pub fn Office.stranded_by(self, reply: Reply) -> Text {
  @review(held_id(reply)).json_at("stranded")
}

// Has the custodian decide on a held save. With no revision, that's as the circular is now.
pub fn Office.decide(
  self,
  id: Str,
  verdict: Str,
  revision: Int? = none,
  layout: Str? = none,
  drop: List<Int>? = none,
  note: Str? = none,
) -> Reply {
  var body =
    json.object().put("verdict", verdict).put("revision", revision else @copy_of(@custodian).0)
  if layout is some(text) { body = body.put("layout", text) }
  if drop is some(numbers) { body = body.put("drop", numbers) }
  if note is some(text) { body = body.put("note", text) }
  try_decide(@custodian, id, body.finish())
}

pub fn try_decide(by: TestClient, id: Str, body: Str) -> Reply {
  by.post("/held/{id}/decision", body)
}

// Returns a held save's status and note. A note that is null fails the test.
pub fn status_of(client: TestClient, id: Str) -> (Text, Text?) {
  reply = client.get("/held/{id}")
  if not reply.body.contains(`"note":`) { return (reply.text_at("status"), none) }
  (reply.text_at("status"), reply.text_at("note"))
}

// Has the press office delete the first line of `grades`, and returns the held save's id.
pub fn Office.delete_grade_a(self) -> Text { held_id(@replace(@press, "Grade A gets .\n", "")) }

pub const april = """
  Pay rises by ⟦finance|3.25%⟧ from April.
  ⟦hr|Twelve posts will close.
  ⟧Leave is unchanged.

  """

pub const grades = "Grade A gets ⟦finance|£100⟧.\nGrade B gets ⟦hr|£200⟧.\nLeave is unchanged.\n"
pub const rise = "Pay rises by ⟦finance|3%⟧ from April.\nLeave is unchanged.\n"
pub const just_leave = "Leave is unchanged.\n"
pub const clerks = "Clerks get ⟦finance|3%⟧ from April.\n"
pub const overtime = "Overtime is paid at £18.\n"

// The press office deletes this line, so that its save is held.
pub const bonus = "Bonuses reach ⟦finance|£500⟧.\n"

pub const allowances = """
  1. The London allowance is ⟦finance|£4,100⟧ a year.
  2. Overtime is paid at ⟦finance|£19⟧ an hour.
  3. Send questions to the pay office.

  """

pub const pay_table = """
  Grade A: ⟦finance|£21,000⟧ a year
  Grade B: ⟦finance|£25,500⟧ a year
  Grade C: ⟦finance|£31,200⟧ a year

  """

pub const unfilled_table = "Grade A: TBC a year\nGrade B: TBC a year\nGrade C: TBC a year\n"

// The press office's copy of `pay_table`, reordered, and the review's layout for the second.
pub const c_first = "Grade C:  a year\nGrade A:  a year\nGrade B:  a year\n"
pub const without_b = "Grade C:  a year\nGrade A:  a year\n"
pub const without_b_layout = "⟦2⟧Grade C: ⟦finance|£31,200⟧ a year\nGrade A: ⟦1⟧ a year\n"

pub const points = """
  Point 1 | 21,000 | 23,000 | ⟦finance|£900⟧
  Point 2 | 24,000 | 26,000 | ⟦finance|£950⟧

  """

pub const closures = "Pay rises in April.\n⟦hr|Twelve posts will close.⟧\nLeave is unchanged.\n"
pub const spaced = "Pay rises in April.\n\n⟦hr|Twelve posts will close.⟧\n\nLeave is unchanged.\n"

pub const two_passages = """
  Pay is due in May.
  ⟦hr|Redundancies:
  40 posts go in Leeds.⟧
  Leave is unchanged.
  ⟦hr|The depot closes in June.
  Tell nobody.⟧
  End.

  """
