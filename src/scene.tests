// Helpers for the scenes, which run the real server on a simulated network, disk and clock.
import json
import server/scenarios { Reply, TestClient, anonymous, as_user }

pub const administrator = ["ADMIN_NAME=admin", "ADMIN_PASSWORD=admin password"]

pub fn try_log_in(name: Str, password: Str) -> Reply {
  anonymous().post("/login", json.object().put("name", name).put("password", password).finish())
}

pub fn log_in(name: Str) -> TestClient {
  as_user(name).with_login(try_log_in(name, "{name} password"))
}

pub fn try_hire(by: TestClient, name: Str, role: Str) -> Reply {
  body = json.object().put("name", name).put("password", "{name} password").put("role", role)
  by.post("/staff", body.finish())
}

pub fn hire(name: Str, role: Str) -> TestClient {
  expect try_hire(log_in("admin"), name, role).status() == 201
  log_in(name)
}

pub fn try_draft(by: TestClient, teams: [Str], text: Str) -> Reply {
  body = json.object().put("title", "Pay 2027").put("teams", teams).put("text", text)
  by.post("/circulars", body.finish())
}

// A custodian, a member of each of three teams, and the path of a circular that they share.
pub data Office {
  custodian: TestClient,
  finance: TestClient,
  hr: TestClient,
  press: TestClient,
  path: Text,
}

pub fn Office.new(text: Str) -> Office {
  custodian = hire("cora", "custodian")
  id = try_draft(custodian, ["finance", "hr", "press"], text).text_at("id")
  (finance, hr, press) = (hire("fay", "finance"), hire("hal", "hr"), hire("pat", "press"))
  Office { custodian, finance, hr, press, path: "/circulars/{id}" }
}

// Returns the revision and the text that this client downloads.
pub fn Office.copy_of(self, client: TestClient) -> (Int, Text) {
  reply = client.get(@path)
  (reply.int_at("revision"), reply.text_at("text"))
}

pub fn save_as(client: TestClient, path: Str, role: Str, revision: Int, text: Str) -> Reply {
  client.put(
    path,
    json.object().put("role", role).put("revision", revision).put("text", text).finish(),
  )
}

// The role that each of the office's people was hired in.
pub table first_role(name: Str) -> Str {
  "cora" => "custodian"
  "fay"  => "finance"
  "hal"  => "hr"
  "pat"  => "press"
  else   => panic("they aren't in the office")
}

pub fn Office.save(self, client: TestClient, revision: Int, text: Str) -> Reply {
  save_as(client, @path, first_role(client.name), revision, text)
}

// Downloads the client's copy, replaces some of it, and sends it back.
pub fn Office.replace(self, client: TestClient, from: Str, to: Str) -> Reply {
  (revision, text) = @copy_of(client)
  expect text.contains(from)
  @save(client, revision, text.replace(from, to))
}

pub fn Office.feed(self, client: TestClient, after: Int) -> Reply {
  client.get("{@path}/changes?after={after}&role={first_role(client.name)}")
}

// Has the custodian decide on a held save, as the circular is now.
pub fn Office.decide(self, id: Str, verdict: Str) -> Reply {
  body = json.object().put("verdict", verdict).put("revision", @copy_of(@custodian).0)
  @custodian.post("/held/{id}/decision", body.finish())
}
