// Helpers for the scenes, which run the real server on a simulated network, disk and clock.
import json
import server/scenarios { Reply, TestClient, anonymous, as_user }

pub const administrator = ["ADMIN_NAME=admin", "ADMIN_PASSWORD=admin password"]

pub fn try_log_in(name: Str, password: Str) -> Reply {
  anonymous().post("/login", json.object().put("name", name).put("password", password).finish())
}

pub fn log_in(name: Str) -> TestClient {
  as_user(name).with_login(try_log_in(name, "{name} password"))
}

pub fn try_hire(by: TestClient, name: Str, role: Str) -> Reply {
  body = json.object().put("name", name).put("password", "{name} password").put("role", role)
  by.post("/staff", body.finish())
}

pub fn hire(name: Str, role: Str) -> TestClient {
  expect try_hire(log_in("admin"), name, role).status() == 201
  log_in(name)
}
