// What someone can learn or do from outside a passage or a circular. The tests that run in two
// worlds have the outsiders try every route, and fail if they're sent anything different.
import server/access_test { Customer }
import server/request_search
import server/scenarios { anonymous }
import server/two_worlds
import /src/scene {
  Office, grades, hire, just_leave, log_in, pay_table, rise, save_as, staff_id, try_decide,
  try_draft, with_server, without_b, without_b_layout,
}

// two_worlds can't make these requests up by itself.
fn try_forbidden_writes(office: Office, id: Str) {
  fay = staff_id("fay")
  for client in [office.press, office.hr, anonymous()] {
    status = if client.name == "guest" { 401 } else { 403 }
    expect client.delete("/staff/{fay}").status() == status
    expect try_decide(client, id, `{"verdict":"keep","revision":1}`).status() == status
  }
}

// For access_test and request_search, a "customer" is a team with a circular of its own. They find
// each route by themselves, and copy the requests that are sent here.
fn set_up_team(name: Str) -> Customer {
  (admin, editor, spare) = (log_in("admin"), hire(name, name), hire("{name}-spare", name))
  text = "{name} gets ⟦custodian|£100⟧.\n{name} has ⟦{name}|leave⟧.\n"
  path = "/circulars/{try_draft(admin, [name], text).text_at("id")}"
  expect admin.post("{path}/teams", `{"team":"audit"}`).status() == 204

  edited = "{name} gets .\n{name} has ⟦{name}|no leave⟧.\n"
  expect save_as(editor, path, name, 1, edited).status() == 200
  decided = save_as(editor, path, name, 2, "").text_at("id")
  expect try_decide(admin, decided, `{"verdict":"reject","revision":2}`).status() == 204
  expect save_as(editor, path, name, 2, "Nothing").status() == 202

  spare_id = staff_id("{name}-spare")
  Customer {
    people: [editor],
    staff: [admin],
    staff_only: [
      "/staff/*", "POST /circulars", "/circulars/:id/teams", "/held/:id/review",
      "/held/:id/decision",
    ],
    leavers: [(spare, admin.new_request("DELETE", "/staff/{spare_id}", ""))],
  }
}

test "outsiders can't tell that a passage was edited" with scenarios {
  set_time_limit(5m)
  two_worlds.run(with_server, worlds => {
    office = Office(grades)
    (_, stale) = office.copy_of(office.press)
    _ = worlds.secretly(
      owner: office.finance,
      outsiders: [office.press, office.hr, anonymous()],
      () => {
        office.replace(office.finance, "£100⟧.", "£2,500 and a car⟧.⟦finance| Tell nobody.⟧")
      },
    )

    expect office.replace(office.hr, "unchanged", "longer").status() == 200
    expect office.save(office.press, 1, stale.replace("B gets", "B earns")).status() == 200
    expect office.save(office.press, 1, stale.replace("unchanged", "shorter")).status() == 409
    try_forbidden_writes(office, office.delete_grade_a())
    worlds.also_get(["press", "hr"].map(role => "{office.path}/changes?after=1&role={role}"))
  })
}

test "outsiders can't tell what became of a stranded passage" with scenarios {
  set_time_limit(5m)
  two_worlds.run(with_server, worlds => {
    office = Office(grades)
    id = office.delete_grade_a()
    _ = worlds.secretly_either(
      owner: office.finance,
      outsiders: [office.press, anonymous()],
      () => office.decide(id, "keep"),
      () => office.decide(id, "remove"),
    )

    try_forbidden_writes(office, id)
  })
}

test "outsiders can't tell where stranded passages were placed, or which were dropped"
    with scenarios {
  set_time_limit(5m)
  two_worlds.run(with_server, worlds => {
    office = Office(pay_table + "⟦hr|Unions know.⟧\n")
    id = office.hold(without_b + "\n")
    moved = without_b_layout.replace("⟦1⟧", "").replace("⟦2⟧", "") + "⟦hr|Unions ⟦2⟧know.⟧\n"
    _ = worlds.secretly_either(
      owner: office.finance,
      outsiders: [office.press, office.hr, anonymous()],
      () => office.decide(id, "place", 1),
      () => office.decide(id, "place", 1, moved, drop: [1]),
    )

    expect office.revisions() == [2, 2, 2, 2]
    try_forbidden_writes(office, id)
    worlds.also_get(["press", "hr"].map(role => "{office.path}/changes?after=1&role={role}"))
  })
}

test "outsiders can't tell what the passages in a note say" with scenarios {
  set_time_limit(5m)
  two_worlds.run(with_server, worlds => {
    office = Office(rise)
    id = office.hold(just_leave)
    _ = worlds.secretly_either(
      owner: office.custodian,
      outsiders: [office.press, office.hr, anonymous()],
      () => office.decide(id, "reject", 1, note: rise),
      () => office.decide(id, "reject", 1, note: rise.replace("finance|3%", "custodian|a tenth")),
    )

    try_forbidden_writes(office, id)
    worlds.also_get(["/held/{id}"])
  })
}

test "each route keeps one team out of another's circulars" with scenarios {
  set_time_limit(5m)
  access_test.run(with_server, set_up_team)
}

test "no sequence of requests breaks a rule" (seed: request_search.Seed) with scenarios {
  request_search.run(with_server, seed, set_up_team)
}
