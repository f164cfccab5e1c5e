// Drafting a circular, sharing it with teams and downloading it.
import server/scenarios { anonymous }
import /src/scene { Office, april, hire, log_in, try_draft, with_server }

test "each role downloads its own copy" with scenarios {
  with_server(() => {
    office = Office(april)
    expect office.copy_of(office.custodian) == (1, april)
    expect office.copy_of(office.press) == (1, "Pay rises by  from April.\nLeave is unchanged.\n")
    expect office.copy_of(office.finance)
      == (1, "Pay rises by ⟦finance|3.25%⟧ from April.\nLeave is unchanged.\n")
    expect anonymous().get(office.path).status() == 401
  })
}

test "a team finds a circular only once a custodian shares it" with scenarios {
  with_server(() => {
    (office, legal) = (Office(april), hire("lee", "legal"))
    expect legal.get(office.path).status() == 404
    expect legal.get("/circulars").int_at("circulars.size") == 0
    expect office.hr.post("{office.path}/teams", `{"team":"legal"}`).status() == 403

    expect office.custodian.post("{office.path}/teams", `{"team":"legal"}`).status() == 204
    expect office.copy_of(legal) == office.copy_of(office.press)
    expect legal.get("/circulars").text_at("circulars.0.title") == "Pay 2027"
    expect office.custodian.post("{office.path}/teams", `{"team":"legal"}`).status() == 400
  })
}

test "a circular has up to 16 teams" with scenarios {
  with_server(() => {
    (admin, names) = (log_in("admin"), List.filled_by(17, i => "t{i}"))
    teams = names.map(name => name[..])
    expect try_draft(admin, teams, "Pay").text_at("error") == "bad_teams"
    id = try_draft(admin, teams[..16], "Pay").text_at("id")
    expect admin.post("/circulars/{id}/teams", `{"team":"t16"}`).text_at("error") == "bad_teams"
  })
}

test "a bad draft is refused" with scenarios {
  with_server(() => {
    admin = log_in("admin")
    expect try_draft(hire("hal", "hr"), ["hr"], "Pay").status() == 403
    expect try_draft(admin, ["hr", "hr"], "Pay").text_at("error") == "bad_teams"
    expect try_draft(admin, ["custodian"], "Pay").text_at("error") == "bad_teams"
    expect try_draft(admin, ["hr"], "a".repeat(200_001)).status() == 413
    expect try_draft(admin, ["hr"], "Pay\n⟦hr|3%").text_at("message")
      == "On line 2, a passage isn't closed."
    expect admin.get("/circulars").int_at("circulars.size") == 0
  })
}
