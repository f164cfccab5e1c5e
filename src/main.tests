import server/scenarios { anonymous, kill, start }
import ./office { hire, log_in, try_hire }

fn with_server(scene: fn()) { scenarios.run(main, settings: office.administrator, scene) }

test "only the administrator adds staff, and they outlast a crash" with scenarios {
  with_server(() => {
    (admin, cora) = (log_in("admin"), hire("cora", "custodian"))
    expect try_hire(cora, "bob", "hr").status() == 403
    expect try_hire(anonymous(), "bob", "hr").status() == 401
    expect try_hire(admin, "bob", "Human Resources").status() == 400

    kill()
    start([])
    expect try_hire(admin, "cora", "hr").status() == 409
  })
}

test "the administrator lists staff, moves them and removes them" with scenarios {
  with_server(() => {
    admin = log_in("admin")
    id = try_hire(admin, "bob", "hr").text_at("id")
    bob = log_in("bob")
    expect bob.get("/staff").status() == 403
    expect bob.put("/staff/{id}", `{"role":"custodian"}`).status() == 403

    expect admin.put("/staff/{id}", `{"role":"finance"}`).status() == 204
    expect admin.get("/staff").contains(`"name":"bob","role":"finance"`)

    expect admin.delete("/staff/{id}").status() == 204
    expect admin.delete("/staff/{id}").status() == 404
    expect bob.post("/logout", "").status() == 401
    expect admin.get("/staff").int_at("staff.size") == 1
  })
}

test "staff replace the password that they were given" with scenarios {
  with_server(() => {
    bob = hire("bob", "hr")
    form = `{"old_password":"bob password","new_password":"only bob knows"}`
    expect bob.post("/password", form).status() == 200
    expect office.try_log_in("bob", "bob password").status() == 401
    expect office.try_log_in("bob", "only bob knows").status() == 200
  })
}
