// Staff, their passwords, and what happens when they move to another role.
import json
import server/scenarios { anonymous, kill, start }
import /src/scene {
  Office, april, hire, log_in, move, refusal, save_as, try_draft, try_hire, try_log_in, with_server,
}

test "only the administrator adds staff, and they outlast a crash" with scenarios {
  with_server(() => {
    (admin, cora) = (log_in("admin"), hire("cora", "custodian"))
    expect try_hire(cora, "bob", "hr").status() == 403
    expect try_hire(anonymous(), "bob", "hr").status() == 401
    expect try_hire(admin, "bob", "Human Resources").status() == 400

    kill()
    start([])
    expect try_hire(admin, "cora", "hr").status() == 409
  })
}

test "the administrator lists staff, moves them and removes them" with scenarios {
  with_server(() => {
    admin = log_in("admin")
    id = try_hire(admin, "bob", "hr").text_at("id")
    bob = log_in("bob")
    expect bob.get("/staff").status() == 403
    expect bob.put("/staff/{id}", `{"role":"custodian"}`).status() == 403

    expect admin.put("/staff/{id}", `{"role":"finance"}`).status() == 204
    expect admin.get("/staff").contains(`"name":"bob","role":"finance"`)

    expect admin.delete("/staff/{id}").status() == 204
    expect admin.delete("/staff/{id}").status() == 404
    expect bob.post("/logout", "").status() == 401
    expect admin.get("/staff").int_at("staff.size") == 1
  })
}

test "staff replace the password that they were given" with scenarios {
  with_server(() => {
    bob = hire("bob", "hr")
    form = `{"old_password":"bob password","new_password":"only bob knows"}`
    expect bob.post("/password", form).status() == 200
    expect try_log_in("bob", "bob password").status() == 401
    expect try_log_in("bob", "only bob knows").status() == 200
  })
}

test "someone who moves to another team loses their old team's passages" with scenarios {
  with_server(() => {
    office = Office(april)
    move("fay", "press")
    expect office.copy_of(office.finance) == office.copy_of(office.press)
  })
}

test "a filtered copy doesn't delete the passages that its editor has since been let into"
    with scenarios {
  with_server(() => {
    office = Office(april)
    (revision, filtered) = office.copy_of(office.press)
    move("pat", "custodian")

    reply = office.save(office.press, revision, filtered.replace("April", "May"))
    expect office.copy_of(office.custodian) == (1, april)
    expect reply.status() == 409 and reply.text_at("error") == "role_changed"
  })
}

test "a filtered copy that a custodian sends doesn't delete what was hidden from it"
    with scenarios {
  with_server(() => {
    (office, sent) =
      (Office("Pay rises by ⟦finance|3%⟧ from April.\n"), "Pay rises by  from May.\n")
    unnamed = json.object().put("revision", 1).put("text", sent).finish()
    for client in [office.custodian, office.press] {
      expect refusal(client.put(office.path, unnamed)) == (400, "bad_request")
    }

    expect refusal(save_as(office.custodian, office.path, "press", 1, sent))
      == (409, "role_changed")
    for client in office.everyone() { expect office.copy_of(client).0 == 1 }

    expect save_as(office.press, office.path, "press", 1, sent).status() == 200
    expect office.copy_of(office.finance).1 == "Pay rises by ⟦finance|3%⟧ from May.\n"

    feed = "{office.path}/changes"
    expect refusal(office.press.get("{feed}?after=1")) == (400, "bad_request")
    expect refusal(office.press.get("{feed}?after=1&role=hr")) == (409, "role_changed")
    for (query, size) in [("?after=1&role=press", 1), ("?after=0", 2), ("", 2)] {
      expect office.press.get(feed + query).int_at("entries.size") == size
    }
  })
}

test "whatever roles someone moves between, one's revision is never taken for another's"
    with scenarios {
  set_time_limit(5m)
  all_roles: List<Str> = ["custodian", "finance", "press"]
  from = each(all_roles)
  to = each(all_roles.filter(role => role != from))
  with_server(() => {
    (office, mo) = (Office(april), hire("mo", from))
    expect office.replace(office.finance, "3.25%", "4%").status() == 200
    expect office.replace(office.hr, "April", "May").status() == 200
    (revision, text) = office.copy_of(mo)

    // The role in between can't open the circular.
    for role in ["legal", to] { move("mo", role) }
    expect office.replace(office.hr, "unchanged", "longer").status() == 200

    before = office.copy_of(office.custodian)
    feed = "{office.path}/changes?after={revision}"
    unnamed = json.object().put("revision", revision).put("text", "Draft\n" + text).finish()
    for reply in [mo.put(office.path, unnamed), mo.get(feed)] {
      expect refusal(reply) == (400, "bad_request")
    }

    for reply in [
      save_as(mo, office.path, from, revision, "Draft\n" + text),
      mo.get("{feed}&role={from}"),
    ] {
      expect refusal(reply) == (409, "role_changed")
    }

    expect office.copy_of(office.custodian) == before

    (latest, fresh) = office.copy_of(mo)
    expect save_as(mo, office.path, to, latest, "Draft\n" + fresh).status() == 200
    expect office.copy_of(office.custodian).1 == "Draft\n" + before.1
    expect mo.get("{office.path}/changes?after={latest}&role={to}").json_at("patch")
      == `[{"at":0,"remove":0,"insert":"Draft\n"}]`
  })
}

test "a revision needs its role even if it can only be the present role's" with scenarios {
  with_server(() => {
    office = Office(april)
    (_, text) = office.copy_of(office.press)
    for role in ["", `"role":null,`] {
      body = "\{{role}\"revision\":1,\"text\":{json.quote("Draft\n" + text)}}"
      expect refusal(office.press.put(office.path, body)) == (400, "bad_request")

      // This one would be held.
      body_to_hold = "\{{role}\"revision\":1,\"text\":\"\"}"
      expect refusal(office.press.put(office.path, body_to_hold)) == (400, "bad_request")
    }

    expect refusal(office.press.get("{office.path}/changes?after=1&role=")) == (400, "bad_request")
    expect office.copy_of(office.custodian) == (1, april)
    expect office.custodian.get("/held").int_at("held.size") == 0

    move("hal", "hr")
    move("pat", "finance")
    expect office.replace(office.hr, "April", "May").status() == 200
    (revision, fresh) = office.copy_of(office.press)
    edited = fresh.replace("3.25%", "4%")
    expect save_as(office.press, office.path, "finance", revision, edited).status() == 200
    expect office.press.get("{office.path}/changes").status() == 200
  })
}

test "a custodian who moves to a team isn't sent a custodian's reply again" with scenarios {
  with_server(() => {
    retrying = hire("cora", "custodian").with_header("idempotency-key", "k")
    expect try_draft(retrying, ["hr"], "Pay").status() == 201
    move("cora", "press")

    repeat = try_draft(retrying, ["hr"], "Pay")
    expect repeat.text_at("error") == "already_done" and not repeat.contains("Pay 2027")
  })
}
