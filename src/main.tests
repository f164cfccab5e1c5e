import json
import tasks
import server/access_test { Customer }
import server/request_search
import server/scenarios { Reply, anonymous, kill, start }
import server/two_worlds
import /src/scene {
  Office, c_first, grades, hire, just_leave, log_in, move, pay_table, refusal, rise, save_as,
  staff_id, status_of, try_decide, try_draft, two_passages, with_server, without_b,
  without_b_layout,
}

test "the review has a tag for each stranded figure, in its own row if that's left" with scenarios {
  with_server(() => {
    office = Office(pay_table)
    sorted = office.review(office.hold(c_first))
    expect sorted.text_at("layout")
      == "Grade C: ⟦1⟧ a year\nGrade A: ⟦finance|£21,000⟧ a year\nGrade B: ⟦finance|£25,500⟧ a year\n"
    expect sorted.json_at("tags") == `[{"tag":1,"line":3,"followed":true}]`

    shortened = office.review(office.hold(without_b))
    expect shortened.json_at("stranded") == `["⟦finance|£21,000⟧","⟦finance|£25,500⟧"]`
    expect shortened.text_at("layout") == without_b_layout
    expect shortened.json_at("tags")
      == `[{"tag":1,"line":1,"followed":true},{"tag":2,"line":2,"followed":false}]`
  })
}

test "placing a sorted table puts each figure by its label, and outlasts a crash" with scenarios {
  with_server(() => {
    office = Office(pay_table)
    id = office.hold(c_first)
    placed = office.review(id).text_at("layout").replace("⟦1⟧", "⟦finance|£31,200⟧")
    expect office.decide(id, "place", 1).status() == 204
    expect office.copy_of(office.finance) == (2, placed)

    kill()
    start([])
    expect office.copy_of(office.finance) == (2, placed) and office.revisions() == [2, 2, 2, 2]
    expect office.copy_of(office.press).1 == c_first and office.copy_of(office.hr).1 == c_first
    expect office.press.get("/held/{id}").text_at("status") == "accepted"
    expect refusal(office.decide(id, "place", 2)) == (409, "already_decided")
    expect refusal(office.save(office.finance, 1, pay_table.replace("31,200", "32,000")))
      == (409, "conflict")
  })
}

test "placing needs the present revision, and moves the present wording" with scenarios {
  with_server(() => {
    office = Office(pay_table)
    id = office.hold(c_first)
    expect office.review(id).int_at("revision") == 1
    expect office.replace(office.finance, "31,200", "32,000").status() == 200
    expect refusal(office.decide(id, "place", 1)) == (409, "stale_review")
    expect refusal(office.decide(id, "place", 1, each("nonsense", "⟧"))) == (409, "stale_review")
    expect office.decide(id, "place", 2).status() == 204
    expect office.copy_of(office.finance).1.lines()[0] == "Grade C: ⟦finance|£32,000⟧ a year"
  })
}

test "placing drops just the figures that are named, and a slip changes nothing" with scenarios {
  with_server(() => {
    office = Office(pay_table)
    id = office.hold(without_b)
    expect_bad_layout(
      office.decide(id, "place", 1, drop: [2, 2]),
      "Tag 2 is placed or dropped more than once.",
    )
    for number in [0, 3, -1, Int.min_value(), Int.max_value()] {
      expect_bad_layout(
        office.decide(id, "place", 1, drop: [number]),
        "The review has no tag {number}.",
      )
    }

    changed = "the wording or its readers aren't those of the review."
    for (from, to, message) in [
      ("⟦2⟧", "", "Tag 2 is neither placed nor dropped."),
      ("⟦2⟧", "⟦1⟧⟦2⟧", "Tag 1 is placed or dropped more than once."),
      ("⟦2⟧", "⟦2⟧⟦3⟧", "The review has no tag 3."),
      ("£31,200", "£31,300", "On line 1, {changed}"),
      ("⟦finance|£31,200⟧", "£31,200", "On line 1, {changed}"),
      ("finance", "finance,hr", "On line 1, {changed}"),
      ("⟦1⟧ a year", "⟦1⟧ yearly", "On line 2, {changed}"),
      ("⟦1⟧ a year\n", "⟦1⟧ a year", "On line 2, {changed}"),
      ("⟦1⟧ a year\n", "⟦1⟧ a year\n\n", "On line 3, {changed}"),
      ("⟦1⟧", "⟦1⟧⟧", "On line 2, a passage is closed that wasn't opened."),
    ] {
      expect_bad_layout(office.decide(id, "place", 1, without_b_layout.replace(from, to)), message)
    }

    expect_bad_layout(
      office.decide(id, "place", 1, without_b_layout, [2]),
      "Tag 2 is placed or dropped more than once.",
    )

    for verdict in ["keep", "remove", "reject"] {
      for field in [`"drop":[2]`, `"drop":[]`, `"layout":""`] {
        body = "\{\"verdict\":\"{verdict}\",\"revision\":1,{field}}"
        expect refusal(try_decide(office.custodian, id, body)) == (400, "bad_request")
      }
    }

    expect try_decide(office.press, id, `{"verdict":"place","revision":1}`).status() == 403
    expect office.revisions() == [1, 1, 1, 1]
      and office.press.get("/held/{id}").text_at("status") == "held"

    expect office.decide(id, "place", 1, drop: [2]).status() == 204
    expect office.copy_of(office.finance).1
      == "Grade C: ⟦finance|£31,200⟧ a year\nGrade A: ⟦finance|£21,000⟧ a year\n"
  })
}

fn expect_bad_layout(reply: Reply, message: Str) {
  expect refusal(reply) == (400, "bad_layout") and reply.text_at("message") == message
}

test "a figure follows its paragraph when that's moved and renumbered" with scenarios {
  with_server(() => {
    (leave, hours) = ("Leave is unchanged.\n", "Hours stay at 37 a week for all staff.\n")
    office = Office("1. {leave}2. {hours}3. Overtime is ⟦finance|£19⟧ an hour.\n")
    id = office.hold("1. Overtime is  an hour.\n2. {leave}3. {hours}")
    expect office.review(id).json_at("tags") == `[{"tag":1,"line":3,"followed":true}]`
    expect office.decide(id, "place", 1).status() == 204
    expect office.copy_of(office.finance).1
      == "1. Overtime is ⟦finance|£19⟧ an hour.\n2. {leave}3. {hours}"
  })
}

test "a custodian moves a tag that couldn't follow its line" with scenarios {
  with_server(() => {
    office = Office("London\nClerk: ⟦finance|£900⟧\nLeeds\nClerk: ⟦finance|£700⟧\n")
    id = office.hold("Leeds\nClerk: \nLondon\nClerk: \n")
    expect office.review(id).json_at("tags") == `[{"tag":1,"line":2,"followed":false}]`
    expect office.review(id).text_at("layout")
      == "⟦1⟧Leeds\nClerk: ⟦finance|£700⟧\nLondon\nClerk: \n"

    figure = each("⟦finance|£700⟧", "⟦custodian, finance|£7⟧⟦hr|⟧⟦finance|00⟧")
    expect office.decide(id, "place", 1, "Leeds\nClerk: {figure}\nLondon\nClerk: ⟦1⟧\n").status()
      == 204
    expect office.copy_of(office.finance).1
      == "Leeds\nClerk: ⟦finance|£700⟧\nLondon\nClerk: ⟦finance|£900⟧\n"
  })
}

test "a figure that is placed in another passage keeps its own readers" with scenarios {
  with_server(() => {
    rest = "Leave is unchanged.\nHours stay at 37. "
    office = Office("The reserve is ⟦finance|£2m⟧ now.\n{rest}⟦hr|Unions know of the fund.⟧\n")
    id = office.hold("{rest}\n")
    expect office.decide(id, "place", 1, "{rest}⟦hr|Unions know of the ⟦1⟧fund.⟧\n").status() == 204
    expect office.copy_of(office.custodian).1
      == "{rest}⟦hr|Unions know of the ⟧⟦finance|£2m⟧⟦hr|fund.⟧\n"
    expect office.copy_of(office.hr) == (2, "{rest}⟦hr|Unions know of the fund.⟧\n")
  })
}

test "with nothing stranded, placing is the same as keeping" with scenarios {
  with_server(() => {
    office = Office(grades)
    id = office.replace(office.finance, "⟦finance|£100⟧", "£100").text_at("id")
    kept = office.review(id).text_at("text_if_kept")
    expect office.decide(id, "place").status() == 204
    expect office.copy_of(office.custodian).1 == kept and office.revisions() == [2, 2, 2, 2]
  })
}

test "a note is for the save's author and the custodians, and outlasts a crash" with scenarios {
  with_server(() => {
    (office, note) = (Office(rise), "Please keep the first sentence.")
    id = office.hold(just_leave)
    expect status_of(office.press, id) == ("held", none)
    expect office.decide(id, "reject", 1, note: note).status() == 204
    if each(false, true) {
      kill()
      start([])
    }

    expect refusal(office.decide(id, "reject", 1, note: "Or not.")) == (409, "already_decided")
    for client in [office.press, office.custodian] {
      expect status_of(client, id) == ("rejected", note)
    }

    for client in [office.hr, hire("pia", "press")] {
      expect client.get("/held/{id}").status() == 404
    }

    expect office.revisions() == [1, 1, 1, 1]
  })
}

test "each verdict that accepts a save takes a note, which no copy or feed shows" with scenarios {
  (verdict, left) = each((`"remove"`, ""), (`"keep"`, "⟦finance|3%⟧"), (`"place","drop":[1]`, ""))

  with_server(() => {
    office = Office(rise)
    id = office.hold(just_leave)
    body = `{"revision":1,"note":"Agreed.\n  Ask first next time. ","verdict":` + verdict + "}"
    expect try_decide(office.custodian, id, body).status() == 204
    expect status_of(office.press, id) == ("accepted", "Agreed.\n  Ask first next time. ")
    for client in office.everyone() {
      seen = if client.name is "cora" | "fay" { left } else { "" }
      expect office.copy_of(client) == (2, seen + just_leave)
      for after in 0..=1 {
        feed = office.feed(client, after)
        expect feed.status() == 200 and not feed.contains("Agreed")
      }
    }
  })
}

test "a note is text of 1 to 2,000 characters" with scenarios {
  note = each("£".repeat(2000), " ")
  with_server(() => {
    office = Office(rise)
    id = office.hold(just_leave)
    for bad in [`""`, "7", `["a"]`, json.quote("£".repeat(2001))] {
      body = `{"verdict":"reject","revision":1,"note":` + bad + "}"
      expect refusal(try_decide(office.custodian, id, body)) == (400, "bad_request")
      expect status_of(office.press, id) == ("held", none)
    }

    expect office.decide(id, "reject", 1, note: note).status() == 204
    expect status_of(office.press, id) == ("rejected", note)
  })
}

test "a null note counts as left out, and none can be added later" with scenarios {
  with_server(() => {
    office = Office(rise)
    id = office.hold(just_leave)
    body = `{"verdict":"reject","revision":1,"note":null}`
    expect try_decide(office.custodian, id, body).status() == 204
    expect status_of(office.press, id) == ("rejected", none)
    expect refusal(office.decide(id, "reject", 1, note: "Too late.")) == (409, "already_decided")
    expect status_of(office.press, id) == ("rejected", none)
  })
}

test "a refused decision's note isn't kept" with scenarios {
  with_server(() => {
    office = Office(rise)
    id = office.hold(just_leave)
    expect office.replace(office.finance, "3%", "4%").status() == 200
    expect refusal(office.decide(id, "remove", 1, note: "First.")) == (409, "stale_review")
    body = `{"verdict":"place","revision":2,"layout":"Leave is unchanged.\n","note":"Second."}`
    expect refusal(try_decide(office.custodian, id, body)) == (400, "bad_layout")
    expect status_of(office.press, id) == ("held", none)
    expect office.decide(id, "remove").status() == 204
    expect status_of(office.press, id) == ("accepted", none)
  })
}

test "a save that is sent again doesn't get the rejected one's note" with scenarios {
  with_server(() => {
    office = Office(rise)
    id = office.hold(just_leave)
    body = `{"verdict":"reject","revision":1,"note":"Mine."}`
    expect try_decide(office.press, id, body).status() == 403
    expect office.decide(id, "reject", 1, note: "Not yet.").status() == 204
    again = office.hold(just_leave)
    expect again != id and status_of(office.press, again) == ("held", none)
    expect status_of(office.press, id) == ("rejected", "Not yet.")
  })
}

test "a pasted passage shows only while the author's present role may read it" with scenarios {
  with_server(() => {
    (office, note) = (Office(rise), "Keep: Pay rises by ⟦finance|3%⟧ from ⟦press|April⟧.")
    id = office.hold(just_leave)
    expect office.decide(id, each("reject", "remove"), 1, note: note).status() == 204
    for (role, seen) in [
      ("press", "Keep: Pay rises by  from ⟦press|April⟧."),
      ("finance", "Keep: Pay rises by ⟦finance|3%⟧ from ."),
      ("custodian", note),
      ("legal", "Keep: Pay rises by  from ."),
    ] {
      move("pat", role)
      expect status_of(office.press, id).1 == seen
    }
  })
}

test "a line that is pasted from within a passage is hidden, but a right guess at one isn't"
    with scenarios {
  with_server(() => {
    office = Office(rise.replace("3%", "grade:\nA 3%\nB 4%\nC 5%"))
    id = office.hold(just_leave + "B 3%\nB 4%\n")
    note = "It has:\nA 3%\nYou added:\nB 3%\nB 4%"
    expect office.decide(id, "reject", 1, note: note).status() == 204
    expect status_of(office.press, id).1 == "It has:\nYou added:\nB 3%\nB 4%"
    expect status_of(office.custodian, id).1 == note
  })
}

test "a pasted line stays hidden if its passage is edited after the review" with scenarios {
  (verdict, revision) = each(("reject", 1), ("remove", 2))
  with_server(() => {
    office = Office(rise + "⟦finance|Reserve:\nWe can go to 5.5%.\nTell nobody.⟧\n")
    (id, note) = (office.hold(just_leave + "\n"), "See:\nWe can go to 5.5%.\nThanks")
    expect office.replace(office.finance, "5.5%.", "5.5%, at a push.").status() == 200
    if each(false, true) {
      kill()
      start([])
    }

    expect office.decide(id, verdict, revision, note: note).status() == 204
    expect status_of(office.press, id).1 == "See:\nThanks"
    expect status_of(office.custodian, id).1 == note
  })
}

test "a hidden line is left out if it's run into another, or pasted after a mark" with scenarios {
  (note, seen) = each(
    ("40 posts go in Leeds.The depot closes in June.", ""),
    (
      "Ask first.\n> Pay is due in May.\n> 40 posts go in Leeds.",
      "Ask first.\n> Pay is due in May.\n> ",
    ),
  )

  with_server(() => {
    office = Office(two_passages)
    id = office.hold("Pay is due in May.\nEnd.\n")
    expect office.decide(id, each("reject", "keep"), 1, note: note).status() == 204
    expect status_of(office.press, id).1 == seen and status_of(office.custodian, id).1 == note
  })
}

// two_worlds can't make these requests up by itself.
fn try_forbidden_writes(office: Office, id: Str) {
  fay = staff_id("fay")
  for client in [office.press, office.hr, anonymous()] {
    status = if client.name == "guest" { 401 } else { 403 }
    expect client.delete("/staff/{fay}").status() == status
    expect try_decide(client, id, `{"verdict":"keep","revision":1}`).status() == status
  }
}

test "outsiders can't tell that a passage was edited" with scenarios {
  set_time_limit(5m)
  two_worlds.run(with_server, worlds => {
    office = Office(grades)
    (_, stale) = office.copy_of(office.press)
    _ = worlds.secretly(
      owner: office.finance,
      outsiders: [office.press, office.hr, anonymous()],
      () => {
        office.replace(office.finance, "£100⟧.", "£2,500 and a car⟧.⟦finance| Tell nobody.⟧")
      },
    )

    expect office.replace(office.hr, "unchanged", "longer").status() == 200
    expect office.save(office.press, 1, stale.replace("B gets", "B earns")).status() == 200
    expect office.save(office.press, 1, stale.replace("unchanged", "shorter")).status() == 409
    try_forbidden_writes(office, office.delete_grade_a())
    worlds.also_get(["press", "hr"].map(role => "{office.path}/changes?after=1&role={role}"))
  })
}

test "outsiders can't tell what became of a stranded passage" with scenarios {
  set_time_limit(5m)
  two_worlds.run(with_server, worlds => {
    office = Office(grades)
    id = office.delete_grade_a()
    _ = worlds.secretly_either(
      owner: office.finance,
      outsiders: [office.press, anonymous()],
      () => office.decide(id, "keep"),
      () => office.decide(id, "remove"),
    )

    try_forbidden_writes(office, id)
  })
}

test "outsiders can't tell where stranded passages were placed, or which were dropped"
    with scenarios {
  set_time_limit(5m)
  two_worlds.run(with_server, worlds => {
    office = Office(pay_table + "⟦hr|Unions know.⟧\n")
    id = office.hold(without_b + "\n")
    moved = without_b_layout.replace("⟦1⟧", "").replace("⟦2⟧", "") + "⟦hr|Unions ⟦2⟧know.⟧\n"
    _ = worlds.secretly_either(
      owner: office.finance,
      outsiders: [office.press, office.hr, anonymous()],
      () => office.decide(id, "place", 1),
      () => office.decide(id, "place", 1, moved, drop: [1]),
    )

    expect office.revisions() == [2, 2, 2, 2]
    try_forbidden_writes(office, id)
    worlds.also_get(["press", "hr"].map(role => "{office.path}/changes?after=1&role={role}"))
  })
}

test "outsiders can't tell what the passages in a note say" with scenarios {
  set_time_limit(5m)
  two_worlds.run(with_server, worlds => {
    office = Office(rise)
    id = office.hold(just_leave)
    _ = worlds.secretly_either(
      owner: office.custodian,
      outsiders: [office.press, office.hr, anonymous()],
      () => office.decide(id, "reject", 1, note: rise),
      () => office.decide(id, "reject", 1, note: rise.replace("finance|3%", "custodian|a tenth")),
    )

    try_forbidden_writes(office, id)
    worlds.also_get(["/held/{id}"])
  })
}

test "when placing races with a change to the figure, neither is lost or copied" with scenarios {
  with_server(() => {
    office = Office(pay_table)
    id = office.hold(c_first)
    statuses = simulate(only: [], () => tasks.map_index(3, i => {
      if i < 2 { return office.decide(id, "place", 1).status() }
      office.save(office.finance, 1, pay_table.replace("31,200", "32,000")).status()
    }))

    rows = pay_table.lines()
    expect statuses.sorted() == [200, 409, 409] or statuses.sorted() == [204, 409, 409]
    expect office.copy_of(office.finance).1
      == if statuses[2] == 200 {
        pay_table.replace("31,200", "32,000")
      } else {
        "{rows[2]}\n{rows[0]}\n{rows[1]}\n"
      }
  })
}

test "whatever fails as two decisions race, the one that is kept has its own note" with scenarios {
  set_time_limit(5m)
  with_server(() => {
    office = Office(rise)
    id = office.hold(just_leave)
    sent = [("remove", "Yes."), ("reject", "No.")]
    replies =
      simulate(() => tasks.map_index(2, i => office.decide(id, sent[i].0, 1, note: sent[i].1)))

    (status, note) = status_of(office.press, id)
    for i, reply in replies {
      if reply.end is :status(204) { expect note == sent[i].1 }
    }

    stored = office.copy_of(office.custodian)
    match status {
      "accepted" => expect note == "Yes." and stored == (2, just_leave)
      "rejected" => expect note == "No." and stored == (1, rise)
      else => expect status == "held" and note is none and stored == (1, rise)
    }
  })
}

// For access_test and request_search, a "customer" is a team with a circular of its own. They find
// each route by themselves, and copy the requests that are sent here.
fn set_up_team(name: Str) -> Customer {
  (admin, editor, spare) = (log_in("admin"), hire(name, name), hire("{name}-spare", name))
  text = "{name} gets ⟦custodian|£100⟧.\n{name} has ⟦{name}|leave⟧.\n"
  path = "/circulars/{try_draft(admin, [name], text).text_at("id")}"
  expect admin.post("{path}/teams", `{"team":"audit"}`).status() == 204

  edited = "{name} gets .\n{name} has ⟦{name}|no leave⟧.\n"
  expect save_as(editor, path, name, 1, edited).status() == 200
  decided = save_as(editor, path, name, 2, "").text_at("id")
  expect try_decide(admin, decided, `{"verdict":"reject","revision":2}`).status() == 204
  expect save_as(editor, path, name, 2, "Nothing").status() == 202

  spare_id = staff_id("{name}-spare")
  Customer {
    people: [editor],
    staff: [admin],
    staff_only: [
      "/staff/*", "POST /circulars", "/circulars/:id/teams", "/held/:id/review",
      "/held/:id/decision",
    ],
    leavers: [(spare, admin.new_request("DELETE", "/staff/{spare_id}", ""))],
  }
}

test "each route keeps one team out of another's circulars" with scenarios {
  set_time_limit(5m)
  access_test.run(with_server, set_up_team)
}

test "no sequence of requests breaks a rule" (seed: request_search.Seed) with scenarios {
  request_search.run(with_server, seed, set_up_team)
}
