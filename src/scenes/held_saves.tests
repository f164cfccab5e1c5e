// A held save, from when it's queued until a custodian decides on it.
import tasks
import server/scenarios { kill, start }
import /src/scene {
  Office, april, bonus, grades, log_in, move, overtime, pay_table, refusal, save_as, staff_id,
  try_decide, try_draft, unfilled_table, with_server,
}

fn expect_only_rejection(office: Office, id: Str) {
  expect office.review(id).json_at("obstacle") == `"conflict"`
  for verdict in ["keep", "remove"] {
    reply = office.decide(id, verdict)
    expect reply.status() == 409 and reply.text_at("error") == "conflict"
  }

  expect office.decide(id, "reject").status() == 204
}

// Has HR make these edits in turn. After `held_after` of them, the press office saves `edited` from
// revision 1. Returns the held save's id.
fn hold_among(office: Office, edited: Str, edits: [(Str, Str)], held_after: Size) -> Text {
  for (from, to) in edits[..held_after] {
    expect office.replace(office.hr, from, to).status() == 200
  }

  id = office.save(office.press, 1, edited).text_at("id")
  expect office.save(office.press, 1, edited).text_at("id") == id

  kill()
  start([])
  for (from, to) in edits[held_after..] {
    expect office.replace(office.hr, from, to).status() == 200
  }

  id
}

test "a deletion that would strand a passage is held, and changes nothing" with scenarios {
  with_server(() => {
    office = Office(april)
    reply = office.save(office.press, 1, "Leave is unchanged.\n")
    id = reply.text_at("id")
    expect reply.status() == 202 and reply.body == `{"status":"held","id":"` + id + `"}`
    expect office.save(office.press, 1, "Leave is unchanged.\n").text_at("id") == id

    kill()
    start([])
    expect office.copy_of(office.custodian) == (1, april)
    for client in [office.custodian, office.press] {
      expect client.get("/held").int_at("held.size") == 1
      expect client.get("/held/{id}").text_at("status") == "held"
    }

    expect office.hr.get("/held").int_at("held.size") == 0
    expect office.hr.get("/held/{id}").status() == 404
  })
}

test "the same copy is another held save if its circular, base or team is another" with scenarios {
  with_server(() => {
    (office, rest) = (Office(april), "Leave is unchanged.\n")
    var ids = Set.of([office.save(office.press, 1, rest).text_at("id")])

    twin = try_draft(office.custodian, ["finance", "hr", "press"], april).text_at("id")
    expect ids.add(save_as(office.press, "/circulars/{twin}", "press", 1, rest).text_at("id"))

    expect office.replace(office.hr, "April", "May").status() == 200
    expect ids.add(office.save(office.press, 2, rest).text_at("id"))

    // The new team's copy is just like the old one's.
    expect office.custodian.post("{office.path}/teams", `{"team":"legal"}`).status() == 204
    move("pat", "legal")
    expect ids.add(save_as(office.press, office.path, "legal", 1, rest).text_at("id"))
  })
}

test "one editor can't flood the custodians' queue" with scenarios {
  with_server(() => {
    office = Office(april)
    for i in 0..20 {
      expect office.save(office.press, 1, "Draft {i}").status() == 202
    }

    expect office.save(office.press, 1, "Draft 20").text_at("error") == "too_many_held"
    expect office.save(office.hr, 1, "Draft 20").status() == 202
    expect office.replace(office.press, "April", "May").status() == 200
  })
}

test "only a custodian reviews a held save or decides on it" with scenarios {
  with_server(() => {
    office = Office(grades)
    id = office.delete_grade_a()
    review = office.review(id)
    expect review.json_at("concerns") == `["strands_passage"]`
    expect review.json_at("stranded") == `["⟦finance|£100⟧"]`
    expect review.text_at("text_if_kept")
      == grades.replace("Grade A gets ", "").replace("⟧.\nG", "⟧G")

    for client in [office.press, office.finance] {
      expect client.get("/held/{id}/review").status() == 403
      expect try_decide(client, id, `{"verdict":"remove","revision":1}`).status() == 403
    }
  })
}

test "a custodian keeps what is stranded, removes it, or rejects the save" with scenarios {
  rest = "Grade B gets ⟦hr|£200⟧.\nLeave is longer.\n"
  (verdict, status, text) = each(
    ("keep", "accepted", "⟦finance|£150⟧" + rest),
    ("remove", "accepted", copy rest),
    ("reject", "rejected", "Grade A gets ⟦finance|£150⟧.\n" + rest),
  )

  with_server(() => {
    office = Office(grades)
    id = office.delete_grade_a()

    // Work goes on while the save waits.
    expect office.replace(office.hr, "unchanged", "longer").status() == 200
    expect office.replace(office.finance, "100", "150").status() == 200

    expect office.decide(id, verdict).status() == 204
    expect office.copy_of(office.custodian).1 == text
    expect office.press.get("/held/{id}").text_at("status") == status
    expect office.custodian.get("/held").int_at("held.size") == 0
    expect office.decide(id, "keep").text_at("error") == "already_decided"
  })
}

test "a decision can't remove wording that the custodian hasn't reviewed" with scenarios {
  with_server(() => {
    office = Office(grades)
    id = office.delete_grade_a()
    expect office.review(id).int_at("revision") == 1
    expect office.replace(office.finance, "100", "100 plus a bonus").status() == 200
    expect office.decide(id, "remove", 1).text_at("error") == "stale_review"
  })
}

test "a held save can only be rejected once it conflicts or its author has left" with scenarios {
  obstacle = each("conflict", "author_left")
  with_server(() => {
    office = Office(grades)
    id = office.delete_grade_a()
    if obstacle == "conflict" {
      expect office.replace(office.hr, "A gets", "A earns").status() == 200
    } else {
      expect log_in("admin").delete("/staff/{staff_id("pat")}").status() == 204
    }

    review = office.review(id)
    expect review.text_at("obstacle") == obstacle
    expect review.json_at("layout") == "null" and review.json_at("tags") == "[]"
    expect office.decide(id, "keep").text_at("error") == obstacle
    expect refusal(office.decide(id, "place", review.int_at("revision"), "⟧", [9]))
      == (409, obstacle)
    expect office.decide(id, "reject").status() == 204
  })
}

test "a held save can only be rejected once its author has moved to another team" with scenarios {
  with_server(() => {
    office = Office(grades)
    id = office.delete_grade_a()
    move("pat", "hr")
    expect office.decide(id, "keep").text_at("error") == "author_left"
    expect office.decide(id, "reject").status() == 204
  })
}

test "when two decisions race, just one is made" with scenarios {
  with_server(() => {
    office = Office(grades)
    id = office.delete_grade_a()
    verdicts = ["remove", "reject"]
    statuses =
      simulate(only: [], () => tasks.map_index(2, i => office.decide(id, verdicts[i]).status()))
    expect statuses == [204, 409] or statuses == [409, 204]
    expect office.copy_of(office.custodian).1.contains("£100") == (statuses[1] == 204)
  })
}

test "a held new label conflicts with a later change to its row" with scenarios {
  with_server(() => {
    office = Office(pay_table)
    id = office.replace(office.press, "Grade B", "Grade X").text_at("id")
    expect office.replace(office.hr, "B:  a year", "B:  a month").status() == 200
    expect_only_rejection(office, id)
  })
}

test "a held save counts the words that were removed before it was sent, too" with scenarios {
  held_after = each(0, 1)
  with_server(() => {
    office = Office(overtime + bonus)
    edits: List<(Str, Str)> = [("paid", "set"), ("Overtime", "Parking")]
    expect_only_rejection(
      office,
      hold_among(office, overtime.replace("18", "19"), edits, held_after),
    )
  })
}

test "a held save merges with a rewording of every row, whenever it was sent" with scenarios {
  held_after = each(0..=3)
  with_server(() => {
    office = Office(unfilled_table + bonus)
    edits: List<(Str, Str)> = [("Grade C", "Band C"), ("Grade A", "Band A"), ("Grade B", "Band B")]
    edited = unfilled_table.replace("B: TBC", "B: £25,500")
    expect office.decide(hold_among(office, edited, edits, held_after), "remove").status() == 204
    expect office.copy_of(office.finance).1 == edited.replace("Grade", "Band")
  })
}

test "a held change is the same save whichever revision it's sent from" with scenarios {
  with_server(() => {
    office = Office(overtime + bonus)
    id = hold_among(office, overtime, [("paid", "set")], 1)
    expect office.replace(office.press, "Bonuses reach .\n", "").text_at("id") == id
  })
}

test "a held save doesn't redo a change that both sides made, once it's undone" with scenarios {
  with_server(() => {
    office = Office(overtime + bonus)
    edits: List<(Str, Str)> = [("18", "19"), ("19", "18")]
    id = hold_among(office, overtime.replace("18", "19"), edits, 1)
    expect office.decide(id, "remove").status() == 204
    expect office.copy_of(office.finance).1 == overtime
  })
}
