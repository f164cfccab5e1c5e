import json
import tasks
import server/access_test { Customer }
import server/request_search
import server/scenarios { Reply, TestClient, anonymous, kill, start }
import server/two_worlds
import /src/letters
import /src/samples
import /src/scene {
  Office, allowances, april, bonus, c_first, clerks, closures, grades, held_id, hire, just_leave,
  log_in, move, overtime, pay_table, points, refusal, rise, save_as, spaced, staff_id, status_of,
  try_decide, try_draft, two_passages, unfilled_table, with_server, without_b, without_b_layout,
}

test "a merge can't take a copy past the limit" with scenarios {
  with_server(() => {
    (office, half) = (Office("One.\nTwo.\n"), "x".repeat(100_000) + "\n")
    expect office.save(office.hr, 1, half + "One.\nTwo.\n").status() == 200
    expect office.save(office.press, 1, "One.\nTwo.\n" + half).status() == 413
  })
}

test "a deletion that would strand a passage is held, and changes nothing" with scenarios {
  with_server(() => {
    office = Office(april)
    reply = office.save(office.press, 1, "Leave is unchanged.\n")
    id = reply.text_at("id")
    expect reply.status() == 202 and reply.body == `{"status":"held","id":"` + id + `"}`
    expect office.save(office.press, 1, "Leave is unchanged.\n").text_at("id") == id

    kill()
    start([])
    expect office.copy_of(office.custodian) == (1, april)
    for client in [office.custodian, office.press] {
      expect client.get("/held").int_at("held.size") == 1
      expect client.get("/held/{id}").text_at("status") == "held"
    }

    expect office.hr.get("/held").int_at("held.size") == 0
    expect office.hr.get("/held/{id}").status() == 404
  })
}

test "the same copy is another held save if its circular, base or team is another" with scenarios {
  with_server(() => {
    (office, rest) = (Office(april), "Leave is unchanged.\n")
    var ids = Set.of([office.save(office.press, 1, rest).text_at("id")])

    twin = try_draft(office.custodian, ["finance", "hr", "press"], april).text_at("id")
    expect ids.add(save_as(office.press, "/circulars/{twin}", "press", 1, rest).text_at("id"))

    expect office.replace(office.hr, "April", "May").status() == 200
    expect ids.add(office.save(office.press, 2, rest).text_at("id"))

    // The new team's copy is just like the old one's.
    expect office.custodian.post("{office.path}/teams", `{"team":"legal"}`).status() == 204
    move("pat", "legal")
    expect ids.add(save_as(office.press, office.path, "legal", 1, rest).text_at("id"))
  })
}

test "one editor can't flood the custodians' queue" with scenarios {
  with_server(() => {
    office = Office(april)
    for i in 0..20 {
      expect office.save(office.press, 1, "Draft {i}").status() == 202
    }

    expect office.save(office.press, 1, "Draft 20").text_at("error") == "too_many_held"
    expect office.save(office.hr, 1, "Draft 20").status() == 202
    expect office.replace(office.press, "April", "May").status() == 200
  })
}

test "a stale copy is merged with what was saved meanwhile" with scenarios {
  with_server(() => {
    office = Office(april)
    (_, stale) = office.copy_of(office.press)
    expect office.replace(office.finance, "3.25%", "4%").status() == 200
    expect office.replace(office.hr, "April", "May").status() == 200
    expect office.replace(office.hr, "Pay", "Salary").status() == 200

    for _ in 0..2 {
      reply = office.save(office.press, 1, stale.replace("unchanged", "longer"))
      expect reply.text_at("text") == "Salary rises by  from May.\nLeave is longer.\n"
      expect reply.int_at("revision") == 4
    }

    expect office.copy_of(office.finance).1.contains("by ⟦finance|4%⟧ from")
    for revision in [5, Int.max_value()] {
      expect office.save(office.press, revision, stale).text_at("error") == "unknown_revision"
    }
  })
}

test "a conflict report has no hidden wording, even what the editor once saw" with scenarios {
  with_server(() => {
    office = Office(april)
    (_, stale) = office.copy_of(office.press)
    expect office.replace(office.custodian, "is unchanged", "⟦hr|is unchanged⟧").status() == 200

    reply = office.save(office.press, 1, stale.replace("is unchanged", "was unchanged"))
    expect reply.status() == 409 and reply.text_at("error") == "conflict"
    expect reply.json_at("conflicts") == `[{"your_line":2,"current_line":2}]`
    expect (reply.int_at("revision"), reply.text_at("text")) == office.copy_of(office.press)
    expect ["3.25", "Twelve", "unchanged"].all(secret => not reply.contains(secret))
  })
}

test "a stale copy that moves and edits a line doesn't publish it, once it's hidden"
    with scenarios {
  (line, rest) = ("Twelve posts will close in Leeds.\n", "Pay rises.\nLeave stays.\n")
  with_server(() => {
    office = Office(line + rest)
    expect office.replace(office.custodian, line, "⟦hr|{line}⟧").status() == 200

    reply = office.save(office.press, 1, rest + line.replace("close", "shut"))
    expect office.copy_of(office.finance) == (2, rest)
    expect reply.status() == 409 and not reply.contains("Twelve")
  })
}

test "deleting a line conflicts with moving half of its words, whichever is first" with scenarios {
  first = "Mileage may be claimed monthly.\n"
  rest = """
    Apprentices get a review each autumn.
    Annual leave stays at 25 days.
    The Dundee office closes in June.

    """

  (last_line, is_move) = each(
    ("Questions go to your line manager, as agreed.\n", true),
    ("Questions go to payroll.\n", true),
    ("Questions may be emailed.\n", false),
  )

  is_hr_first = each(true, false)
  with_server(() => {
    office = Office("{first}Questions go to your line manager.\n{rest}")
    var saves = [(office.hr, first + rest + last_line), (office.press, first + rest)]
    if not is_hr_first { saves.reverse() }

    expect office.save(saves[0].0, 1, saves[0].1).status() == 200
    reply = office.save(saves[1].0, 1, saves[1].1)
    expect if is_move { refusal(reply) == (409, "conflict") } else { reply.status() == 200 }
    expect office.copy_of(office.custodian).1
      == if is_move { copy saves[0].1 } else { first + rest + last_line }
  })
}

test "saves that race are all kept, unless they change the same word" with scenarios {
  with_server(() => {
    office = Office(april)
    edits = [
      (office.finance, "3.25%", "4%"),
      (office.hr, "Twelve", "Ten"),
      (office.press, "unchanged", "longer"),
      (office.custodian, "unchanged", "shorter"),
    ]

    texts = edits.map(((client, from, to)) => office.copy_of(client).1.replace(from, to))
    statuses = simulate(only: [], () => {
      tasks.map_index(4, i => office.save(edits[i].0, 1, texts[i]).status())
    })

    expect statuses == [200, 200, 200, 409] or statuses == [200, 200, 409, 200]
    winner = if statuses[2] == 200 { "longer" } else { "shorter" }
    expect office.copy_of(office.custodian)
      == (4, april.replace("3.25%", "4%").replace("Twelve", "Ten").replace("unchanged", winner))
  })
}

test "only a custodian reviews a held save or decides on it" with scenarios {
  with_server(() => {
    office = Office(grades)
    id = office.delete_grade_a()
    review = office.review(id)
    expect review.json_at("concerns") == `["strands_passage"]`
    expect review.json_at("stranded") == `["⟦finance|£100⟧"]`
    expect review.text_at("text_if_kept")
      == grades.replace("Grade A gets ", "").replace("⟧.\nG", "⟧G")

    for client in [office.press, office.finance] {
      expect client.get("/held/{id}/review").status() == 403
      expect try_decide(client, id, `{"verdict":"remove","revision":1}`).status() == 403
    }
  })
}

test "a custodian keeps what is stranded, removes it, or rejects the save" with scenarios {
  rest = "Grade B gets ⟦hr|£200⟧.\nLeave is longer.\n"
  (verdict, status, text) = each(
    ("keep", "accepted", "⟦finance|£150⟧" + rest),
    ("remove", "accepted", copy rest),
    ("reject", "rejected", "Grade A gets ⟦finance|£150⟧.\n" + rest),
  )

  with_server(() => {
    office = Office(grades)
    id = office.delete_grade_a()

    // Work goes on while the save waits.
    expect office.replace(office.hr, "unchanged", "longer").status() == 200
    expect office.replace(office.finance, "100", "150").status() == 200

    expect office.decide(id, verdict).status() == 204
    expect office.copy_of(office.custodian).1 == text
    expect office.press.get("/held/{id}").text_at("status") == status
    expect office.custodian.get("/held").int_at("held.size") == 0
    expect office.decide(id, "keep").text_at("error") == "already_decided"
  })
}

test "a decision can't remove wording that the custodian hasn't reviewed" with scenarios {
  with_server(() => {
    office = Office(grades)
    id = office.delete_grade_a()
    expect office.review(id).int_at("revision") == 1
    expect office.replace(office.finance, "100", "100 plus a bonus").status() == 200
    expect office.decide(id, "remove", 1).text_at("error") == "stale_review"
  })
}

test "a held save can only be rejected once it conflicts or its author has left" with scenarios {
  obstacle = each("conflict", "author_left")
  with_server(() => {
    office = Office(grades)
    id = office.delete_grade_a()
    if obstacle == "conflict" {
      expect office.replace(office.hr, "A gets", "A earns").status() == 200
    } else {
      expect log_in("admin").delete("/staff/{staff_id("pat")}").status() == 204
    }

    review = office.review(id)
    expect review.text_at("obstacle") == obstacle
    expect review.json_at("layout") == "null" and review.json_at("tags") == "[]"
    expect office.decide(id, "keep").text_at("error") == obstacle
    expect refusal(office.decide(id, "place", review.int_at("revision"), "⟧", [9]))
      == (409, obstacle)
    expect office.decide(id, "reject").status() == 204
  })
}

test "a held save can only be rejected once its author has moved to another team" with scenarios {
  with_server(() => {
    office = Office(grades)
    id = office.delete_grade_a()
    move("pat", "hr")
    expect office.decide(id, "keep").text_at("error") == "author_left"
    expect office.decide(id, "reject").status() == 204
  })
}

test "when two decisions race, just one is made" with scenarios {
  with_server(() => {
    office = Office(grades)
    id = office.delete_grade_a()
    verdicts = ["remove", "reject"]
    statuses =
      simulate(only: [], () => tasks.map_index(2, i => office.decide(id, verdicts[i]).status()))
    expect statuses == [204, 409] or statuses == [409, 204]
    expect office.copy_of(office.custodian).1.contains("£100") == (statuses[1] == 204)
  })
}

test "it takes a custodian to release a passage" with scenarios {
  with_server(() => {
    office = Office(grades)
    id = office.replace(office.finance, "⟦finance|£100⟧", "£100").text_at("id")
    expect not office.press.get(office.path).contains("£100")
    expect office.review(id).json_at("concerns") == `["releases_wording"]`

    expect office.decide(id, "keep").status() == 204
    expect office.replace(office.custodian, "⟦hr|£200⟧", "£200").status() == 200
    expect office.copy_of(office.press)
      == (3, "Grade A gets £100.\nGrade B gets £200.\nLeave is unchanged.\n")
  })
}

test "rows that are reordered and reworded are held, and nothing changes" with scenarios {
  with_server(() => {
    office = Office(pay_table)
    before = office.everyone().map(client => office.copy_of(client))
    reply = office.save(office.press, 1, "Band C:  a year\nBand B:  a year\nBand A:  a year\n")
    expect reply.status() == 202
    expect office.everyone().map(client => office.copy_of(client)) == before
  })
}

test "a row that is dropped from a reworded table strands its figure" with scenarios {
  with_server(() => {
    office = Office(pay_table)
    rows = "Grade B:  per annum\nGrade C:  per annum\nGrade D:  per annum\n"
    expect office.stranded_by(office.save(office.press, 1, rows)).contains("£21,000")
  })
}

test "a row that gets a new label keeps its figure only if a custodian says so" with scenarios {
  with_server(() => {
    office = Office(pay_table)
    reply = office.replace(office.press, "Grade B", "Grade X")
    expect office.stranded_by(reply) == `["⟦finance|£25,500⟧"]`
    expect office.decide(held_id(reply), "keep").status() == 204
    expect office.copy_of(office.finance) == (2, pay_table.replace("Grade B", "Grade X"))
  })
}

test "a paragraph that is replaced by another strands its figure" with scenarios {
  with_server(() => {
    office = Office(allowances)
    reply =
      office.replace(office.press, "Overtime is paid at  an hour", "Parking is free at all sites")
    expect office.stranded_by(reply) == `["⟦finance|£19⟧"]`
  })
}

test "losing exactly half of a sentence's own words strands its figure" with scenarios {
  with_server(() => {
    office = Office("Mileage is repaid at ⟦finance|45p⟧.\n")
    expect office.save(office.press, 1, "Mileage was paid at .\n").status() == 202
    expect office.save(office.press, 1, "Mileage was repaid at .\n").status() == 200
  })
}

test "a rewording that keeps most own words is saved at once" with scenarios {
  per_annum = pay_table.replace("a year", "per annum")
  raised = points.replace("21", "22").replace("23", "25").replace("24", "27").replace("26", "28")
  (before, after) = each(
    (copy pay_table, per_annum.replace("Grade", "Band")),
    (copy pay_table, per_annum.replace("Grade B", "Grade A2:  per annum\nGrade B")),
    (copy allowances, allowances.replace("an hour", "per shift")),
    (copy points, raised),
  )

  with_server(() => {
    office = Office(before)
    sent = samples.shown(letters.visible(samples.parsed(after), samples.press))
    expect office.save(office.press, 1, sent).status() == 200
    expect office.copy_of(office.finance) == (2, after)
  })
}

test "a hidden line keeps its line when a neighbor is added or deleted, or the gap is tidied"
    with scenarios {
  (before, sent, after) = each(
    (
      "Mileage is paid monthly.\n\n" + spaced,
      "Mileage is paid monthly.\n\n\n\nLeave is unchanged.\n",
      "Mileage is paid monthly.\n\n⟦hr|Twelve posts will close.⟧\n\nLeave is unchanged.\n",
    ),
    (
      copy closures,
      "Pay rises in April.\nHours stay at 37.\n\nLeave is unchanged.\n",
      closures.replace("April.\n", "April.\nHours stay at 37.\n"),
    ),
    (copy spaced, "Pay rises in April.\n\nLeave is unchanged.\n", copy closures),
  )

  line_break = each("\n", "\r\n")
  with_server(() => {
    office = Office(before.replace("\n", line_break))
    expect office.save(office.press, 1, sent.replace("\n", line_break)).status() == 200
    expect office.copy_of(office.custodian).1 == after.replace("\n", line_break)
  })
}

test "deleting a hidden line is held, whether or not it has a line break of its own"
    with scenarios {
  (london, listed) = each(
    ("⟦finance|£4,100⟧", `["⟦finance|£4,100⟧"]`),
    ("⟦finance|£4,100\n⟧", `["⟦finance|£4,100\n⟧"]`),
  )
  rest = "Leeds allowance\n⟦finance|£900⟧\nEnd.\n"
  with_server(() => {
    office = Office("London allowance\n{london}\n{rest}")
    reply = office.save(office.press, 1, "London allowance\nLeeds allowance\n\nEnd.\n")
    expect office.stranded_by(reply) == listed
    expect office.copy_of(office.custodian) == (1, "London allowance\n{london}\n{rest}")

    expect office.decide(held_id(reply), "remove").status() == 204
    expect office.copy_of(office.custodian).1 == "London allowance\n{rest}"
  })
}

test "typing on a hidden line is held, and joins it only if a custodian says so" with scenarios {
  with_server(() => {
    office = Office(closures)
    reply =
      office.save(office.press, 1, "Pay rises in April.\nHours stay at 37.\nLeave is unchanged.\n")
    expect office.stranded_by(reply) == `["⟦hr|Twelve posts will close.⟧"]`
    expect office.decide(held_id(reply), "keep").status() == 204
    expect office.copy_of(office.custodian).1 == closures.replace("⟦", "Hours stay at 37.⟦")
  })
}

test "a stale copy keeps a line that was hidden after it was downloaded" with scenarios {
  with_server(() => {
    office = Office("Pay rises in April.\n\nLeave is unchanged.\n")
    expect office.save(office.hr, 1, closures.replace("unchanged", "longer")).status() == 200

    joined = office.save(office.press, 1, "Pay rises in April.\nLeave is unchanged.\n")
    expect office.stranded_by(joined) == `["⟦hr|Twelve posts will close.⟧"]`

    sent = "Pay rises in April.\nHours stay at 37.\n\nLeave is unchanged.\n"
    expect office.save(office.press, 1, sent).status() == 200
    expect office.copy_of(office.custodian).1
      == closures.replace("unchanged", "longer").replace("⟦", "Hours stay at 37.\n⟦")
  })
}

test "a paragraph that is added above a hidden line merges with a change below it" with scenarios {
  (from, to) = each(("⟧\n", "⟧\n⟦hr|So will Dundee.⟧\n"), ("Leave", "Holiday"))
  with_server(() => {
    office = Office(closures)
    expect office.replace(office.hr, from, to).status() == 200

    sent = "Pay rises in April.\nHours stay at 37.\n\nLeave is unchanged.\n"
    expect office.save(office.press, 1, sent).status() == 200
    expect office.copy_of(office.custodian).1
      == closures.replace(from, to).replace("April.\n", "April.\nHours stay at 37.\n")
  })
}

// Replaces the TBC in each of these grades' rows with its pay, marked for finance.
fn filled(grades_to_fill: [Str]) -> Text {
  var text = copy unfilled_table
  for (grade, pay) in [("A", "£21,000"), ("B", "£25,500"), ("C", "£31,200")] {
    if grades_to_fill.has(grade) {
      text = text.replace("{grade}: TBC", "{grade}: ⟦finance|{pay}⟧")
    }
  }

  text
}

// Saves from revision 1, and expects a conflict that changes nothing. Returns its lines, as JSON.
fn refused_lines(office: Office, client: TestClient, text: Str) -> Text {
  before = office.everyone().map(it => office.copy_of(it))
  reply = office.save(client, 1, text)
  expect reply.status() == 409 and reply.text_at("error") == "conflict"
  expect (reply.int_at("revision"), reply.text_at("text")) == office.copy_of(client)
  expect office.everyone().map(it => office.copy_of(it)) == before
  reply.json_at("conflicts")
}

test "figures conflict with a table that has since been reordered and reworded" with scenarios {
  with_server(() => {
    office = Office(unfilled_table)
    rows = "Band C: TBC a year\nBand A: TBC a year\nBand B: TBC a year\n"
    expect office.save(office.press, 1, rows).status() == 200
    _ = refused_lines(office, office.finance, pay_table)
    expect office.copy_of(office.finance) == (2, rows)
  })
}

test "figures merge with a table whose rows have since been reworded alike" with scenarios {
  with_server(() => {
    office = Office(unfilled_table)
    rows = unfilled_table.replace("Grade", "Band").replace("a year", "per annum")
    expect office.save(office.press, 1, rows).status() == 200
    expect office.save(office.finance, 1, pay_table).text_at("text")
      == pay_table.replace("Grade", "Band").replace("a year", "per annum")
  })
}

test "a figure conflicts with its own row's new label, and no other's" with scenarios {
  with_server(() => {
    office = Office(unfilled_table)
    expect office.replace(office.press, "Grade B", "Grade X").status() == 200
    expect refused_lines(office, office.finance, filled(["B"]))
      == `[{"your_line":2,"current_line":2}]`
    expect office.save(office.finance, 1, filled(["A"])).status() == 200
    expect office.copy_of(office.finance).1 == filled(["A"]).replace("Grade B", "Grade X")
  })
}

test "a figure merges with a new label that both sides gave its row" with scenarios {
  with_server(() => {
    office = Office(unfilled_table)
    expect office.replace(office.press, "Grade B", "Grade X").status() == 200
    both = filled(["B"]).replace("Grade B", "Grade X")
    expect office.save(office.finance, 1, both).status() == 200
    expect office.copy_of(office.finance).1 == both
  })
}

test "a new label conflicts with a public figure that has since been changed" with scenarios {
  with_server(() => {
    public = pay_table.replace("⟦finance|", "").replace("⟧", "")
    office = Office(public)
    expect office.replace(office.hr, "25,500", "26,000").status() == 200
    _ = refused_lines(office, office.press, public.replace("Grade B", "Grade X"))

    relabeled = public.replace("Grade C", "Grade X")
    expect office.save(office.press, 1, relabeled).status() == 200
    expect office.copy_of(office.press).1 == relabeled.replace("25,500", "26,000")
  })
}

test "a new rate merges with a sentence that has kept most of its own words" with scenarios {
  with_server(() => {
    office = Office(overtime)
    expect office.replace(office.press, "paid", "set").status() == 200
    expect office.save(office.finance, 1, "Overtime is paid at ⟦finance|£19⟧.\n").text_at("text")
      == "Overtime is set at ⟦finance|£19⟧.\n"
  })
}

test "a new rate conflicts with losing half of the own words, whichever is first" with scenarios {
  parking = "Parking is set at £18.\n"
  is_rate_first = each(true, false)
  with_server(() => {
    office = Office(overtime)
    if is_rate_first {
      expect office.replace(office.hr, "18", "19").status() == 200
      _ = refused_lines(office, office.press, parking)
    } else {
      expect office.save(office.press, 1, parking).status() == 200
      _ = refused_lines(office, office.finance, "Overtime is paid at ⟦finance|£19⟧.\n")
    }
  })
}

test "when a new label and a figure race, just one is saved" with scenarios {
  with_server(() => {
    office = Office(unfilled_table)
    clients = [office.press, office.finance]
    texts = [unfilled_table.replace("Grade B", "Grade X"), filled(["B"])]
    statuses = simulate(
      only: [],
      () => tasks.map_index(2, i => office.save(clients[i], 1, texts[i]).status()),
    )
    expect statuses == [200, 409] or statuses == [409, 200]
    expect office.copy_of(office.finance) == (2, texts[if statuses[0] == 200 { 0 } else { 1 }])
  })
}

test "a new label doesn't conflict with a hidden edit to its row" with scenarios {
  with_server(() => {
    office = Office(pay_table)
    (_, stale) = office.copy_of(office.press)
    expect office.replace(office.finance, "25,500", "26,000").status() == 200
    expect office.replace(office.hr, "C:  a year", "C:  a month").status() == 200
    expect office.save(office.press, 1, stale.replace("Grade B", "Grade X")).status() == 202
  })
}

fn expect_only_rejection(office: Office, id: Str) {
  expect office.review(id).json_at("obstacle") == `"conflict"`
  for verdict in ["keep", "remove"] {
    reply = office.decide(id, verdict)
    expect reply.status() == 409 and reply.text_at("error") == "conflict"
  }

  expect office.decide(id, "reject").status() == 204
}

test "a held new label conflicts with a later change to its row" with scenarios {
  with_server(() => {
    office = Office(pay_table)
    id = office.replace(office.press, "Grade B", "Grade X").text_at("id")
    expect office.replace(office.hr, "B:  a year", "B:  a month").status() == 200
    expect_only_rejection(office, id)
  })
}

// Has HR make these edits in turn. After `held_after` of them, the press office saves `edited` from
// revision 1. Returns the held save's id.
fn hold_among(office: Office, edited: Str, edits: [(Str, Str)], held_after: Size) -> Text {
  for (from, to) in edits[..held_after] {
    expect office.replace(office.hr, from, to).status() == 200
  }

  id = office.save(office.press, 1, edited).text_at("id")
  expect office.save(office.press, 1, edited).text_at("id") == id

  kill()
  start([])
  for (from, to) in edits[held_after..] {
    expect office.replace(office.hr, from, to).status() == 200
  }

  id
}

test "a held save counts the words that were removed before it was sent, too" with scenarios {
  held_after = each(0, 1)
  with_server(() => {
    office = Office(overtime + bonus)
    edits: List<(Str, Str)> = [("paid", "set"), ("Overtime", "Parking")]
    expect_only_rejection(
      office,
      hold_among(office, overtime.replace("18", "19"), edits, held_after),
    )
  })
}

test "a held save merges with a rewording of every row, whenever it was sent" with scenarios {
  held_after = each(0..=3)
  with_server(() => {
    office = Office(unfilled_table + bonus)
    edits: List<(Str, Str)> = [("Grade C", "Band C"), ("Grade A", "Band A"), ("Grade B", "Band B")]
    edited = unfilled_table.replace("B: TBC", "B: £25,500")
    expect office.decide(hold_among(office, edited, edits, held_after), "remove").status() == 204
    expect office.copy_of(office.finance).1 == edited.replace("Grade", "Band")
  })
}

test "a held change is the same save whichever revision it's sent from" with scenarios {
  with_server(() => {
    office = Office(overtime + bonus)
    id = hold_among(office, overtime, [("paid", "set")], 1)
    expect office.replace(office.press, "Bonuses reach .\n", "").text_at("id") == id
  })
}

test "a held save doesn't redo a change that both sides made, once it's undone" with scenarios {
  with_server(() => {
    office = Office(overtime + bonus)
    edits: List<(Str, Str)> = [("18", "19"), ("19", "18")]
    id = hold_among(office, overtime.replace("18", "19"), edits, 1)
    expect office.decide(id, "remove").status() == 204
    expect office.copy_of(office.finance).1 == overtime
  })
}

test "the review has a tag for each stranded figure, in its own row if that's left" with scenarios {
  with_server(() => {
    office = Office(pay_table)
    sorted = office.review(office.hold(c_first))
    expect sorted.text_at("layout")
      == "Grade C: ⟦1⟧ a year\nGrade A: ⟦finance|£21,000⟧ a year\nGrade B: ⟦finance|£25,500⟧ a year\n"
    expect sorted.json_at("tags") == `[{"tag":1,"line":3,"followed":true}]`

    shortened = office.review(office.hold(without_b))
    expect shortened.json_at("stranded") == `["⟦finance|£21,000⟧","⟦finance|£25,500⟧"]`
    expect shortened.text_at("layout") == without_b_layout
    expect shortened.json_at("tags")
      == `[{"tag":1,"line":1,"followed":true},{"tag":2,"line":2,"followed":false}]`
  })
}

test "placing a sorted table puts each figure by its label, and outlasts a crash" with scenarios {
  with_server(() => {
    office = Office(pay_table)
    id = office.hold(c_first)
    placed = office.review(id).text_at("layout").replace("⟦1⟧", "⟦finance|£31,200⟧")
    expect office.decide(id, "place", 1).status() == 204
    expect office.copy_of(office.finance) == (2, placed)

    kill()
    start([])
    expect office.copy_of(office.finance) == (2, placed) and office.revisions() == [2, 2, 2, 2]
    expect office.copy_of(office.press).1 == c_first and office.copy_of(office.hr).1 == c_first
    expect office.press.get("/held/{id}").text_at("status") == "accepted"
    expect refusal(office.decide(id, "place", 2)) == (409, "already_decided")
    expect refusal(office.save(office.finance, 1, pay_table.replace("31,200", "32,000")))
      == (409, "conflict")
  })
}

test "placing needs the present revision, and moves the present wording" with scenarios {
  with_server(() => {
    office = Office(pay_table)
    id = office.hold(c_first)
    expect office.review(id).int_at("revision") == 1
    expect office.replace(office.finance, "31,200", "32,000").status() == 200
    expect refusal(office.decide(id, "place", 1)) == (409, "stale_review")
    expect refusal(office.decide(id, "place", 1, each("nonsense", "⟧"))) == (409, "stale_review")
    expect office.decide(id, "place", 2).status() == 204
    expect office.copy_of(office.finance).1.lines()[0] == "Grade C: ⟦finance|£32,000⟧ a year"
  })
}

test "placing drops just the figures that are named, and a slip changes nothing" with scenarios {
  with_server(() => {
    office = Office(pay_table)
    id = office.hold(without_b)
    expect_bad_layout(
      office.decide(id, "place", 1, drop: [2, 2]),
      "Tag 2 is placed or dropped more than once.",
    )
    for number in [0, 3, -1, Int.min_value(), Int.max_value()] {
      expect_bad_layout(
        office.decide(id, "place", 1, drop: [number]),
        "The review has no tag {number}.",
      )
    }

    changed = "the wording or its readers aren't those of the review."
    for (from, to, message) in [
      ("⟦2⟧", "", "Tag 2 is neither placed nor dropped."),
      ("⟦2⟧", "⟦1⟧⟦2⟧", "Tag 1 is placed or dropped more than once."),
      ("⟦2⟧", "⟦2⟧⟦3⟧", "The review has no tag 3."),
      ("£31,200", "£31,300", "On line 1, {changed}"),
      ("⟦finance|£31,200⟧", "£31,200", "On line 1, {changed}"),
      ("finance", "finance,hr", "On line 1, {changed}"),
      ("⟦1⟧ a year", "⟦1⟧ yearly", "On line 2, {changed}"),
      ("⟦1⟧ a year\n", "⟦1⟧ a year", "On line 2, {changed}"),
      ("⟦1⟧ a year\n", "⟦1⟧ a year\n\n", "On line 3, {changed}"),
      ("⟦1⟧", "⟦1⟧⟧", "On line 2, a passage is closed that wasn't opened."),
    ] {
      expect_bad_layout(office.decide(id, "place", 1, without_b_layout.replace(from, to)), message)
    }

    expect_bad_layout(
      office.decide(id, "place", 1, without_b_layout, [2]),
      "Tag 2 is placed or dropped more than once.",
    )

    for verdict in ["keep", "remove", "reject"] {
      for field in [`"drop":[2]`, `"drop":[]`, `"layout":""`] {
        body = "\{\"verdict\":\"{verdict}\",\"revision\":1,{field}}"
        expect refusal(try_decide(office.custodian, id, body)) == (400, "bad_request")
      }
    }

    expect try_decide(office.press, id, `{"verdict":"place","revision":1}`).status() == 403
    expect office.revisions() == [1, 1, 1, 1]
      and office.press.get("/held/{id}").text_at("status") == "held"

    expect office.decide(id, "place", 1, drop: [2]).status() == 204
    expect office.copy_of(office.finance).1
      == "Grade C: ⟦finance|£31,200⟧ a year\nGrade A: ⟦finance|£21,000⟧ a year\n"
  })
}

fn expect_bad_layout(reply: Reply, message: Str) {
  expect refusal(reply) == (400, "bad_layout") and reply.text_at("message") == message
}

test "a figure follows its paragraph when that's moved and renumbered" with scenarios {
  with_server(() => {
    (leave, hours) = ("Leave is unchanged.\n", "Hours stay at 37 a week for all staff.\n")
    office = Office("1. {leave}2. {hours}3. Overtime is ⟦finance|£19⟧ an hour.\n")
    id = office.hold("1. Overtime is  an hour.\n2. {leave}3. {hours}")
    expect office.review(id).json_at("tags") == `[{"tag":1,"line":3,"followed":true}]`
    expect office.decide(id, "place", 1).status() == 204
    expect office.copy_of(office.finance).1
      == "1. Overtime is ⟦finance|£19⟧ an hour.\n2. {leave}3. {hours}"
  })
}

test "a custodian moves a tag that couldn't follow its line" with scenarios {
  with_server(() => {
    office = Office("London\nClerk: ⟦finance|£900⟧\nLeeds\nClerk: ⟦finance|£700⟧\n")
    id = office.hold("Leeds\nClerk: \nLondon\nClerk: \n")
    expect office.review(id).json_at("tags") == `[{"tag":1,"line":2,"followed":false}]`
    expect office.review(id).text_at("layout")
      == "⟦1⟧Leeds\nClerk: ⟦finance|£700⟧\nLondon\nClerk: \n"

    figure = each("⟦finance|£700⟧", "⟦custodian, finance|£7⟧⟦hr|⟧⟦finance|00⟧")
    expect office.decide(id, "place", 1, "Leeds\nClerk: {figure}\nLondon\nClerk: ⟦1⟧\n").status()
      == 204
    expect office.copy_of(office.finance).1
      == "Leeds\nClerk: ⟦finance|£700⟧\nLondon\nClerk: ⟦finance|£900⟧\n"
  })
}

test "a figure that is placed in another passage keeps its own readers" with scenarios {
  with_server(() => {
    rest = "Leave is unchanged.\nHours stay at 37. "
    office = Office("The reserve is ⟦finance|£2m⟧ now.\n{rest}⟦hr|Unions know of the fund.⟧\n")
    id = office.hold("{rest}\n")
    expect office.decide(id, "place", 1, "{rest}⟦hr|Unions know of the ⟦1⟧fund.⟧\n").status() == 204
    expect office.copy_of(office.custodian).1
      == "{rest}⟦hr|Unions know of the ⟧⟦finance|£2m⟧⟦hr|fund.⟧\n"
    expect office.copy_of(office.hr) == (2, "{rest}⟦hr|Unions know of the fund.⟧\n")
  })
}

test "with nothing stranded, placing is the same as keeping" with scenarios {
  with_server(() => {
    office = Office(grades)
    id = office.replace(office.finance, "⟦finance|£100⟧", "£100").text_at("id")
    kept = office.review(id).text_at("text_if_kept")
    expect office.decide(id, "place").status() == 204
    expect office.copy_of(office.custodian).1 == kept and office.revisions() == [2, 2, 2, 2]
  })
}

test "deleting a column is held, and the custodian says which figures stay" with scenarios {
  separator = each(",", "\t")
  [before, sent, layout, placed] = [
    "Grade,Bonus,Pay\nClerk,⟦hr|£500⟧,\nNurse,,⟦hr|£28000⟧\n",
    "Grade,Pay\nClerk,\nNurse,\n",
    "Grade,Pay\nClerk,\nNurse,⟦2⟧\n",
    "Grade,Pay\nClerk,\nNurse,⟦hr|£28000⟧\n",
  ].map(text => text.replace(",", separator)) else panic("there are four")

  with_server(() => {
    office = Office(before)
    id = office.hold(sent)
    expect office.review(id).json_at("stranded") == `["⟦hr|£500⟧","⟦hr|£28000⟧"]`
    expect office.decide(id, "place", 1, layout, drop: [1]).status() == 204
    expect office.copy_of(office.custodian).1 == placed
  })
}

test "a row that loses a cell has all its figures listed" with scenarios {
  with_server(() => {
    office = Office("| Grade | 2026 | 2027 |\n| Clerk | ⟦finance|£20,000⟧ | ⟦finance|£21,000⟧ |\n")
    reply = office.save(office.press, 1, "| Grade | 2027 |\n| Clerk |  |\n")
    expect office.stranded_by(reply) == `["⟦finance|£20,000⟧","⟦finance|£21,000⟧"]`
  })
}

test "a row may lose a comma if its cells are parted by bars, but not a bar" with scenarios {
  with_server(() => {
    bonuses = "| Grade | Bonus | Pay |\n| Clerk | ⟦hr|£500⟧ | £21,000 |\n"
    office = Office(bonuses)
    reply = office.save(office.press, 1, "| Grade | Pay |\n| Clerk | £21,000 |\n")
    expect office.stranded_by(reply) == `["⟦hr|£500⟧"]`
    expect office.replace(office.press, "£21,000", "£950").status() == 200
    expect office.copy_of(office.custodian).1 == bonuses.replace("£21,000", "£950")
  })
}

test "a save that changes a sentence and copies it is held" with scenarios {
  with_server(() => {
    office = Office(clerks)
    reply = office.save(office.press, 1, "Nurses get  from April.\nClerks get  from May.\n")
    expect office.stranded_by(reply) == `["⟦finance|3%⟧"]`
  })
}

test "it isn't if the sentence is unchanged, or the new one has just half of its own words"
    with scenarios {
  (added, month) =
    each(("Nurses get  from April.\n", "April"), ("Nurses get nothing from us.\n", "May"))
  with_server(() => {
    office = Office(clerks)
    expect office.save(office.press, 1, "{added}Clerks get  from {month}.\n").status() == 200
    expect office.copy_of(office.custodian).1 == added + clerks.replace("April", month)
  })
}

test "changing and copying a sentence conflicts with someone else's change to it" with scenarios {
  with_server(() => {
    office = Office("Clerks get TBC from April.\n")
    saves = [
      (office.finance, clerks),
      (office.press, "Nurses get TBC from April.\nClerks get TBC from May.\n"),
    ]

    first = each(0, 1)
    expect office.save(saves[first].0, 1, saves[first].1).status() == 200
    expect refusal(office.save(saves[1 - first].0, 1, saves[1 - first].1)) == (409, "conflict")
  })
}

fn numbered(numbers: [Str], paragraphs: [Str]) -> Text {
  List.filled_by(paragraphs.size, i => "{numbers[i]} {paragraphs[i]}\n").join("")
}

test "a hidden paragraph keeps a number to itself, whichever way they're written" with scenarios {
  numbers = each(
    ["1.1", "1.2", "1.3", "1.4"],
    ["1.1.1", "1.1.2", "1.1.3", "1.1.4"],
    ["(1)", "(2)", "(3)", "(4)"],
    ["(a)", "(b)", "(c)", "(d)"],
    ["a)", "b)", "c)", "d)"],
    ["a.", "b.", "c.", "d."],
    ["(i)", "(ii)", "(iii)", "(iv)"],
  )

  (monthly, weekly) = ("Clerks are paid monthly.", "Nurses are paid weekly.")
  (posts, leave) = ("⟦hr|Forty posts go.⟧", "Leave is unchanged.")
  with_server(() => {
    office = Office(numbered(numbers, [monthly, posts, leave]))
    reply = office.save(office.press, 1, numbered(numbers, [monthly, leave]))
    expect office.stranded_by(reply) == "[\"{posts}\"]"

    expect office.save(office.press, 1, numbered(numbers, [monthly, weekly, "", leave])).status()
      == 200
    expect office.copy_of(office.custodian).1 == numbered(numbers, [monthly, weekly, posts, leave])
  })
}

test "a pay scale keeps each figure by its number" with scenarios {
  with_server(() => {
    scale = "1.1 ⟦finance|£100⟧\n1.2 ⟦finance|£200⟧\n1.3 ⟦finance|£300⟧\n"
    office = Office(scale)
    expect office.stranded_by(office.save(office.press, 1, "1.1 \n1.3 \n")) == `["⟦finance|£200⟧"]`
    expect office.save(office.press, 1, "1.0 \n1.1 \n1.2 \n1.3 \n").status() == 200
    expect office.copy_of(office.custodian).1 == "1.0 \n" + scale
  })
}

test "a note is for the save's author and the custodians, and outlasts a crash" with scenarios {
  with_server(() => {
    (office, note) = (Office(rise), "Please keep the first sentence.")
    id = office.hold(just_leave)
    expect status_of(office.press, id) == ("held", none)
    expect office.decide(id, "reject", 1, note: note).status() == 204
    if each(false, true) {
      kill()
      start([])
    }

    expect refusal(office.decide(id, "reject", 1, note: "Or not.")) == (409, "already_decided")
    for client in [office.press, office.custodian] {
      expect status_of(client, id) == ("rejected", note)
    }

    for client in [office.hr, hire("pia", "press")] {
      expect client.get("/held/{id}").status() == 404
    }

    expect office.revisions() == [1, 1, 1, 1]
  })
}

test "each verdict that accepts a save takes a note, which no copy or feed shows" with scenarios {
  (verdict, left) = each((`"remove"`, ""), (`"keep"`, "⟦finance|3%⟧"), (`"place","drop":[1]`, ""))

  with_server(() => {
    office = Office(rise)
    id = office.hold(just_leave)
    body = `{"revision":1,"note":"Agreed.\n  Ask first next time. ","verdict":` + verdict + "}"
    expect try_decide(office.custodian, id, body).status() == 204
    expect status_of(office.press, id) == ("accepted", "Agreed.\n  Ask first next time. ")
    for client in office.everyone() {
      seen = if client.name is "cora" | "fay" { left } else { "" }
      expect office.copy_of(client) == (2, seen + just_leave)
      for after in 0..=1 {
        feed = office.feed(client, after)
        expect feed.status() == 200 and not feed.contains("Agreed")
      }
    }
  })
}

test "a note is text of 1 to 2,000 characters" with scenarios {
  note = each("£".repeat(2000), " ")
  with_server(() => {
    office = Office(rise)
    id = office.hold(just_leave)
    for bad in [`""`, "7", `["a"]`, json.quote("£".repeat(2001))] {
      body = `{"verdict":"reject","revision":1,"note":` + bad + "}"
      expect refusal(try_decide(office.custodian, id, body)) == (400, "bad_request")
      expect status_of(office.press, id) == ("held", none)
    }

    expect office.decide(id, "reject", 1, note: note).status() == 204
    expect status_of(office.press, id) == ("rejected", note)
  })
}

test "a null note counts as left out, and none can be added later" with scenarios {
  with_server(() => {
    office = Office(rise)
    id = office.hold(just_leave)
    body = `{"verdict":"reject","revision":1,"note":null}`
    expect try_decide(office.custodian, id, body).status() == 204
    expect status_of(office.press, id) == ("rejected", none)
    expect refusal(office.decide(id, "reject", 1, note: "Too late.")) == (409, "already_decided")
    expect status_of(office.press, id) == ("rejected", none)
  })
}

test "a refused decision's note isn't kept" with scenarios {
  with_server(() => {
    office = Office(rise)
    id = office.hold(just_leave)
    expect office.replace(office.finance, "3%", "4%").status() == 200
    expect refusal(office.decide(id, "remove", 1, note: "First.")) == (409, "stale_review")
    body = `{"verdict":"place","revision":2,"layout":"Leave is unchanged.\n","note":"Second."}`
    expect refusal(try_decide(office.custodian, id, body)) == (400, "bad_layout")
    expect status_of(office.press, id) == ("held", none)
    expect office.decide(id, "remove").status() == 204
    expect status_of(office.press, id) == ("accepted", none)
  })
}

test "a save that is sent again doesn't get the rejected one's note" with scenarios {
  with_server(() => {
    office = Office(rise)
    id = office.hold(just_leave)
    body = `{"verdict":"reject","revision":1,"note":"Mine."}`
    expect try_decide(office.press, id, body).status() == 403
    expect office.decide(id, "reject", 1, note: "Not yet.").status() == 204
    again = office.hold(just_leave)
    expect again != id and status_of(office.press, again) == ("held", none)
    expect status_of(office.press, id) == ("rejected", "Not yet.")
  })
}

test "a pasted passage shows only while the author's present role may read it" with scenarios {
  with_server(() => {
    (office, note) = (Office(rise), "Keep: Pay rises by ⟦finance|3%⟧ from ⟦press|April⟧.")
    id = office.hold(just_leave)
    expect office.decide(id, each("reject", "remove"), 1, note: note).status() == 204
    for (role, seen) in [
      ("press", "Keep: Pay rises by  from ⟦press|April⟧."),
      ("finance", "Keep: Pay rises by ⟦finance|3%⟧ from ."),
      ("custodian", note),
      ("legal", "Keep: Pay rises by  from ."),
    ] {
      move("pat", role)
      expect status_of(office.press, id).1 == seen
    }
  })
}

test "a line that is pasted from within a passage is hidden, but a right guess at one isn't"
    with scenarios {
  with_server(() => {
    office = Office(rise.replace("3%", "grade:\nA 3%\nB 4%\nC 5%"))
    id = office.hold(just_leave + "B 3%\nB 4%\n")
    note = "It has:\nA 3%\nYou added:\nB 3%\nB 4%"
    expect office.decide(id, "reject", 1, note: note).status() == 204
    expect status_of(office.press, id).1 == "It has:\nYou added:\nB 3%\nB 4%"
    expect status_of(office.custodian, id).1 == note
  })
}

test "a pasted line stays hidden if its passage is edited after the review" with scenarios {
  (verdict, revision) = each(("reject", 1), ("remove", 2))
  with_server(() => {
    office = Office(rise + "⟦finance|Reserve:\nWe can go to 5.5%.\nTell nobody.⟧\n")
    (id, note) = (office.hold(just_leave + "\n"), "See:\nWe can go to 5.5%.\nThanks")
    expect office.replace(office.finance, "5.5%.", "5.5%, at a push.").status() == 200
    if each(false, true) {
      kill()
      start([])
    }

    expect office.decide(id, verdict, revision, note: note).status() == 204
    expect status_of(office.press, id).1 == "See:\nThanks"
    expect status_of(office.custodian, id).1 == note
  })
}

test "a hidden line is left out if it's run into another, or pasted after a mark" with scenarios {
  (note, seen) = each(
    ("40 posts go in Leeds.The depot closes in June.", ""),
    (
      "Ask first.\n> Pay is due in May.\n> 40 posts go in Leeds.",
      "Ask first.\n> Pay is due in May.\n> ",
    ),
  )

  with_server(() => {
    office = Office(two_passages)
    id = office.hold("Pay is due in May.\nEnd.\n")
    expect office.decide(id, each("reject", "keep"), 1, note: note).status() == 204
    expect status_of(office.press, id).1 == seen and status_of(office.custodian, id).1 == note
  })
}

// two_worlds can't make these requests up by itself.
fn try_forbidden_writes(office: Office, id: Str) {
  fay = staff_id("fay")
  for client in [office.press, office.hr, anonymous()] {
    status = if client.name == "guest" { 401 } else { 403 }
    expect client.delete("/staff/{fay}").status() == status
    expect try_decide(client, id, `{"verdict":"keep","revision":1}`).status() == status
  }
}

test "outsiders can't tell that a passage was edited" with scenarios {
  set_time_limit(5m)
  two_worlds.run(with_server, worlds => {
    office = Office(grades)
    (_, stale) = office.copy_of(office.press)
    _ = worlds.secretly(
      owner: office.finance,
      outsiders: [office.press, office.hr, anonymous()],
      () => {
        office.replace(office.finance, "£100⟧.", "£2,500 and a car⟧.⟦finance| Tell nobody.⟧")
      },
    )

    expect office.replace(office.hr, "unchanged", "longer").status() == 200
    expect office.save(office.press, 1, stale.replace("B gets", "B earns")).status() == 200
    expect office.save(office.press, 1, stale.replace("unchanged", "shorter")).status() == 409
    try_forbidden_writes(office, office.delete_grade_a())
    worlds.also_get(["press", "hr"].map(role => "{office.path}/changes?after=1&role={role}"))
  })
}

test "outsiders can't tell what became of a stranded passage" with scenarios {
  set_time_limit(5m)
  two_worlds.run(with_server, worlds => {
    office = Office(grades)
    id = office.delete_grade_a()
    _ = worlds.secretly_either(
      owner: office.finance,
      outsiders: [office.press, anonymous()],
      () => office.decide(id, "keep"),
      () => office.decide(id, "remove"),
    )

    try_forbidden_writes(office, id)
  })
}

test "outsiders can't tell where stranded passages were placed, or which were dropped"
    with scenarios {
  set_time_limit(5m)
  two_worlds.run(with_server, worlds => {
    office = Office(pay_table + "⟦hr|Unions know.⟧\n")
    id = office.hold(without_b + "\n")
    moved = without_b_layout.replace("⟦1⟧", "").replace("⟦2⟧", "") + "⟦hr|Unions ⟦2⟧know.⟧\n"
    _ = worlds.secretly_either(
      owner: office.finance,
      outsiders: [office.press, office.hr, anonymous()],
      () => office.decide(id, "place", 1),
      () => office.decide(id, "place", 1, moved, drop: [1]),
    )

    expect office.revisions() == [2, 2, 2, 2]
    try_forbidden_writes(office, id)
    worlds.also_get(["press", "hr"].map(role => "{office.path}/changes?after=1&role={role}"))
  })
}

test "outsiders can't tell what the passages in a note say" with scenarios {
  set_time_limit(5m)
  two_worlds.run(with_server, worlds => {
    office = Office(rise)
    id = office.hold(just_leave)
    _ = worlds.secretly_either(
      owner: office.custodian,
      outsiders: [office.press, office.hr, anonymous()],
      () => office.decide(id, "reject", 1, note: rise),
      () => office.decide(id, "reject", 1, note: rise.replace("finance|3%", "custodian|a tenth")),
    )

    try_forbidden_writes(office, id)
    worlds.also_get(["/held/{id}"])
  })
}

test "when placing races with a change to the figure, neither is lost or copied" with scenarios {
  with_server(() => {
    office = Office(pay_table)
    id = office.hold(c_first)
    statuses = simulate(only: [], () => tasks.map_index(3, i => {
      if i < 2 { return office.decide(id, "place", 1).status() }
      office.save(office.finance, 1, pay_table.replace("31,200", "32,000")).status()
    }))

    rows = pay_table.lines()
    expect statuses.sorted() == [200, 409, 409] or statuses.sorted() == [204, 409, 409]
    expect office.copy_of(office.finance).1
      == if statuses[2] == 200 {
        pay_table.replace("31,200", "32,000")
      } else {
        "{rows[2]}\n{rows[0]}\n{rows[1]}\n"
      }
  })
}

test "whatever fails as two decisions race, the one that is kept has its own note" with scenarios {
  set_time_limit(5m)
  with_server(() => {
    office = Office(rise)
    id = office.hold(just_leave)
    sent = [("remove", "Yes."), ("reject", "No.")]
    replies =
      simulate(() => tasks.map_index(2, i => office.decide(id, sent[i].0, 1, note: sent[i].1)))

    (status, note) = status_of(office.press, id)
    for i, reply in replies {
      if reply.end is :status(204) { expect note == sent[i].1 }
    }

    stored = office.copy_of(office.custodian)
    match status {
      "accepted" => expect note == "Yes." and stored == (2, just_leave)
      "rejected" => expect note == "No." and stored == (1, rise)
      else => expect status == "held" and note is none and stored == (1, rise)
    }
  })
}

// For access_test and request_search, a "customer" is a team with a circular of its own. They find
// each route by themselves, and copy the requests that are sent here.
fn set_up_team(name: Str) -> Customer {
  (admin, editor, spare) = (log_in("admin"), hire(name, name), hire("{name}-spare", name))
  text = "{name} gets ⟦custodian|£100⟧.\n{name} has ⟦{name}|leave⟧.\n"
  path = "/circulars/{try_draft(admin, [name], text).text_at("id")}"
  expect admin.post("{path}/teams", `{"team":"audit"}`).status() == 204

  edited = "{name} gets .\n{name} has ⟦{name}|no leave⟧.\n"
  expect save_as(editor, path, name, 1, edited).status() == 200
  decided = save_as(editor, path, name, 2, "").text_at("id")
  expect try_decide(admin, decided, `{"verdict":"reject","revision":2}`).status() == 204
  expect save_as(editor, path, name, 2, "Nothing").status() == 202

  spare_id = staff_id("{name}-spare")
  Customer {
    people: [editor],
    staff: [admin],
    staff_only: [
      "/staff/*", "POST /circulars", "/circulars/:id/teams", "/held/:id/review",
      "/held/:id/decision",
    ],
    leavers: [(spare, admin.new_request("DELETE", "/staff/{spare_id}", ""))],
  }
}

test "each route keeps one team out of another's circulars" with scenarios {
  set_time_limit(5m)
  access_test.run(with_server, set_up_team)
}

test "no sequence of requests breaks a rule" (seed: request_search.Seed) with scenarios {
  request_search.run(with_server, seed, set_up_team)
}
