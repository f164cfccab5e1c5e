// Saving from a stale copy: what merges, and what conflicts.
import tasks
import server/scenarios { TestClient }
import /src/scene {
  Office, april, clerks, closures, overtime, pay_table, refusal, unfilled_table, with_server,
}

// Replaces the TBC in each of these grades' rows with its pay, marked for finance.
fn filled(grades_to_fill: [Str]) -> Text {
  var text = copy unfilled_table
  for (grade, pay) in [("A", "£21,000"), ("B", "£25,500"), ("C", "£31,200")] {
    if grades_to_fill.has(grade) {
      text = text.replace("{grade}: TBC", "{grade}: ⟦finance|{pay}⟧")
    }
  }

  text
}

// Saves from revision 1, and expects a conflict that changes nothing. Returns its lines, as JSON.
fn refused_lines(office: Office, client: TestClient, text: Str) -> Text {
  before = office.everyone().map(it => office.copy_of(it))
  reply = office.save(client, 1, text)
  expect reply.status() == 409 and reply.text_at("error") == "conflict"
  expect (reply.int_at("revision"), reply.text_at("text")) == office.copy_of(client)
  expect office.everyone().map(it => office.copy_of(it)) == before
  reply.json_at("conflicts")
}

test "a stale copy is merged with what was saved meanwhile" with scenarios {
  with_server(() => {
    office = Office(april)
    (_, stale) = office.copy_of(office.press)
    expect office.replace(office.finance, "3.25%", "4%").status() == 200
    expect office.replace(office.hr, "April", "May").status() == 200
    expect office.replace(office.hr, "Pay", "Salary").status() == 200

    for _ in 0..2 {
      reply = office.save(office.press, 1, stale.replace("unchanged", "longer"))
      expect reply.text_at("text") == "Salary rises by  from May.\nLeave is longer.\n"
      expect reply.int_at("revision") == 4
    }

    expect office.copy_of(office.finance).1.contains("by ⟦finance|4%⟧ from")
    for revision in [5, Int.max_value()] {
      expect office.save(office.press, revision, stale).text_at("error") == "unknown_revision"
    }
  })
}

test "a conflict report has no hidden wording, even what the editor once saw" with scenarios {
  with_server(() => {
    office = Office(april)
    (_, stale) = office.copy_of(office.press)
    expect office.replace(office.custodian, "is unchanged", "⟦hr|is unchanged⟧").status() == 200

    reply = office.save(office.press, 1, stale.replace("is unchanged", "was unchanged"))
    expect reply.status() == 409 and reply.text_at("error") == "conflict"
    expect reply.json_at("conflicts") == `[{"your_line":2,"current_line":2}]`
    expect (reply.int_at("revision"), reply.text_at("text")) == office.copy_of(office.press)
    expect ["3.25", "Twelve", "unchanged"].all(secret => not reply.contains(secret))
  })
}

test "one report lists conflicts of different kinds, in the order of their lines" with scenarios {
  with_server(() => {
    office = Office("Pay is due in May.\nLeave is unchanged.\nOvertime is paid at £18.\n")
    first = "Draft\nPay is due in June.\nLeave is unchanged.\nParking is set at £18.\n"
    second = "Pay is due in March.\nLeave is unchanged.\nOvertime is paid at £19.\n"
    expect office.save(office.press, 1, first).status() == 200
    expect refused_lines(office, office.hr, second)
      == `[{"your_line":1,"current_line":2},{"your_line":3,"current_line":4}]`
  })
}

test "a merge can't take a copy past the limit" with scenarios {
  with_server(() => {
    (office, half) = (Office("One.\nTwo.\n"), "x".repeat(100_000) + "\n")
    expect office.save(office.hr, 1, half + "One.\nTwo.\n").status() == 200
    expect office.save(office.press, 1, "One.\nTwo.\n" + half).status() == 413
  })
}

test "a stale copy that moves and edits a line doesn't publish it, once it's hidden"
    with scenarios {
  (line, rest) = ("Twelve posts will close in Leeds.\n", "Pay rises.\nLeave stays.\n")
  with_server(() => {
    office = Office(line + rest)
    expect office.replace(office.custodian, line, "⟦hr|{line}⟧").status() == 200

    reply = office.save(office.press, 1, rest + line.replace("close", "shut"))
    expect office.copy_of(office.finance) == (2, rest)
    expect reply.status() == 409 and not reply.contains("Twelve")
  })
}

test "deleting a line conflicts with moving half of its words, whichever is first" with scenarios {
  first = "Mileage may be claimed monthly.\n"
  rest = """
    Apprentices get a review each autumn.
    Annual leave stays at 25 days.
    The Dundee office closes in June.

    """

  (last_line, is_move) = each(
    ("Questions go to your line manager, as agreed.\n", true),
    ("Questions go to payroll.\n", true),
    ("Questions may be emailed.\n", false),
  )

  is_hr_first = each(true, false)
  with_server(() => {
    office = Office("{first}Questions go to your line manager.\n{rest}")
    var saves = [(office.hr, first + rest + last_line), (office.press, first + rest)]
    if not is_hr_first { saves.reverse() }

    expect office.save(saves[0].0, 1, saves[0].1).status() == 200
    reply = office.save(saves[1].0, 1, saves[1].1)
    expect if is_move { refusal(reply) == (409, "conflict") } else { reply.status() == 200 }
    expect office.copy_of(office.custodian).1
      == if is_move { copy saves[0].1 } else { first + rest + last_line }
  })
}

test "saves that race are all kept, unless they change the same word" with scenarios {
  with_server(() => {
    office = Office(april)
    edits = [
      (office.finance, "3.25%", "4%"),
      (office.hr, "Twelve", "Ten"),
      (office.press, "unchanged", "longer"),
      (office.custodian, "unchanged", "shorter"),
    ]

    texts = edits.map(((client, from, to)) => office.copy_of(client).1.replace(from, to))
    statuses = simulate(only: [], () => {
      tasks.map_index(4, i => office.save(edits[i].0, 1, texts[i]).status())
    })

    expect statuses == [200, 200, 200, 409] or statuses == [200, 200, 409, 200]
    winner = if statuses[2] == 200 { "longer" } else { "shorter" }
    expect office.copy_of(office.custodian)
      == (4, april.replace("3.25%", "4%").replace("Twelve", "Ten").replace("unchanged", winner))
  })
}

test "figures conflict with a table that has since been reordered and reworded" with scenarios {
  with_server(() => {
    office = Office(unfilled_table)
    rows = "Band C: TBC a year\nBand A: TBC a year\nBand B: TBC a year\n"
    expect office.save(office.press, 1, rows).status() == 200
    _ = refused_lines(office, office.finance, pay_table)
    expect office.copy_of(office.finance) == (2, rows)
  })
}

test "figures merge with a table whose rows have since been reworded alike" with scenarios {
  with_server(() => {
    office = Office(unfilled_table)
    rows = unfilled_table.replace("Grade", "Band").replace("a year", "per annum")
    expect office.save(office.press, 1, rows).status() == 200
    expect office.save(office.finance, 1, pay_table).text_at("text")
      == pay_table.replace("Grade", "Band").replace("a year", "per annum")
  })
}

test "a figure conflicts with its own row's new label, and no other's" with scenarios {
  with_server(() => {
    office = Office(unfilled_table)
    expect office.replace(office.press, "Grade B", "Grade X").status() == 200
    expect refused_lines(office, office.finance, filled(["B"]))
      == `[{"your_line":2,"current_line":2}]`
    expect office.save(office.finance, 1, filled(["A"])).status() == 200
    expect office.copy_of(office.finance).1 == filled(["A"]).replace("Grade B", "Grade X")
  })
}

test "a figure merges with a new label that both sides gave its row" with scenarios {
  with_server(() => {
    office = Office(unfilled_table)
    expect office.replace(office.press, "Grade B", "Grade X").status() == 200
    both = filled(["B"]).replace("Grade B", "Grade X")
    expect office.save(office.finance, 1, both).status() == 200
    expect office.copy_of(office.finance).1 == both
  })
}

test "a new label conflicts with a public figure that has since been changed" with scenarios {
  with_server(() => {
    public = pay_table.replace("⟦finance|", "").replace("⟧", "")
    office = Office(public)
    expect office.replace(office.hr, "25,500", "26,000").status() == 200
    _ = refused_lines(office, office.press, public.replace("Grade B", "Grade X"))

    relabeled = public.replace("Grade C", "Grade X")
    expect office.save(office.press, 1, relabeled).status() == 200
    expect office.copy_of(office.press).1 == relabeled.replace("25,500", "26,000")
  })
}

test "a new rate merges with a sentence that has kept most of its own words" with scenarios {
  with_server(() => {
    office = Office(overtime)
    expect office.replace(office.press, "paid", "set").status() == 200
    expect office.save(office.finance, 1, "Overtime is paid at ⟦finance|£19⟧.\n").text_at("text")
      == "Overtime is set at ⟦finance|£19⟧.\n"
  })
}

test "a new rate conflicts with losing half of the own words, whichever is first" with scenarios {
  parking = "Parking is set at £18.\n"
  is_rate_first = each(true, false)
  with_server(() => {
    office = Office(overtime)
    if is_rate_first {
      expect office.replace(office.hr, "18", "19").status() == 200
      _ = refused_lines(office, office.press, parking)
    } else {
      expect office.save(office.press, 1, parking).status() == 200
      _ = refused_lines(office, office.finance, "Overtime is paid at ⟦finance|£19⟧.\n")
    }
  })
}

test "when a new label and a figure race, just one is saved" with scenarios {
  with_server(() => {
    office = Office(unfilled_table)
    clients = [office.press, office.finance]
    texts = [unfilled_table.replace("Grade B", "Grade X"), filled(["B"])]
    statuses = simulate(
      only: [],
      () => tasks.map_index(2, i => office.save(clients[i], 1, texts[i]).status()),
    )
    expect statuses == [200, 409] or statuses == [409, 200]
    expect office.copy_of(office.finance) == (2, texts[if statuses[0] == 200 { 0 } else { 1 }])
  })
}

test "a new label doesn't conflict with a hidden edit to its row" with scenarios {
  with_server(() => {
    office = Office(pay_table)
    (_, stale) = office.copy_of(office.press)
    expect office.replace(office.finance, "25,500", "26,000").status() == 200
    expect office.replace(office.hr, "C:  a year", "C:  a month").status() == 200
    expect office.save(office.press, 1, stale.replace("Grade B", "Grade X")).status() == 202
  })
}

test "changing and copying a sentence conflicts with someone else's change to it" with scenarios {
  with_server(() => {
    office = Office("Clerks get TBC from April.\n")
    saves = [
      (office.finance, clerks),
      (office.press, "Nurses get TBC from April.\nClerks get TBC from May.\n"),
    ]

    first = each(0, 1)
    expect office.save(saves[first].0, 1, saves[first].1).status() == 200
    expect refusal(office.save(saves[1 - first].0, 1, saves[1 - first].1)) == (409, "conflict")
  })
}

test "deleting a column conflicts with a later figure in it, and is held after an earlier one"
    with scenarios {
  (deleted, with_bonus) = ("Rates\nGrade,Pay\nClerk,\n", "Grade,Bonus,Pay\nClerk,⟦hr|£500⟧,\n")
  is_press_first = each(true, false)
  with_server(() => {
    office = Office("Grade,Bonus,Pay\nClerk,,\n")
    if is_press_first {
      expect office.save(office.press, 1, deleted).status() == 200
      expect refused_lines(office, office.hr, with_bonus) == `[{"your_line":2,"current_line":3}]`
    } else {
      expect office.save(office.hr, 1, with_bonus).status() == 200
      expect office.stranded_by(office.save(office.press, 1, deleted)) == `["⟦hr|£500⟧"]`
    }
  })
}

test "a stale copy keeps a line that was hidden after it was downloaded" with scenarios {
  with_server(() => {
    office = Office("Pay rises in April.\n\nLeave is unchanged.\n")
    expect office.save(office.hr, 1, closures.replace("unchanged", "longer")).status() == 200

    joined = office.save(office.press, 1, "Pay rises in April.\nLeave is unchanged.\n")
    expect office.stranded_by(joined) == `["⟦hr|Twelve posts will close.⟧"]`

    sent = "Pay rises in April.\nHours stay at 37.\n\nLeave is unchanged.\n"
    expect office.save(office.press, 1, sent).status() == 200
    expect office.copy_of(office.custodian).1
      == closures.replace("unchanged", "longer").replace("⟦", "Hours stay at 37.\n⟦")
  })
}

test "a paragraph that is added above a hidden line merges with a change below it" with scenarios {
  (from, to) = each(("⟧\n", "⟧\n⟦hr|So will Dundee.⟧\n"), ("Leave", "Holiday"))
  with_server(() => {
    office = Office(closures)
    expect office.replace(office.hr, from, to).status() == 200

    sent = "Pay rises in April.\nHours stay at 37.\n\nLeave is unchanged.\n"
    expect office.save(office.press, 1, sent).status() == 200
    expect office.copy_of(office.custodian).1
      == closures.replace(from, to).replace("April.\n", "April.\nHours stay at 37.\n")
  })
}
