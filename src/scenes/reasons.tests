// Which saves are held, and what their reviews list as stranded.
import server/scenarios
import /src/samples
import /src/scene {
  Office, allowances, clerks, closures, grades, held_id, pay_table, points, spaced, with_server,
}

fn numbered(numbers: [Str], paragraphs: [Str]) -> Text {
  List.filled_by(paragraphs.size, i => "{numbers[i]} {paragraphs[i]}\n").join("")
}

test "rows that are reordered and reworded are held, and nothing changes" with scenarios {
  with_server(() => {
    office = Office(pay_table)
    before = office.everyone().map(client => office.copy_of(client))
    reply = office.save(office.press, 1, "Band C:  a year\nBand B:  a year\nBand A:  a year\n")
    expect reply.status() == 202
    expect office.everyone().map(client => office.copy_of(client)) == before
  })
}

test "a row that is dropped from a reworded table strands its figure" with scenarios {
  with_server(() => {
    office = Office(pay_table)
    rows = "Grade B:  per annum\nGrade C:  per annum\nGrade D:  per annum\n"
    expect office.stranded_by(office.save(office.press, 1, rows)).contains("£21,000")
  })
}

test "a row that gets a new label keeps its figure only if a custodian says so" with scenarios {
  with_server(() => {
    office = Office(pay_table)
    reply = office.replace(office.press, "Grade B", "Grade X")
    expect office.stranded_by(reply) == `["⟦finance|£25,500⟧"]`
    expect office.decide(held_id(reply), "keep").status() == 204
    expect office.copy_of(office.finance) == (2, pay_table.replace("Grade B", "Grade X"))
  })
}

test "a line of dots doesn't part a row's figure from its label" with scenarios {
  with_server(() => {
    rows = "Grade A .... ⟦finance|£100⟧ a year\nGrade B .... ⟦finance|£200⟧ a year\n"
    office = Office(rows)
    reply = office.save(office.press, 1, "Grade A ....  a year\nGrade X ....  a year\n")
    expect office.stranded_by(reply) == `["⟦finance|£200⟧"]`

    reworded = "Band A ....  a year\nBand B ....  a year\n"
    expect office.save(office.press, 1, reworded).status() == 200
    expect office.copy_of(office.custodian).1 == rows.replace("Grade", "Band")
  })
}

test "a paragraph that is replaced by another strands its figure" with scenarios {
  with_server(() => {
    office = Office(allowances)
    reply =
      office.replace(office.press, "Overtime is paid at  an hour", "Parking is free at all sites")
    expect office.stranded_by(reply) == `["⟦finance|£19⟧"]`
  })
}

test "losing exactly half of a sentence's own words strands its figure" with scenarios {
  with_server(() => {
    office = Office("Mileage is repaid at ⟦finance|45p⟧.\n")
    expect office.save(office.press, 1, "Mileage was paid at .\n").status() == 202
    expect office.save(office.press, 1, "Mileage was repaid at .\n").status() == 200
  })
}

test "a rewording that keeps most own words is saved at once" with scenarios {
  per_annum = pay_table.replace("a year", "per annum")
  raised = points.replace("21", "22").replace("23", "25").replace("24", "27").replace("26", "28")
  (before, after) = each(
    (copy pay_table, per_annum.replace("Grade", "Band")),
    (copy pay_table, per_annum.replace("Grade B", "Grade A2:  per annum\nGrade B")),
    (copy allowances, allowances.replace("an hour", "per shift")),
    (copy points, raised),
  )

  with_server(() => {
    office = Office(before)
    sent = samples.shown(samples.public_part(after))
    expect office.save(office.press, 1, sent).status() == 200
    expect office.copy_of(office.finance) == (2, after)
  })
}

test "a save that changes a sentence and copies it is held" with scenarios {
  with_server(() => {
    office = Office(clerks)
    reply = office.save(office.press, 1, "Nurses get  from April.\nClerks get  from May.\n")
    expect office.stranded_by(reply) == `["⟦finance|3%⟧"]`
  })
}

test "so is one that copies the unchanged sentence between them too" with scenarios {
  with_server(() => {
    office = Office("Clerks get ⟦finance|3%⟧ from April. Ask us.\n")
    sent = "Nurses get  from April. Ask us.\nClerks get  from May. Ask us.\n"
    expect office.stranded_by(office.save(office.press, 1, sent)) == `["⟦finance|3%⟧"]`
  })
}

test "it isn't if the sentence is unchanged, or the new one has just half of its own words"
    with scenarios {
  (added, month) =
    each(("Nurses get  from April.\n", "April"), ("Nurses get nothing from us.\n", "May"))
  with_server(() => {
    office = Office(clerks)
    expect office.save(office.press, 1, "{added}Clerks get  from {month}.\n").status() == 200
    expect office.copy_of(office.custodian).1 == added + clerks.replace("April", month)
  })
}

test "deleting a column is held, and the custodian says which figures stay" with scenarios {
  separator = each(",", "\t")
  [before, sent, layout, placed] = [
    "Grade,Bonus,Pay\nClerk,⟦hr|£500⟧,\nNurse,,⟦hr|£28000⟧\n",
    "Grade,Pay\nClerk,\nNurse,\n",
    "Grade,Pay\nClerk,\nNurse,⟦2⟧\n",
    "Grade,Pay\nClerk,\nNurse,⟦hr|£28000⟧\n",
  ].map(text => text.replace(",", separator)) else panic("there are four")

  with_server(() => {
    office = Office(before)
    id = office.hold(sent)
    expect office.review(id).json_at("stranded") == `["⟦hr|£500⟧","⟦hr|£28000⟧"]`
    expect office.decide(id, "place", 1, layout, drop: [1]).status() == 204
    expect office.copy_of(office.custodian).1 == placed
  })
}

test "a row that loses a cell has all its figures listed" with scenarios {
  with_server(() => {
    office = Office("| Grade | 2026 | 2027 |\n| Clerk | ⟦finance|£20,000⟧ | ⟦finance|£21,000⟧ |\n")
    reply = office.save(office.press, 1, "| Grade | 2027 |\n| Clerk |  |\n")
    expect office.stranded_by(reply) == `["⟦finance|£20,000⟧","⟦finance|£21,000⟧"]`
  })
}

test "a row may lose a comma if its cells are parted by bars, but not a bar" with scenarios {
  with_server(() => {
    bonuses = "| Grade | Bonus | Pay |\n| Clerk | ⟦hr|£500⟧ | £21,000 |\n"
    office = Office(bonuses)
    reply = office.save(office.press, 1, "| Grade | Pay |\n| Clerk | £21,000 |\n")
    expect office.stranded_by(reply) == `["⟦hr|£500⟧"]`
    expect office.replace(office.press, "£21,000", "£950").status() == 200
    expect office.copy_of(office.custodian).1 == bonuses.replace("£21,000", "£950")
  })
}

test "a hidden line keeps its line when a neighbor is added or deleted, or the gap is tidied"
    with scenarios {
  (before, sent, after) = each(
    (
      "Mileage is paid monthly.\n\n" + spaced,
      "Mileage is paid monthly.\n\n\n\nLeave is unchanged.\n",
      "Mileage is paid monthly.\n\n⟦hr|Twelve posts will close.⟧\n\nLeave is unchanged.\n",
    ),
    (
      copy closures,
      "Pay rises in April.\nHours stay at 37.\n\nLeave is unchanged.\n",
      closures.replace("April.\n", "April.\nHours stay at 37.\n"),
    ),
    (copy spaced, "Pay rises in April.\n\nLeave is unchanged.\n", copy closures),
  )

  line_break = each("\n", "\r\n")
  with_server(() => {
    office = Office(before.replace("\n", line_break))
    expect office.save(office.press, 1, sent.replace("\n", line_break)).status() == 200
    expect office.copy_of(office.custodian).1 == after.replace("\n", line_break)
  })
}

test "deleting a hidden line is held, whether or not it has a line break of its own"
    with scenarios {
  (london, listed) = each(
    ("⟦finance|£4,100⟧", `["⟦finance|£4,100⟧"]`),
    ("⟦finance|£4,100\n⟧", `["⟦finance|£4,100\n⟧"]`),
  )
  rest = "Leeds allowance\n⟦finance|£900⟧\nEnd.\n"
  with_server(() => {
    office = Office("London allowance\n{london}\n{rest}")
    reply = office.save(office.press, 1, "London allowance\nLeeds allowance\n\nEnd.\n")
    expect office.stranded_by(reply) == listed
    expect office.copy_of(office.custodian) == (1, "London allowance\n{london}\n{rest}")

    expect office.decide(held_id(reply), "remove").status() == 204
    expect office.copy_of(office.custodian).1 == "London allowance\n{rest}"
  })
}

test "typing on a hidden line is held, and joins it only if a custodian says so" with scenarios {
  with_server(() => {
    office = Office(closures)
    reply =
      office.save(office.press, 1, "Pay rises in April.\nHours stay at 37.\nLeave is unchanged.\n")
    expect office.stranded_by(reply) == `["⟦hr|Twelve posts will close.⟧"]`
    expect office.decide(held_id(reply), "keep").status() == 204
    expect office.copy_of(office.custodian).1 == closures.replace("⟦", "Hours stay at 37.⟦")
  })
}

test "a hidden paragraph keeps a number to itself, whichever way they're written" with scenarios {
  numbers = each(
    ["1.1", "1.2", "1.3", "1.4"],
    ["1.1.1", "1.1.2", "1.1.3", "1.1.4"],
    ["(1)", "(2)", "(3)", "(4)"],
    ["(a)", "(b)", "(c)", "(d)"],
    ["a)", "b)", "c)", "d)"],
    ["a.", "b.", "c.", "d."],
    ["(i)", "(ii)", "(iii)", "(iv)"],
  )

  (monthly, weekly) = ("Clerks are paid monthly.", "Nurses are paid weekly.")
  (posts, leave) = ("⟦hr|Forty posts go.⟧", "Leave is unchanged.")
  with_server(() => {
    office = Office(numbered(numbers, [monthly, posts, leave]))
    reply = office.save(office.press, 1, numbered(numbers, [monthly, leave]))
    expect office.stranded_by(reply) == "[\"{posts}\"]"

    expect office.save(office.press, 1, numbered(numbers, [monthly, weekly, "", leave])).status()
      == 200
    expect office.copy_of(office.custodian).1 == numbered(numbers, [monthly, weekly, posts, leave])
  })
}

test "a pay scale keeps each figure by its number" with scenarios {
  with_server(() => {
    scale = "1.1 ⟦finance|£100⟧\n1.2 ⟦finance|£200⟧\n1.3 ⟦finance|£300⟧\n"
    office = Office(scale)
    expect office.stranded_by(office.save(office.press, 1, "1.1 \n1.3 \n")) == `["⟦finance|£200⟧"]`
    expect office.save(office.press, 1, "1.0 \n1.1 \n1.2 \n1.3 \n").status() == 200
    expect office.copy_of(office.custodian).1 == "1.0 \n" + scale
  })
}

test "it takes a custodian to release a passage" with scenarios {
  with_server(() => {
    office = Office(grades)
    id = office.replace(office.finance, "⟦finance|£100⟧", "£100").text_at("id")
    expect not office.press.get(office.path).contains("£100")
    expect office.review(id).json_at("concerns") == `["releases_wording"]`

    expect office.decide(id, "keep").status() == 204
    expect office.replace(office.custodian, "⟦hr|£200⟧", "£200").status() == 200
    expect office.copy_of(office.press)
      == (3, "Grade A gets £100.\nGrade B gets £200.\nLeave is unchanged.\n")
  })
}
