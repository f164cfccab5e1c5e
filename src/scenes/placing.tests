// A review's layout, and the verdict `place`.
import tasks
import server/scenarios { Reply, kill, start }
import /src/scene {
  Office, c_first, grades, pay_table, refusal, try_decide, with_server, without_b, without_b_layout,
}

fn expect_bad_layout(reply: Reply, message: Str) {
  expect refusal(reply) == (400, "bad_layout") and reply.text_at("message") == message
}

test "the review has a tag for each stranded figure, in its own row if that's left" with scenarios {
  with_server(() => {
    office = Office(pay_table)
    sorted = office.review(office.hold(c_first))
    expect sorted.text_at("layout")
      == "Grade C: ⟦1⟧ a year\nGrade A: ⟦finance|£21,000⟧ a year\nGrade B: ⟦finance|£25,500⟧ a year\n"
    expect sorted.json_at("tags") == `[{"tag":1,"line":3,"followed":true}]`

    shortened = office.review(office.hold(without_b))
    expect shortened.json_at("stranded") == `["⟦finance|£21,000⟧","⟦finance|£25,500⟧"]`
    expect shortened.text_at("layout") == without_b_layout
    expect shortened.json_at("tags")
      == `[{"tag":1,"line":1,"followed":true},{"tag":2,"line":2,"followed":false}]`
  })
}

test "placing a sorted table puts each figure by its label, and outlasts a crash" with scenarios {
  with_server(() => {
    office = Office(pay_table)
    id = office.hold(c_first)
    placed = office.review(id).text_at("layout").replace("⟦1⟧", "⟦finance|£31,200⟧")
    expect office.decide(id, "place", 1).status() == 204
    expect office.copy_of(office.finance) == (2, placed)

    kill()
    start([])
    expect office.copy_of(office.finance) == (2, placed) and office.revisions() == [2, 2, 2, 2]
    expect office.copy_of(office.press).1 == c_first and office.copy_of(office.hr).1 == c_first
    expect office.press.get("/held/{id}").text_at("status") == "accepted"
    expect refusal(office.decide(id, "place", 2)) == (409, "already_decided")
    expect refusal(office.save(office.finance, 1, pay_table.replace("31,200", "32,000")))
      == (409, "conflict")
  })
}

test "placing needs the present revision, and moves the present wording" with scenarios {
  with_server(() => {
    office = Office(pay_table)
    id = office.hold(c_first)
    expect office.review(id).int_at("revision") == 1
    expect office.replace(office.finance, "31,200", "32,000").status() == 200
    expect refusal(office.decide(id, "place", 1)) == (409, "stale_review")
    expect refusal(office.decide(id, "place", 1, each("nonsense", "⟧"))) == (409, "stale_review")
    expect office.decide(id, "place", 2).status() == 204
    expect office.copy_of(office.finance).1.lines()[0] == "Grade C: ⟦finance|£32,000⟧ a year"
  })
}

test "placing drops just the figures that are named, and a slip changes nothing" with scenarios {
  with_server(() => {
    office = Office(pay_table)
    id = office.hold(without_b)
    expect_bad_layout(
      office.decide(id, "place", 1, drop: [2, 2]),
      "Tag 2 is placed or dropped more than once.",
    )
    for number in [0, 3, -1, Int.min_value(), Int.max_value()] {
      expect_bad_layout(
        office.decide(id, "place", 1, drop: [number]),
        "The review has no tag {number}.",
      )
    }

    changed = "the wording or its readers aren't those of the review."
    for (from, to, message) in [
      ("⟦2⟧", "", "Tag 2 is neither placed nor dropped."),
      ("⟦2⟧", "⟦1⟧⟦2⟧", "Tag 1 is placed or dropped more than once."),
      ("⟦2⟧", "⟦2⟧⟦3⟧", "The review has no tag 3."),
      ("£31,200", "£31,300", "On line 1, {changed}"),
      ("⟦finance|£31,200⟧", "£31,200", "On line 1, {changed}"),
      ("finance", "finance,hr", "On line 1, {changed}"),
      ("⟦1⟧ a year", "⟦1⟧ yearly", "On line 2, {changed}"),
      ("⟦1⟧ a year\n", "⟦1⟧ a year", "On line 2, {changed}"),
      ("⟦1⟧ a year\n", "⟦1⟧ a year\n\n", "On line 3, {changed}"),
      ("⟦1⟧", "⟦1⟧⟧", "On line 2, a passage is closed that wasn't opened."),
    ] {
      expect_bad_layout(office.decide(id, "place", 1, without_b_layout.replace(from, to)), message)
    }

    expect_bad_layout(
      office.decide(id, "place", 1, without_b_layout, [2]),
      "Tag 2 is placed or dropped more than once.",
    )

    for verdict in ["keep", "remove", "reject"] {
      for field in [`"drop":[2]`, `"drop":[]`, `"layout":""`] {
        body = "\{\"verdict\":\"{verdict}\",\"revision\":1,{field}}"
        expect refusal(try_decide(office.custodian, id, body)) == (400, "bad_request")
      }
    }

    expect try_decide(office.press, id, `{"verdict":"place","revision":1}`).status() == 403
    expect office.revisions() == [1, 1, 1, 1]
      and office.press.get("/held/{id}").text_at("status") == "held"

    expect office.decide(id, "place", 1, drop: [2]).status() == 204
    expect office.copy_of(office.finance).1
      == "Grade C: ⟦finance|£31,200⟧ a year\nGrade A: ⟦finance|£21,000⟧ a year\n"
  })
}

test "a figure follows its paragraph when that's moved and renumbered" with scenarios {
  with_server(() => {
    (leave, hours) = ("Leave is unchanged.\n", "Hours stay at 37 a week for all staff.\n")
    office = Office("1. {leave}2. {hours}3. Overtime is ⟦finance|£19⟧ an hour.\n")
    id = office.hold("1. Overtime is  an hour.\n2. {leave}3. {hours}")
    expect office.review(id).json_at("tags") == `[{"tag":1,"line":3,"followed":true}]`
    expect office.decide(id, "place", 1).status() == 204
    expect office.copy_of(office.finance).1
      == "1. Overtime is ⟦finance|£19⟧ an hour.\n2. {leave}3. {hours}"
  })
}

test "so it does if that's lettered, and the save drops its carriage returns" with scenarios {
  with_server(() => {
    (leave, hours) = ("Leave is unchanged.", "Hours stay at 37 a week.")
    office = Office("(a) Clerks get ⟦finance|3%⟧ now.\r\n(b) {leave}\r\n(c) {hours}\r\n")
    id = office.hold("(a) {leave}\n(b) {hours}\n(c) Clerks get  now.\n")
    expect office.review(id).json_at("tags") == `[{"tag":1,"line":1,"followed":true}]`
    expect office.decide(id, "place").status() == 204
    expect office.copy_of(office.custodian).1
      == "(a) {leave}\n(b) {hours}\n(c) Clerks get ⟦finance|3%⟧ now.\n"
  })
}

test "in a pay scale, a figure follows its number" with scenarios {
  with_server(() => {
    rows = [1, 2, 3].map(n => "1.{n} ⟦finance|£{n}00⟧ a year\n")
    office = Office(rows.join(""))
    id = office.hold("1.3  a year\n1.2  a year\n1.1  a year\n")
    expect office.decide(id, "place").status() == 204
    expect office.copy_of(office.custodian).1 == rows.reversed().join("")
  })
}

test "a custodian moves a tag that couldn't follow its line" with scenarios {
  with_server(() => {
    office = Office("London\nClerk: ⟦finance|£900⟧\nLeeds\nClerk: ⟦finance|£700⟧\n")
    id = office.hold("Leeds\nClerk: \nLondon\nClerk: \n")
    expect office.review(id).json_at("tags") == `[{"tag":1,"line":2,"followed":false}]`
    expect office.review(id).text_at("layout")
      == "⟦1⟧Leeds\nClerk: ⟦finance|£700⟧\nLondon\nClerk: \n"

    figure = each("⟦finance|£700⟧", "⟦custodian, finance|£7⟧⟦hr|⟧⟦finance|00⟧")
    expect office.decide(id, "place", 1, "Leeds\nClerk: {figure}\nLondon\nClerk: ⟦1⟧\n").status()
      == 204
    expect office.copy_of(office.finance).1
      == "Leeds\nClerk: ⟦finance|£700⟧\nLondon\nClerk: ⟦finance|£900⟧\n"
  })
}

test "a figure that is placed in another passage keeps its own readers" with scenarios {
  with_server(() => {
    rest = "Leave is unchanged.\nHours stay at 37. "
    office = Office("The reserve is ⟦finance|£2m⟧ now.\n{rest}⟦hr|Unions know of the fund.⟧\n")
    id = office.hold("{rest}\n")
    expect office.decide(id, "place", 1, "{rest}⟦hr|Unions know of the ⟦1⟧fund.⟧\n").status() == 204
    expect office.copy_of(office.custodian).1
      == "{rest}⟦hr|Unions know of the ⟧⟦finance|£2m⟧⟦hr|fund.⟧\n"
    expect office.copy_of(office.hr) == (2, "{rest}⟦hr|Unions know of the fund.⟧\n")
  })
}

test "with nothing stranded, placing is the same as keeping" with scenarios {
  with_server(() => {
    office = Office(grades)
    id = office.replace(office.finance, "⟦finance|£100⟧", "£100").text_at("id")
    kept = office.review(id).text_at("text_if_kept")
    expect office.decide(id, "place").status() == 204
    expect office.copy_of(office.custodian).1 == kept and office.revisions() == [2, 2, 2, 2]
  })
}

test "when placing races with a change to the figure, neither is lost or copied" with scenarios {
  with_server(() => {
    office = Office(pay_table)
    id = office.hold(c_first)
    statuses = simulate(only: [], () => tasks.map_index(3, i => {
      if i < 2 { return office.decide(id, "place", 1).status() }
      office.save(office.finance, 1, pay_table.replace("31,200", "32,000")).status()
    }))

    rows = pay_table.lines()
    expect statuses.sorted() == [200, 409, 409] or statuses.sorted() == [204, 409, 409]
    expect office.copy_of(office.finance).1
      == if statuses[2] == 200 {
        pay_table.replace("31,200", "32,000")
      } else {
        "{rows[2]}\n{rows[0]}\n{rows[1]}\n"
      }
  })
}
