// Saving a copy that nobody else has changed.
import tasks
import server/scenarios { kill, start }
import /src/pay_model
import /src/scene {
  Office, april, grades, hire, pay_table, refusal, save_as, try_draft, with_server,
}

test "a save goes around hidden passages, and outlasts a crash" with scenarios {
  with_server(() => {
    office = Office(april)
    reply = office.save(office.press, 1, "All pay rises by  from May.\nLeave is longer.\n")
    expect reply.status() == 200 and reply.int_at("revision") == 2

    kill()
    start([])
    edited = april.replace("Pay", "All pay").replace("April", "May").replace("unchanged", "longer")
    expect office.copy_of(office.custodian) == (2, edited)
  })
}

test "changing, adding or removing a passage doesn't show to outsiders" with scenarios {
  with_server(() => {
    office = Office(april)
    before = (office.copy_of(office.hr), office.copy_of(office.press))
    expect office.replace(office.finance, "3.25%", "4%").status() == 200
    expect office.replace(office.finance, "Leave", "⟦finance|Sick ⟧Leave").status() == 200
    expect office.replace(office.custodian, "⟦finance|4%⟧", "").status() == 200
    expect office.copy_of(office.finance).0 == 4
    expect (office.copy_of(office.hr), office.copy_of(office.press)) == before
  })
}

test "a bad copy is refused" with scenarios {
  with_server(() => {
    office = Office(april)
    expect office.replace(office.finance, "⟧", "").text_at("error") == "bad_marks"
    expect office.replace(office.finance, "⟦finance", "⟦hr").text_at("error") == "not_your_passage"
    expect office.replace(office.press, "Pay", "a".repeat(200_000)).text_at("error") == "too_long"
    expect save_as(hire("lee", "legal"), office.path, "legal", 1, "").status() == 404
    expect office.copy_of(office.custodian) == (1, april)
  })
}

test "a tag is a bad mark in a draft or a save" with scenarios {
  with_server(() => {
    (office, text) = (Office(pay_table), each("Pay ⟦1⟧", "⟦hr|Pay ⟦1⟧⟧"))
    expect refusal(try_draft(office.custodian, ["hr"], text)) == (400, "bad_marks")
    expect refusal(office.save(office.custodian, 1, text)) == (400, "bad_marks")
  })
}

test "the limit on a copy's size doesn't count what is hidden" with scenarios {
  with_server(() => {
    office = Office("Pay ⟦hr|{"x".repeat(150_000)}⟧")
    expect office.save(office.press, 1, "y".repeat(199_995) + " Pay ").status() == 200

    // The others' copies are over the limit now. They can be edited, but can't grow.
    expect office.replace(office.hr, "x⟧", "z⟧").status() == 200
    expect office.replace(office.hr, "z⟧", "zz⟧").status() == 413
  })
}

// This runs many times, with a crash, a power loss, a full disk or a failed sync at each step.
test "whatever fails, an acknowledged save is kept, and a retry doesn't make it twice"
    with scenarios {
  set_time_limit(5m)
  with_server(() => {
    office = Office(grades)
    edits = [(office.finance, "£100", "£100 a week"), (office.press, "Leave", "Sick Leave")]
    texts = edits.map(((client, from, to)) => office.copy_of(client).1.replace(from, to))
    replies = simulate(() => tasks.map_index(2, i => office.save(edits[i].0, 1, texts[i])))
    for i, reply in replies {
      if reply.end is :status(200) {
        expect office.copy_of(office.custodian).1.contains(edits[i].2)
      }
    }

    for i, text in texts { expect office.save(edits[i].0, 1, text).status() == 200 }
    expect office.copy_of(office.custodian)
      == (3, grades.replace("£100", "£100 a week").replace("Leave", "Sick Leave"))
    expect office.custodian.get("{office.path}/changes").int_at("entries.size") == 3
    expect office.press.get("{office.path}/changes").int_at("entries.size") == 2
  })
}

test "the server agrees with a plain table, whoever saves from whichever revision" (
  actions: pay_model.Actions,
) with scenarios {
  set_time_limit(5m)
  with_server(() => pay_model.compare(actions))
}
