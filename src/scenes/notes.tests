// A decision's note, and what the save's author gets of it.
import json
import tasks
import server/scenarios { kill, start }
import /src/scene {
  Office, hire, just_leave, move, refusal, rise, status_of, try_decide, two_passages, with_server,
}

test "a note is for the save's author and the custodians, and outlasts a crash" with scenarios {
  with_server(() => {
    (office, note) = (Office(rise), "Please keep the first sentence.")
    id = office.hold(just_leave)
    expect status_of(office.press, id) == ("held", none)
    expect office.decide(id, "reject", 1, note: note).status() == 204
    if each(false, true) {
      kill()
      start([])
    }

    expect refusal(office.decide(id, "reject", 1, note: "Or not.")) == (409, "already_decided")
    for client in [office.press, office.custodian] {
      expect status_of(client, id) == ("rejected", note)
    }

    for client in [office.hr, hire("pia", "press")] {
      expect client.get("/held/{id}").status() == 404
    }

    expect office.revisions() == [1, 1, 1, 1]
  })
}

test "each verdict that accepts a save takes a note, which no copy or feed shows" with scenarios {
  (verdict, left) = each((`"remove"`, ""), (`"keep"`, "⟦finance|3%⟧"), (`"place","drop":[1]`, ""))

  with_server(() => {
    office = Office(rise)
    id = office.hold(just_leave)
    body = `{"revision":1,"note":"Agreed.\n  Ask first next time. ","verdict":` + verdict + "}"
    expect try_decide(office.custodian, id, body).status() == 204
    expect status_of(office.press, id) == ("accepted", "Agreed.\n  Ask first next time. ")
    for client in office.everyone() {
      seen = if client.name is "cora" | "fay" { left } else { "" }
      expect office.copy_of(client) == (2, seen + just_leave)
      for after in 0..=1 {
        feed = office.feed(client, after)
        expect feed.status() == 200 and not feed.contains("Agreed")
      }
    }
  })
}

test "a note is text of 1 to 2,000 characters" with scenarios {
  note = each("£".repeat(2000), " ")
  with_server(() => {
    office = Office(rise)
    id = office.hold(just_leave)
    for bad in [`""`, "7", `["a"]`, json.quote("£".repeat(2001))] {
      body = `{"verdict":"reject","revision":1,"note":` + bad + "}"
      expect refusal(try_decide(office.custodian, id, body)) == (400, "bad_request")
      expect status_of(office.press, id) == ("held", none)
    }

    expect office.decide(id, "reject", 1, note: note).status() == 204
    expect status_of(office.press, id) == ("rejected", note)
  })
}

test "a null note counts as left out, and none can be added later" with scenarios {
  with_server(() => {
    office = Office(rise)
    id = office.hold(just_leave)
    body = `{"verdict":"reject","revision":1,"note":null}`
    expect try_decide(office.custodian, id, body).status() == 204
    expect status_of(office.press, id) == ("rejected", none)
    expect refusal(office.decide(id, "reject", 1, note: "Too late.")) == (409, "already_decided")
    expect status_of(office.press, id) == ("rejected", none)
  })
}

test "a refused decision's note isn't kept" with scenarios {
  with_server(() => {
    office = Office(rise)
    id = office.hold(just_leave)
    expect office.replace(office.finance, "3%", "4%").status() == 200
    expect refusal(office.decide(id, "remove", 1, note: "First.")) == (409, "stale_review")
    body = `{"verdict":"place","revision":2,"layout":"Leave is unchanged.\n","note":"Second."}`
    expect refusal(try_decide(office.custodian, id, body)) == (400, "bad_layout")
    expect status_of(office.press, id) == ("held", none)
    expect office.decide(id, "remove").status() == 204
    expect status_of(office.press, id) == ("accepted", none)
  })
}

test "a save that is sent again doesn't get the rejected one's note" with scenarios {
  with_server(() => {
    office = Office(rise)
    id = office.hold(just_leave)
    body = `{"verdict":"reject","revision":1,"note":"Mine."}`
    expect try_decide(office.press, id, body).status() == 403
    expect office.decide(id, "reject", 1, note: "Not yet.").status() == 204
    again = office.hold(just_leave)
    expect again != id and status_of(office.press, again) == ("held", none)
    expect status_of(office.press, id) == ("rejected", "Not yet.")
  })
}

test "a pasted passage shows only while the author's present role may read it" with scenarios {
  with_server(() => {
    (office, note) = (Office(rise), "Keep: Pay rises by ⟦finance|3%⟧ from ⟦press|April⟧.")
    id = office.hold(just_leave)
    expect office.decide(id, each("reject", "remove"), 1, note: note).status() == 204
    for (role, seen) in [
      ("press", "Keep: Pay rises by  from ⟦press|April⟧."),
      ("finance", "Keep: Pay rises by ⟦finance|3%⟧ from ."),
      ("custodian", note),
      ("legal", "Keep: Pay rises by  from ."),
    ] {
      move("pat", role)
      expect status_of(office.press, id).1 == seen
    }
  })
}

test "a line that is pasted from within a passage is hidden, but a right guess at one isn't"
    with scenarios {
  with_server(() => {
    office = Office(rise.replace("3%", "grade:\nA 3%\nB 4%\nC 5%"))
    id = office.hold(just_leave + "B 3%\nB 4%\n")
    note = "It has:\nA 3%\nYou added:\nB 3%\nB 4%"
    expect office.decide(id, "reject", 1, note: note).status() == 204
    expect status_of(office.press, id).1 == "It has:\nYou added:\nB 3%\nB 4%"
    expect status_of(office.custodian, id).1 == note
  })
}

test "a pasted line stays hidden if its passage is edited after the review" with scenarios {
  (verdict, revision) = each(("reject", 1), ("remove", 2))
  with_server(() => {
    office = Office(rise + "⟦finance|Reserve:\nWe can go to 5.5%.\nTell nobody.⟧\n")
    (id, note) = (office.hold(just_leave + "\n"), "See:\nWe can go to 5.5%.\nThanks")
    expect office.replace(office.finance, "5.5%.", "5.5%, at a push.").status() == 200
    if each(false, true) {
      kill()
      start([])
    }

    expect office.decide(id, verdict, revision, note: note).status() == 204
    expect status_of(office.press, id).1 == "See:\nThanks"
    expect status_of(office.custodian, id).1 == note
  })
}

test "so it does if its passage is deleted, and its lines end in CR LF" with scenarios {
  with_server(() => {
    passage = "⟦hr|Closures:\r\nThe café shuts.\r\nLeeds⟧"
    office = Office(rise.replace("\n", "\r\n") + passage + "\r\n")
    id = office.hold("Leave is unchanged.\r\n\r\n")
    expect office.replace(office.hr, passage, "").status() == 200

    note = "Ask first.\r\nLeeds\r\nYou hit \"The café shuts.\" in Leeds."
    expect office.decide(id, "reject", note: note).status() == 204
    expect status_of(office.press, id).1 == "Ask first.\r\nYou hit \"\" in Leeds."
  })
}

test "a hidden line is left out if it's run into another, or pasted after a mark" with scenarios {
  (note, seen) = each(
    ("40 posts go in Leeds.The depot closes in June.", ""),
    (
      "Ask first.\n> Pay is due in May.\n> 40 posts go in Leeds.",
      "Ask first.\n> Pay is due in May.\n> ",
    ),
  )

  with_server(() => {
    office = Office(two_passages)
    id = office.hold("Pay is due in May.\nEnd.\n")
    expect office.decide(id, each("reject", "keep"), 1, note: note).status() == 204
    expect status_of(office.press, id).1 == seen and status_of(office.custodian, id).1 == note
  })
}

test "whatever fails as two decisions race, the one that is kept has its own note" with scenarios {
  set_time_limit(5m)
  with_server(() => {
    office = Office(rise)
    id = office.hold(just_leave)
    sent = [("remove", "Yes."), ("reject", "No.")]
    replies =
      simulate(() => tasks.map_index(2, i => office.decide(id, sent[i].0, 1, note: sent[i].1)))

    (status, note) = status_of(office.press, id)
    for i, reply in replies {
      if reply.end is :status(204) { expect note == sent[i].1 }
    }

    stored = office.copy_of(office.custodian)
    match status {
      "accepted" => expect note == "Yes." and stored == (2, just_leave)
      "rejected" => expect note == "No." and stored == (1, rise)
      else => expect status == "held" and note is none and stored == (1, rise)
    }
  })
}
