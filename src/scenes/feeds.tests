// Each role's change feed.
import server/scenarios
import /src/scene { Office, april, grades, with_server }

test "each role's feed has only the changes to its own copy" with scenarios {
  with_server(() => {
    office = Office(april)
    expect office.replace(office.finance, "3.25%", "4%").status() == 200
    expect office.replace(office.hr, "Pay", "All pay").status() == 200

    whole = office.finance.get("{office.path}/changes")
    expect [0, 1, 2].map(i => whole.text_at("entries.{i}.author")) == ["cora", "fay", "hal"]

    feed = office.feed(office.press, 1)
    expect feed.int_at("revision") == 2 and feed.int_at("entries.size") == 1
    expect feed.int_at("entries.0.revision") == 2 and feed.text_at("entries.0.author") == "hal"
    expect feed.int_at("entries.0.bytes_added") == 5 and feed.int_at("entries.0.bytes_removed") == 1
    expect feed.json_at("patch") == `[{"at":0,"remove":1,"insert":"All p"}]`

    expect office.feed(office.press, 2).body == `{"revision":2,"entries":[],"patch":[]}`
    expect office.feed(office.press, 3).status() == 400
  })
}

test "the feed comes 200 entries at a time" with scenarios {
  set_time_limit(2m)
  with_server(() => {
    office = Office("Draft 1")
    for revision in 1..=201 {
      expect office.save(office.hr, revision, "Draft {revision + 1}").status() == 200
    }

    for (after, size) in [(0, 200), (1, 200), (200, 2)] {
      feed = office.feed(office.press, after)
      expect feed.int_at("revision") == 202 and feed.int_at("entries.size") == size
      expect feed.int_at("entries.{size - 1}.revision") == after + size
      expect feed.text_at("entries.0.author") == if after == 0 { "cora" } else { "hal" }
    }
  })
}

test "wording that is hidden later leaves the feed, and isn't replayed" with scenarios {
  with_server(() => {
    office = Office("Pay is under review.")
    retrying = office.press.with_header("idempotency-key", "k")
    expect office.save(retrying, 1, "Pay is frozen.").status() == 200
    expect office.replace(office.custodian, "frozen", "⟦hr|frozen⟧").status() == 200

    for after in 0..=3 {
      feed = office.feed(office.press, after)
      expect feed.status() == 200 and not feed.contains("frozen")
    }

    repeat = office.save(retrying, 1, "Pay is frozen.")
    expect repeat.text_at("error") == "already_done" and not repeat.contains("frozen")
  })
}

test "the feeds credit an accepted save to its author" with scenarios {
  with_server(() => {
    office = Office(grades)
    expect office.decide(office.delete_grade_a(), "remove").status() == 204
    expect office.feed(office.hr, 1).text_at("entries.0.author") == "pat"
  })
}
