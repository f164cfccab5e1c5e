// These follow a save from the press office until it's decided, with no server.
import ./held_routes
import ./letters { Readers }
import ./samples { parsed, shown, teams }
import ./saving { EditedCopy, Outcome }
import ./state { Employee }

// Each person is named after their role. The circular's id is "c".
fn office(text: Str) -> State {
  var state = State()
  for role in teams + [roles.custodian] { state.staff.put(role, Employee { name: role, role }) }
  state.put_circular("c", Circular("Pay", teams, parsed(text)), "custodian", Moment.epoch())
  state
}

// Downloads the role's copy, changes it and sends it back. If it's held, its id is "h".
fn State.change(edit self, role: RoleName, changed: fn(Str) -> Text) -> Outcome {
  visit = access.open(self, role, "c")
  sent = EditedCopy { revision: visit.revision(), role, text: changed(visit.text()) }
  saving.save_for(edit self, role, "c", sent, "h", Moment.epoch())
}

// Rejects the held save, and returns what its author gets of the note.
fn State.reject(edit self, note: NoteText) -> Text? {
  decision = Decision { verdict: :reject, revision: 1, note }
  decide_for(edit self, "custodian", "h", decision, Moment.epoch())
  expect held_routes.status_for(self, "custodian", "h").note == note
  held_routes.status_for(self, "press", "h").note
}

const rise = "Pay rises by ⟦finance|3%⟧ from April.\n"
const wordings: List<Text> = ["We can go to 5.5%.\n", "Leeds\n", "Tell nobody.\n", "York closes.\n"]

table Showing | readers: Readers? {
  nowhere     | none
  public      | Readers.everyone
  to_press    | Readers.only(5)
  to_others   | Readers.only(1)
}

// Says where each of the wordings is shown.
type Version = [Showing; 4]

fn text_of(version: Version) -> Text {
  var text = parsed(rise + "Leave is unchanged.\n")
  for i, wording in wordings {
    readers = version[i].readers else continue
    text.extend(wording.char_list().map(char => Letter { char, readers }))
  }

  shown(text)
}

test "a note loses each line that was hidden while the save waited, unless its author can read it" (
  earlier: Version,
  when_held: Version,
  later: List<Version>,
) {
  var state = office(text_of(earlier))
  expect state.change("custodian", _ => text_of(when_held)) is :saved(_)
  expect state.change("press", text => text.replace("Pay rises by  from April.\n", "")) is :held(_)
  for version in later {
    expect state.change("custodian", _ => text_of(version)) is :saved(_)
  }

  // The author's own save has what they could read when it was held.
  var expected = ""
  for i, wording in wordings {
    states = ([when_held] + later).map(version => version[i])
    is_readable = [states[0], states[states.size - 1]].any(it => it is :public | :to_press)
    if is_readable or not states.has(:to_others) { expected += wording }
  }

  expect state.reject(wordings.join("")) == expected
}

test "a line stays out of a note however many revisions ago it was edited" {
  var state = office(rise + "Leave is unchanged.\n⟦finance|Reserve:\nWe can go to 0.\n⟧")
  expect state.change("press", _ => "Leave is unchanged.\n") is :held(_)
  for n in 0..1_010 {
    expect state.change("finance", text => text.replace("to {n}.", "to {n + 1}.")) is :saved(_)
  }

  expect state.reject("See:\nWe can go to 0.\nWe can go to 500.\nThanks") == "See:\nThanks"
}

// Only what is hidden from the press office has a "Z".
table Scrap  | text: Str {
  sentence   | "Leave is unchanged.\n"
  heading    | "Pay\n"
  shared     | "⟦hr,press|Say\nnothing.⟧"
  word       | "⟦hr|Z1⟧"
  words      | "⟦hr|Z2 Z3.⟧"
  block      | "⟦hr|Z4\nZ5⟧"
  padded     | "⟦hr| Z6 Z7\r\nZ8 ⟧"
  others     | "⟦finance|Z9\nZ1 Z2⟧"
  line_break | "\n"
}

test "whichever lines of a review are pasted, none shows what was always hidden" (
  scraps: List<(Scrap, Bool)>,
  choices: List<u8>,
  is_edited: Bool,
) {
  set_time_limit(5m)
  var state = office(rise + scraps.map(((scrap, _)) => scrap.text).join("End.\n"))
  kept = scraps.map(((scrap, is_kept)) => if is_kept and not scrap.text.contains("Z") {
    scrap.text
  } else {
    ""
  })

  expect state.change("press", _ => kept.join("")) is :held(_)

  review = review_for(state, "custodian", "h")
  (some(text), some(some(layout))) = (review.text_if_kept, review.layout) else panic("no text")
  lines =
    ([text, layout] + review.stranded).flat_map(shown => shown.lines().map(line => "{line}\n"))
  if is_edited {
    expect state.change("custodian", now => now.replace("Z", "Y")) is :saved(_)
  }

  for pasted in lines + [choices.map(choice => lines[Int(choice) % lines.size]).join("")] {
    var decided = copy state
    if NoteText.of(pasted) is some(note) { expect decided.reject(note)?.contains("Z") == false }
  }
}
