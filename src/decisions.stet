// A custodian reviews a held save, and decides.
import error
import json { Json }
import server/http { Request, Response, SignedIn }
import server/verbs { Verbs }
import ./access
import ./circular { Circular, Revision }
import ./held { HeldSave, Proposal }
import ./history { History }
import ./layout { Fault, Layout }
import ./letters { Letter, Role }
import ./markup
import ./merge { Merge }
import ./notes { Note, NoteText }
import ./planning { Concern }
import ./quoting { Quotes }
import ./requests
import ./roles { RoleName }
import ./state { database, State }
import ./suggesting { Origin }

pub fn add_routes(edit router: http.Router<Text>) {
  router.with(requests.whole_circular, group => {
    group.read("GET /held/:id/review", review)
    group.write("POST /held/:id/decision", decide)
  })
}

// A save that still waits, and its circular as it is now.
type Case { save: HeldSave, proposal: Proposal, circular: Circular, role: Role }

fn open_case(state: State, id: Str) -> Case {
  claim if succeeds {
    state.held.row(id) == result.save
      and result.save.status == :waiting(result.proposal)
      and state.circulars.row(result.save.circular) == result.circular
      and result.circular.role_named(result.save.role) == result.role
  }

  save = error.found(state.held.get(id))
  :waiting(proposal) = save.status
    else fail error.conflict("That save has already been decided.", code: "already_decided")

  circular = state.circulars.get(save.circular) else panic("a held save's circular is gone")
  role = circular.role_named(save.role) else panic("a held save's team is gone")
  Case { save, proposal, circular, role }
}

// Why a held save can now only be rejected.
pub table Obstacle | message: Literal {
  author_left      | "The editor is no longer in that team."
  conflict         | "Someone else has since changed the same text."
}

// Returns the copy that the editor wants, with whatever was saved while they waited.
fn Case.wanted(self, state: State) -> List<Letter> {
  // It's always a merge with the copy as it is now, so it keeps what others have saved.
  claim if succeeds {
    @merge_from(@proposal.base, @proposal.text) == :merged(result)
      or (@proposal.stale_copy is some(stale)
        and @merge_from(stale.downloaded, stale.sent) == :merged(result))
  }

  if state.staff.get(@save.author_id)?.role != @save.role { fail Obstacle.author_left }

  since_held = @merge_from(@proposal.base, @proposal.text)
  stale = @proposal.stale_copy else return without_conflict(since_held)

  // Own words are judged from the copy that was downloaded. But what was merged before the save was
  // held stays merged, so that a change which both sides made isn't made again once it's undone.
  since_downloaded = without_conflict(@merge_from(stale.downloaded, stale.sent))
  if since_held is :in_doubt(_) { since_downloaded } else { without_conflict(since_held) }
}

fn Case.merge_from(self, base: Str, sent: Str) -> Merge {
  claim before merge.merge(_, _, current) { current == @circular.copy_for(@role) }

  teams = @circular.teams
  merge.merge(
    markup.parse_stored(base, teams),
    markup.parse_stored(sent, teams),
    @circular.copy_for(@role),
  )
}

// The save counts as a source. Otherwise its author could fill it with guesses at hidden lines, and
// see which of them go missing from a note that quotes it.
fn Case.note(self, history: History, written: Str) -> Note {
  teams = @circular.teams
  var quotes = Quotes(written)

  // The custodian may have pasted from any review since the save was held.
  history.each_former_passage(@save.circular, @circular, @save.held_in, passage => {
    quotes.add_passage(passage)
  })

  quotes.add_present(@circular.copy_for(:custodian))
  quotes.add_present(markup.parse_stored(@proposal.text, teams))
  Note(quotes, teams)
}

fn without_conflict(take outcome: Merge) -> List<Letter> {
  :merged(text) = take outcome else fail Obstacle.conflict
  text
}

pub data ReviewReply is Json {
  revision: Int,   // The custodians' own, which the decision has to name.
  proposed: Text,  // The editor's copy, as they wanted it.
  obstacle: Obstacle? = none,
  concerns: List<Concern> = [],
  stranded: List<Text> = [],
  text_if_kept: Text? = none,
  layout: Text??,  // With an obstacle this is null, and isn't left out.
  tags: List<Origin> = [],
}

fn review(caller: SignedIn<Text>, request: Request, id: Str) -> ReviewReply {
  claim before review_for(_, user_id, asked) { user_id == caller.id and asked == id }
  claim if succeeds {
    any review_for(_, _, _) returned reply { reply == result }
  }

  database.read(request, state => review_for(state, caller.id, id))
}

pub fn review_for(state: State, user_id: Str, id: Str) -> ReviewReply {
  claim if succeeds { state.staff.row(user_id)?.role == roles.custodian }

  // It lists what a decision that names its revision would remove.
  spec opened = open_case(state, id)
  claim if succeeds and result.obstacle is none {
    result.revision == opened.circular.revision(:custodian)
      and opened.wanted(state) returns merged
      and result.stranded == opened.circular.preview(opened.role, merged).stranded
  }

  _ = access.custodian(state, user_id)
  case = open_case(state, id)
  reply = ReviewReply {
    revision: case.circular.revision(:custodian),
    proposed: case.proposal.text,
    layout: some(none),
  }

  wanted = case.wanted(state) catch obstacle { return ReviewReply { ..reply, obstacle } }

  preview = case.circular.preview(case.role, wanted)
  ReviewReply {
    ..reply,
    concerns: preview.concerns,
    stranded: preview.stranded,
    text_if_kept: preview.text,
    layout: some(preview.layout),
    tags: preview.origins,
  }
}

// The first three accept the save, and say what becomes of the material that it strands.
type Verdict = keep | remove | place | reject

data Decision is Json {
  verdict: Verdict,
  revision: Revision,
  layout: Text? = none,
  drop: List<Int>? = none,
  note: NoteText? = none,
}

fn decide(caller: SignedIn<Text>, request: Request, id: Str, decision: Decision) -> Response {
  if decision.verdict is not :place and (decision.layout is not none or decision.drop is not none) {
    fail error.bad_request("Only the verdict place takes a layout or a drop.")
  }

  database.write(request, caller, (state, tx) => {
    claim before decide_for(_, user_id, asked, sent, _) {
      user_id == old tx.user_id and asked == id and sent == decision
    }

    decide_for(edit state, tx.user_id, id, decision, tx.now)
    http.empty(204)
  })
}

fn decide_for(edit state: State, user_id: Str, id: Str, decision: Decision, now: Moment) {
  claim if succeeds { (old state).staff.row(user_id)?.role == roles.custodian }
  claim if fails or decision.verdict is :reject {
    identical(state.circulars, (old state).circulars)
  }

  // A save is accepted in its author's role, and only in the circular that the custodian reviewed.
  // Nothing hidden is removed unless they chose that.
  spec opened = open_case(old state, id)
  claim before Circular.accept(stored, role, wanted, removes) {
    stored == opened.circular
      and role == opened.role
      and stored.revision(:custodian) == decision.revision
      and opened.wanted(old state) returns merged
      and wanted == merged
      and removes == (decision.verdict is :remove)
  }

  claim before Circular.place(stored, _, _, _, _) {
    stored.revision(:custodian) == decision.revision
  }

  claim if succeeds and decision.verdict is not :reject {
    state.circulars.row(opened.save.circular) is some(after)
      and opened.wanted(old state) returns merged
      and after.copy_for(opened.role) == merged
      and if decision.verdict is :remove {
        after.lacks_just_stranded(opened.circular, opened.role, merged)
      } else if decision.verdict is :place {
        parse_layout(decision.layout, opened.circular.teams) returns sent
          and after.has_placed(opened.circular, opened.role, merged, sent, decision.drop else [])
      } else {
        after.hides_the_same(opened.circular, opened.role)
      }
  }

  // The note is stored in the same row as the verdict, and a refusal stores neither.
  claim if fails { identical(state.held, (old state).held) }
  claim if succeeds {
    state.held.row(id) is some(decided)
      and decided.status is not :waiting(_)
      and decided.note == decision.note.map(written => opened.note((old state).history, written))
  }

  custodian = access.custodian(state, user_id)
  case = open_case(state, id)
  note = decision.note.map(written => case.note(state.history, written))
  if decision.verdict is :reject {
    state.held.put(id, HeldSave { ..case.save, status: :rejected(custodian.name), note })
    return
  }

  // Otherwise this could remove a passage that was written after the custodian looked.
  if decision.revision != case.circular.revision(:custodian) {
    fail error.conflict("The circular has changed since your review.", code: "stale_review")
  }

  wanted = case.wanted(state) catch obstacle {
    fail error.conflict("{obstacle.message}", code: "{obstacle}")
  }

  var circular = copy case.circular

  if decision.verdict is :place {
    sent = parse_layout(decision.layout, circular.teams)

    // allow(slow-guard): One more pass over the copy is little beside the save itself.
    circular.place(case.role, wanted, sent, decision.drop else []) catch fault {
      fail bad_layout(fault)
    }
  } else {
    // allow(slow-guard): The same goes for this.
    circular.accept(case.role, wanted, removes_stranded: decision.verdict is :remove)
  }

  state.put_circular(case.save.circular, circular, case.save.author, now)
  state.held.put(id, HeldSave { ..case.save, status: :accepted(custodian.name), note })
}

// Makes a decision with its note and without. Nothing calls this code.
pub fn note_alters_no_decision(
  state: State,
  user_id: Str,
  id: Str,
  decision: Decision,
  now: Moment,
) -> ProofOnly<Bool> fails nothing {
  claim result

  var noted = copy state, bare = copy state

  // allow(lost-edit): The two are only compared.
  is_made_noted = is_made(edit noted, user_id, id, decision, now)

  // allow(lost-edit): The same goes for this.
  is_made_bare = is_made(edit bare, user_id, id, Decision { ..decision, note: none }, now)
  proof_only(
    is_made_noted == is_made_bare
      and identical(noted.circulars, bare.circulars)
      and identical(noted.history, bare.history)
  )
}

fn is_made(edit state: State, user_id: Str, id: Str, decision: Decision, now: Moment) -> Bool {
  decide_for(edit state, user_id, id, decision, now) catch _ { return false }
  true
}

fn parse_layout(source: Text?, teams: [RoleName]) -> Layout? {
  markup.parse_layout(try source, teams) catch malformed {
    fail error.bad_request("On line {malformed.line}, {malformed.message()}.", code: "bad_layout")
  }
}

fn bad_layout(fault: Fault) -> error.Error {
  reason: error.Sentence = match fault {
    :unknown(tag) => "The review has no tag {tag}."
    :repeated(tag) => "Tag {tag} is placed or dropped more than once."
    :missing(tag) => "Tag {tag} is neither placed nor dropped."
    :changed(line) => "On line {line}, the wording or its readers aren't those of the review."
  }

  error.bad_request(reason, code: "bad_layout")
}
