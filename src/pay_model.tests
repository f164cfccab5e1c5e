// A plain model of a circular that is a table of figures, which shares no code with the server.
import server/scenarios { Reply, TestClient, kill, start }
import ./scene { Office }

pub type Person = custodian | finance | hr | press

// Each figure is written just once, so it can be looked for in any reply.
data Cell { figure: Int, team: Person? }

// A row that has been deleted is empty.
type Sheet = List<List<Cell>>

fn first_sheet() -> Sheet {
  List.filled_by(2, row => [
    Cell { figure: 7_770_001 + 10 * row, team: none },
    Cell { figure: 7_770_002 + 10 * row, team: :finance },
    Cell { figure: 7_770_003 + 10 * row, team: :hr },
  ])
}

fn Person.reads(self, cell: Cell) -> Bool {
  self is :custodian or cell.team is none or cell.team == self
}

fn cell_text(cell: Cell, reader: Person) -> Text {
  if not reader.reads(cell) { return "" }
  if cell.team is some(team) { "⟦{team}|{cell.figure}⟧" } else { "{cell.figure}" }
}

fn row_text(sheet: Sheet, row: Size, reader: Person) -> Text {
  [basic, bonus, leave] = sheet[row].map(cell => cell_text(cell, reader)) else return ""
  "{["Clerks", "Porters"][row]} get {basic} with {bonus} and {leave} yearly\n"
}

fn sheet_text(sheet: Sheet, reader: Person) -> Text {
  "Rates\n{row_text(sheet, 0, reader)}Others\n{row_text(sheet, 1, reader)}End\n"
}

pub type Row = Int where 0 <= it < 2
pub type Column = Int where 0 <= it < 3

// A save is made from the copy that its sender last downloaded, however old that is.
pub type Action =
  | download(Person)
  | set_figure(Person, Row, Column)
  | hide_figure(Row)
  | delete_row(Row)
  | decide(removes: Bool)
  | crash

pub type Actions = List<Action> where it.size <= 14

// The press office's deletion of a row, from the sheet that it had downloaded.
data Deletion { id: Text, row: Row, from: Sheet }

// The lists have an item for each Person.
data Model {
  sheet: Sheet,
  revisions: List<Int>,
  downloads: List<(Int, Sheet)>,
  waiting: Deletion? = none,
}

fn Model.change_to(edit self, take sheet: Sheet) {
  for person in Person.all {
    if sheet_text(sheet, person) != sheet_text(@sheet, person) { @revisions[Int(person)] += 1 }
  }

  @sheet = sheet
}

fn Model.expect_no_secret(self, reply: Reply, person: Person) {
  for cell in @sheet.join([]) {
    expect person.reads(cell) or not reply.contains("{cell.figure}")
  }
}

fn client_of(office: Office, person: Person) -> TestClient { office.everyone()[Int(person)] }

fn Model.send(self, office: Office, person: Person, sheet: Sheet) -> Reply {
  reply =
    office.save(client_of(office, person), @downloads[Int(person)].0, sheet_text(sheet, person))
  @expect_no_secret(reply, person)
  reply
}

// It's a conflict just when the sender could see that someone else has changed that cell.
fn Model.save_cell(
  edit self,
  office: Office,
  person: Person,
  row: Row,
  column: Column,
  change: fn(Cell) -> Cell,
) {
  var sent = copy @downloads[Int(person)].1, merged = copy @sheet
  seen = copy sent[row].get(column) else return
  if not person.reads(seen) or change(seen) == seen { return }

  sent[row][column] = change(seen)
  is_clear = merged[row].get(column) == seen or merged[row].get(column) == change(seen)
  expect @send(office, person, sent).status() == if is_clear { 200 } else { 409 }
  if not is_clear { return }
  merged[row][column] = change(seen)
  @change_to(merged)
}

fn Model.is_as_in(self, earlier: Sheet, row: Row) -> Bool {
  row_text(@sheet, row, :press) == row_text(earlier, row, :press)
}

fn Model.delete_row(edit self, office: Office, row: Row) {
  from = copy @downloads[Int(Person.press)].1
  if @waiting is not none or from[row].is_empty() { return }

  var sent = copy from
  sent[row].clear()
  reply = @send(office, :press, sent)
  expect reply.status()
    == if @sheet[row].is_empty() { 200 } else if @is_as_in(from, row) { 202 } else { 409 }
  if reply.status() == 202 { @waiting = Deletion { id: reply.text_at("id"), row, from } }
}

fn Model.decide(edit self, office: Office, removes: Bool) {
  Deletion { id, row, from } = @waiting.take() else return
  if removes and @is_as_in(from, row) {
    expect office.decide(id, "remove").status() == 204
    var sheet = copy @sheet
    sheet[row].clear()
    @change_to(sheet)
  } else {
    if removes {
      expect office.decide(id, "remove").text_at("error") == "conflict"
    }

    expect office.decide(id, "reject").status() == 204
  }
}

fn Model.expect_copy_and_feed(self, office: Office, person: Person) {
  (client, revision) = (client_of(office, person), @revisions[Int(person)])
  expect office.copy_of(client) == (revision, sheet_text(@sheet, person))

  (known, sheet) = @downloads[Int(person)]
  feed = office.feed(client, known)
  @expect_no_secret(feed, person)
  expect feed.int_at("entries.size") == revision - known

  var text = sheet_text(sheet, person)
  for i in reverse 0..feed.int_at("patch.size") {
    (at, remove) = (feed.int_at("patch.{i}.at"), feed.int_at("patch.{i}.remove"))
    text = text[..at] + feed.text_at("patch.{i}.insert") + text[at + remove..]
  }

  expect text == sheet_text(@sheet, person)
}

// Takes each action in the running server and in the model, and expects them to agree.
pub fn compare(actions: Actions) {
  office = Office(sheet_text(first_sheet(), :custodian))
  var model = Model {
    sheet: first_sheet(),
    revisions: Person.all.map(_ => 1),
    downloads: Person.all.map(_ => (1, first_sheet())),
  }

  for step, action in actions {
    match action {
      :download(person) =>
        model.downloads[Int(person)] = (model.revisions[Int(person)], model.sheet)
      :set_figure(person, row, column) => model.save_cell(
        office,
        person,
        row,
        column,
        cell => Cell { ..cell, figure: 8_880_000 + step },
      )
      :hide_figure(row) =>
        model.save_cell(office, :custodian, row, 0, cell => Cell { ..cell, team: :finance })
      :delete_row(row) => model.delete_row(office, row)
      :decide(removes) => model.decide(office, removes)
      :crash => {
        kill()
        start([])
      }
    }

    for person in Person.all { model.expect_copy_and_feed(office, person) }
  }
}
