import ./letters { visible }
import ./samples { Piece, finance, hr, parsed, press, shown, spelled, teams }

test "each role's copy has the passages that it may read, and no trace of the others" {
  text = parsed("Up ⟦finance|3⟧⟦hr|?⟧⟦finance|%⟧ in ⟦finance,hr|May⟧.⟦custodian| Or not.⟧")
  expect shown(visible(text, finance)) == "Up ⟦finance|3%⟧ in ⟦finance,hr|May⟧."
  expect shown(visible(text, hr)) == "Up ⟦hr|?⟧ in ⟦finance,hr|May⟧."
  expect shown(visible(text, press)) == "Up  in ."
  expect visible(text, :custodian) == text
}

test "marks are tidied" {
  expect shown(parsed("⟦hr, custodian, finance|a|⟧⟦finance,hr|b⟧⟦hr|⟧")) == "⟦finance,hr|a|b⟧"
}

test "broken marks are refused, with their line" {
  expect parse("a\n⟦hr|b\nc", teams) fails Malformed { line: 2, problem: :unclosed }
  expect parse("a\n\nb⟧", teams) fails Malformed { line: 3, problem: :unopened }
  expect parse("⟦hr|a⟦hr|b⟧⟧", teams) fails Malformed { line: 1, problem: :nested }
  expect parse(
    each("⟦3%⟧", "⟦|3%⟧", "⟦legal|3%⟧", "⟦hr,|3%⟧", "⟦3%⟧ ⟦hr|a⟧"),
    teams,
  ) fails Malformed { line: 1, problem: :bad_readers }
}

test "what is written reads back the same" (pieces: List<Piece>) {
  expect parsed(shown(spelled(pieces))) == spelled(pieces)
}

test "text without marks is left exactly as it is" (source: Text) {
  plain = source.replace("⟦", "").replace("⟧", "")
  expect shown(parsed(plain)) == plain
}

test "the last seat is a team like any other" {
  many: List<RoleName> = List.filled_by(letters.max_teams, seat => "t{seat}")
  text = parse("a⟦t15|b⟧⟦t0|c⟧", many)
  expect render(visible(text, :team(15)), many) == "a⟦t15|b⟧"
}

test "a layout's tags may be anywhere in its text, in any order" {
  layout = parse_layout("⟦3⟧a⟦hr|b⟦12⟧⟦1⟧c⟧⟦finance|⟦0⟧⟧é⟦3⟧", teams)
  expect layout.text == parsed("a⟦hr|bc⟧é")
  expect layout.tags.map(tag => (tag.number, tag.at)) == [(3, 0), (12, 2), (1, 2), (0, 3), (3, 4)]
  expect render_layout(layout, teams) == "⟦3⟧a⟦hr|b⟧⟦12⟧⟦1⟧⟦hr|c⟧⟦0⟧é⟦3⟧"
}

test "a team's name may be a number" {
  numbered: List<RoleName> = ["1"]
  expect parse_layout("⟦1|2⟦1⟧⟧", numbered)
    == Layout { text: parse("⟦1|2⟧", numbered), tags: [Tag { number: 1, at: 1 }] }
}

test "what is nearly a tag is a broken mark" {
  marks = each("⟦⟧", "⟦1", "⟦01⟧", "⟦ 1⟧", "⟦-1⟧", "⟦99999999999999999999⟧", "⟦⟦1⟧2⟧", "⟦h⟦1⟧r|a⟧")
  expect parse_layout("⟦1⟧\n" + marks, teams) fails Malformed { line: 2, .. }
}

test "a layout that is written reads back the same" (pieces: List<(Piece, u8?)>) {
  var layout = Layout { text: [], tags: [] }
  for (piece, tag) in pieces {
    if tag is some(number) { layout.tags.push(Tag { number, at: layout.text.size }) }
    layout.text.extend(spelled([piece]))
  }

  expect parse_layout(render_layout(layout, teams), teams) == layout
}
