import ./samples { Piece, finance, hr, parsed, press, shown, spelled, teams }

fn note(written: Str, circular: [Letter] = []) -> Note {
  var quotes = Quotes(written)
  quotes.add_present(circular)
  Note(quotes, teams)
}

test "a note's passage is only for its readers, who get it as it was written" {
  pasted = note("Up ⟦hr, finance|3%⟧ in ⟦finance|May⟧.⟦custodian| Or not.⟧")
  expect pasted.text_for(finance) == "Up ⟦hr, finance|3%⟧ in ⟦finance|May⟧."
  expect pasted.text_for(hr) == "Up ⟦hr, finance|3%⟧ in ."
  expect pasted.text_for(press) == "Up  in ." and pasted.text_for(none) == "Up  in ."
}

test "a tag or a lone opening bracket hides nothing" {
  written = each("I moved ⟦1⟧ | and ⟦12⟧.", "Don't type ⟦ here.", "[[finance|3%]]", " \r\n\t")
  expect note(written).text_for(press) == written and note(written).text_for(none) == written
}

test "broken marks hide all that they might enclose" {
  (written, for_hr, for_press) = each(
    ("See ⟦hr|Leeds\ncloses", "See ⟦hr|Leeds\ncloses", "See "),
    ("Leeds\ncloses⟧ in May", " in May", " in May"),
    ("hr|Leeds ⟦1⟧ closes⟧ in May", " in May", " in May"),
    ("Up ⟦hr|3%⟧ Leeds⟧ in May", "Up ⟦hr|3%⟧ in May", "Up  in May"),
    ("See ⟦hr|a⟦press|b⟧c⟦1⟧d⟧.", "See ⟦hr|ac⟦1⟧d⟧.", "See ."),
    ("Up ⟦legal|3%⟧.", "Up .", "Up ."),
    ("Up ⟦hr 3%⟧.", "Up .", "Up ."),
    ("Up ⟦3%⟧ or ⟦hr|4%⟧.", "Up  or ⟦hr|4%⟧.", "Up  or ."),
  )

  expect note(written).text_for(hr) == for_hr and note(written).text_for(press) == for_press
  expect note(written).text_for(:custodian) == written
}

test "a whole circular that is pasted reads as each role's own copy" (pieces: List<Piece>) {
  pasted = note(shown(spelled(pieces)), spelled(pieces))
  for role in [Role.custodian, finance, hr, press] {
    expect parsed(pasted.text_for(role)) == visible(spelled(pieces), role)
  }
}

test "a custodian reads any jumble of marks as it was written" (choices: List<u8>) {
  scraps = ["⟦", "⟧", "|", "hr", "1", "£", "\n"]
  written = choices.map(choice => scraps[Int(choice) % scraps.size]).join("")
  expect note(written).text_for(:custodian) == written
}

test "a line from within a passage keeps its readers, unless they may read it elsewhere" {
  source = parsed("⟦hr|These close:\nLeeds\nYork\n1\n\nHull⟧\nYork\n⟦finance|Hull⟧")
  written = "See ⟦1⟧:\n  Leeds\r\nYork\n\nHull\n⟦1⟧"
  pasted = note(written, source)
  expect pasted.text_for(hr) == written
  expect pasted.text_for(finance) == "See ⟦1⟧:\nYork\n\nHull\n⟦1⟧"
  expect pasted.text_for(press) == "See ⟦1⟧:\nYork\n\n⟦1⟧"
}

test "one passage's last line doesn't take the readers of another's first" {
  source = parsed("⟦press|Say\nnothing.⟧\n⟦hr|Leeds\ncloses.⟧")
  expect note("⟦press|Say\ncloses.⟧", source).text_for(press) == "⟦press|Say\n⟧"
}

test "whichever lines are pasted, in any order, none shows what is hidden" (
  pieces: List<Piece>,
  choices: List<u8>,
) {
  set_time_limit(5m)
  role = each(finance, hr, press)
  var source = spelled(pieces)
  for edit letter in source {
    if not role.sees(letter) and not letter.char.is_space() { letter.char = '#' }
  }

  lines = shown(source).split('\n').list()
  written = choices.map(choice => lines[Int(choice) % lines.size]).join("\n")
  pasted = note(written, source)
  expect not pasted.text_for(role).contains("#") and pasted.text_for(:custodian) == written
}

const surroundings: List<Text> = ["", "> ", "\"", "x", "7", " and ", "\n", "⟦1⟧"]

test "a hidden line of two words or more is left out wherever it stands" {
  source = parsed("Pay is due.\n⟦hr|Closures:\n  40 posts go\nTell nobody.⟧\n")
  (before, after) = (each(surroundings), each(surroundings))
  pasted = note("See {before}40 posts go{after}!", source)
  expect pasted.text_for(hr) == "See {before}40 posts go{after}!"

  // A line that has nothing else goes with its line break.
  rest = if before == "\n" and after == "\n" { "" } else { after }
  expect pasted.text_for(press) == "See {before}{rest}!"
}

test "wording that the author can read stays, and so does one hidden word within a line" {
  source =
    parsed("We cut 25 posts in ⟦press|May⟧, at most.\n⟦hr|5 posts\nposts in May\nat most\nLeeds⟧")
  (written, for_press, for_finance) = each(
    ("You wrote: We cut 25 posts.", "You wrote: We cut 25 posts.", "You wrote: We cut 25 posts."),
    ("Not 5 posts, or 35 posts.", "Not , or 3.", "Not , or 3."),
    ("Why posts in May?", "Why posts in May?", "Why ?"),
    ("at most\nAsk Leeds.", "at most\nAsk Leeds.", "at most\nAsk Leeds."),
    ("posts in MayLeeds\nOK", "posts in May\nOK", "OK"),
  )

  pasted = note(written, source)
  expect pasted.text_for(press) == for_press and pasted.text_for(finance) == for_finance
  expect pasted.text_for(hr) == written and pasted.text_for(none) == for_finance
}
