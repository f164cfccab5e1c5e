import ./samples { Piece, parsed, shown, spelled }

// The merged text, or else the lines of each conflict.
fn outcome(base: Str, sent: Str, current: Str) -> Text {
  match merge(parsed(base), parsed(sent), parsed(current)) {
    :merged(text) => shown(text)
    :conflicts(all) => "conflicts {all.map(it => (it.your_line, it.current_line))}"
  }
}

test "changes to different words of a line are both kept" {
  base = "Pay rises in April."
  expect outcome(base, "Pay rises in May.", "Wages rise in April.") == "Wages rise in May."
  expect outcome(base, "Pay rises in May.", "Pay rises in April. Good.")
    == "Pay rises in May. Good."
  expect outcome("Up ⟦hr|3 or 4⟧.", "Up ⟦hr|2 or 4⟧.", "Up ⟦hr|3 or 5⟧.") == "Up ⟦hr|2 or 5⟧."
}

test "a change that both made is made once" {
  expect outcome("Pay rises.", "Pay rises soon.", "All Pay rises soon.") == "All Pay rises soon."
}

test "changes to the same word or figure conflict" {
  expect outcome("A\nin April", "A\nin May", "New\nA\nin June") == "conflicts [(2, 3)]"
  expect outcome("Pay 25,000 now", "Pay 26,000 now", "Pay 25,500 now") == "conflicts [(1, 1)]"
  expect outcome("A\nB c d\nE\n", "A\nB x d\nE\n", "A\nE\n") == "conflicts [(2, 2)]"
  expect outcome("A\n", "A\nB\n", "A\nC\n") == "conflicts [(2, 2)]"
}

test "a stale copy doesn't bring back wording that has been hidden" {
  base = "Posts close.\nPay rises.\nLeave stays.\n"
  without = "Pay rises.\nLeave stays.\n"
  expect outcome(base, base.replace("stays", "grows"), without) == "Pay rises.\nLeave grows.\n"
  expect outcome(base, without + "Posts close.\n", without) == "conflicts [(1, 1)]"
  expect outcome("Up by a lot.", "Up by one lot.", "Up ⟦hr|by a lot⟧.") == "conflicts [(1, 1)]"
}

test "a copy that is unedited, or was already saved, changes nothing" (
  one: List<Piece>,
  other: List<Piece>,
) {
  (base, current) = (spelled(one), spelled(other))
  expect merge(base, base, current) == :merged(current)
  expect merge(base, current, current) == :merged(current)
}

// Every word is different, so what a merge has to give is plain.
table Change | suffix: Str {
  nobody     | ""
  sent       | "s"
  current    | "c"
}

test "nobody's edit is lost" (changes: List<Change>) {
  var base = "", sent = "", current = "", both = ""
  for i, change in changes {
    word = "w".repeat(i + 1)
    rest = if i % 3 == 0 { " {i}.\n" } else { " {i} " }
    edited = word + change.suffix
    base += word + rest
    sent += (if change is :sent { edited } else { word }) + rest
    current += (if change is :current { edited } else { word }) + rest
    both += edited + rest
  }

  expect outcome(base, sent, current) == both
}
