import ./circular { Circular, Preview }
import ./samples { parsed, press, teams }

fn previewed(draft: Str, sent: Str) -> Preview {
  Circular("Pay", teams, parsed(draft)).preview(press, parsed(sent))
}

const rest = "Leave is unchanged.\nHours stay at 37 a week.\n"

test "a passage is closed before a tag that falls in it, and opened again" {
  preview = previewed("⟦press|Pay is ⟧⟦hr|£9⟧⟦press| now⟧\n" + rest, rest + "⟦press|Pay is  now⟧\n")
  expect preview.layout == rest + "⟦press|Pay is ⟧⟦1⟧⟦press| now⟧\n"
}

test "a tag's line counts the hidden lines before its passage" {
  draft = "Terms ⟦hr|a\nb\n⟧apply to all of the staff.\nPay: ⟦hr|\n1⟧ or ⟦hr|2⟧ now\n" + rest
  preview = previewed(draft, "Terms apply to all of the staff.\n" + rest + "Pay:  or  now\n")
  expect preview.origins
    == [Origin { tag: 1, line: 4, followed: true }, Origin { tag: 2, line: 5, followed: true }]
}

test "passages that come to one place keep their old order" {
  (draft, sent, wanted) = each(
    ("A: ⟦hr|1⟧ a day\nB: ⟦hr|2⟧ a day\n" + rest, copy rest, "⟦1⟧⟦2⟧" + rest),
    ("Pay is ⟦hr|1⟧ now.\n⟦hr|Note. ⟧" + rest, copy rest, "⟦1⟧⟦hr|Note. ⟧" + rest),
  )

  expect previewed(draft, sent).layout == wanted
}

test "with nothing stranded, the layout is the text if kept" {
  preview = previewed("⟦press|Pay⟧ is ⟦hr|£9⟧ a day now.", "Pay is  a day now.")
  expect preview.concerns == [:releases_wording] and preview.origins == []
  expect preview.layout == preview.text
}
