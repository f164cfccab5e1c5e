// Draws tables, and saves that delete a column or reword every row. These tests read only the text
// that results, and share no code with the rule that they check.
import /src/merge
import /src/samples { parsed, public_part, saved, shown, stranded }

table Style | edge: Str | separator: Str {
  commas    | ""        | ","
  spaced    | ""        | ", "
  tabs      | ""        | "\t"
  bars      | ""        | "|"
  boxed     | "|"       | " | "
}

// What a cell has, with @ for its row and column.
table Cell | pattern: Str {
  empty    | ""
  figure   | "⟦finance|f@⟧"
  signed   | "£⟦finance|f@⟧"
  public   | "9@"
  labeled  | "about ⟦finance|f@⟧"
}

type Rows = List<[Cell; 3]> where 1 <= it.size <= 4
type Column = Int where 0 <= it < 3

fn row(style: Style, index: Size, cells: [Cell], deleted: Column? = none) -> Text {
  var parts: List<Text> = ["Grade {"A".repeat(index + 1)}"]
  for column, cell in cells {
    if column != deleted { parts.push(cell.pattern.replace("@", "{index}{column}")) }
  }

  "{style.edge}{parts.join(style.separator)}{style.edge}\n"
}

fn pay_table(style: Style, rows: [[Cell; 3]], deleted: Column? = none) -> Text {
  "Rates\n" + List.filled_by(rows.size, i => row(style, i, rows[i], deleted)).join("")
}

test "whichever column is deleted, a row with a figure in an empty cell lists all its figures" (
  rows: Rows,
  deleted: Column,
) {
  for style in Style.all {
    listed = stranded(pay_table(style, rows), pay_table(style, rows, deleted)).join("")
    for i, cells in rows {
      if not cells.any(cell => cell is :figure | :signed) { continue }
      for column, cell in cells {
        expect cell is :empty | :public or listed.contains("f{i}{column}⟧")
      }
    }
  }
}

test "rewording every row, with its label and separators left alone, is saved at once" (
  rows: Rows,
) {
  if rows.size < 2 { return }
  for style in Style.all {
    after = pay_table(style, rows).replace("Grade", "Pay band")
    expect saved(pay_table(style, rows), after) == after
  }
}

test "a figure from another save merges into a reworded row, but not one that loses a cell" (
  first: [Cell; 3],
  second: [Cell; 3],
  column: Column,
  deleted: Column,
) {
  var cells = first.map(cell => if cell is :public { Cell.public } else { Cell.empty })
  cells[column] = :figure
  for style in Style.all {
    other = shown(public_part(row(style, 1, second)))
    filled = row(style, 0, cells) + other
    (base, shortened) = (public_part(filled), public_part(row(style, 0, cells, deleted) + other))
    expect merge.merge(base, parsed(filled), shortened) is not :merged(_)
    expect merge.merge(base, shortened, parsed(filled)) is not :merged(_)

    reworded = filled.replace("Grade", "Band")
    expect merge.merge(base, parsed(filled), public_part(reworded)) == :merged(parsed(reworded))
  }
}
