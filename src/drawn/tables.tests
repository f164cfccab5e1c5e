// Pay tables for the tests in this folder to draw.

pub table Label | spelling: Str {
  a             | "A"
  b             | "B"
  a2            | "A2"
  seven         | "7"
  seventeen     | "17"
  senior        | "Senior"
}

pub type Labels = List<Label> where it.size <= 6

// Where a row has its figure. Rows of one shape differ only away from it, so rewording one as
// another keeps the spaces that mark the figure's place.
pub type Shape = label_first | label_last | figure_first | figure_last | appended

// A row, with @ for its label and # for its figure.
pub table Wording | shape: Shape  | unfilled: Str | pattern: Str {
  grade           | :label_first  | "TBC"         | "Grade @: # a year"
  band            | :label_first  | "TBC"         | "Band @: # per annum"
  columns         | :label_first  | "TBC"         | "| Level @ | # | gross |"
  sentence        | :label_first  | "TBC"         | "Staff in grade @ get # each year."
  pay_for         | :label_last   | "TBC"         | "Pay of # for grade @"
  goes_to         | :label_last   | "TBC"         | "Salary of # goes to band @."
  yearly          | :figure_first | "TBC"         | "# a year for grade @"
  reversed        | :figure_first | "TBC"         | "# for grade @ a year"
  short           | :figure_last  | "TBC"         | "Grade @: #"
  long            | :figure_last  | "TBC"         | "The yearly pay of band @ is #"
  open            | :appended     | ""            | "Grade @ basic pay: #"
  open_band       | :appended     | ""            | "Band @ gross pay: #"
}

// A table under a heading. The rows in `filled` have a hidden figure that names their label.
pub fn rows(labels: [Label], wording: Wording, filled: [Label] = []) -> Text {
  "Rates\n"
    + labels
      .map(label => {
        figure = if filled.has(label) { "⟦finance|pay@⟧" } else { wording.unfilled }
        wording.pattern.replace("#", figure).replace("@", label.spelling) + "\n"
      })
      .join("")
}
