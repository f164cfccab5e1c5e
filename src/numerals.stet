// Reads the number that begins a paragraph or a row. numbering.stet says which of those it is.

// A plain one is digits with a full stop or a closing bracket, such as "2.", "2.1." or "2)". It
// never numbers a pay scale, so nothing needs its parts. The others are such as "1.2", "(2)",
// "(b)", "b)", "b." or "(ii)".
pub type Numeral = plain | other(Parts)

// `counter` is the part that changes from each line to the next.
pub data Parts { prefix: Str, counter: Str, suffix: Str }

pub fn parse(number: Str) -> Numeral? {
  if is_plain(number) { return :plain }
  (opening, closing) = if number.starts_with("(") and number.ends_with(")") {
    (1, 1)
  } else {
    (0, Int(number.ends_with(".") or number.ends_with(")")))
  }

  (end, body) = (number.size - closing, number[opening..number.size - closing])
  counter = body.cut_last('.').1 else body
  is_valid = if is_dotted(body) {
    body.split('.').all(part => not part.is_empty()) and (opening == 1 or counter != body)
  } else {
    closing == 1 and (is_letter(body) or roman_value(body) is not none)
  }

  if not is_valid { return none }
  :other(Parts { prefix: number[..end - counter.size], counter, suffix: number[end..] })
}

fn is_plain(number: Str) -> Bool {
  (number.ends_with(".") or number.ends_with(")")) and is_dotted(number[..number.size - 1])
}

fn is_dotted(text: Str) -> Bool { text.bytes.all(byte => byte.is_digit() or byte == '.') }

fn is_letter(text: Str) -> Bool { text.size == 1 and text[0] is 'a'..='z' }

// Whether `next` would come straight after this in one list.
pub fn Parts.is_followed_by(self, next: Parts) -> Bool {
  if @prefix != next.prefix or @suffix != next.suffix { return false }
  if is_letter(@counter)
      and is_letter(next.counter)
      and Int(next.counter[0]) == Int(@counter[0]) + 1 {
    return true
  }

  (some(one), some(other)) = (value_of(@counter), value_of(next.counter)) else return false
  @counter[0].is_digit() == next.counter[0].is_digit() and other - 1 == one
}

fn value_of(counter: Str) -> Int? { counter.to_int() else roman_value(counter) }

// The same for all the numbers of one level, so "1.9" is like "2.1", but not like "2.1.1" or "(b)".
pub fn Parts.style(self) -> Text {
  "{@prefix.starts_with("(")} {@prefix.count(".")} {@counter[0].is_digit()} {@suffix}"
}

const roman_parts: List<(Text, Int)> = [
  ("m", 1000),
  ("cm", 900),
  ("d", 500),
  ("cd", 400),
  ("c", 100),
  ("xc", 90),
  ("l", 50),
  ("xl", 40),
  ("x", 10),
  ("ix", 9),
  ("v", 5),
  ("iv", 4),
  ("i", 1),
]

// Returns none unless it's written in the usual way, so that a word such as "did" isn't one.
fn roman_value(text: Str) -> Int? {
  var rest = text, value = 0
  for (part, worth) in roman_parts {
    while rest.strip_prefix(part) is some(following) {
      rest = following
      value += worth
    }
  }

  if rest.is_empty() and value > 0 and roman(value) == text { value } else { none }
}

fn roman(value: Int) -> Text {
  var text = "", rest = value
  for (part, worth) in roman_parts {
    text += part.repeat(rest / worth)
    rest %= worth
  }

  text
}

expect ["1.2", "10.2.3", "(2)", "(2.1)", "(b)", "b)", "b.", "(ii)", "xiv.", "iv)"].all(
  it => parse(it) is some(:other(_))
)

expect ["2.", "2.1.", "2)"].all(it => parse(it) is some(:plain))

expect [
  "", "2", ".5", "1..2", "b", "ii", "(B)", "ab.", "did.", "iiii)", "()", "(", "(b.", "1.b",
].all(it => parse(it) is none)
