// Recognises a number that marks a line's place in a ranking, as in "3. Baker".
import unicode

// A line's number as it was typed, and what follows the number's marks.
pub data NumberedLine { number: Str, rest: Str }

// In a form, N stands for one or two digits, _ for any gap, and anything else for itself. The first
// that fits is used.
const sure_forms: List<Text> = [
  "N.\t", "N)\t", "N. |", "N.", "N)", "N:", "N - ", "N\t", "N|", "N |",
]

// A title could begin like any of these, as "18 tonne driver" does.
const unsure_forms: List<Text> = ["N_-_", "N_–_", "N-_", "N,", "N_", "#N._", "#N_", "(N)_", "[N]_"]

// A number such as "3.", which marks a place whatever the other lines are like.
pub fn sure_number(line: Str) -> NumberedLine? {
  // In "7.5 tonne driver" and "1:1 tutor", the number is part of the title.
  (_, rest) = try cut_digits(line)
  if rest.bytes is ['.' | ':', '0'..='9', ..] { return none }

  number_in_any(line, sure_forms)
}

// A number that marks a place if every other line has one too.
pub fn possible_number(line: Str) -> NumberedLine? {
  // The end isn't trimmed, since the tabs there show that the line is a spreadsheet's row.
  (_, text) = cut_spacing(line)
  if sure_number(text) is some(found) { return found }
  number_in_any(text, unsure_forms)
}

pub fn begins_with_place(title: Str, place: Int) -> Bool {
  possible_number(title) is some(found) and found.number.to_int() == place
}

fn number_in_any(line: Str, forms: [Text]) -> NumberedLine? {
  for form in forms {
    if number_in_form(line, form) is some(found) { return found }
  }

  none
}

fn number_in_form(line: Str, form: Str) -> NumberedLine? {
  var number: Str = "", rest = line
  for symbol in form.chars {
    match symbol {
      'N' => (number, rest) = try cut_digits(rest)
      '_' => rest = try after_gap(rest)
      else => if rest.next_char() != symbol { return none }
    }
  }

  NumberedLine { number, rest }
}

const digits = ascii_set("0123456789")

fn cut_digits(text: Str) -> (Str, Str)? {
  digit_count = text.bytes.skip(0, digits)
  if digit_count is not 1..=2 { return none }
  (text[..digit_count], text[digit_count..])
}

// A gap is any spacing. If the number has a cell to itself, that cell's tab or bar ends the gap.
fn after_gap(text: Str) -> Str? {
  (gap, rest) = cut_spacing(text)
  if gap.is_empty() { return none }
  if gap.has('\t') { text.cut('\t').1 } else { rest.trim_prefix("|") }
}

fn cut_spacing(text: Str) -> (Str, Str) {
  unicode.split_prefix_where(text, char => char.is_space())
}
