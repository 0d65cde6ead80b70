// Job ads, and how a ranking of them is read from what an analyst types or pastes.
import unicode
import ./cleaning { emptied_if_blank, looks_blank, single_spaced, without_stray_marks }

pub data Ad { title: Text, employer: Text = "", location: Text = "", summary: Text = "" }

pub type Identity = (Text, Text, Text)

// The parts that a line may leave out, in the order that they're typed.
pub table Part | plural: Str {
  employer     | "employers"
  location     | "locations"
  summary      | "summaries"
}

// Why a line can't be read, in words for the analyst.
pub data BadLine { message: Text }

const part_count = 4
const max_heading_length = 120
const max_summary_length = 1_000

// Two lines are the same ad if these are equal. Ads are put in order by it too.
pub fn Ad.identity(self) -> Identity {
  (unicode.name_key(@title), unicode.name_key(@employer), unicode.name_key(@location))
}

// The claims about rankings call `identity` too, so this says what it has to mean.
pub proof fn only_the_summary_may_differ(a: Ad, b: Ad) {
  claim (a.identity() == b.identity())
    == (are_alike(a.title, b.title)
      and are_alike(a.employer, b.employer)
      and are_alike(a.location, b.location))
}

spec fn are_alike(a: Str, b: Str) -> Bool { unicode.name_key(a) == unicode.name_key(b) }

// The employer and the location, or whichever of them there is.
pub fn Ad.byline(self) -> Text {
  [@employer, @location].filter(part => not part.is_empty()).join(" · ")
}

pub fn Ad.gives(self, part: Part) -> Bool {
  match part {
    :employer => not looks_blank(@employer)
    :location => not looks_blank(@location)
    :summary => not looks_blank(@summary)
  }
}

pub spec fn are_different(ads: [Ad]) -> Bool {
  every later in 0..ads.size {
    every earlier in 0..later { ads[earlier].identity() != ads[later].identity() }
  }
}

// Reads an ad from each line that isn't blank, as in "Title | Employer | Location | Summary".
pub fn read_list(text: Str) -> List<Ad> {
  claim if succeeds { are_different(result) }

  // No line is dropped or moved.
  spec typed = lines_of(text).filter(line => not unicode.trim(line).is_empty())
  spec are_all_numbered = typed.all(line => possible_number(line) is not none)
  claim if succeeds {
    result.size == typed.size and every at in 0..typed.size {
      result[at] == read_line(
        without_number(typed[at], at + 1, are_all_numbered),
        at + 1,
        is_spreadsheet(typed),
      )
    }
  }

  lines = lines_of(text).filter(line => not unicode.trim(line).is_empty())

  // One line can't say whether "1 Baker" is numbered, since "18 tonne driver" is a title.
  is_numbered = lines.all(line => possible_number(line) is not none)
  are_rows = is_spreadsheet(lines)

  var ads = List<Ad>(), places = Map<Identity, Int>()
  for done, line in lines {
    invariant ads.size == done
    invariant every at in 0..done {
      ads[at] == read_line(without_number(lines[at], at + 1, is_numbered), at + 1, are_rows)
    }

    invariant are_different(ads)
    invariant every listed in ads { places.has(listed.identity()) }

    place = ads.size + 1
    ad = read_line(without_number(line, place, is_numbered), place, are_rows)
    if places.get(ad.identity()) is some(earlier) {
      fail BadLine { message: "Ads {earlier} and {place} are the same ad." }
    }

    places[ad.identity()] = place
    ads.push(ad)
  }

  ads
}

fn lines_of(text: Str) -> List<Text> {
  without_stray_marks(text).lines().map(with_blank_cells_emptied)
}

// This can't wait until the line is split, since what follows a tab decides how it's split, how its
// number is read, and whether it's blank.
fn with_blank_cells_emptied(line: Str) -> Text {
  (first, some(rest)) = line.cut('\t') else return line
  "{first}\t{rest.split('\t').list().map(emptied_if_blank).join("\t")}"
}

// Returns text that `read_list` reads as these ads.
pub fn write_list(ads: [Ad]) -> Text {
  lines = ads.map(write_line)
  if lines.all(line => possible_number(line) is none) { return lines.join("\n") }

  // In a numbered ranking, a title keeps a number of its own.
  List.filled_by(lines.size, at => with_number(lines[at], at + 1)).join("\n")
}

// In a row of cells the number gets its own, so that it can't take a bar from the title.
fn with_number(line: Str, place: Int) -> Text {
  if line.has('\t') { "{place}.\t{line}" } else { "{place}. {line}" }
}

fn write_line(ad: Ad) -> Text {
  var parts: List<Text> = [ad.title, ad.employer, ad.location, ad.summary]
  if parts.any(part => part.has('|')) { return parts.join("\t") }

  while parts.last() == "" { _ = parts.pop() }
  parts.join(" | ")
}

fn read_line(line: Str, place: Int, is_in_spreadsheet: Bool) -> Ad {
  cells = cells_of(line, is_in_spreadsheet)
  if cells.size > part_count and cells[part_count..].any(cell => not cell.is_empty()) {
    fail BadLine {
      message: "Ad {place} has more parts than title, employer, location and summary.",
    }
  }

  ad = Ad {
    title: cells.get(0) else "",
    employer: cells.get(1) else "",
    location: cells.get(2) else "",
    summary: cells.get(3) else "",
  }

  check_lengths(ad, place)
  ad
}

// One line can't say whether its tab is a stray one, or its bars are part of a title. But every row
// of a spreadsheet has a tab, and some have one between two words.
fn is_spreadsheet(lines: [Str]) -> Bool {
  rows = lines.map(line => possible_number(line)?.rest else line)
  rows.all(row => row.has('\t'))
    and rows.any(row => row.split('|').list().any(part => unicode.trim(part).has('\t')))
}

// A row that's copied from a spreadsheet has tabs between its cells, which may then hold a bar.
fn cells_of(line: Str, is_in_spreadsheet: Bool) -> List<Text> {
  (by_tabs, by_bars) = (line.split('\t').list(), line.split('|').list())
  is_row = is_in_spreadsheet or by_tabs.size >= min(by_bars.size, part_count)

  // A row's blank cells are empty already, apart from a blank title, which is refused.
  if is_row { return by_tabs.map(single_spaced) }
  by_bars.map(part => emptied_if_blank(single_spaced(part)))
}

// Takes off the number at the start of a line, which would show reviewers a placing.
fn without_number(line: Str, place: Int, is_in_numbered_ranking: Bool) -> Str {
  found = if is_in_numbered_ranking {
    possible_number(line)
  } else {
    sure_number(unicode.trim(line))
  }

  NumberedLine { number, rest } = found else return line
  if number.to_int() != place {
    fail BadLine { message: "Ad {place} is numbered {number}. Check the order." }
  }

  rest
}

// Whether a title begins with this place, in any of a typed ranking's forms of number.
pub fn begins_with_place(title: Str, place: Int) -> Bool {
  possible_number(title) is some(found) and found.number.to_int() == place
}

// A line's number as it was typed, and what follows the number's marks.
type NumberedLine { number: Str, rest: Str }

const digits = ascii_set("0123456789")
const sure_marks: List<Text> = [".\t", ")\t", ". |", ".", ")", ":", " - ", "\t", "|", " |"]

// N stands for the number, and a space for any gap. The first form that fits is used.
const possible_forms: List<Text> = [
  "N - ", "N – ", "N- ", "N,", "N ", "#N. ", "#N ", "(N) ", "[N] ",
]

// A number such as "3.", which marks a place whatever the other lines are like.
fn sure_number(line: Str) -> NumberedLine? {
  (number, rest) = try cut_digits(line)

  // In "7.5 tonne driver" and "1:1 tutor", the number is part of the title.
  if rest.bytes is ['.' | ':', '0'..='9', ..] { return none }

  mark = try sure_marks.first_where(it => rest.starts_with(it))
  NumberedLine { number, rest: try rest.strip_prefix(mark) }
}

// A number that marks a place if every other line has one too.
fn possible_number(line: Str) -> NumberedLine? {
  // The end isn't trimmed, since the tabs there show that the line is a spreadsheet's row.
  (_, text) = cut_spacing(line)
  if sure_number(text) is some(found) { return found }
  possible_forms.filter_map(form => number_in_form(text, form)).first()
}

fn number_in_form(line: Str, form: Str) -> NumberedLine? {
  var number: Str = "", rest = line
  for symbol in form.chars {
    match symbol {
      'N' => (number, rest) = try cut_digits(rest)
      ' ' => rest = try after_gap(rest)
      else => rest = try rest.strip_prefix("{symbol}")
    }
  }

  NumberedLine { number, rest }
}

fn cut_digits(text: Str) -> (Str, Str)? {
  digit_count = text.bytes.skip(0, digits)
  if digit_count is not 1..=2 { return none }
  (text[..digit_count], text[digit_count..])
}

// A gap is any spacing. If the number has a cell to itself, that cell's tab or bar ends the gap.
fn after_gap(text: Str) -> Str? {
  (gap, rest) = cut_spacing(text)
  if gap.is_empty() { return none }
  if gap.has('\t') { text.cut('\t').1 } else { rest.trim_prefix("|") }
}

fn cut_spacing(text: Str) -> (Str, Str) {
  unicode.split_prefix_where(text, char => char.is_space())
}

pub fn check_lengths(ad: Ad, place: Int) {
  if looks_blank(ad.title) { fail BadLine { message: "Ad {place} has no title." } }

  if [ad.title, ad.employer, ad.location].any(part => part.char_count() > max_heading_length) {
    fail BadLine {
      message: "Keep ad {place}'s title, employer and location to {max_heading_length} characters each.",
    }
  }

  if ad.summary.char_count() > max_summary_length {
    fail BadLine {
      message: "Keep ad {place}'s summary to {max_summary_length.with_commas()} characters.",
    }
  }
}
