// Job ads, and how a ranking of them is read from what an analyst types or pastes.
import unicode
import ./cleaning { emptied_if_blank, looks_blank, single_spaced, without_stray_marks }
import ./place_numbers { NumberedLine, possible_number, sure_number }

pub data Ad { title: Text, employer: Text = "", location: Text = "", summary: Text = "" }

pub type Identity = (Text, Text, Text)

// The parts that a line may leave out, in the order that they're typed.
pub table Part | plural: Str {
  employer     | "employers"
  location     | "locations"
  summary      | "summaries"
}

// Why a line can't be read, in words for the analyst.
pub data BadLine { message: Text }

const part_count = 4
const max_heading_length = 120
const max_summary_length = 1_000

// Two lines are the same ad if these are equal. Ads are put in order by it too.
pub fn Ad.identity(self) -> Identity {
  (unicode.name_key(@title), unicode.name_key(@employer), unicode.name_key(@location))
}

// The claims about rankings call `identity` too, so this says what it has to mean.
pub proof fn only_the_summary_may_differ(a: Ad, b: Ad) {
  claim (a.identity() == b.identity())
    == (are_alike(a.title, b.title)
      and are_alike(a.employer, b.employer)
      and are_alike(a.location, b.location))
}

spec fn are_alike(a: Str, b: Str) -> Bool { unicode.name_key(a) == unicode.name_key(b) }

// The employer and the location, or whichever of them there is.
pub fn Ad.byline(self) -> Text {
  [@employer, @location].filter(part => not part.is_empty()).join(" · ")
}

pub fn Ad.gives(self, part: Part) -> Bool {
  match part {
    :employer => not looks_blank(@employer)
    :location => not looks_blank(@location)
    :summary => not looks_blank(@summary)
  }
}

pub spec fn are_different(ads: [Ad]) -> Bool {
  every later in 0..ads.size {
    every earlier in 0..later { ads[earlier].identity() != ads[later].identity() }
  }
}

// Reads an ad from each line that isn't blank, as in "Title | Employer | Location | Summary".
pub fn read_list(text: Str) -> List<Ad> {
  claim if succeeds { are_different(result) }

  // No line is dropped or moved.
  spec typed = lines_of(text).filter(line => not unicode.trim(line).is_empty())
  spec are_all_numbered = typed.all(line => possible_number(line) is not none)
  claim if succeeds {
    result.size == typed.size and every at in 0..typed.size {
      result[at] == read_line(
        without_number(typed[at], at + 1, are_all_numbered),
        at + 1,
        is_spreadsheet(typed),
      )
    }
  }

  lines = lines_of(text).filter(line => not unicode.trim(line).is_empty())

  // One line can't say whether "1 Baker" is numbered, since "18 tonne driver" is a title.
  is_numbered = lines.all(line => possible_number(line) is not none)
  are_rows = is_spreadsheet(lines)

  var ads = List<Ad>(), places = Map<Identity, Int>()
  for done, line in lines {
    invariant ads.size == done
    invariant every at in 0..done {
      ads[at] == read_line(without_number(lines[at], at + 1, is_numbered), at + 1, are_rows)
    }

    invariant are_different(ads)
    invariant every listed in ads { places.has(listed.identity()) }

    place = ads.size + 1
    ad = read_line(without_number(line, place, is_numbered), place, are_rows)
    if places.get(ad.identity()) is some(earlier) {
      fail BadLine { message: "Ads {earlier} and {place} are the same ad." }
    }

    places[ad.identity()] = place
    ads.push(ad)
  }

  ads
}

fn lines_of(text: Str) -> List<Text> {
  without_stray_marks(text).lines().map(with_blank_cells_emptied)
}

// This can't wait until the line is split, since what follows a tab decides how it's split, how its
// number is read, and whether it's blank.
fn with_blank_cells_emptied(line: Str) -> Text {
  (first, some(rest)) = line.cut('\t') else return line
  "{first}\t{rest.split('\t').list().map(emptied_if_blank).join("\t")}"
}

// Returns text that `read_list` reads as these ads.
pub fn write_list(ads: [Ad]) -> Text {
  lines = ads.map(write_line)
  if lines.all(line => possible_number(line) is none) { return lines.join("\n") }

  // In a numbered ranking, a title keeps a number of its own.
  List.filled_by(lines.size, at => with_number(lines[at], at + 1)).join("\n")
}

// In a row of cells the number gets its own, so that it can't take a bar from the title.
fn with_number(line: Str, place: Int) -> Text {
  if line.has('\t') { "{place}.\t{line}" } else { "{place}. {line}" }
}

fn write_line(ad: Ad) -> Text {
  var parts: List<Text> = [ad.title, ad.employer, ad.location, ad.summary]
  if parts.any(part => part.has('|')) { return parts.join("\t") }

  while parts.last() == "" { _ = parts.pop() }
  parts.join(" | ")
}

fn read_line(line: Str, place: Int, is_in_spreadsheet: Bool) -> Ad {
  cells = cells_of(line, is_in_spreadsheet)
  if cells.size > part_count and cells[part_count..].any(cell => not cell.is_empty()) {
    fail BadLine {
      message: "Ad {place} has more parts than title, employer, location and summary.",
    }
  }

  ad = Ad {
    title: cells.get(0) else "",
    employer: cells.get(1) else "",
    location: cells.get(2) else "",
    summary: cells.get(3) else "",
  }

  check_lengths(ad, place)
  ad
}

// One line can't say whether its tab is a stray one, or its bars are part of a title. But every row
// of a spreadsheet has a tab, and some have one between two words.
fn is_spreadsheet(lines: [Str]) -> Bool {
  rows = lines.map(line => possible_number(line)?.rest else line)
  rows.all(row => row.has('\t'))
    and rows.any(row => row.split('|').list().any(part => unicode.trim(part).has('\t')))
}

// A row that's copied from a spreadsheet has tabs between its cells, which may then hold a bar.
fn cells_of(line: Str, is_in_spreadsheet: Bool) -> List<Text> {
  (by_tabs, by_bars) = (line.split('\t').list(), line.split('|').list())
  is_row = is_in_spreadsheet or by_tabs.size >= min(by_bars.size, part_count)

  // A row's blank cells are empty already, apart from a blank title, which is refused.
  if is_row { return by_tabs.map(single_spaced) }
  by_bars.map(part => emptied_if_blank(single_spaced(part)))
}

// Takes off the number at the start of a line, which would show reviewers a placing.
fn without_number(line: Str, place: Int, is_in_numbered_ranking: Bool) -> Str {
  found = if is_in_numbered_ranking {
    possible_number(line)
  } else {
    sure_number(unicode.trim(line))
  }

  NumberedLine { number, rest } = found else return line
  if number.to_int() != place {
    fail BadLine { message: "Ad {place} is numbered {number}. Check the order." }
  }

  rest
}

pub fn check_lengths(ad: Ad, place: Int) {
  if looks_blank(ad.title) { fail BadLine { message: "Ad {place} has no title." } }

  if [ad.title, ad.employer, ad.location].any(part => part.char_count() > max_heading_length) {
    fail BadLine {
      message: "Keep ad {place}'s title, employer and location to {max_heading_length} characters each.",
    }
  }

  if ad.summary.char_count() > max_summary_length {
    fail BadLine {
      message: "Keep ad {place}'s summary to {max_summary_length.with_commas()} characters.",
    }
  }
}
