// Job ads, and how a ranking of them is read from what an analyst types or pastes.
import unicode

pub data Ad { title: Text, employer: Text = "", location: Text = "", summary: Text = "" }

// Why a line can't be read, in words for the analyst.
pub data BadLine { message: Text }

const part_count = 4
const max_heading_length = 120
const max_summary_length = 1_000

// Two lines are the same ad if these are equal. Ads are put in order by it too.
pub fn Ad.identity(self) -> (Text, Text, Text) {
  (unicode.name_key(@title), unicode.name_key(@employer), unicode.name_key(@location))
}

// The employer and the location, or whichever of them there is.
pub fn Ad.byline(self) -> Text {
  [@employer, @location].filter(part => not part.is_empty()).join(" · ")
}

// Reads an ad from each line that isn't blank, as in "Title | Employer | Location | Summary".
pub fn read_list(text: Str) -> List<Ad> {
  var ads = List<Ad>(), places = Map<(Text, Text, Text), Int>()
  for line in text.lines() {
    if unicode.trim(line).is_empty() { continue }
    place = ads.size + 1
    ad = read_line(line, place)
    if places.get(ad.identity()) is some(earlier) {
      fail BadLine { message: "Ads {earlier} and {place} are the same ad." }
    }

    places[ad.identity()] = place
    ads.push(ad)
  }

  ads
}

// Returns text that `read_list` reads as these ads.
pub fn write_list(ads: [Ad]) -> Text {
  List.filled_by(ads.size, at => write_line(ads[at], at + 1)).join("\n")
}

fn write_line(ad: Ad, place: Int) -> Text {
  // A title that begins with a number would otherwise be taken for a numbered line.
  number: Text = if ad.title.bytes is ['0'..='9', ..] { "{place}. " } else { "" }
  var parts: List<Text> = [ad.title, ad.employer, ad.location, ad.summary]
  if parts.any(part => part.has('|')) { return number + parts.join("\t") }

  while parts.last() == "" { _ = parts.pop() }
  number + parts.join(" | ")
}

fn read_line(line: Str, place: Int) -> Ad {
  cells = cells_of(without_number(line, place))
  if cells.size > part_count and cells[part_count..].any(cell => not cell.is_empty()) {
    fail BadLine {
      message: "Ad {place} has more parts than title, employer, location and summary.",
    }
  }

  ad = Ad {
    title: cells.get(0) else "",
    employer: cells.get(1) else "",
    location: cells.get(2) else "",
    summary: cells.get(3) else "",
  }

  check_lengths(ad, place)
  ad
}

// A row that's copied from a spreadsheet has tabs between its cells, which may then hold a bar.
fn cells_of(line: Str) -> List<Text> {
  (by_tabs, by_bars) = (line.split('\t').list(), line.split('|').list())
  cells = if by_tabs.size >= min(by_bars.size, part_count) { by_tabs } else { by_bars }
  cells.map(cell => unicode.words(cell).join(" "))
}

// Takes off a number such as "3." at the start of a line, which would show reviewers a placing.
fn without_number(line: Str, place: Int) -> Str {
  text = unicode.trim(line)
  digit_count = text.bytes.skip(0, digits)
  if digit_count is not 1..=2 { return line }

  rest = after_number_mark(text[digit_count..]) else return line
  if text[..digit_count].to_int() != place {
    fail BadLine { message: "Ad {place} is numbered {text[..digit_count]}. Check the order." }
  }

  rest
}

const digits = ascii_set("0123456789")
const number_marks: List<Text> = [".\t", ")\t", ". |", ".", ")", ":", " - ", "\t", "|", " |"]

fn after_number_mark(text: Str) -> Str? {
  // In "7.5 tonne driver" and "1:1 tutor", the number is part of the title.
  if text.bytes is ['.' | ':', '0'..='9', ..] { return none }

  mark = try number_marks.first_where(it => text.starts_with(it))
  text.strip_prefix(mark)
}

fn check_lengths(ad: Ad, place: Int) {
  if ad.title.is_empty() { fail BadLine { message: "Ad {place} has no title." } }

  if [ad.title, ad.employer, ad.location].any(part => part.char_count() > max_heading_length) {
    fail BadLine {
      message: "Keep ad {place}'s title, employer and location to {max_heading_length} characters each.",
    }
  }

  if ad.summary.char_count() > max_summary_length {
    fail BadLine {
      message: "Keep ad {place}'s summary to {max_summary_length.with_commas()} characters.",
    }
  }
}
