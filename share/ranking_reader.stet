// Reads a ranking from what an analyst types or pastes.
import unicode
import ./ads { Ad, are_different, BadLine, Ranking }
import ./cleaning { emptied_if_blank, single_spaced, without_stray_marks }
import ./place_numbers { NumberedLine, possible_number, sure_number }

const part_count = 4

// Reads an ad from each line that isn't blank, as in "Title | Employer | Location | Summary".
pub fn read_list(text: Str) -> List<Ad> {
  claim if succeeds { are_different(result) }

  // No line is dropped or moved.
  spec typed = lines_of(text).filter(line => not unicode.trim(line).is_empty())
  spec are_all_numbered = typed.all(line => possible_number(line) is not none)
  claim if succeeds {
    result.size == typed.size and every at in 0..typed.size {
      result[at] == read_line(
        without_number(typed[at], at + 1, are_all_numbered),
        at + 1,
        is_spreadsheet(typed),
      )
    }
  }

  lines = lines_of(text).filter(line => not unicode.trim(line).is_empty())

  // One line can't say whether "1 Baker" is numbered, since "18 tonne driver" is a title.
  is_numbered = lines.all(line => possible_number(line) is not none)
  are_rows = is_spreadsheet(lines)

  var ranking = Ranking()
  for done, line in lines {
    invariant ranking.ads.size == done
    invariant every at in 0..done {
      ranking.ads[at] == read_line(without_number(lines[at], at + 1, is_numbered), at + 1, are_rows)
    }

    place = done + 1
    ranking.add(read_line(without_number(line, place, is_numbered), place, are_rows))
  }

  ranking.ads
}

fn lines_of(text: Str) -> List<Text> {
  without_stray_marks(text).lines().map(with_blank_cells_emptied)
}

// This can't wait until the line is split, since what follows a tab decides how it's split, how its
// number is read, and whether it's blank.
fn with_blank_cells_emptied(line: Str) -> Text {
  (first, some(rest)) = line.cut('\t') else return line
  "{first}\t{rest.split('\t').list().map(emptied_if_blank).join("\t")}"
}

// One line can't say whether its tab is a stray one, or its bars are part of a title. But every row
// of a spreadsheet has a tab, and some have one between two words.
fn is_spreadsheet(lines: [Str]) -> Bool {
  rows = lines.map(line => possible_number(line)?.rest else line)
  rows.all(row => row.has('\t'))
    and rows.any(row => row.split('|').list().any(part => unicode.trim(part).has('\t')))
}

// Takes off the number at the start of a line, which would show reviewers a placing.
fn without_number(line: Str, place: Int, is_in_numbered_ranking: Bool) -> Str {
  found = if is_in_numbered_ranking {
    possible_number(line)
  } else {
    sure_number(unicode.trim(line))
  }

  NumberedLine { number, rest } = found else return line
  if number.to_int() != place {
    fail BadLine { message: "Ad {place} is numbered {number}. Check the order." }
  }

  rest
}

fn read_line(line: Str, place: Int, is_in_spreadsheet: Bool) -> Ad {
  cells = cells_of(line, is_in_spreadsheet)
  if cells.size > part_count and cells[part_count..].any(cell => not cell.is_empty()) {
    fail BadLine {
      message: "Ad {place} has more parts than title, employer, location and summary.",
    }
  }

  ad = Ad {
    title: cells.get(0) else "",
    employer: cells.get(1) else "",
    location: cells.get(2) else "",
    summary: cells.get(3) else "",
  }

  ads.check_valid(ad, place)
  ad
}

// A row that's copied from a spreadsheet has tabs between its cells, which may then hold a bar.
fn cells_of(line: Str, is_in_spreadsheet: Bool) -> List<Text> {
  (by_tabs, by_bars) = (line.split('\t').list(), line.split('|').list())
  is_row = is_in_spreadsheet or by_tabs.size >= min(by_bars.size, part_count)

  // A row's blank cells are empty already, apart from a blank title, which is refused.
  if is_row { return by_tabs.map(single_spaced) }
  by_bars.map(part => emptied_if_blank(single_spaced(part)))
}
