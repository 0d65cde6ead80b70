// Writes a ranking as an analyst would type it, for "Start from a copy".
import ./ads { Ad }
import ./place_numbers { possible_number }

// Returns text that `ranking_reader.read_list` reads as these ads.
pub fn write_list(ads: [Ad]) -> Text {
  lines = ads.map(write_line)
  if lines.all(line => possible_number(line) is none) { return lines.join("\n") }

  // In a numbered ranking, a title keeps a number of its own.
  List.filled_by(lines.size, at => with_number(lines[at], at + 1)).join("\n")
}

// In a row of cells the number gets its own, so that it can't take a bar from the title.
fn with_number(line: Str, place: Int) -> Text {
  if line.has('\t') { "{place}.\t{line}" } else { "{place}. {line}" }
}

fn write_line(ad: Ad) -> Text {
  var parts: List<Text> = [ad.title, ad.employer, ad.location, ad.summary]
  if parts.any(part => part.has('|')) { return parts.join("\t") }

  while parts.last() == "" { _ = parts.pop() }
  parts.join(" | ")
}
