// A contest, or all of a study's searches, as a spreadsheet with a row for each ad.
import csv
import ../../share/scoring { Place }
import ../../src/reports { Report }

const headings: List<Text> = [
  "Search", "Title", "Employer", "Location", "Old place", "New place", "Verdict", "Reviewer",
  "Old points", "New points",
]

pub fn text(reports: [Report]) -> Text {
  var sheet = csv.Writer.for_people(',')
  sheet.write_row(headings)
  for report in reports {
    for number in 0..report.ads.size { sheet.write_row(row(report, number)) }
  }

  "\u{feff}{sheet.take_text()}"  // Excel needs this mark to read the file as UTF-8.
}

fn row(report: Report, number: Int) -> List<Text> {
  (ad, entry) = (report.ads[number], report.entries[number])
  [
    report.search,
    ad.title,
    ad.employer,
    ad.location,
    place_text(entry.old_place),
    place_text(entry.new_place),
    entry.verdict?.name else "",
    report.turns.first_where(turn => turn.number == number)?.reviewer else "",
    "{entry.earned(:old_method)}",
    "{entry.earned(:new_method)}",
  ]
}

fn place_text(place: Place?) -> Text {
  if place is some(number) { "{number}" } else { "" }
}
