// Reads the rows of a study's CSV file. Each is one ad in one method's ranking of one search.
import csv
import unicode
import ./ads { Ad }
import ./cleaning { clean, looks_blank }
import ./scoring { Method, Place }
import ./searches { Search }

pub table Column | heading: Str | is_required: Bool {
  search         | "Search"     | true
  method         | "Method"     | true
  place          | "Place"      | true
  title          | "Title"      | true
  employer       | "Employer"   | false
  location       | "Location"   | false
  summary        | "Summary"    | false
  note           | "Note"       | false
}

pub data Row { search: Search, note: Text, method: Method, place: Place, ad: Ad }

// Something that's wrong, in words for the analyst. `subject` names the row or the search.
pub data Problem { subject: Text, reason: Text }

// Why a whole study is refused.
pub data BadStudy { problems: List<Problem> }

pub fn about_file(reason: Str) -> Problem { Problem { subject: "The file", reason } }

pub fn refusal(reason: Str) -> BadStudy { BadStudy { problems: [about_file(reason)] } }

// Every row that isn't blank, and the headings of the columns that weren't read, in the file's
// order.
pub data Sheet { rows: List<Row>, ignored_columns: List<Text> }

// What the heading row says: how many cells it has, and where each column is among them.
type Layout { width: Size, positions: Map<Column, Size>, ignored_columns: List<Text> }

// If any row is bad, this fails with all of those.
pub fn read(text: Str) -> Sheet {
  repaired = csv.repair(text, ',')  // An old Mac ends its lines in CR.
  var reader = csv.reader(repaired, ',')
  layout = read_heading(edit reader)

  var rows = List<Row>(), problems = List<Problem>()
  while next_row(edit reader, problems) {
    if layout.skips(reader.row) { continue }
    row = layout.read_row(reader.row) catch bad {
      problems.push(Problem { subject: "Row {reader.row_number}", reason: bad.message })
      continue
    }

    rows.push(row)
  }

  if not problems.is_empty() { fail BadStudy { problems } }
  Sheet { rows, ignored_columns: layout.ignored_columns }
}

// A broken quote ends the list of problems, since the rows after it can't be told apart.
fn next_row(edit reader: csv.Reader, problems_so_far: [Problem]) -> Bool {
  reader.next() catch broken {
    reason: Text = "This isn't valid CSV, since {broken.kind.message()}."
    fail BadStudy {
      problems: problems_so_far + [Problem { subject: "Row {reader.row_number}", reason }],
    }
  }
}

fn read_heading(edit reader: csv.Reader) -> Layout {
  while next_row(edit reader, []) {
    headings = reader.row.map(clean)
    if not headings.all(looks_blank) { return layout_of(headings, reader.row_number) }
  }

  fail refusal("There's nothing in it.")
}

fn layout_of(headings: [Text], row_number: Int) -> Layout {
  names = headings.map(unicode.name_key)
  var positions = Map<Column, Size>(), reasons = List<Text>()
  for column in Column.all {
    if names.find(column.name) is some(at) {
      positions[column] = at
      if names[at + 1..].has(column.name) {
        reasons.push("There's more than one {column.heading} column.")
      }
    } else if column.is_required {
      reasons.push("There's no {column.heading} column.")
    }
  }

  if not reasons.is_empty() {
    subject: Text = "Row {row_number}"
    fail BadStudy { problems: reasons.map(reason => Problem { subject, reason }) }
  }

  var ignored_columns = List<Text>()
  for at, heading in headings {
    if not heading.is_empty() and Column.from_name(names[at]) is none {
      ignored_columns.push(heading)
    }
  }

  Layout { width: headings.size, positions, ignored_columns }
}

// A column that's left out, or that a short row doesn't reach, is blank. Unlike in a typed line,
// bars and numbers are just text.
fn Layout.cell(self, cells: [Text], column: Column) -> Text {
  at = @positions.get(column) else return ""
  clean(cells.get(at) else "")
}

// A row that's too long may have pushed its text out of the columns, so all of it has to be blank.
fn Layout.skips(self, cells: [Text]) -> Bool {
  if cells.size > @width { return cells.all(looks_blank) }
  Column.all.all(column => looks_blank(@cell(cells, column)))
}

fn Layout.read_row(self, cells: [Text]) -> Row {
  // Even an empty extra cell counts, since a stray comma moves each later cell to the next column.
  if cells.size > @width {
    fail ads.BadLine {
      message: "This row has more cells than the heading. Put quotes round any cell that has a comma.",
    }
  }

  search = Search.of(@cell(cells, :search)) else fail bad_search
  if looks_blank(search) { fail bad_search }

  method: Method = match unicode.name_key(@cell(cells, :method)) {
    "old" => :old_method
    "new" => :new_method
    else => fail ads.BadLine { message: "The method has to be old or new." }
  }

  place = place_in(@cell(cells, :place))
    else fail ads.BadLine { message: "The place has to be a number from 1 to 10." }
  ad = Ad {
    title: @cell(cells, :title),
    employer: @cell(cells, :employer),
    location: @cell(cells, :location),
    summary: @cell(cells, :summary),
  }

  ads.check_valid(ad, place)
  Row { search, note: @cell(cells, :note), method, place, ad }
}

const bad_search = ads.BadLine { message: "Give a search of up to 120 characters." }

fn place_in(cell: Str) -> Place? { Place.of(try cell.parse_digits(10)) }
