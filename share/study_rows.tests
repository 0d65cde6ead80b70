import random
import ./sample_files { heading, problem_lines, too_long }
import ./sample_text { with_unseen_parts }

fn problems_in(text: Str) -> List<Text> {
  _ = read(text) catch bad { return problem_lines(bad) }
  []
}

test "columns come in any order and capitals, and others are ignored" {
  ending = each("\n", "\r\n", "\r")
  text = [
    "\u{feff}\"NOTE\", place ,Score,summary,TITLE,Score,Location,employer,method,Search,",
    "Early starts,10,0.93,Bread,Baker,1,Leeds,Crust Co,NeW,bakery,spare",
  ].join(ending)
  ad = Ad { title: "Baker", employer: "Crust Co", location: "Leeds", summary: "Bread" }
  expect read(text).rows
    == [Row { search: "bakery", note: "Early starts", method: :new_method, place: 10, ad }]
  expect read(text).ignored_columns == ["Score", "Score"]
}

test "an ignored column is named as it looks, unless its heading is blank" {
  expect read("\n Pay  rate ,{heading},\u{200d},\"Firm,\nif known\",NOTE").ignored_columns
    == ["Pay rate", "Firm, if known"]
}

test "a cell is cleaned as a typed part is, but its bars and its number are just text" {
  (cell, title) = each(
    (" Head\u{a0} ba\u{ad}ker\u{200b} ", "Head baker"),
    ("\"Head\r\n\tbaker\"", "Head baker"),
    ("2. Baker | Crust Co", "2. Baker | Crust Co"),
    ("\"1 - 2 days,\n\"\"flexible\"\" | Florist\"", "1 - 2 days, \"flexible\" | Florist"),
  )
  expect read("{heading},Summary\nbakery,old,1,{cell}").rows.map(row => row.ad) == [Ad { title }]
}

test "a part with nothing visible in it is read as if it were left out" (seed: u32) {
  var rng = random.new(seed)
  parts = List.filled_by(3, _ => Text(["_", "Acme"][rng.below(2)])).join(",")
  text: Text = "{heading},Employer,Location,Summary\nbakery,old,1,Baker,{parts}"
  expect read(with_unseen_parts(edit rng, text)) == read(text.replace("_", ""))
}

test "blank rows are ignored, and every bad one is listed by its number in a spreadsheet" {
  text = """

    {heading},Score
    bakery,old,1,"Head
    baker"

    , ,\u{200b},,0.5
    bakery,newer,2,Chef
    bakery,old,11,Chef
    ,old,2,Chef
    bakery,old,2
    bakery,old,2,Chef
    bakery,old,2,12" pizza chef
    bakery,old,0,Chef
    """
  expect problems_in(text) == [
    "Row 6: The method has to be old or new.",
    "Row 7: The place has to be a number from 1 to 10.",
    "Row 8: Give a search of up to 120 characters.",
    "Row 9: Ad 2 has no title.",
    "Row 11: This isn't valid CSV, since an unquoted cell contains a quote.",
  ]
}

// Cells as a file has them. The first three have nothing to see in them.
const drawn_cells: List<Text> = ["", " ", "\u{200d}", "nights", "\"Baker, days\""]

test "a row that shows anything is refused for its length just when it outruns the heading" (
  seed: u32,
) {
  var rng = random.new(seed), names: List<Text> = ["Search", "Method", "Place", "Title"]
  for _ in 0..rng.below(4) { names.push(["", "Score"][rng.below(2)]) }

  var lines: List<Text> = [names.join(",")], expected = List<Text>()
  for row_number in 2..=12 {
    // A good row, a bad one, or one that has just its drawn cells.
    start: Text = ["bakery,old,1,Baker", "bakery,newer,0,", ",,,"][rng.below(3)]
    more = List.filled_by(rng.below(6), _ => rng.below(drawn_cells.size))
    lines.push(start + more.map(at => Text(",{drawn_cells[at]}")).join(""))
    shows_anything = start != ",,," or more.any(at => at >= 3)
    if shows_anything and 4 + more.size > names.size {
      expected.push("Row {row_number}: {too_long}")
    } else if start.contains("newer") {
      expected.push("Row {row_number}: The method has to be old or new.")
    }
  }

  expect problems_in(lines.join("\n")) == expected
}

test "a place is a whole number from 1 to 10" {
  place = each("0", "11", "-1", "1.5", "first", "", "99999999999999999999999")
  expect problems_in("{heading}\nbakery,old,{place},Baker").size == 1
}

test "a search and each part of an ad have a contest's limits" {
  (at, limit) = each((0, 120), (3, 120), (4, 120), (5, 120), (6, 1_000))
  for extra in 0..=1 {
    var cells: List<Text> = ["bakery", "old", "1", "Baker", "", "", ""]
    cells[at] = "é".repeat(limit + extra)
    expect problems_in("{heading},Employer,Location,Summary\n{cells.join(",")}").size == extra
  }
}

test "a column that's missing or repeated is named" {
  expect problems_in("Search,title,Title,Rank\nbakery,Baker,Baker,1") == [
    "Row 1: There's no Method column.",
    "Row 1: There's no Place column.",
    "Row 1: There's more than one Title column.",
  ]
  expect problems_in(each("", "\u{feff}", ",,\n\n")) == ["The file: There's nothing in it."]
}

test "any text is either read or refused with a reason" (text: Text) {
  for file in [text, "{heading}\n{text}"] {
    _ = read(file) catch bad {
      expect not bad.problems.is_empty()
      continue
    }
  }
}
