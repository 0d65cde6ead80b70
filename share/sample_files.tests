// The studies' files that tests use. sample_rankings.tests describes their searches.
import ./sample_rankings { new_ranking, the_ten }
import ./study_rows { BadStudy }

pub const heading = "Search,Method,Place,Title"

// Twenty rows for each search: the old ranking, and then the new one.
pub fn rows_for(names: [Text]) -> List<Text> {
  names.flat_map(search => rows_of(search, the_ten, new_ranking(search)))
}

pub fn rows_of(search: Str, old_ads: Str, new_ads: Str) -> List<Text> {
  [("old", old_ads), ("new", new_ads)].flat_map(((method, ranking)) => {
    lines = ranking.lines()
    List.filled_by(10, at => Text("{search},{method},{at + 1},{lines[at].replace("|", ",")}"))
  })
}

// Gives every row of a file the same employer.
pub fn with_employer_column(file: Str, employer: Str) -> Text {
  "{heading},Employer\n{file.lines()[1..].map(row => Text("{row},{employer}")).join("\n")}"
}

pub fn file_for(names: [Text]) -> Text { "{heading}\n{rows_for(names).join("\n")}\n" }

pub fn four() -> Text { file_for(["bakery", "care", "farm", "depot"]) }

// Two searches, in which both methods have the same ten titles.
pub fn plain_file() -> Text { file_for(["bakery", "market"]).replace("Florist", "Baker") }

// Bakery's two first titles gain a comma, and have `quote` at each end.
pub fn with_commas_in_titles(quote: Str) -> Text {
  plain_file()
    .replace("bakery,old,1,Baker", "bakery,old,1,{quote}Baker, nights{quote}")
    .replace("bakery,new,1,Baker", "bakery,new,1,{quote}Baker, days{quote}")
}

pub fn like_bakery(count: Size) -> Text {
  file_for(List.filled_by(count, at => Text("search {at.zero_pad(3)}")))
}

pub fn with_methods_swapped(file: Str) -> Text {
  file.replace(",old,", ",was,").replace(",new,", ",old,").replace(",was,", ",new,")
}

// `four` as a spreadsheet might save it, with its rows reversed and a score in each.
pub fn four_from_a_spreadsheet() -> Text {
  rows = four().lines()[1..].reversed().map(row => {
    [search, method, place, title] = row.split(',').list() else panic("a row has four cells")
    spelling = if row == "care,old,1,Baker" { " Care " } else { search }
    Text("{place},{title},0.98765,{method.replace("old", "OLD")},{spelling}\r\n")
  })

  "\u{feff}place,TITLE,Score,method,Search\r\n{rows.join("")}"
}

// Numbers the first `count` titles of one ranking, such as "bakery,old". N stands for the place.
pub fn with_numbers(file: Str, which: Str, form: Str, count: Int = 10) -> Text {
  var edited = Text(file)
  for place in 1..=count {
    start: Text = "{which},{place},"
    row = copy (edited.lines().first_where(it => it.starts_with(start)) else panic("no such row"))
    title = row.trim_prefix(start)
    edited = edited.replace(row, "{start}\"{form.replace("N", "{place}")}{title}\"")
  }

  edited
}

// Bakery's old titles begin "1. Baker", and market's new ones "#1 Florist".
pub fn with_numbered_titles(count: Int) -> Text {
  file = with_numbers(file_for(["bakery", "market"]), "bakery,old", "N. ", count: count)
  with_numbers(file, "market,new", "#N ", count: count)
}

pub const too_long =
  "This row has more cells than the heading. Put quotes round any cell that has a comma."

pub const take_them_off =
  "These titles begin with their places, which reviewers would see. Take the numbers off."

// Files that are refused, each with all that's wrong with it.
pub fn bad_files() -> List<(Text, List<Text>)> {
  bad_rows =
    four().replace("bakery,old,6,", "bakery,newer,6,").replace("care,old,9,", "care,old,11,")
  bad_searches = four()
    .replace(heading, "{heading},Summary")
    .replace("care,new,10,Welder\n", "")
    .replace("farm,old,3,Chef\n", "farm,old,3,Chef\nfarm,old,3,Chef\n")
    .lines()
    .map(row => if row.starts_with("bakery,old") { Text("{row},Days") } else { Text(row) })
    .join("\n")
  [
    (
      bad_rows,
      [
        "Row 7: The method has to be old or new.",
        "Row 30: The place has to be a number from 1 to 10.",
      ],
    ),
    (
      bad_searches,
      [
        "“bakery”, new method: The other ranking has summaries, and this one has none. Give them in both or in neither.",
        "“care”, new method: Place 10 has no row. Give each place once.",
        "“farm”, old method: Place 3 has 2 rows. Give each place once.",
      ],
    ),
    (
      with_numbered_titles(10),
      ["“bakery”, old method: {take_them_off}", "“market”, new method: {take_them_off}"],
    ),
    (with_commas_in_titles(""), ["Row 2: {too_long}", "Row 12: {too_long}"]),
    (
      plain_file()
        .replace(heading, "{heading},Employer,Location")
        .replace("bakery,old,1,Baker", "bakery,old,1,Baker, nights,Acme,"),
      ["Row 2: {too_long}"],
    ),
    (four().replace("Place", "Rank"), ["Row 1: There's no Place column."]),
    (file_for(["bakery"]), ["The file: A study needs 2 to 100 searches. This has 1."]),
    (like_bakery(101), ["The file: A study needs 2 to 100 searches. This has 101."]),
  ]
}

pub fn problem_lines(bad: BadStudy) -> List<Text> {
  bad.problems.map(it => "{it.subject}: {it.reason}")
}
