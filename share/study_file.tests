import random
import ./study_rows { too_long }

pub const heading = "Search,Method,Place,Title"

pub const old_titles: List<Text> = [
  "Baker", "Barista", "Chef", "Cleaner", "Driver", "Joiner", "Nurse", "Porter", "Tutor", "Welder",
]

// The searches that most tests use. The new ranking is the old one, except that:
//   bakery and market have Florist for Baker, which makes two gaps of 10
//   events has Florist and Glazier for Baker and Barista, with gaps of 10, 10, 9 and 9
//   care swaps Baker and Joiner, with two gaps of 5, and farm Baker and Driver, with two of 4
//   depot changes nothing
// Any other search is like bakery.
pub fn new_titles(search: Str) -> List<Text> {
  var titles = copy old_titles
  match search {
    "events" => (titles[0], titles[1]) = ("Florist", "Glazier")
    "care" => titles.swap(0, 5)
    "farm" => titles.swap(0, 4)
    "depot" => return titles
    else => titles[0] = "Florist"
  }

  titles
}

// Twenty rows for each search: the old ranking, and then the new one.
pub fn rows_for(names: [Text]) -> List<Text> {
  names.flat_map(search => {
    List.filled_by(10, at => Text("{search},old,{at + 1},{old_titles[at]}"))
      + List.filled_by(10, at => Text("{search},new,{at + 1},{new_titles(search)[at]}"))
  })
}

pub fn file_for(names: [Text]) -> Text { "{heading}\n{rows_for(names).join("\n")}\n" }

pub fn four() -> Text { file_for(["bakery", "care", "farm", "depot"]) }

// Two searches, in which both methods have the same ten titles.
pub fn plain_file() -> Text { file_for(["bakery", "market"]).replace("Florist", "Baker") }

// Bakery's two first titles gain a comma, and have `quote` at each end.
pub fn with_commas_in_titles(quote: Str) -> Text {
  plain_file()
    .replace("bakery,old,1,Baker", "bakery,old,1,{quote}Baker, nights{quote}")
    .replace("bakery,new,1,Baker", "bakery,new,1,{quote}Baker, days{quote}")
}

pub fn like_bakery(count: Size) -> Text {
  file_for(List.filled_by(count, at => Text("search {at.zero_pad(3)}")))
}

pub fn with_methods_swapped(file: Str) -> Text {
  file.replace(",old,", ",was,").replace(",new,", ",old,").replace(",was,", ",new,")
}

// FOUR as a spreadsheet might save it, with its rows reversed and a score in each.
pub fn four_from_a_spreadsheet() -> Text {
  rows = four().lines()[1..].reversed().map(row => {
    [search, method, place, title] = row.split(',').list() else panic("a row has four cells")
    spelling = if row == "care,old,1,Baker" { " Care " } else { search }
    Text("{place},{title},0.98765,{method.replace("old", "OLD")},{spelling}\r\n")
  })

  "\u{feff}place,TITLE,Score,method,Search\r\n{rows.join("")}"
}

// Numbers the first `count` titles of one ranking, such as "bakery,old". N stands for the place.
fn numbered(file: Str, which: Str, form: Str, count: Int = 10) -> Text {
  var edited = Text(file)
  for place in 1..=count {
    start: Text = "{which},{place},"
    row = copy (edited.lines().first_where(it => it.starts_with(start)) else panic("no such row"))
    title = row.trim_prefix(start)
    edited = edited.replace(row, "{start}\"{form.replace("N", "{place}")}{title}\"")
  }

  edited
}

// Bakery's old titles begin "1. Baker", and market's new ones "#1 Florist".
pub fn with_numbered_titles(count: Int) -> Text {
  file = numbered(file_for(["bakery", "market"]), "bakery,old", "N. ", count: count)
  numbered(file, "market,new", "#N ", count: count)
}

const take_them_off =
  "These titles begin with their places, which reviewers would see. Take the numbers off."

// Files that are refused, each with all that's wrong with it.
pub fn bad_files() -> List<(Text, List<Text>)> {
  bad_rows =
    four().replace("bakery,old,6,", "bakery,newer,6,").replace("care,old,9,", "care,old,11,")
  bad_searches = four()
    .replace(heading, "{heading},Summary")
    .replace("care,new,10,Welder\n", "")
    .replace("farm,old,3,Chef\n", "farm,old,3,Chef\nfarm,old,3,Chef\n")
    .lines()
    .map(row => if row.starts_with("bakery,old") { Text("{row},Days") } else { Text(row) })
    .join("\n")
  [
    (
      bad_rows,
      [
        "Row 7: The method has to be old or new.",
        "Row 30: The place has to be a number from 1 to 10.",
      ],
    ),
    (
      bad_searches,
      [
        "“bakery”, new method: The other ranking has summaries, and this one has none. Give them in both or in neither.",
        "“care”, new method: Place 10 has no row. Give each place once.",
        "“farm”, old method: Place 3 has 2 rows. Give each place once.",
      ],
    ),
    (
      with_numbered_titles(10),
      ["“bakery”, old method: {take_them_off}", "“market”, new method: {take_them_off}"],
    ),
    (with_commas_in_titles(""), ["Row 2: {too_long}", "Row 12: {too_long}"]),
    (
      plain_file()
        .replace(heading, "{heading},Employer,Location")
        .replace("bakery,old,1,Baker", "bakery,old,1,Baker, nights,Acme,"),
      ["Row 2: {too_long}"],
    ),
    (four().replace("Place", "Rank"), ["Row 1: There's no Place column."]),
    (file_for(["bakery"]), ["The file: A study needs 2 to 100 searches. This has 1."]),
    (like_bakery(101), ["The file: A study needs 2 to 100 searches. This has 101."]),
  ]
}

fn problems_in(file: [u8]) -> List<Text> {
  _ = read(file) catch bad { return bad.problems.map(it => "{it.subject}: {it.reason}") }
  []
}

test "each search is the contest that its two rankings would make if they were typed" {
  listed = read(four())
  expect listed.map(it => it.search) == ["bakery", "care", "depot", "farm"]
  for it in listed {
    expect it.lineup == lineup.read(old_titles.join("\n"), new_titles(it.search).join("\n"))
  }
}

test "the order of the rows makes no difference" (seed: u32) {
  var rows = rows_for(["bakery", "care", "farm", "depot"]), rng = random.new(seed)
  rng.shuffle(edit rows)
  expect read("{heading}\n{rows.join("\n")}") == read(four())
}

test "a spreadsheet's file makes the same searches" {
  expect read(four_from_a_spreadsheet()) == read(four())
}

test "a search takes its first spelling, and its first note that isn't blank" {
  file = file_for(["night nurse", "care"])
    .replace(heading, "{heading},Note")
    .replace("night nurse,old,1,Baker", "Night  NURSE ,old,1,Baker, ")
    .replace("night nurse,old,3,Chef", "night nurse,old,3,Chef,\"Has a\ncar\"")
    .replace("night nurse,new,3,Chef", "night nurse,new,3,Chef,Cycles")
  expect read(file).map(it => (it.search, it.note)) == [("care", ""), ("Night NURSE", "Has a car")]
}

test "a refusal lists the bad rows, or else the bad searches" {
  for (file, problems) in bad_files() { expect problems_in(file) == problems }
}

test "a search has to pass the other rules for a contest" {
  plain = four().replace(heading, "{heading},Summary,Note")
  expect problems_in(plain.replace("care,old,3,Chef", "care,old,3, BAKER"))
    == ["“care”, old method: Ads 1 and 3 are the same ad."]
  expect problems_in(plain.replace("farm,old,3,Chef", "farm,old,3,Chef,Days")).is_empty()
  expect problems_in(
    plain
      .replace(",old,3,Chef", ",old,3,Chef,Days")
      .replace("farm,new,3,Chef", "farm,new,3,Chef,Nights")
  ) == ["“farm”, new method: “Chef” has a different summary in each ranking. Keep just one."]

  for length in 500..=501 {
    noted = plain.replace("care,old,3,Chef", "care,old,3,Chef,,{"é".repeat(length)}")
    expect problems_in(noted).size == length - 500
  }
}

test "ten titles that begin with their places are refused, in any form of number" {
  form = each(
    "N ",
    "#N ",
    "#N. ",
    "(N) ",
    "[N] ",
    "N- ",
    "N – ",
    "N,",
    "N. ",
    "N.",
    "N) ",
    "N: ",
    "N - ",
    "N\t",
    "N|",
    "N | ",
    " \u{200b}N\u{a0}",
  )
  expect problems_in(numbered(four(), "care,new", form)) == ["“care”, new method: {take_them_off}"]
  expect problems_in(numbered(four(), "care,new", form, count: 9)).is_empty()
}

test "the forms can be mixed, and the rows in any order" {
  file = numbered(four(), "care,old", "N. ").replace("3. Chef", "(03) Chef")
  expect problems_in("{heading}\n{file.lines()[1..].reversed().join("\n")}")
    == ["“care”, old method: {take_them_off}"]
}

test "any other leading number is just text" {
  expect problems_in(
    numbered(four(), "care,old", each("N.5 tonne ", "N:1 ", "No. N ", "1N ", "Nx"))
  ).is_empty()

  // Each title has a number, but one isn't its place.
  expect problems_in(numbered(four(), "care,old", "N. ").replace("3. Chef", "4. Chef")).is_empty()
}

test "numbered titles are a search's last reason, and the old method's come first" {
  both = numbered(numbered(four(), "care,new", "N. "), "care,old", "N. ")
    .replace(heading, "{heading},Summary,Note")
  expect problems_in(both) == ["“care”, old method: {take_them_off}"]
  expect problems_in(both.replace("care,new,10,", "care,new,9,"))
    == ["“care”, new method: Place 9 has 2 rows. Give each place once."]
  expect problems_in(both.replace("3. Chef\"", "3. Chef\",,{"é".repeat(501)}"))
    == ["“care”: Keep the note to 500 characters."]
}

test "a misspelled search is named, even if it makes one too many" {
  expect problems_in(like_bakery(100).replace("search 007,new,4", "serch 007,new,4")) == [
    "The file: A study needs 2 to 100 searches. This has 101.",
    "“search 007”, new method: Place 4 has no row. Give each place once.",
    "“serch 007”, old method: Place 1 has no row. Give each place once.",
  ]
}

test "a file has to be UTF-8, and up to 1,000,000 bytes" {
  full: Text = four().pad_end(1_000_000)
  expect problems_in(full).is_empty()
  expect problems_in("{full} ") == ["The file: Keep it to 1,000,000 bytes."]
  expect problems_in(concat([four(), [0xe9]]))
    == ["The file: It isn't UTF-8 text. Save it as “CSV UTF-8”."]
}
