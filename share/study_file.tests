import random
import ./sample_files {
  bad_files, file_for, four, four_from_a_spreadsheet, heading, like_bakery, problem_lines, rows_for,
  take_them_off, with_numbers,
}
import ./sample_rankings { new_ranking, the_ten }

fn problems_in(file: [u8]) -> List<Text> {
  _ = read(file) catch bad { return problem_lines(bad) }
  []
}

test "each search is the contest that its two rankings would make if they were typed" {
  listed = read(four()).searches
  expect listed.map(it => it.search) == ["bakery", "care", "depot", "farm"]
  for it in listed {
    expect it.lineup == lineup.read(the_ten, new_ranking(it.search))
  }
}

test "the order of the rows makes no difference" (seed: u32) {
  var rows = rows_for(["bakery", "care", "farm", "depot"]), rng = random.new(seed)
  rng.shuffle(edit rows)
  expect read("{heading}\n{rows.join("\n")}") == read(four())
}

test "a spreadsheet's file makes the same searches" {
  expect read(four_from_a_spreadsheet()).searches == read(four()).searches
}

test "a search takes its first spelling, and its first note that isn't blank" {
  file = file_for(["night nurse", "care"])
    .replace(heading, "{heading},Note")
    .replace("night nurse,old,1,Baker", "Night  NURSE ,old,1,Baker, ")
    .replace("night nurse,old,3,Chef", "night nurse,old,3,Chef,\"Has a\ncar\"")
    .replace("night nurse,new,3,Chef", "night nurse,new,3,Chef,Cycles")
  expect read(file).searches.map(it => (it.search, it.note))
    == [("care", ""), ("Night NURSE", "Has a car")]
}

test "a refusal lists the bad rows, or else the bad searches" {
  for (file, problems) in bad_files() { expect problems_in(file) == problems }
}

test "a search has to pass the other rules for a contest" {
  plain = four().replace(heading, "{heading},Summary,Note")
  expect problems_in(plain.replace("care,old,3,Chef", "care,old,3, BAKER"))
    == ["“care”, old method: Ads 1 and 3 are the same ad."]
  expect problems_in(plain.replace("farm,old,3,Chef", "farm,old,3,Chef,Days")).is_empty()
  expect problems_in(
    plain
      .replace(",old,3,Chef", ",old,3,Chef,Days")
      .replace("farm,new,3,Chef", "farm,new,3,Chef,Nights")
  ) == ["“farm”, new method: “Chef” has a different summary in each ranking. Keep just one."]

  for length in 500..=501 {
    noted = plain.replace("care,old,3,Chef", "care,old,3,Chef,,{"é".repeat(length)}")
    expect problems_in(noted).size == length - 500
  }
}

test "ten titles that begin with their places are refused, in any form of number" {
  form = each(
    "N ",
    "#N ",
    "#N. ",
    "(N) ",
    "[N] ",
    "N- ",
    "N – ",
    "N,",
    "N. ",
    "N.",
    "N) ",
    "N: ",
    "N - ",
    "N\t",
    "N|",
    "N | ",
    " \u{200b}N\u{a0}",
  )
  expect problems_in(with_numbers(four(), "care,new", form))
    == ["“care”, new method: {take_them_off}"]
  expect problems_in(with_numbers(four(), "care,new", form, count: 9)).is_empty()
}

test "the forms can be mixed, and the rows in any order" {
  file = with_numbers(four(), "care,old", "N. ").replace("3. Chef", "(03) Chef")
  expect problems_in("{heading}\n{file.lines()[1..].reversed().join("\n")}")
    == ["“care”, old method: {take_them_off}"]
}

test "any other leading number is just text" {
  expect problems_in(
    with_numbers(four(), "care,old", each("N.5 tonne ", "N:1 ", "No. N ", "1N ", "Nx"))
  ).is_empty()

  // Each title has a number, but one isn't its place.
  expect problems_in(with_numbers(four(), "care,old", "N. ").replace("3. Chef", "4. Chef"))
    .is_empty()
}

test "numbered titles are a search's last reason, and the old method's come first" {
  both = with_numbers(with_numbers(four(), "care,new", "N. "), "care,old", "N. ")
    .replace(heading, "{heading},Summary,Note")
  expect problems_in(both) == ["“care”, old method: {take_them_off}"]
  expect problems_in(both.replace("care,new,10,", "care,new,9,"))
    == ["“care”, new method: Place 9 has 2 rows. Give each place once."]
  expect problems_in(both.replace("3. Chef\"", "3. Chef\",,{"é".repeat(501)}"))
    == ["“care”: Keep the note to 500 characters."]
}

test "a misspelled search is named, even if it makes one too many" {
  expect problems_in(like_bakery(100).replace("search 007,new,4", "serch 007,new,4")) == [
    "The file: A study needs 2 to 100 searches. This has 101.",
    "“search 007”, new method: Place 4 has no row. Give each place once.",
    "“serch 007”, old method: Place 1 has no row. Give each place once.",
  ]
}

test "a file has to be UTF-8, and up to 1,000,000 bytes" {
  full: Text = four().pad_end(1_000_000)
  expect problems_in(full).is_empty()
  expect problems_in("{full} ") == ["The file: Keep it to 1,000,000 bytes."]
  expect problems_in(concat([four(), [0xe9]]))
    == ["The file: It isn't UTF-8 text. Save it as “CSV UTF-8”."]
}
