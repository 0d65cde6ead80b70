const nurse = Ad {
  title: "Night nurse",
  employer: "St Anne's",
  location: "Leeds",
  summary: "Band 5",
}

fn problem_with(text: Str) -> Text {
  _ = read_list(text) catch problem { return problem.message }
  "none"
}

test "a line's parts are separated by bars, or by a spreadsheet's tabs" {
  expect read_list(" Night   nurse |St Anne's| Leeds | Band 5 |\r\n\n") == [nurse]
  expect read_list("Night\u{a0}nurse\tSt Anne's\tLeeds\tBand 5") == [nurse]
  expect read_list("Cook\t\t\tDays | nights") == [Ad { title: "Cook", summary: "Days | nights" }]
  expect read_list("\u{feff}Cook") == [Ad { title: "Cook" }]
  expect read_list("").is_empty()
}

test "a line's number is taken off, so that no reviewer sees it" {
  number = each("1. ", "01) ", " 1 | ", "1: ", "1 - ", "1.\t", "1\t", "1.")
  expect read_list("{number}Night nurse | St Anne's | Leeds | Band 5") == [nurse]
  expect read_list("1\tNight nurse\tSt Anne's\tLeeds\tBand 5") == [nurse]
}

test "a title may begin with a number of its own" {
  title = each("3D artist", "1st line support", "7.5 tonne driver", "1:1 tutor", "999 call handler")
  expect read_list(title) == [Ad { title }]
}

test "a mistake is explained, with the ad that it's in" {
  expect problem_with("Cook\n\nBaker\ncook") == "Ads 1 and 3 are the same ad."
  expect problem_with("Cook | Ritz\nCook | Savoy") == "none"
  expect problem_with("1. Cook\n3. Baker") == "Ad 2 is numbered 3. Check the order."
  expect problem_with(each(" | Ritz", "\tRitz")) == "Ad 1 has no title."
  expect problem_with("a|b|c|d|0.93").starts_with("Ad 1 has more parts")
  expect problem_with("é".repeat(120) + "|||" + "é".repeat(1_000)) == "none"
  expect problem_with("é".repeat(121)).ends_with("120 characters each.")
  expect problem_with("Cook|||" + "é".repeat(1_001)) == "Keep ad 1's summary to 1,000 characters."
}

test "any text is read or refused" (text: Text) {
  listed = read_list(text) catch _ { return }
  expect listed.all(ad => not ad.title.is_blank())
}

test "a list that's written reads back the same" {
  ad = Ad {
    title: each("Cook", "1. Offizier", "7", "Cook | Baker"),
    location: each("", "Leeds"),
    summary: each("", "Mon | Tue | Wed | Thu | Fri | Sat"),
  }

  expect read_list(write_list([nurse, ad])) == [nurse, ad]
}
