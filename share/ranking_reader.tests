import random
import ./ranking_writer { write_list }
import ./sample_text { invisible_chars, with_unseen_parts }

const nurse = Ad {
  title: "Night nurse",
  employer: "St Anne's",
  location: "Leeds",
  summary: "Band 5",
}

fn problem_with(text: Str) -> Text {
  _ = read_list(text) catch problem { return problem.message }
  "none"
}

test "a line's parts are separated by bars, or by a spreadsheet's tabs" {
  expect read_list(" Night   nurse |St Anne's| Leeds | Band 5 |\r\n\n") == [nurse]
  expect read_list("Night\u{a0}nurse\tSt Anne's\tLeeds\tBand 5") == [nurse]
  expect read_list("Cook\t\t\tDays | nights") == [Ad { title: "Cook", summary: "Days | nights" }]
  expect read_list("\u{feff}Cook") == [Ad { title: "Cook" }]
  expect read_list("").is_empty()
}

test "a line's number is taken off, so that no reviewer sees it" {
  number = each("1. ", "01) ", " 1 | ", "1: ", "1 - ", "1.\t", "1\t", "1.")
  expect read_list("{number}Night nurse | St Anne's | Leeds | Band 5") == [nurse]
  expect read_list("{number}Night nurse | St Anne's | Leeds | Band 5\nCook")[0] == nurse
  expect read_list("1\tNight nurse\tSt Anne's\tLeeds\tBand 5") == [nurse]
}

test "a title may begin with a number of its own" {
  title = each(
    "3D artist",
    "1st line support",
    "7.5 tonne driver",
    "1:1 tutor",
    "999 call handler",
    "24-hour carer",
  )
  expect read_list(title) == [Ad { title }]
}

test "a partly numbered ranking loses only the numbers that can't be a title's" {
  expect read_list("1. Baker\n2 Barista\n#3 Chef\nCleaner").map(ad => ad.title)
    == ["Baker", "2 Barista", "#3 Chef", "Cleaner"]
  expect problem_with("Baker\n3. Barista") == "Ad 2 is numbered 3. Check the order."
}

test "a numbered row keeps its empty cells" {
  expect read_list("1. Cook | Baker\t\t\t") == [Ad { title: "Cook | Baker" }]
  line = each("2 ", "2\t", "(2)\t\tRitz", "#2 | | Ritz")
  expect problem_with("1 Cook\n{line}") == "Ad 2 has no title."
}

test "a character that can't be seen doesn't hide a number, or make another ad" {
  expect read_list("\u{200b}1 Baker\n2 Barista").map(ad => ad.title) == ["Baker", "Barista"]
  expect read_list("1.\u{2060} \u{2060}Baker") == [Ad { title: "Baker" }]
  expect problem_with("Baker\n\u{200e}\nBa\u{ad}ker") == "Ads 1 and 2 are the same ad."
}

test "a mistake is explained, with the ad that it's in" {
  expect problem_with("Cook\n\nBaker\ncook") == "Ads 1 and 3 are the same ad."
  expect problem_with("Cook | Ritz\nCook | Savoy") == "none"
  expect problem_with("1. Cook\n3. Baker") == "Ad 2 is numbered 3. Check the order."
  expect problem_with(each(" | Ritz", "\tRitz", "\u{200d}", "\u{fe0f} | Ritz"))
    == "Ad 1 has no title."
  expect problem_with("a|b|c|d|0.93").starts_with("Ad 1 has more parts")
  expect problem_with("é".repeat(120) + "|||" + "é".repeat(1_000)) == "none"
  expect problem_with("é".repeat(121)).ends_with("120 characters each.")
  expect problem_with("Cook|||" + "é".repeat(1_001)) == "Keep ad 1's summary to 1,000 characters."
}

test "any text is read or refused" (text: Text) {
  listed = read_list(text) catch _ { return }
  expect listed.all(ad => not ad.title.is_blank())
}

test "a list that's written reads back the same" {
  ad = Ad {
    title: each("Cook", "1. Offizier", "7", "Cook | Baker", "| Cook"),
    location: each("", "Leeds"),
    summary: each("", "Mon | Tue | Wed | Thu | Fri | Sat"),
  }

  first = each(nurse, Ad { title: "#1 seller" })
  expect read_list(write_list([first, ad])) == [first, ad]
}

// Ways to number a line, with N for its number.
const numberings: List<Text> = [
  "N ",
  "#N ",
  "#N. ",
  "(N) ",
  "[N] ",
  "N- ",
  "N – ",
  "N,",
  "N. ",
  "N) ",
  "N)",
  "N: ",
  "N - ",
  "N | ",
  "N|",
  "N\t",
  "N.\t",
  "N)\t",
  "N. | ",
  // The same, spaced as a web page, a spreadsheet or a lined-up table might have them.
  " N  ",
  "\u{feff}N\u{a0}",
  "N, ",
  "N  - ",
  "N\u{a0}–\u{a0}",
  "N  | ",
  "#N\t",
  "#N | ",
  "(N) \t",
  "[N]\t",
]

const number_like_titles: List<Text> = [
  "1 day a week cleaner", "18 tonne driver", "7.5 tonne driver", "1:1 tutor", "24-hour carer",
  "1,000 leaflets a day", "#1 seller", "(2) porters", "[3] cooks", ".NET developer", "Baker",
]

// Up to ten different ads. Their titles are often all alike, and look as if they were numbered.
fn drawn_ads(edit rng: random.Rng) -> List<Ad> {
  var titles =
    number_like_titles + ["1. Offizier", "7", "Cook | Baker | Chef", "2 cooks | Days | Nights"]
  rng.shuffle(edit titles)
  variety = 1 + rng.below(3)
  List.filled_by(1 + rng.below(10), at => Ad {
    title: titles[rng.below(variety)],
    employer: "Firm {at}",
    summary: if rng.below(2) == 0 { "Mon | Tue" } else { "" },
  })
}

fn drawn_line(edit rng: random.Rng, number: Int, ad: Ad) -> Text {
  parts: List<Text> = [ad.title, ad.employer, ad.location, ad.summary]
  separator = if parts.any(part => part.has('|')) or rng.below(2) == 0 { "\t" } else { " | " }
  numberings[rng.below(numberings.size)].replace("N", "{number}") + parts.join(separator)
}

test "a numbered ranking is read as just its ads, however it's numbered" (seed: u32) {
  var rng = random.new(seed)
  ads = drawn_ads(edit rng)
  lines = List.filled_by(ads.size, at => drawn_line(edit rng, at + 1, ads[at]))
  for line_break in ["\n", "\r\n", "\n \n"] { expect read_list(lines.join(line_break)) == ads }
}

test "a numbered ranking is refused if any number isn't its line's place" (seed: u32) {
  var rng = random.new(seed)
  ads = drawn_ads(edit rng)
  place = 1 + rng.below(ads.size)
  wrong = (place + 1 + rng.below(99)) % 100
  lines = List.filled_by(ads.size, at => {
    drawn_line(edit rng, if at + 1 == place { wrong } else { at + 1 }, ads[at])
  })

  expect problem_with(lines.join("\n")) == "Ad {place} is numbered {wrong}. Check the order."
}

test "titles stay whole if any one line has no number" (seed: u32) {
  var rng = random.new(seed)
  var ads = List.filled_by(10, at => Ad {
    title: number_like_titles[rng.below(number_like_titles.size)],
    employer: "Firm {at}",
  })

  ads[rng.below(10)].title = "Cook"
  expect read_list(ads.map(ad => "{ad.title} | {ad.employer}").join("\n")) == ads
}

test "a copy of a ranking reads back the same, whatever its titles begin with" (seed: u32) {
  var rng = random.new(seed)
  ads = drawn_ads(edit rng)
  expect read_list(write_list(ads)) == ads
}

test "a spreadsheet's rows are read by their cells, however many bars those hold" (seed: u32) {
  var rng = random.new(seed)
  (column_count, is_numbered) = (2 + rng.below(3), rng.below(2) == 0)
  rows = List.filled_by(10, at => List.filled_by(column_count, column => {
    // Only the first row is sure to have more than a title.
    is_empty = at > 0 and column > 0 and rng.below(3) == 0
    if is_empty { Text("") } else { "Cell {at}{" | more".repeat(rng.below(6))}" }
  }))

  lines = List.filled_by(10, at => {
    if is_numbered { "{at + 1}\t{rows[at].join("\t")}" } else { rows[at].join("\t") }
  })

  expect read_list(lines.join("\n")) == rows.map(cells => Ad {
    title: cells[0],
    employer: cells[1],
    location: cells.get(2) else "",
    summary: cells.get(3) else "",
  })
}

test "stray tabs don't make a spreadsheet of lines that have bars" {
  cook = Ad { title: "Cook", employer: "Ritz", location: "York", summary: "Hours: 9 to 5" }
  (first, second) = each(
    ("Night nurse | St Anne's | Leeds | Band 5", "Cook | Ritz | York | Hours:\t9 to 5"),
    ("\tNight nurse | St Anne's | Leeds | Band 5", "Cook\t| Ritz | York | Hours: 9 to 5\t"),
    ("1\tNight nurse | St Anne's | Leeds | Band 5", "2\tCook | Ritz | York | Hours: 9 to 5"),
  )

  expect read_list("{first}\n{second}") == [nurse, cook]
}

test "a ranking is read as it looks, wherever it has invisible characters" (seed: u32) {
  var rng = random.new(seed), pasted = ""
  ads = drawn_ads(edit rng)
  lines = List.filled_by(ads.size, at => drawn_line(edit rng, at + 1, ads[at]))
  for char in lines.join("\n\n").chars {
    if rng.below(8) == 0 { pasted.add(invisible_chars[rng.below(invisible_chars.size)]) }
    pasted.push_char(char)
  }

  expect read_list(pasted) == ads
}

test "an invisible character that shapes a word or an emoji is kept" {
  title = each("برنامه\u{200c}نویس", "Cook 🧑\u{200d}🍳", "Pilot ✈\u{fe0f}")
  expect read_list(title) == [Ad { title }]
  expect read_list("Cook | {title} | {title} | {title}")
    == [Ad { title: "Cook", employer: title, location: title, summary: title }]
}

test "a part with nothing visible in it is read as if it were left out" (seed: u32) {
  var rng = random.new(seed)
  separator = [" | ", "\t"][rng.below(2)]

  // Only a spreadsheet has bars in its titles, or empty rows.
  titles: List<Text> = if separator == "\t" {
    ["Baker", "Cook", "Cook | Baker | Chef", ""]
  } else {
    ["Baker", "Cook"]
  }

  lines = List.filled_by(1 + rng.below(3), _ => {
    var line: Text = titles[rng.below(titles.size)]
    for _ in 0..rng.below(5) { line.add(separator + ["_", "_", "Acme"][rng.below(3)]) }
    line
  })

  (left_out, pasted) =
    (lines.join("\n").replace("_", ""), with_unseen_parts(edit rng, lines.join("\n")))
  expect problem_with(pasted) == problem_with(left_out)
  if problem_with(left_out) == "none" { expect read_list(pasted) == read_list(left_out) }
}
