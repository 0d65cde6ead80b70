import random
import ./sample_rankings { lettered }

test "an ad that's in both rankings is listed once, with both of its places" {
  lineup = read(lettered("JIHGFEDCBA"), lettered("KABCDEFGHI").lower_ascii())
  expect lineup.ads.size == 11 and lineup.ads[0].title == "Ad A"
  expect lineup.placings[0] == Placing { old_place: 10, new_place: 2 }
  expect lineup.placings[9] == Placing { old_place: 1, new_place: none }
  expect lineup.placings[10] == Placing { old_place: none, new_place: 1 }
}

test "an ad is matched by its title, employer and location, apart from capitals and spacing" {
  (line, ad_count) = each(
    (" HEAD  baker|CRUST   co|north  LEEDS ", 10),
    ("Head chef | Crust Co | North Leeds", 11),
    ("Head baker | Crumb Co | North Leeds", 11),
    ("Head baker | Crust Co | York", 11),
    ("Head baker | Crust Co", 11),
  )

  nine = lettered("ABCDEFGHI")
  expect read("{nine}\nHead baker | Crust Co | North Leeds", "{nine}\n{line}").ads.size == ad_count
}

test "each ranking needs exactly ten ads" {
  (ten, wrong) = (lettered("ABCDEFGHIJ"), each("", "ABCDEFGHI", "ABCDEFGHIJK"))
  message: Text = "Enter ten ads, one on each line. This has {wrong.size}."
  expect read(lettered(wrong), ten) fails e and e == BadRanking { method: :old_method, message }
  expect read(ten, lettered(wrong)) fails e and e == BadRanking { method: :new_method, message }
}

test "a summary is needed in only one ranking, and two have to agree" {
  ten = lettered("ABCDEFGHIJ")
  expect read("{ten}|||Nights", ten).ads[9].summary == "Nights"
  expect read(ten, "{ten}|||Nights").ads[9].summary == "Nights"
  expect read("{ten}|||Days", "{ten}|||Nights") fails e and e.message.contains("different summary")
}

test "a spreadsheet's ad with bars in its title is matched without its summary column" {
  rows = "Nurse | Nights | Band 5 | Bank\n{lettered("ABCDEFGHI")}".lines()
  full = rows.map(title => "{title}\tNHS\tLeeds\tApply now").join("\n")
  short = rows.map(title => "{title}\tNHS\tLeeds").join("\n")
  expect read(full, short).ads == read(full, full).ads
}

test "the ads are the same whichever ranking is the old one" (seed: u32) {
  var rng = random.new(seed), letters = Text("ABCDEFGHIJKLMNOP").into_bytes()
  rng.shuffle(edit letters)
  first = lettered(letters[..10].utf8_lossy())
  rng.shuffle(edit letters)
  second = lettered(letters[..10].utf8_lossy()).lower_ascii()
  expect read(first, second).ads == read(second, first).ads
}

test "placings can't leave a place empty, or fill one twice" {
  var placings: List<Placing> = read(lettered("ABCDEFGHIJ"), lettered("ABCDEFGHIJ")).placings
  placings[0] =
    each(Placing { old_place: 2, new_place: 1 }, Placing { old_place: 1, new_place: none })
  expect Placings.of(placings) is none
}

// The claims don't rule out a refusal or a panic, so this shows that good rankings get through.
test "any two top tens are read back in the order that they were typed" (seed: u32) {
  var rng = random.new(seed), letters = Text("ABCDEFGHIJKLMNOPQRST").into_bytes()
  rng.shuffle(edit letters)
  old_text = lettered(letters[..10].utf8_lossy())
  dropped = rng.below(11)
  var new_letters: List<u8> = copy letters[dropped..dropped + 10]
  rng.shuffle(edit new_letters)
  new_text = lettered(new_letters.utf8_lossy())

  lineup = read(old_text, new_text)
  expect lineup.ads.size == 10 + dropped
  entries = lineup.placings.map(placing => placing.with_verdict(none))
  for (method, typed) in [(Method.old_method, old_text), (Method.new_method, new_text)] {
    expect scoring.in_ranked_order(entries, method).map(at => lineup.ads[at].title).join("\n")
      == typed
  }
}

// How many of a ranking's lines give a part. Most draws are at the edges of the rule.
const line_counts: List<Int> = [0, 0, 0, 1, 5, 6, 10]

// Gives each part to the first `counts` lines, and to the rest a cell with nothing to see in it.
fn with_drawn_parts(letters: Str, counts: [Int], blank: Str) -> Text {
  lines = List.filled_by(10, at => {
    cells = counts.map(count => if at < count { "Some text" } else { blank })
    Text("Ad {Char(letters[at])} | {cells.join(" | ")}")
  })

  lines.join("\n")
}

test "two top tens are refused just when a part is one-sided, and their ads differ" (seed: u32) {
  var rng = random.new(seed)
  old_counts = List.filled_by(3, _ => line_counts[rng.below(line_counts.size)])
  new_counts = List.filled_by(3, part => {
    if rng.below(2) == 0 { old_counts[part] } else { line_counts[rng.below(line_counts.size)] }
  })

  letters = ["ABCDEFGHIJ", "ABCDEFGHIK", "KLMNOPQRST"][rng.below(3)]
  blank = if rng.below(2) == 0 { "\u{200d}" } else { "" }
  old_text = with_drawn_parts("ABCDEFGHIJ", old_counts, blank)
  new_text = with_drawn_parts(letters, new_counts, blank)

  are_same_ads = letters == "ABCDEFGHIJ" and old_counts[..2] == new_counts[..2]
  for part, name in ["employers", "locations", "summaries"] {
    (old_count, new_count) = (old_counts[part], new_counts[part])
    if are_same_ads or min(old_count, new_count) > 0 or max(old_count, new_count) < 6 { continue }

    method = if old_count == 0 { Method.old_method } else { Method.new_method }
    expect read(old_text, new_text) fails e
      and e.method == method
      and e.message.starts_with("The other ranking has {name},")
    return
  }

  expect read(old_text, new_text) succeeds
}
