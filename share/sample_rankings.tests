// The rankings that tests use, as an analyst would type them.

// An ad for each letter, as in "Ad A".
pub fn lettered(letters: Str) -> Text {
  letters.bytes.map(letter => "Ad {Char(letter)}").join("\n")
}

pub const the_ten: Text =
  "Baker\nBarista\nChef\nCleaner\nDriver\nJoiner\nNurse\nPorter\nTutor\nWelder"

// Against the ten, each of these has the gaps that follow it.
pub const other_ten: Text = the_ten.replace("Baker", "Florist")         // 10 and 10
pub const two_replaced: Text = other_ten.replace("Barista", "Glazier")  // 10, 10, 9 and 9
pub const two_swapped: Text = with_baker_swapped(2)                     // 1 and 1

// The ten, with Baker and the ad in this place exchanged.
pub fn with_baker_swapped(place: Int) -> Text {
  var titles = the_ten.lines()
  titles.swap(0, place - 1)
  titles.join("\n")
}

// The new method's ranking for each of the searches that most tests use. The old one's is the ten.
pub fn new_ranking(search: Str) -> Text {
  match search {
    "events" => two_replaced
    "care" => with_baker_swapped(6)  // Joiner, with gaps of 5 and 5
    "farm" => with_baker_swapped(5)  // Driver, with gaps of 4 and 4
    "depot" => the_ten
    else => other_ten  // as for "bakery" and "market"
  }
}

// Adds parts, such as "Acme | Leeds", to the end of the first `count` lines.
pub fn with_parts(ranking: Str, parts: Str, count: Int = 10) -> Text {
  lines = ranking.lines()
  List
    .filled_by(lines.size, at => if at < count { Text("{lines[at]} | {parts}") } else { lines[at] })
    .join("\n")
}
