// The invisible characters that tests put in text.
import random

// Those that pasted text is likely to have.
pub const invisible_chars: List<Text> = [
  "\u{ad}", "\u{61c}", "\u{200b}", "\u{200e}", "\u{200f}", "\u{202a}", "\u{202c}", "\u{202e}",
  "\u{2060}", "\u{2063}", "\u{2066}", "\u{2069}", "\u{feff}",
]

// What a part can be made of and still have nothing to see in it.
const blanks: List<Text> = ["\u{200d}", "\u{200c}", "\u{fe0f}", "\u{34f}", "\u{3164}", "\u{e0020}"]

// Puts such a part, of any length, in place of each _.
pub fn with_unseen_parts(edit rng: random.Rng, text: Str) -> Text {
  var filled = ""
  for char in text.chars {
    if char != '_' {
      filled.push_char(char)
      continue
    }

    for _ in 0..[1, 2, 3, 1_001][rng.below(4)] {
      filled.add(blanks[rng.below(blanks.size)] + ["", " ", "\u{a0}", "\u{200b}"][rng.below(4)])
    }
  }

  filled
}
