// Makes pasted text read as it looks. There are two sets of characters that can't be seen:
// - A *stray mark* means nothing in an ad, so it's dropped wherever it is.
// - A *blank* character is any that shows nothing by itself. That includes spaces, and the joiners
//   that shape letters and emoji, so those stay unless the text has nothing else.
//
// Saved searches are filed under their cleaned text (searches.stet), so a change here is a change
// to the saved data.
import unicode

// All three steps, for a text that's already one part of an ad, a search or a heading.
pub fn clean(text: Str) -> Text { emptied_if_blank(single_spaced(without_stray_marks(text))) }

// They would hide a line's number, or make two ads of one.
pub fn without_stray_marks(text: Str) -> Text { unicode.split_where(text, is_stray_mark).join("") }

pub fn single_spaced(text: Str) -> Text { unicode.words(text).join(" ") }

// A part with nothing to see in it is left out, or it would make two ads of one.
pub fn emptied_if_blank(text: Str) -> Text {
  if looks_blank(text) { "" } else { text }
}

pub fn looks_blank(text: Str) -> Bool { unicode.trim_where(text, is_blank_char).is_empty() }

// Soft hyphens, zero-width spaces and direction marks.
fn is_stray_mark(char: Char) -> Bool {
  char is '\u{ad}' | '\u{61c}' | '\u{200b}' | '\u{200e}' | '\u{200f}' | '\u{202a}'..='\u{202e}'
    | '\u{2060}'..='\u{2069}' | '\u{feff}'
}

fn is_blank_char(char: Char) -> Bool { char.is_space() or unicode.is_default_ignorable(char) }
