// What reviewers are told about a search. A form shows the message that follows each `where`.
import unicode
import ./cleaning

pub type Search = Text
  where not it.is_blank() and it.char_count() <= 120, "Enter a search of up to 120 characters."

pub type SeekerNote = Text where it.char_count() <= 500, "Keep the note to 500 characters."

// Two searches are the same if these are equal, which they are apart from capitals, spacing and
// stray marks.
pub fn search_key(search: Str) -> Text { unicode.name_key(cleaning.clean(search)) }
