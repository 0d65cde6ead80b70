// What reviewers are told about a search. A form shows the message that follows each `where`.

pub type Search = Text
  where not it.is_blank() and it.char_count() <= 120, "Enter a search of up to 120 characters."

pub type SeekerNote = Text where it.char_count() <= 500, "Keep the note to 500 characters."
