// The words for a result, which the screens and the mail share.
import ./scoring { Range }

pub fn headline(range: Range, is_paused: Bool) -> Text {
  match range.outcome() {
    :old_wins => "The old method wins"
    :new_wins => "The new method wins"
    :tie => "It's a tie"
    :open if is_paused => "Paused, with no winner"
    :open => "No winner yet"
  }
}

pub fn lead_words(lead: Int) -> Text {
  points = lead.abs().with_commas()
  if lead > 0 { "New by {points}" } else if lead < 0 { "Old by {points}" } else { "Tie" }
}

pub fn range_words(range: Range) -> Text {
  Range { low, high } = range
  if low == high { return lead_words(low) }
  if low > 0 { return "{lead_words(low)} to {high.with_commas()}" }
  if high < 0 { return "{lead_words(high)} to {low.abs().with_commas()}" }
  "{lead_words(low)} to {lead_words(high)}"
}

pub fn judged_words(judged_count: Int, ad_count: Int) -> Text {
  "{judged_count.with_commas()} of {ad_count.with_commas()} ads judged."
}

pub const settled_words = "No further verdict could change the result."
