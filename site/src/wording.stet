// The words that several screens use for methods, verdicts and leads.
import ../../share/scoring { Method, Range, Verdict }

pub table method_word(method: Method) -> Str {
  :old_method => "Old"
  :new_method => "New"
}

// The class that gives an element its method's color, as `--method`.
pub table method_class(method: Method) -> Literal {
  :old_method => "old"
  :new_method => "new"
}

pub table verdict_word(verdict: Verdict) -> Str {
  :suitable   => "Suitable"
  :unsuitable => "Unsuitable"
}

pub view VerdictBadge(verdict: Verdict) {
  <span class="badge" class.success={verdict is :suitable} class.danger={verdict is :unsuitable}>
    {verdict_word(verdict)}
  </span>
}

pub fn lead_words(lead: Int) -> Text {
  if lead > 0 { "New by {lead}" } else if lead < 0 { "Old by {-lead}" } else { "Tie" }
}

pub fn range_words(range: Range) -> Text {
  Range { low, high } = range
  if low == high { return lead_words(low) }
  if low > 0 { return "New by {low} to {high}" }
  if high < 0 { return "Old by {-high} to {-low}" }
  "{lead_words(low)} to {lead_words(high)}"
}
