// The words that several screens use for methods, verdicts and outcomes.
import ../../share/scoring { Method, Outcome, Progress, Range, Verdict }

pub table method_word(method: Method) -> Str {
  :old_method => "Old"
  :new_method => "New"
}

// The class that gives an element its method's color, as `--method`.
pub table method_class(method: Method) -> Literal {
  :old_method => "old"
  :new_method => "new"
}

pub fn methods_words(old_name: Str, new_name: Str) -> Text {
  "{name_or(old_name, "Old")} → {name_or(new_name, "New")}"
}

fn name_or(name: Str, fallback: Str) -> Text {
  if name.is_blank() { fallback } else { name.trim() }
}

pub table outcome_words(outcome: Outcome) -> Str {
  :open     => "No winner yet"
  :old_wins => "Old wins"
  :new_wins => "New wins"
  :tie      => "Tie"
}

pub fn result_words(range: Range, is_paused: Bool) -> Text {
  if is_paused and range.outcome() is :open { "Paused" } else { outcome_words(range.outcome()) }
}

pub table progress_words(progress: Progress) -> Str {
  :with_reviewers => "With reviewers"
  :waiting        => "Waiting"
  :paused         => "Paused"
  :not_needed     => "No longer needed"
}

pub table verdict_word(verdict: Verdict) -> Str {
  :suitable   => "Suitable"
  :unsuitable => "Unsuitable"
}

pub view VerdictBadge(verdict: Verdict) {
  <span class="badge" class.success={verdict is :suitable} class.danger={verdict is :unsuitable}>
    {verdict_word(verdict)}
  </span>
}
