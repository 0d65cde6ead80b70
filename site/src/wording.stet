// The words that several screens use for methods and verdicts.
import ../../share/scoring { Method, Verdict }

pub table method_word(method: Method) -> Str {
  :old_method => "Old"
  :new_method => "New"
}

// The class that gives an element its method's color, as `--method`.
pub table method_class(method: Method) -> Literal {
  :old_method => "old"
  :new_method => "new"
}

pub table verdict_word(verdict: Verdict) -> Str {
  :suitable   => "Suitable"
  :unsuitable => "Unsuitable"
}
