// What the next verdicts could do to a contest.
import ../../share/scoring { Entry, Method, Range, Verdict }

pub fn range_after(take entries: List<Entry>, number: Int, verdict: Verdict) -> Range {
  entries[number].verdict = verdict
  scoring.range(entries)
}

// A contest is settled soonest when every verdict goes the same method's way.
pub fn fewest_verdicts_left(entries: [Entry]) -> Int {
  min(verdicts_if_all_favor(entries, :old_method), verdicts_if_all_favor(entries, :new_method))
}

fn verdicts_if_all_favor(take entries: List<Entry>, method: Method) -> Int {
  var count = 0
  while scoring.next_to_judge(entries) is some(number) {
    ranks_it_higher = (entries[number].swing() > 0) == (method is :new_method)
    entries[number].verdict = if ranks_it_higher { :suitable } else { :unsuitable }
    count += 1
  }

  count
}
