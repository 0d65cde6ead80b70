// How a contest is scored, when it's settled, and which ad to ask about next.
// A lead is the new method's score minus the old one's, so it's negative while the old is ahead.

pub const list_size = 10

pub type Method = old_method | new_method
pub type Verdict = suitable | unsuitable
pub type Place = Int where 1 <= it <= list_size

// One ad's part in a contest. A place is none if that method didn't return the ad. There's only one
// verdict, which is how it applies to both lists.
pub data Entry { old_place: Place?, new_place: Place?, verdict: Verdict? = none }

// The lowest and the highest lead that a contest can still end with.
pub data Range { low: Int, high: Int }

pub type Outcome = open | old_wins | new_wins | tie

// What a suitable ad earns in this place.
pub fn points(place: Place?) -> Int {
  if place is some(number) { list_size + 1 - number } else { 0 }
}

pub fn Entry.place(self, method: Method) -> Place? {
  if method is :old_method { @old_place } else { @new_place }
}

// The positions of the ads that a method returned, from its first place to its tenth.
pub fn in_ranked_order(entries: [Entry], method: Method) -> List<Int> {
  List
    .filled_by(entries.size, number => Int(number))
    .filter(number => entries[number].place(method) is not none)
    .sorted_by(number => -points(entries[number].place(method)))
}

// What a method has earned from the verdicts so far.
pub fn score(entries: [Entry], method: Method) -> Int { entries.sum(entry => entry.earned(method)) }

pub fn Entry.earned(self, method: Method) -> Int {
  if @verdict is some(:suitable) { points(@place(method)) } else { 0 }
}

// What this ad adds to the lead if it's suitable.
pub fn Entry.swing(self) -> Int { points(@new_place) - points(@old_place) }

// How far apart its placings are, where an ad that wasn't returned counts as eleventh.
pub fn Entry.gap(self) -> Int { @swing().abs() }

pub fn Entry.needs_verdict(self) -> Bool { @verdict is none and @gap() > 0 }

pub fn judged_count(entries: [Entry]) -> Int { entries.count(entry => entry.verdict is not none) }

// The least and the most that this ad can still add to the lead.
pub fn Entry.range(self) -> Range {
  match @verdict {
    some(:suitable) => Range { low: @swing(), high: @swing() }
    some(:unsuitable) => Range { low: 0, high: 0 }
    none => Range { low: min(@swing(), 0), high: max(@swing(), 0) }
  }
}

pub fn range(entries: [Entry]) -> Range {
  claim -list_size * entries.size <= result.low <= result.high <= list_size * entries.size

  Range {
    low: entries.sum(entry => entry.range().low),
    high: entries.sum(entry => entry.range().high),
  }
}

// A range that only touches zero is still open, since it can end in a tie.
pub fn Range.outcome(self) -> Outcome {
  if @low > 0 { return :new_wins }
  if @high < 0 { return :old_wins }
  if @low == @high { :tie } else { :open }
}

pub fn outcome(entries: [Entry]) -> Outcome { range(entries).outcome() }

// Returns the position of the ad to offer reviewers, or none if the contest is settled. Of two with
// the same gap, it's the earlier.
pub fn next_to_judge(entries: [Entry]) -> Size? {
  claim (result is none) == (outcome(entries) is not :open)
  claim if result is some(at) {
    at < entries.size
      and entries[at].verdict is none
      and entries[at].old_place != entries[at].new_place
  }

  claim if result is some(at) {
    every other in entries {
      if other.verdict is none { other.gap() <= entries[at].gap() }
    }
  }

  claim if result is some(at) {
    every earlier in 0..at {
      entries[earlier].verdict is not none or entries[earlier].gap() < entries[at].gap()
    }
  }

  if outcome(entries) is not :open { return none }
  widest(entries.map(entry => entry.at_stake()))
}

// The points that still hang on this ad.
pub fn Entry.at_stake(self) -> Int {
  if @verdict is none { @gap() } else { 0 }
}

// Returns the position of the first of the largest stakes, unless they're all nothing.
fn widest(stakes: [Int]) -> Size? {
  most = try stakes.max()
  if most > 0 { stakes.find(most) } else { none }
}

// ## Studies
// Each search has its own entries, so an ad that's in two is judged separately for each.

pub const fewest_searches = 2
pub const most_searches = 100

// A study's lead is the sum of its searches' leads.
pub fn study_range(searches: [List<Entry>]) -> Range {
  require searches.size <= most_searches
  claim never panics

  Range {
    low: searches.sum(search => range(search).low),
    high: searches.sum(search => range(search).high),
  }
}

// The widest unjudged gap in a whole study, or none once it's settled.
pub fn widest_open_gap(searches: [List<Entry>]) -> Int? {
  require searches.size <= most_searches
  claim never panics
  claim (result is none) == (study_range(searches).outcome() is not :open)
  claim if result is some(gap) {
    every search in searches {
      every entry in search { entry.at_stake() <= gap }
    }
      and any search in searches {
        any entry in search { entry.needs_verdict() and entry.gap() == gap }
      }
  }

  if study_range(searches).outcome() is not :open { return none }
  proof an_open_study_has_a_gap(searches)
  searches.map(search => widest_gap(search)).max()
}

// The widest unjudged gap in one search, which is 0 if nothing there needs a verdict.
fn widest_gap(search: [Entry]) -> Int {
  claim every entry in search { entry.at_stake() <= result }
  claim result == 0 or any entry in search { entry.needs_verdict() and entry.gap() == result }

  search.map(entry => entry.at_stake()).max() else 0
}

proof fn an_open_study_has_a_gap(searches: [List<Entry>]) {
  require searches.size <= most_searches and study_range(searches).outcome() is :open
  claim any search in searches { widest_gap(search) > 0 }

  prove every search in searches {
    widest_gap(search) > 0 or range(search).low == range(search).high
  }
}

// Returns the position of the ad that one of a study's searches offers, given the study's
// `widest_open_gap`. The search's own outcome plays no part, since its margin counts.
pub fn next_in_study(search: [Entry], study_gap: Int?) -> Size? {
  claim (result is not none)
    == (study_gap is some(gap)
      and any entry in search { entry.needs_verdict() and 2 * entry.gap() >= gap })
  claim if result is some(at) { is_first_of_widest(search, at) }

  at = try widest(search.map(entry => entry.at_stake()))
  if 2 * search[at].gap() >= try study_gap { at } else { none }
}

// Where one of a study's searches stands with reviewers.
pub type Progress = with_reviewers | waiting | paused | not_needed

pub fn progress(search: [Entry], study_gap: Int?, is_paused: Bool) -> Progress {
  claim (result is :with_reviewers)
    == (not is_paused and next_in_study(search, study_gap) is not none)

  if study_gap is none or not search.any(entry => entry.needs_verdict()) { return :not_needed }
  if is_paused { return :paused }
  if next_in_study(search, study_gap) is none { :waiting } else { :with_reviewers }
}

// Whether this is the first of the unjudged ads whose placings differ most.
pub spec fn is_first_of_widest(entries: [Entry], at: Int) -> Bool {
  0 <= at < entries.size
    and entries[at].verdict is none
    and entries[at].old_place != entries[at].new_place
    and every other in 0..entries.size {
      if entries[other].verdict is none {
        entries[other].gap() < entries[at].gap()
          or (entries[other].gap() == entries[at].gap() and other >= at)
      }
    }
}
