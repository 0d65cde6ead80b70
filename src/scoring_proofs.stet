// What the scoring promises, in terms of every way that the remaining ads could be judged.
// `final_lead` is written from the brief, and on purpose shares no arithmetic with the scoring.
import ../share/scoring {
  Entry, Place, Verdict, next_in_study, next_to_judge, outcome, range, score, study_range,
  widest_open_gap,
}

spec fn worth(place: Place?) -> Int {
  if place is some(number) { [10, 9, 8, 7, 6, 5, 4, 3, 2, 1][number - 1] } else { 0 }
}

spec fn lead_from(entry: Entry) -> Int {
  if entry.verdict is some(:suitable) { worth(entry.new_place) - worth(entry.old_place) } else { 0 }
}

spec fn final_lead(ending: [Entry]) -> Int { ending.sum(lead_from) }

// Whether `ending` is the same contest, with its verdicts kept and every other ad judged.
spec fn can_end_as(entries: [Entry], ending: [Entry]) -> Bool {
  ending.size == entries.size and every i in 0..entries.size {
    ending[i].old_place == entries[i].old_place
      and ending[i].new_place == entries[i].new_place
      and ending[i].verdict is not none
      and (entries[i].verdict is none or ending[i].verdict == entries[i].verdict)
  }
}

pub proof fn every_ending_is_in_range(entries: [Entry], ending: [Entry]) {
  require can_end_as(entries, ending)
  claim range(entries).low <= final_lead(ending) <= range(entries).high

  if entries.size > 0 {
    every_ending_is_in_range(entries[..entries.size - 1], ending[..ending.size - 1])
  }
}

// The harm that must never happen: a result that later verdicts would have changed.
pub proof fn no_ending_upsets_a_result(entries: [Entry], ending: [Entry]) {
  require can_end_as(entries, ending)
  claim if outcome(entries) is :new_wins { final_lead(ending) > 0 }
  claim if outcome(entries) is :old_wins { final_lead(ending) < 0 }
  claim if outcome(entries) is :tie { final_lead(ending) == 0 }

  every_ending_is_in_range(entries, ending)
}

// This ad, judged as the new method would wish, or else as the old one would.
spec fn judged_for(entry: Entry, favors_new: Bool) -> Entry {
  if entry.verdict is not none { return entry }
  helps_new = worth(entry.new_place) > worth(entry.old_place)
  Entry { ..entry, verdict: if helps_new == favors_new { :suitable } else { :unsuitable } }
}

spec fn best_ending(entries: [Entry], favors_new: Bool) -> [Entry] {
  entries.map(entry => judged_for(entry, favors_new))
}

pub proof fn both_ends_can_happen(entries: [Entry], favors_new: Bool) {
  claim can_end_as(entries, best_ending(entries, favors_new))
  claim final_lead(best_ending(entries, favors_new))
    == if favors_new { range(entries).high } else { range(entries).low }

  if entries.size > 0 {
    both_ends_can_happen(entries[..entries.size - 1], favors_new)
  }
}

// Until a method is declared the winner, there's an ending in which it doesn't win.
pub proof fn no_winner_is_kept_waiting(entries: [Entry]) {
  claim outcome(entries) is :new_wins or final_lead(best_ending(entries, false)) <= 0
  claim outcome(entries) is :old_wins or final_lead(best_ending(entries, true)) >= 0

  both_ends_can_happen(entries, false)
  both_ends_can_happen(entries, true)
}

// The page names the winner from a range, so that has to be the outcome that's proved above.
pub proof fn a_range_gives_the_outcome(entries: [Entry]) {
  claim range(entries).outcome() == outcome(entries)
}

pub proof fn level_scores_end_in_a_tie(entries: [Entry]) {
  require every entry in entries {
    entry.verdict is not none or entry.old_place == entry.new_place
  }

  claim range(entries).low == final_lead(entries) == range(entries).high
  claim (outcome(entries) is :tie) == (final_lead(entries) == 0)

  if entries.size > 0 { level_scores_end_in_a_tie(entries[..entries.size - 1]) }
}

spec fn earnings(verdict: Verdict?, place: Place?) -> Int {
  if verdict is some(:suitable) { worth(place) } else { 0 }
}

pub proof fn a_score_adds_up_the_suitable_ads(entries: [Entry]) {
  claim score(entries, :old_method) == entries.sum(it => earnings(it.verdict, it.old_place))
  claim score(entries, :new_method) == entries.sum(it => earnings(it.verdict, it.new_place))
}

pub proof fn an_ad_is_offered_until_it_is_settled(entries: [Entry]) {
  claim (next_to_judge(entries) is not none) == (outcome(entries) is :open)
}

pub proof fn a_gap_is_the_distance_between_placings(entry: Entry) {
  claim entry.gap() == (placing(entry.old_place) - placing(entry.new_place)).abs()
}

spec fn placing(place: Place?) -> Int {
  if place is some(number) { number } else { 11 }
}

spec fn swapped(entries: [Entry]) -> [Entry] {
  entries.map(entry => Entry { ..entry, old_place: entry.new_place, new_place: entry.old_place })
}

proof fn swapping_mirrors_the_range(entries: [Entry]) {
  claim range(swapped(entries)).low == -range(entries).high
  claim range(swapped(entries)).high == -range(entries).low

  if entries.size > 0 { swapping_mirrors_the_range(entries[..entries.size - 1]) }
}

// So the order in which ads are offered can't tell a reviewer which method is which.
pub proof fn swapping_the_methods_offers_the_same_ad(entries: [Entry]) {
  claim next_to_judge(swapped(entries)) == next_to_judge(entries)

  swapping_mirrors_the_range(entries)
  prove swapped(entries).map(it => it.at_stake()) == entries.map(it => it.at_stake())
}

// ## Studies

spec fn total_lead(endings: [List<Entry>]) -> Int { endings.sum(ending => final_lead(ending)) }

spec fn can_all_end_as(searches: [List<Entry>], endings: [List<Entry>]) -> Bool {
  endings.size == searches.size
    and every i in 0..searches.size { can_end_as(searches[i], endings[i]) }
}

pub proof fn every_total_is_in_range(searches: [List<Entry>], endings: [List<Entry>]) {
  require searches.size <= 100 and can_all_end_as(searches, endings)
  claim study_range(searches).low <= total_lead(endings) <= study_range(searches).high

  if searches.size > 0 {
    last = searches.size - 1
    every_total_is_in_range(searches[..last], endings[..last])
    every_ending_is_in_range(searches[last], endings[last])
  }
}

pub proof fn no_ending_upsets_a_study(searches: [List<Entry>], endings: [List<Entry>]) {
  require searches.size <= 100 and can_all_end_as(searches, endings)
  claim if study_range(searches).outcome() is :new_wins { total_lead(endings) > 0 }
  claim if study_range(searches).outcome() is :old_wins { total_lead(endings) < 0 }
  claim if study_range(searches).outcome() is :tie { total_lead(endings) == 0 }

  every_total_is_in_range(searches, endings)
}

spec fn best_total(searches: [List<Entry>], favors_new: Bool) -> Int {
  searches.sum(search => final_lead(best_ending(search, favors_new)))
}

// `both_ends_can_happen` shows that each search can end as its `best_ending`.
pub proof fn both_ends_of_a_study_can_happen(searches: [List<Entry>], favors_new: Bool) {
  require searches.size <= 100
  claim best_total(searches, favors_new)
    == if favors_new { study_range(searches).high } else { study_range(searches).low }

  prove every search in searches {
    final_lead(best_ending(search, favors_new))
      == if favors_new { range(search).high } else { range(search).low }
  } by {
    both_ends_can_happen(search, favors_new)
  }

  if favors_new {
    prove best_total(searches, favors_new) == searches.sum(search => range(search).high)
  } else {
    prove best_total(searches, favors_new) == searches.sum(search => range(search).low)
  }
}

pub proof fn no_study_is_kept_waiting(searches: [List<Entry>]) {
  require searches.size <= 100
  claim study_range(searches).outcome() is :new_wins or best_total(searches, false) <= 0
  claim study_range(searches).outcome() is :old_wins or best_total(searches, true) >= 0

  both_ends_of_a_study_can_happen(searches, false)
  both_ends_of_a_study_can_happen(searches, true)
}

// The harm that waiting could do: an open study in which every search waits for another.
pub proof fn a_study_asks_until_it_is_settled(searches: [List<Entry>]) {
  require searches.size <= 100
  claim (study_range(searches).outcome() is :open)
    == any search in searches { next_in_study(search, widest_open_gap(searches)) is not none }
}

spec fn all_swapped(searches: [List<Entry>]) -> [List<Entry>] {
  searches.map(search => swapped(search))
}

proof fn adding_a_search(searches: [List<Entry>]) {
  require 0 < searches.size <= 100

  spec last = searches.size - 1
  claim study_range(searches).low == study_range(searches[..last]).low + range(searches[last]).low
  claim study_range(searches).high
    == study_range(searches[..last]).high + range(searches[last]).high
}

proof fn swapping_mirrors_a_study(searches: [List<Entry>]) {
  require searches.size <= 100
  claim study_range(all_swapped(searches)).low == -study_range(searches).high
  claim study_range(all_swapped(searches)).high == -study_range(searches).low

  if searches.size > 0 {
    last = searches.size - 1
    swapping_mirrors_a_study(searches[..last])
    swapping_mirrors_the_range(searches[last])
    prove all_swapped(searches)[..last] == all_swapped(searches[..last])
    prove all_swapped(searches)[last] == swapped(searches[last])
    adding_a_search(searches)
    adding_a_search(all_swapped(searches))
  }
}

pub proof fn swapping_a_studys_methods_offers_the_same_ads(
  search: [Entry],
  searches: [List<Entry>],
) {
  require searches.size <= 100
  claim next_in_study(swapped(search), widest_open_gap(all_swapped(searches)))
    == next_in_study(search, widest_open_gap(searches))

  swapping_mirrors_a_study(searches)
}
