// What the scoring promises, in terms of every way that the remaining ads could be judged.
// `final_lead` is written from the brief, and on purpose shares no arithmetic with the scoring.
import ../share/scoring { Entry, Place, Verdict, next_to_judge, outcome, range, score }

spec fn worth(place: Place?) -> Int {
  if place is some(number) { [10, 9, 8, 7, 6, 5, 4, 3, 2, 1][number - 1] } else { 0 }
}

spec fn lead_from(entry: Entry) -> Int {
  if entry.verdict is some(:suitable) { worth(entry.new_place) - worth(entry.old_place) } else { 0 }
}

spec fn final_lead(ending: [Entry]) -> Int { ending.sum(lead_from) }

// Whether `ending` is the same contest, with its verdicts kept and every other ad judged.
spec fn can_end_as(entries: [Entry], ending: [Entry]) -> Bool {
  ending.size == entries.size and every i in 0..entries.size {
    ending[i].old_place == entries[i].old_place
      and ending[i].new_place == entries[i].new_place
      and ending[i].verdict is not none
      and (entries[i].verdict is none or ending[i].verdict == entries[i].verdict)
  }
}

pub proof fn every_ending_is_in_range(entries: [Entry], ending: [Entry]) {
  require can_end_as(entries, ending)
  claim range(entries).low <= final_lead(ending) <= range(entries).high

  if entries.size > 0 {
    every_ending_is_in_range(entries[..entries.size - 1], ending[..ending.size - 1])
  }
}

// The harm that must never happen: a result that later verdicts would have changed.
pub proof fn no_ending_upsets_a_result(entries: [Entry], ending: [Entry]) {
  require can_end_as(entries, ending)
  claim if outcome(entries) is :new_wins { final_lead(ending) > 0 }
  claim if outcome(entries) is :old_wins { final_lead(ending) < 0 }
  claim if outcome(entries) is :tie { final_lead(ending) == 0 }

  every_ending_is_in_range(entries, ending)
}

// This ad, judged as the new method would wish, or else as the old one would.
spec fn judged_for(entry: Entry, favors_new: Bool) -> Entry {
  if entry.verdict is not none { return entry }
  helps_new = worth(entry.new_place) > worth(entry.old_place)
  Entry { ..entry, verdict: if helps_new == favors_new { :suitable } else { :unsuitable } }
}

spec fn best_ending(entries: [Entry], favors_new: Bool) -> [Entry] {
  entries.map(entry => judged_for(entry, favors_new))
}

pub proof fn both_ends_can_happen(entries: [Entry], favors_new: Bool) {
  claim can_end_as(entries, best_ending(entries, favors_new))
  claim final_lead(best_ending(entries, favors_new))
    == if favors_new { range(entries).high } else { range(entries).low }

  if entries.size > 0 {
    both_ends_can_happen(entries[..entries.size - 1], favors_new)
  }
}

// Until a method is declared the winner, there's an ending in which it doesn't win.
pub proof fn no_winner_is_kept_waiting(entries: [Entry]) {
  claim outcome(entries) is :new_wins or final_lead(best_ending(entries, false)) <= 0
  claim outcome(entries) is :old_wins or final_lead(best_ending(entries, true)) >= 0

  both_ends_can_happen(entries, false)
  both_ends_can_happen(entries, true)
}

// The page names the winner from a range, so that has to be the outcome that's proved above.
pub proof fn a_range_gives_the_outcome(entries: [Entry]) {
  claim range(entries).outcome() == outcome(entries)
}

pub proof fn level_scores_end_in_a_tie(entries: [Entry]) {
  require every entry in entries {
    entry.verdict is not none or entry.old_place == entry.new_place
  }

  claim range(entries).low == final_lead(entries) == range(entries).high
  claim (outcome(entries) is :tie) == (final_lead(entries) == 0)

  if entries.size > 0 { level_scores_end_in_a_tie(entries[..entries.size - 1]) }
}

spec fn earnings(verdict: Verdict?, place: Place?) -> Int {
  if verdict is some(:suitable) { worth(place) } else { 0 }
}

pub proof fn a_score_adds_up_the_suitable_ads(entries: [Entry]) {
  claim score(entries, :old_method) == entries.sum(it => earnings(it.verdict, it.old_place))
  claim score(entries, :new_method) == entries.sum(it => earnings(it.verdict, it.new_place))
}

pub proof fn an_ad_is_offered_until_it_is_settled(entries: [Entry]) {
  claim (next_to_judge(entries) is not none) == (outcome(entries) is :open)
}

pub proof fn a_gap_is_the_distance_between_placings(entry: Entry) {
  claim entry.gap() == (placing(entry.old_place) - placing(entry.new_place)).abs()
}

spec fn placing(place: Place?) -> Int {
  if place is some(number) { number } else { 11 }
}

spec fn swapped(entries: [Entry]) -> [Entry] {
  entries.map(entry => Entry { ..entry, old_place: entry.new_place, new_place: entry.old_place })
}

proof fn swapping_mirrors_the_range(entries: [Entry]) {
  claim range(swapped(entries)).low == -range(entries).high
  claim range(swapped(entries)).high == -range(entries).low

  if entries.size > 0 { swapping_mirrors_the_range(entries[..entries.size - 1]) }
}

// So the order in which ads are offered can't tell a reviewer which method is which.
pub proof fn swapping_the_methods_offers_the_same_ad(entries: [Entry]) {
  claim next_to_judge(swapped(entries)) == next_to_judge(entries)

  swapping_mirrors_the_range(entries)
  prove swapped(entries).map(it => it.at_stake()) == entries.map(it => it.at_stake())
}
