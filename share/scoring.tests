fn ad(old_place: Place?, new_place: Place?, verdict: Verdict? = none) -> Entry {
  Entry { old_place, new_place, verdict }
}

test "a suitable ad earns ten points in first place, down to one in tenth" {
  entries = [ad(1, 10, :suitable), ad(none, 4, :suitable), ad(2, 1, :unsuitable), ad(3, 2)]
  expect score(entries, :old_method) == 10 and score(entries, :new_method) == 1 + 7
}

test "the range allows for each unjudged ad going either way" {
  entries = [ad(1, 10, :suitable), ad(none, 4), ad(2, 1, :unsuitable), ad(3, 5)]
  expect range(entries) == Range { low: -9 - 2, high: -9 + 7 }
}

test "there's no winner while a tie is possible" {
  expect outcome([ad(none, 6, :suitable), ad(6, none)]) is :open
  expect outcome([ad(6, none, :suitable), ad(none, 6)]) is :open
  expect outcome([ad(none, 6, :suitable), ad(7, none)]) is :new_wins
  expect outcome([ad(6, none, :suitable), ad(none, 7)]) is :old_wins
}

test "it's a tie once nothing can part the scores" {
  expect outcome([ad(1, 2, :suitable), ad(2, 1, :suitable), ad(3, 3)]) is :tie
  expect outcome([ad(1, 1)]) is :tie and next_to_judge([ad(1, 1)]) is none
}

test "the unjudged ad with the widest gap is next, and the earlier of two" {
  expect next_to_judge([ad(2, 3), ad(1, 10), ad(none, 1)]) == 2
  expect next_to_judge([ad(2, 3), ad(1, 10), ad(none, 1, :unsuitable)]) == 1
  expect next_to_judge([ad(3, 3), ad(1, 2), ad(2, 1)]) == 1
  expect next_to_judge([ad(3, 3), ad(2, 1), ad(1, 2)]) == 1
}

test "nothing is offered once there's a winner" {
  expect next_to_judge([ad(none, 1, :suitable), ad(9, none)]) is none
}

test "a study adds up its searches' margins, and not their wins" {
  (big_win, small_loss) = (study_search(ad(none, 1, :suitable)), study_search(ad(1, 2, :suitable)))
  expect study_range([small_loss, big_win, small_loss]) == Range { low: 8, high: 8 }
  expect study_range([big_win, study_search(ad(1, none))]).outcome() is :open
}

fn study_search(only_ad: Entry) -> List<Entry> { [only_ad] }

test "a search is asked about while its widest gap is at least half of its study's" {
  (study_gap, is_asked) = each((4, true), (7, true), (8, true), (9, false), (10, false))
  search = [ad(1, 2), ad(1, 5), ad(none, 1, :unsuitable)]
  expect next_in_study(search, study_gap) == if is_asked { some(1) } else { none }
}

test "a search that has its own winner goes on until its study is settled" {
  won: List<Entry> = [ad(none, 1, :suitable), ad(1, 4), ad(7, 1), ad(8, 2)]
  expect next_to_judge(won) is none
  expect widest_open_gap([won, study_search(ad(2, none))]) == 9 and next_in_study(won, 9) == 2
  expect widest_open_gap([won, won]) is none and next_in_study(won, none) is none
}
