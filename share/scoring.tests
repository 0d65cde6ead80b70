fn ad(old_place: Place?, new_place: Place?, verdict: Verdict? = none) -> Entry {
  Entry { old_place, new_place, verdict }
}

test "a suitable ad earns ten points in first place, down to one in tenth" {
  entries = [ad(1, 10, :suitable), ad(none, 4, :suitable), ad(2, 1, :unsuitable), ad(3, 2)]
  expect score(entries, :old_method) == 10 and score(entries, :new_method) == 1 + 7
}

test "the range allows for each unjudged ad going either way" {
  entries = [ad(1, 10, :suitable), ad(none, 4), ad(2, 1, :unsuitable), ad(3, 5)]
  expect range(entries) == Range { low: -9 - 2, high: -9 + 7 }
}

test "there's no winner while a tie is possible" {
  expect outcome([ad(none, 6, :suitable), ad(6, none)]) is :open
  expect outcome([ad(6, none, :suitable), ad(none, 6)]) is :open
  expect outcome([ad(none, 6, :suitable), ad(7, none)]) is :new_wins
  expect outcome([ad(6, none, :suitable), ad(none, 7)]) is :old_wins
}

test "it's a tie once nothing can part the scores" {
  expect outcome([ad(1, 2, :suitable), ad(2, 1, :suitable), ad(3, 3)]) is :tie
  expect outcome([ad(1, 1)]) is :tie and next_to_judge([ad(1, 1)]) is none
}

test "the unjudged ad with the widest gap is next, and the earlier of two" {
  expect next_to_judge([ad(2, 3), ad(1, 10), ad(none, 1)]) == 2
  expect next_to_judge([ad(2, 3), ad(1, 10), ad(none, 1, :unsuitable)]) == 1
  expect next_to_judge([ad(3, 3), ad(1, 2), ad(2, 1)]) == 1
  expect next_to_judge([ad(3, 3), ad(2, 1), ad(1, 2)]) == 1
}

test "nothing is offered once there's a winner" {
  expect next_to_judge([ad(none, 1, :suitable), ad(9, none)]) is none
}
