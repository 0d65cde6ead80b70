// These tests break each rule in `State.rules` on purpose. The mutations never do, so nothing else
// would notice if a rule were weakened or removed.

table role_of(user_id: Str) -> Role {
  "admin"       => :admin
  "ann" or "al" => :analyst
  else          => :reviewer
}

fn contest_by(author_id: Str) -> Contest {
  Contest { search: "nurse", note: "", author_id, entered_at: Moment.epoch() }
}

// Ann has entered the contest "1".
fn sample_state() -> State {
  var sample = State {}
  sample.contests.insert("1", contest_by("ann"))
  sample
}

fn is_allowed(user_id: Str, make_edit: fn(edit State)) -> Bool {
  before = sample_state()
  var after = copy before
  var tx = saved_state.fake_tx(user_id, Moment.epoch(), role_of(user_id).rank())
  make_edit(edit after)
  saved_state.run_rules(before, after, edit tx)
  tx.broken_rule is none
}

test "only an analyst can set someone else's name" {
  expect is_allowed(each("bo", "ann"), db => db.names.put("bo", "Bo"))
  expect not is_allowed("cy", db => db.names.put("bo", "Bo"))
}

test "only an analyst enters a contest, in their own name" {
  expect is_allowed("al", db => db.contests.put("2", contest_by("al")))
  expect not is_allowed("al", db => db.contests.put("2", contest_by("ann")))
  expect not is_allowed("bo", db => db.contests.put("2", contest_by("bo")))
}
