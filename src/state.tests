// These tests break each rule in `State.rules` on purpose. The mutations never do, so nothing else
// would notice if a rule were weakened or removed.

import ../share/lineup { ranking }

table role_of(user_id: Str) -> Role {
  "admin"       => :admin
  "ann" or "al" => :analyst
  else          => :reviewer
}

fn sample_lineup() -> lineup.Lineup { lineup.read(ranking("ABCDEFGHIJ"), ranking("KBCDEFGHIA")) }

fn rankings_named(old_name: MethodName) -> Private<Rankings> {
  Private(analysts, Rankings { old_name, new_name: "", placings: sample_lineup().placings })
}

fn add_contest(edit db: State, id: Str, author_id: Str) {
  db.contests.put(id, contest_by(author_id))
  db.rankings.put(id, rankings_named(""))
}

fn contest_by(author_id: Str) -> Contest {
  Contest {
    search: "nurse",
    note: "",
    ads: sample_lineup().ads,
    author_id,
    entered_at: Moment.epoch(),
  }
}

// Ann has entered the contest "1".
fn sample_state() -> State {
  var sample = State {}
  add_contest(edit sample, "1", "ann")
  sample
}

fn is_allowed(user_id: Str, make_edit: fn(edit State)) -> Bool {
  before = sample_state()
  var after = copy before
  var tx = saved_state.fake_tx(user_id, Moment.epoch(), role_of(user_id).rank())
  make_edit(edit after)
  saved_state.run_rules(before, after, edit tx)
  tx.broken_rule is none
}

test "only an analyst can set someone else's name" {
  expect is_allowed(each("bo", "ann"), db => db.names.put("bo", "Bo"))
  expect not is_allowed("cy", db => db.names.put("bo", "Bo"))
}

test "only an analyst enters a contest, in their own name" {
  expect is_allowed("al", db => add_contest(edit db, "2", "al"))
  expect not is_allowed("al", db => add_contest(edit db, "2", "ann"))
  expect not is_allowed("bo", db => add_contest(edit db, "2", "bo"))
}

test "a contest's search, ads and rankings never change" {
  edited =
    each(Contest { ..contest_by("ann"), search: "cook" }, Contest { ..contest_by("ann"), ads: [] })
  expect not is_allowed("ann", db => db.contests.put("1", edited))
  expect not is_allowed("ann", db => db.rankings.put("1", rankings_named("Other")))
}

test "a contest and its rankings come and go together" {
  expect not is_allowed("ann", db => db.contests.put("2", contest_by("ann")))
  expect not is_allowed("ann", db => db.rankings.remove("1"))
}
