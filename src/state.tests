// These tests break each rule in `State.rules` on purpose. The mutations never do, so nothing else
// would notice if a rule were weakened or removed.

import ./helpers/rows { add_contest, contest_by, hour, rankings_named, sample_lineup }

table role_of(user_id: Str) -> Role {
  "admin"       => :admin
  "ann" or "al" => :analyst
  else          => :reviewer
}

fn judge(edit db: State, number: Int, reviewer_id: Str, verdict: Verdict = :unsuitable) {
  turn = db.judgments.count_under("1") + 1
  db.judgments.put(("1", number), Judgment { verdict, reviewer_id, turn, saved_at: Moment.epoch() })
}

// Only three ads matter: K is worth 10 to the new method, and A and J 9 and 1 to the old.
const ad_a = 0
const ad_j = 9
const ad_k = 10

// Ann has entered the contest "1", and Bo has found K unsuitable, so A is on offer.
fn sample_state() -> State {
  var sample = State {}
  add_contest(edit sample, "1", "ann")
  judge(edit sample, ad_k, "bo")
  sample
}

fn is_allowed(user_id: Str, make_edit: fn(edit State)) -> Bool {
  is_allowed_from(sample_state(), user_id, make_edit)
}

fn is_allowed_from(
  before: State,
  user_id: Str,
  make_edit: fn(edit State),
  now: Moment = Moment.epoch(),
) -> Bool {
  broken_rule(before, user_id, make_edit, now: now) is none
}

// The first rule that refuses a change. Test this where a second rule would refuse it anyway.
fn broken_rule(
  before: State,
  user_id: Str,
  make_edit: fn(edit State),
  now: Moment = Moment.epoch(),
) -> Text? {
  var after = copy before
  var tx = saved_state.fake_tx(user_id, now, role_of(user_id).rank())
  make_edit(edit after)
  saved_state.run_rules(before, after, edit tx)
  tx.broken_rule.map(rule => Text("{rule.text()}"))
}

test "only an admin can set someone else's name" {
  expect is_allowed(each("bo", "admin"), db => db.names.put("bo", "Bo"))
  expect not is_allowed(each("cy", "ann"), db => db.names.put("bo", "Bo"))
}

test "only an admin records a role" {
  expect is_allowed("admin", db => db.given_roles.put("bo", :reviewer))
  expect not is_allowed(each("bo", "ann"), db => db.given_roles.put("bo", :reviewer))
}

test "only an admin sends an invitation, in their own name" {
  expect is_allowed("admin", db => db.inviters.put("cy", "admin"))
  expect not is_allowed("admin", db => db.inviters.put("cy", "ann"))
  expect not is_allowed("ann", db => db.inviters.put("cy", "ann"))

  var before = State {}
  before.inviters.put("cy", "admin")
  for user_id in ["admin", "ann", "cy"] {
    expect is_allowed_from(before, user_id, db => db.inviters.remove("cy")) == (user_id == "admin")
  }
}

test "only an analyst enters a contest, in their own name" {
  expect is_allowed("al", db => add_contest(edit db, "2", "al"))
  expect not is_allowed("al", db => add_contest(edit db, "2", "ann"))
  expect not is_allowed("bo", db => add_contest(edit db, "2", "bo"))
}

test "a contest's search, ads and rankings never change" {
  edited =
    each(Contest { ..contest_by("ann"), search: "cook" }, Contest { ..contest_by("ann"), ads: [] })
  expect not is_allowed("ann", db => db.contests.put("1", edited))
  expect not is_allowed("ann", db => db.rankings.put("1", rankings_named("Other")))
}

test "a contest and its rankings come and go together" {
  expect not is_allowed("ann", db => db.contests.put("2", contest_by("ann")))
  expect not is_allowed("ann", db => db.rankings.remove("1"))
}

test "only a reviewer gives a verdict, in their own name" {
  expect is_allowed("cy", db => judge(edit db, ad_a, "cy"))
  expect not is_allowed("cy", db => judge(edit db, ad_a, "bo"))
  for id in ["ann", "al", "admin"] { expect not is_allowed(id, db => judge(edit db, ad_a, id)) }
}

test "no verdict comes from someone who has been made an analyst since their call began" {
  (role, may) = each((Role.reviewer, true), (Role.analyst, false), (Role.admin, false))
  var before = sample_state()
  before.given_roles.put("cy", role)
  expect is_allowed_from(before, "cy", db => judge(edit db, ad_a, "cy")) == may
}

test "the first saved verdict is never changed or removed" {
  user_id = each("bo", "cy", "admin")
  rule = "the first saved verdict is never changed or removed"
  expect broken_rule(sample_state(), user_id, db => judge(edit db, ad_k, user_id, :suitable))
    == rule
  expect broken_rule(sample_state(), user_id, db => db.judgments.remove(("1", ad_k))) == rule
}

test "only the ad on offer is judged" {
  expect not is_allowed("cy", db => judge(edit db, each(ad_j, 1, -1, 99), "cy"))

  var settled = sample_state()
  judge(edit settled, ad_a, "bo", :suitable)
  expect not is_allowed_from(settled, "cy", db => judge(edit db, ad_j, "cy"))
}

test "a contest's verdicts are numbered as they're saved" {
  turn = each(1, 2, 3)
  judgment = Judgment { verdict: :suitable, reviewer_id: "cy", turn, saved_at: Moment.epoch() }
  expect is_allowed("cy", db => db.judgments.put(("1", ad_a), judgment)) == (turn == 2)
}

test "a paused contest takes no verdict" {
  var paused = sample_state()
  paused.paused_at.put("1", Moment.epoch())
  expect broken_rule(paused, "cy", db => judge(edit db, ad_a, "cy"))
    == "a paused contest takes no verdict"
}

fn with_cy_demoted() -> State {
  var sample = sample_state()
  sample.analyst_until.put("cy", Moment.epoch())
  sample
}

test "a former analyst judges only later searches" {
  expect not is_allowed_from(with_cy_demoted(), "cy", db => judge(edit db, ad_a, "cy"))
  expect is_allowed_from(with_cy_demoted(), "bo", db => judge(edit db, ad_a, "bo"))

  // The contest is later either way, and only its search's date differs.
  for since in 0..=1 {
    var before = with_cy_demoted()
    before.contests.put("1", Contest {
      ..contest_by("ann"),
      entered_at: hour(1),
      known_since: hour(since),
    })

    expect is_allowed_from(before, "cy", db => judge(edit db, ad_a, "cy")) == (since == 1)
  }
}

test "it's never forgotten that someone was an analyst" {
  expect not is_allowed_from(with_cy_demoted(), "admin", db => db.analyst_until.remove("cy"))
  for until in 1..=2 {
    is_saved = is_allowed_from(
      sample_state(),
      "admin",
      db => db.analyst_until.put("al", hour(until)),
      now: hour(2),
    )
    expect is_saved == (until == 2)
  }

  // The clock has been set back since Cy's last demotion.
  var ahead = sample_state()
  ahead.analyst_until.put("cy", hour(2))
  for until in 1..=3 {
    is_saved =
      is_allowed_from(ahead, "admin", db => db.analyst_until.put("cy", hour(until)), now: hour(1))
    expect is_saved == (until >= 2)
  }
}

fn remove_contest(edit db: State, id: Str) {
  db.deleted_searches.put("nurse", Moment.epoch())
  db.contests.remove(id)
  db.rankings.remove(id)
}

test "only its author or an admin pauses or deletes a contest" {
  (user_id, may) = each(("ann", true), ("admin", true), ("al", false), ("bo", false))
  var unjudged = State {}
  add_contest(edit unjudged, "1", "ann")
  expect is_allowed_from(unjudged, user_id, db => db.paused_at.put("1", Moment.epoch())) == may
  expect is_allowed_from(unjudged, user_id, db => remove_contest(edit db, "1")) == may
}

test "a contest that has a verdict is never deleted" {
  expect not is_allowed(each("ann", "admin"), db => remove_contest(edit db, "1"))
}

// "nurse" has a contest from hour 0, "cook" had one from hour 1, and it's now hour 2.
test "a contest is dated from when its search was first entered" {
  (search, first_hour) = each((" NURSE", 0), ("Cook", 1), ("porter", 2))
  var before = sample_state()
  before.deleted_searches.put("cook", hour(1))
  for since in 0..=3 {
    is_saved = is_allowed_from(before, "ann", db => {
      add_contest(edit db, "2", "ann")
      db.contests.put("2", Contest {
        ..contest_by("ann"),
        search,
        ads: [],
        known_since: hour(since),
      })
    }, now: hour(2))

    expect is_saved == (since == first_hour)
  }
}

// Ad X was first entered at hour 1, and it's now hour 2. The barista is in the form's example.
test "a contest is dated from when the first of its ads was known" {
  (ad, first_hour) = each(
    (Ad { title: "Part-time Barista", employer: "Bean & Ledger", location: "Leeds" }, 0),
    (Ad { title: "AD X", summary: "Nights" }, 1),
    (Ad { title: "Ad X", employer: "Ritz" }, 2),
  )

  var before = State {}
  before.ad_dates.put(Ad { title: "Ad X" }.identity(), hour(1))
  listed: List<Ad> = [Ad { title: "Ad Z" }, ad]
  for since in 0..=3 {
    is_saved = is_allowed_from(before, "ann", db => {
      add_contest(edit db, "1", "ann")
      db.contests.put("1", Contest { ..contest_by("ann"), ads: listed, known_since: hour(since) })
      for it in listed { db.ad_dates.put(it.identity(), hour(1)) }
    }, now: hour(2))

    expect is_saved == (since == first_hour)
  }
}

test "an ad keeps the date of its first entry" {
  identity = sample_lineup().ads[ad_k].identity()
  for before in [State {}, sample_state()] {
    expect not is_allowed_from(before, "ann", db => {
      add_contest(edit db, "2", "ann")
      db.ad_dates.remove(identity)
    })

    expect not is_allowed_from(before, "ann", db => {
      add_contest(edit db, "2", "ann")
      db.ad_dates.put(identity, hour(1))
    })
  }

  expect not is_allowed("admin", db => db.ad_dates.remove(identity))
  expect not is_allowed("admin", db => db.ad_dates.put(identity, hour(1)))
}

test "a search's date outlasts its contests" {
  var before = State {}
  add_contest(edit before, "1", "ann")
  expect not is_allowed_from(before, "ann", db => {
    remove_contest(edit db, "1")
    db.deleted_searches.remove("nurse")
  })

  expect not is_allowed_from(before, "ann", db => {
    remove_contest(edit db, "1")
    db.deleted_searches.put("nurse", hour(1))
  })

  remove_contest(edit before, "1")
  expect not is_allowed_from(before, "admin", db => db.deleted_searches.remove("nurse"))
  expect not is_allowed_from(before, "admin", db => db.deleted_searches.put("nurse", hour(1)))
}

// ## Studies

fn study_of(search_ids: SearchIds, author_id: Str = "ann") -> Study {
  Study { name: "Spring", search_ids, author_id, entered_at: Moment.epoch() }
}

// Adds the study "s", whose searches are "1" and "2".
fn add_study(edit db: State, author_id: Str) {
  db.studies.put("s", study_of(["1", "2"], author_id))
  for id in ["1", "2"] {
    add_contest(edit db, id, author_id)
    db.study_ids.put(id, "s")
  }
}

fn with_study() -> State {
  var sample = State {}
  add_study(edit sample, "ann")
  sample
}

test "only an analyst enters a study, in their own name" {
  expect is_allowed_from(State {}, "al", db => add_study(edit db, "al"))
  expect broken_rule(State {}, "al", db => {
    add_study(edit db, "al")
    db.studies.put("s", study_of(["1", "2"], "ann"))
  }) == "only an analyst enters a study, in their own name"
}

test "a study is saved or deleted whole, and never edited" {
  rule = "a study is saved or deleted whole, and never edited"
  expect broken_rule(State {}, "ann", db => {
    add_study(edit db, "ann")
    db.studies.put("s", study_of(["1", "2", "3"]))
  }) == rule

  // This one takes in a contest that's already under way.
  expect broken_rule(sample_state(), "ann", db => add_study(edit db, "ann")) == rule
  expect broken_rule(with_study(), "ann", db => db.studies.remove("s")) == rule
  expect broken_rule(with_study(), "ann", db => db.studies.put("s", study_of(["1", "1"]))) == rule
}

test "no single search joins or leaves a study" {
  rule = "no single search joins or leaves a study"
  expect broken_rule(with_study(), "admin", db => remove_contest(edit db, "1")) == rule
  expect broken_rule(with_study(), "admin", db => db.study_ids.remove("1")) == rule
  expect broken_rule(with_study(), "admin", db => db.study_ids.put("1", "t")) == rule
  expect broken_rule(with_study(), "ann", db => {
    add_contest(edit db, "3", "ann")
    db.study_ids.put("3", "s")
  }) == rule
}

test "a study's search isn't paused by itself" {
  expect broken_rule(with_study(), "admin", db => db.paused_at.put("1", Moment.epoch()))
    == "a study's search isn't paused by itself"
}

fn remove_study(edit db: State) {
  db.studies.remove("s")
  for id in ["1", "2"] {
    remove_contest(edit db, id)
    db.study_ids.remove(id)
  }
}

test "only its author or an admin pauses or deletes a study" {
  (user_id, may) = each(("ann", true), ("admin", true), ("al", false), ("bo", false))
  expect is_allowed_from(with_study(), user_id, db => db.paused_studies.put("s", hour(0))) == may
  expect is_allowed_from(with_study(), user_id, db => remove_study(edit db)) == may
}

test "a study that has a verdict is never deleted" {
  var judged = with_study()
  judge(edit judged, ad_k, "bo")
  expect not is_allowed_from(judged, "admin", db => remove_study(edit db))
}

test "a paused study takes no verdict" {
  var paused = with_study()
  expect is_allowed_from(paused, "cy", db => judge(edit db, ad_k, "cy"))
  paused.paused_studies.put("s", Moment.epoch())
  expect broken_rule(paused, "cy", db => judge(edit db, ad_k, "cy"))
    == "a paused contest takes no verdict"
}

test "a search that's waiting takes no verdict" {
  // Only J is left in the first search, and its gap of 1 is less than half of the other's 10.
  var waiting = with_study()
  for number in [ad_k, ad_a] { judge(edit waiting, number, "bo") }
  expect broken_rule(waiting, "cy", db => judge(edit db, ad_j, "cy"))
    == "only the ad on offer is judged"
}
