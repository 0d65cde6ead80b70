// Who may see and do what. Queries and mutations get their rows from these functions, and don't
// test the caller themselves.
import calls
import server/backend { Staff, Tx }
import server/members
import server/private_rows
import ../share/scoring { Entry, Range }
import ./roles { Role }
import ./state { AdKey, Contest, Judgment, Rankings, State, Study }

// ## Admins

// What it takes to invite someone or to change their account. main.stet makes this the only way to
// get it. The store refuses a change if its caller has been demoted since their call began.
pub fn over_accounts(staff: Staff) -> members.Permission {
  claim succeeds == (staff.role >= Role.admin.rank())

  roles.check_at_least(staff.role, :admin)
  members.as_staff(staff)
}

// ## Analysts
// Only an analyst or an admin has a `Staff` to pass.

// Every contest that's outside a study, with its id, newest first.
pub fn contests(db: State, _analyst: Staff) -> List<(Text, Contest)> {
  claim every (id, _) in result { db.contests.has(id) and not db.study_ids.has(id) }
  claim every id: Text {
    if db.contests.has(id) and not db.study_ids.has(id) {
      any (listed, _) in result { listed == id }
    }
  }

  db.contests.all().reversed().keys().filter_map(id => {
    if db.study_ids.has(id) { none } else { some((copy id, try db.contests.get(id))) }
  })
}

pub fn contest(db: State, _analyst: Staff, id: Str) -> Contest {
  db.contests.get(id) else fail calls.not_found("That contest doesn't exist, or has been deleted.")
}

pub fn may_manage(user_id: Str, rank: Int, author_id: Str) -> Bool {
  author_id == user_id or rank >= Role.admin.rank()
}

pub fn check_may_manage(db: State, analyst: Staff, tx: Tx, id: Str) {
  // Dropping a search that's going badly would rig its study.
  if db.study_ids.has(id) {
    fail calls.forbidden("This search is part of a study, which is only paused or deleted whole.")
  }

  if not may_manage(tx.user_id, tx.role, contest(db, analyst, id).author_id) {
    fail calls.forbidden("Only its author or an admin can pause or delete this contest.")
  }
}

// A contest's verdicts, each with its ad's number, in the order that they were saved.
pub fn judgments(db: State, _analyst: Staff, contest_id: Str) -> List<(Int, Judgment)> {
  claim every (number, judgment) in result { db.judgments.row((contest_id, number)) == judgment }
  claim every number: Int {
    if db.judgments.row((contest_id, number)) is some(judgment) { result.has((number, judgment)) }
  }

  claim every at in 1..result.size { result[at - 1].1.turn <= result[at].1.turn }

  numbered =
    db.judgments.all().under(contest_id).to_list().map(((key, judgment)) => (key.1, judgment))
  numbered.sorted_by(((_, judgment)) => judgment.turn)
}

pub fn rankings(db: State, analyst: Staff, contest_id: Str) -> Rankings {
  claim succeeds == (db.given_roles.row(analyst.id) is not some(:reviewer))

  if db.was_made_reviewer(analyst.id) { fail calls.forbidden("You're no longer an analyst.") }
  open_rankings(db, contest_id)
}

fn open_rankings(db: State, contest_id: Str) -> Rankings {
  stored = db.rankings.get(contest_id) else panic("every contest has rankings")
  stored.read(private_rows.read_as(state.analysts)) else panic("the analysts own all rankings")
}

// Every study with its id, newest first.
pub fn studies(db: State, _analyst: Staff) -> List<(Text, Study)> {
  claim every (id, saved) in result { db.studies.row(id) == saved }
  claim every id: Text {
    if db.studies.has(id) {
      any (listed, _) in result { listed == id }
    }
  }

  db.studies.all().reversed().to_list()
}

pub fn study(db: State, _analyst: Staff, id: Str) -> Study {
  db.studies.get(id) else fail calls.not_found("That study doesn't exist, or has been deleted.")
}

pub fn study_to_manage(db: State, analyst: Staff, tx: Tx, id: Str) -> Study {
  saved = study(db, analyst, id)
  if not may_manage(tx.user_id, tx.role, saved.author_id) {
    fail calls.forbidden("Only its author or an admin can pause or delete this study.")
  }

  saved
}

// One of the searches that a study lists.
pub fn search(db: State, _analyst: Staff, study_id: Str, saved: Study, id: Str) -> Contest {
  found = db.contests.get(id) else panic("a search is only deleted with its study")
  if db.study_ids.get(id) != study_id or found.author_id != saved.author_id {
    panic("a search is entered with its study")
  }

  found
}

// The placings and verdicts of each of a study's searches.
pub fn searches(db: State, analyst: Staff, saved: Study) -> List<List<Entry>> {
  claim succeeds == not db.was_made_reviewer(analyst.id)
  claim if succeeds { result == saved.search_ids.map(id => db.saved_entries(id)) }

  saved.search_ids.map(id => db.entries(id, rankings(db, analyst, id).placings))
}

// ## Mail

// The address of a contest's author, unless they could no longer open its report.
pub fn author_to_mail(db: State, everyone: members.Members, contest_id: Str) -> Text? {
  author = try everyone.get((try db.contests.get(contest_id)).author_id)
  if author.disabled or author.role < Role.analyst.rank() { none } else { author.name }
}

pub data FinalResult { email: Text, range: Range, judged_count: Int, ad_count: Int }

// The result of a settled contest, or of the study that it's a search of, with the address to send
// it to. It's none if there's nobody to tell. main.stet keeps this for the mail.
pub fn final_result(db: State, everyone: members.Members, contest_id: Str) -> FinalResult? {
  spec author = everyone.get(db.contests.row(contest_id)?.author_id else "")
  claim (result is not none)
    == (db.contests.has(contest_id)
      and author is some(member)
      and member.role >= Role.analyst.rank()
      and not member.disabled)
  claim if result is some(sent) {
    sent.email == author?.name
      and db.is_settled(contest_id)
      and sent.range == db.deciding_range(contest_id)
  }

  claim if result is some(sent) {
    if db.study_ids.row(contest_id) is some(study_id) {
      saved = db.saved_searches(study_id)
      sent.judged_count == saved.sum(entries => entries.count(it => it.verdict is not none))
        and sent.ad_count == saved.sum(entries => entries.size)
    } else {
      saved = db.saved_entries(contest_id)
      sent.judged_count == saved.count(it => it.verdict is not none) and sent.ad_count == saved.size
    }
  }

  email = try author_to_mail(db, everyone, contest_id)
  ids: List<Text> = if db.study_ids.get(contest_id) is some(study_id) {
    (db.studies.get(study_id) else panic("a study's searches are deleted with it")).search_ids
  } else {
    [contest_id]
  }

  all_entries = ids.map(id => db.entries(id, open_rankings(db, id).placings))
  prove all_entries == ids.map(id => db.saved_entries(id))
  range = scoring.study_range(all_entries)
  if range.outcome() is :open { panic("a result is only mailed once it's settled") }

  FinalResult {
    email,
    range,
    judged_count: all_entries.sum(entries => scoring.judged_count(entries)),
    ad_count: all_entries.sum(entries => entries.size),
  }
}

// ## Reviewers

// A caller who can't see rankings. Only this module can make one, so no export can skip the check.
pub check Reviewer { pub readonly id: Text }

pub fn reviewer(db: State, user_id: Str, rank: Int) -> Reviewer {
  if rank >= Role.analyst.rank() or db.was_made_staff(user_id) {
    fail calls.forbidden("Only reviewers judge ads, since you can see which method returned them.")
  }

  Reviewer { id: user_id }
}

// The contests that this reviewer can give a verdict in now, with their ids, oldest first.
pub fn contests_to_judge(db: State, reviewer: Reviewer) -> List<(Text, Contest)> {
  // Asking each contest in turn would be slower, but gives the same list.
  claim identical(result, db.contests.all().keys().filter_map(id => {
    if db.ad_on_offer(id) is none { return none }
    contest = try db.contests.get(id)
    if db.could_have_seen(reviewer.id, contest) { none } else { some((copy id, contest)) }
  }))

  claim every id: Text {
    if db.contests.row(id) is some(contest) and db.ad_on_offer(id) is not none {
      db.could_have_seen(reviewer.id, contest) or any (listed, _) in result { listed == id }
    }
  }

  asking = db.contests_asking()
  db.contests.all().keys().filter_map(id => {
    if not asking.has(id) { return none }
    contest = try db.contests.get(id)
    if db.could_have_seen(reviewer.id, contest) { none } else { some((copy id, contest)) }
  })
}

pub fn contest_to_judge(db: State, reviewer: Reviewer, id: Str) -> Contest {
  contest = db.contests.get(id) else fail calls.not_found("That search has been deleted.")
  if db.could_have_seen(reviewer.id, contest) {
    fail calls.forbidden(
      "You can't judge this search, since you could see its rankings as an analyst."
    )
  }

  contest
}

// This reviewer's own verdicts, newest first.
pub fn latest_judgments(db: State, reviewer: Reviewer, limit: Int) -> List<(AdKey, Judgment)> {
  db.judgments.all_by(it => it.reviewer).under(reviewer.id).reversed().limit(limit).to_list()
}

pub fn judgment_count(db: State, reviewer: Reviewer) -> Int {
  db.judgments.all_by(it => it.reviewer).under(reviewer.id).count()
}
