// One contest in full, for analysts.
import server/backend { Staff }
import ../share/ads { Ad }
import ../share/scoring { Entry, Progress, Range, Verdict }
import ./access
import ./account
import ./state { State }

// A verdict, and the range that it left. `number` is its ad's.
pub data Turn { key number: Int, verdict: Verdict, reviewer: Text, saved_at: Moment, range: Range }

// The study that a contest is a search of.
pub data InStudy { id: Text, name: Text, progress: Progress }

// `entries` has an item for each of `ads`, and `turns` are in the order that they were saved.
pub data Report {
  search: Text,
  note: Text,
  old_name: Text,
  new_name: Text,
  author: Text,
  entered_at: Moment,
  is_paused: Bool,
  may_manage: Bool,
  ads: List<Ad>,
  entries: List<Entry>,
  on_offer: Int?,
  first_range: Range,
  turns: List<Turn>,
  study: InStudy?,
}

// A contest as it stood when just the ads of these turns had been judged.
spec fn as_of(entries: [Entry], turns: [Turn]) -> [Entry] {
  range_list(0, entries.size).map(number => {
    if any turn in turns { turn.number == number } {
      entries[number]
    } else {
      Entry { ..entries[number], verdict: none }
    }
  })
}

// Each turn has its ad's saved verdict, and the range that the verdicts up to it leave.
spec fn are_true_to(saved: [Entry], turns: [Turn]) -> Bool {
  every at in 0..turns.size {
    saved.get(turns[at].number)?.verdict == turns[at].verdict
      and turns[at].range == scoring.range(as_of(saved, turns[..at + 1]))
  }
}

export query get(analyst: Staff, db: State, id: Text) -> Report {
  spec saved = db.saved_entries(id)
  claim succeeds == (db.contests.has(id) and not db.was_made_reviewer(analyst.id))

  // The page works out the scores, the range and the winner from `entries`.
  claim if succeeds {
    result.entries == saved
      and result.ads == db.contests.row(id)?.ads
      and result.old_name == db.saved_rankings(id)?.old_name
      and result.new_name == db.saved_rankings(id)?.new_name
  }

  claim if succeeds { result.first_range == scoring.range(as_of(saved, [])) }
  claim if succeeds {
    are_true_to(saved, result.turns) and as_of(saved, result.turns) == saved
  }

  contest = access.contest(db, analyst, id)
  rankings = access.rankings(db, analyst, id)
  entries = db.entries(id, rankings.placings)
  unjudged = rankings.placings.map(placing => placing.with_verdict(none))
  Report {
    search: contest.search,
    note: contest.note,
    old_name: rankings.old_name,
    new_name: rankings.new_name,
    author: account.name_of(db, contest.author_id),
    entered_at: contest.entered_at,
    is_paused: db.is_paused(id),
    may_manage: not db.study_ids.has(id)
      and access.may_manage(analyst.id, analyst.role, contest.author_id),
    ads: contest.ads,
    entries,
    on_offer: db.ad_on_offer(id),
    first_range: scoring.range(unjudged),
    turns: replay(db, analyst, id, unjudged),
    study: study_of(db, analyst, id, entries),
  }
}

// The report on each of a study's searches, for its download.
export query of_study(analyst: Staff, db: State, id: Text) -> List<Report> {
  access.study(db, analyst, id).search_ids.map(search_id => get(analyst, db, search_id))
}

fn study_of(db: State, analyst: Staff, contest_id: Str, entries: [Entry]) -> InStudy? {
  id = try db.study_ids.get(contest_id)
  study = db.studies.get(id) else panic("a study's searches are deleted with it")
  gap = scoring.widest_open_gap(access.searches(db, analyst, study))
  InStudy {
    id,
    name: study.name,
    progress: scoring.progress(entries, gap, db.is_paused(contest_id)),
  }
}

// Applies a contest's verdicts to its unjudged entries, one at a time.
fn replay(db: State, analyst: Staff, id: Str, take entries: List<Entry>) -> List<Turn> {
  spec saved = db.saved_entries(id)
  proved require entries == as_of(saved, [])
  claim are_true_to(saved, result)
  claim as_of(saved, result) == saved

  var turns = List<Turn>()
  for (number, judgment) in access.judgments(db, analyst, id) {
    invariant entries == as_of(saved, turns)
    invariant are_true_to(saved, turns)

    entries[number].verdict = judgment.verdict
    turns.push(Turn {
      number,
      verdict: judgment.verdict,
      reviewer: account.name_of(db, judgment.reviewer_id),
      saved_at: judgment.saved_at,
      range: scoring.range(entries),
    })
  }

  turns
}
