// One contest in full, for analysts.
import server/backend { Staff }
import ../share/ads { Ad }
import ../share/scoring { Entry, Range, Verdict }
import ./access
import ./account
import ./state { State }

// A verdict, and the range that it left. `number` is its ad's.
pub data Turn { key number: Int, verdict: Verdict, reviewer: Text, saved_at: Moment, range: Range }

// `entries` has an item for each of `ads`, and `turns` are in the order that they were saved.
pub data Report {
  search: Text,
  note: Text,
  old_name: Text,
  new_name: Text,
  author: Text,
  entered_at: Moment,
  is_paused: Bool,
  may_manage: Bool,
  ads: List<Ad>,
  entries: List<Entry>,
  on_offer: Int?,
  first_range: Range,
  turns: List<Turn>,
}

export query get(analyst: Staff, db: State, id: Text) -> Report {
  contest = access.contest(db, analyst, id)
  rankings = access.rankings(db, analyst, id)
  unjudged = rankings.placings.map(placing => placing.with_verdict(none))
  Report {
    search: contest.search,
    note: contest.note,
    old_name: rankings.old_name,
    new_name: rankings.new_name,
    author: account.name_of(db, contest.author_id),
    entered_at: contest.entered_at,
    is_paused: db.paused_at.has(id),
    may_manage: access.may_manage(analyst.id, analyst.role, contest),
    ads: contest.ads,
    entries: db.entries(id, rankings.placings),
    on_offer: db.ad_on_offer(id),
    first_range: scoring.range(unjudged),
    turns: replay(db, analyst, id, unjudged),
  }
}

// Applies a contest's verdicts to its unjudged entries, one at a time.
fn replay(db: State, analyst: Staff, id: Str, take entries: List<Entry>) -> List<Turn> {
  var turns = List<Turn>()
  for (number, judgment) in access.judgments(db, analyst, id) {
    entries[number].verdict = judgment.verdict
    turns.push(Turn {
      number,
      verdict: judgment.verdict,
      reviewer: account.name_of(db, judgment.reviewer_id),
      saved_at: judgment.saved_at,
      range: scoring.range(entries),
    })
  }

  turns
}
