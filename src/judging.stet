// What reviewers see and do. No reply or refusal here may depend on which method is which.
import calls
import fields
import server/backend { Tx, User }
import ../share/ads { Ad }
import ../share/scoring { Verdict }
import ./access
import ./state { Contest, Judgment, State }

pub data WaitingSearch { key id: Text, search: Text, note: Text, entered_at: Moment }
pub data Offer { number: Int, ad: Ad }

// `offer` is none if this search needs no verdict now.
pub data Question { search: Text, note: Text, offer: Offer? }

export query queue(user: User, db: State) -> List<WaitingSearch> {
  reviewer = access.reviewer(user.id, user.role)
  access.contests_to_judge(db, reviewer).map(((id, contest)) => {
    WaitingSearch { id, search: contest.search, note: contest.note, entered_at: contest.entered_at }
  })
}

export query question(user: User, db: State, id: Text) -> Question {
  contest = access.contest_to_judge(db, access.reviewer(user.id, user.role), id)
  Question { search: contest.search, note: contest.note, offer: offer_in(db, id, contest) }
}

fn offer_in(db: State, id: Str, contest: Contest) -> Offer? {
  number = try db.ad_on_offer(id)
  Offer { number, ad: contest.ads[number] }
}

// Returns the next ad on offer. An ad never changes, so its number says just what the reviewer saw.
export mutation judge(
  edit db: State,
  edit tx: Tx,
  id: Text,
  number: Int,
  verdict: Verdict,
) -> Offer? {
  contest = access.contest_to_judge(db, access.reviewer(tx.user_id, tx.role), id)
  if db.judgments.get((id, number)) is some(first) {
    who = if first.reviewer_id == tx.user_id { "You have" } else { "Another reviewer has" }
    fail calls.invalid("{who} already judged this ad, and the first verdict stands.")
  }

  if not db.is_on_offer(id, number) { fail calls.invalid("This ad doesn't need a verdict now.") }

  turn = db.judgments.count_under(id) + 1
  db.judgments.insert((id, number), Judgment {
    verdict,
    reviewer_id: tx.user_id,
    turn,
    saved_at: tx.now,
  })

  offer_in(db, id, contest)
}

pub data GivenVerdict {
  id: Text,
  search: Text,
  title: Text,
  byline: Text,
  verdict: Verdict,
  saved_at: Moment,
}

pub GivenVerdict is fields.Fields

pub data History { total: Int, latest: List<GivenVerdict> }

const history_size = 200

export query history(user: User, db: State) -> History {
  reviewer = access.reviewer(user.id, user.role)
  latest = access.latest_judgments(db, reviewer, history_size).map((((id, number), judgment)) => {
    contest = db.contests.get(id) else panic("a contest that has a verdict is never deleted")
    GivenVerdict {
      id: "{id}-{number}",
      search: contest.search,
      title: contest.ads[number].title,
      byline: contest.ads[number].byline(),
      verdict: judgment.verdict,
      saved_at: judgment.saved_at,
    }
  })

  History { total: access.judgment_count(db, reviewer), latest }
}
