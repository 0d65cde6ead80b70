// What reviewers see and do. All that a reply or a refusal here may take from the rankings is which
// ad is on offer, as blindness_proofs.stet shows for each export.
import calls
import fields
import server/backend { Tx, User }
import ../share/ads { Ad }
import ../share/scoring { Verdict }
import ./access
import ./result_mail
import ./roles { Role }
import ./state { Contest, Judgment, State }

pub data WaitingSearch { key id: Text, search: Text, note: Text, entered_at: Moment }
pub data Offer { number: Int, ad: Ad }

// `offer` is none if this search needs no verdict now.
pub data Question { search: Text, note: Text, offer: Offer? }

// They were a reviewer when their call began, and still are.
spec fn is_reviewer(db: State, user_id: Str, rank: Int) -> Bool {
  rank < Role.analyst.rank() and (db.given_roles.row(user_id) else :reviewer) is :reviewer
}

// The contest is there, and this person is a reviewer who has never been able to see its rankings.
spec fn may_judge(db: State, user_id: Str, rank: Int, id: Str) -> Bool {
  contest = db.contests.row(id) else return false
  is_reviewer(db, user_id, rank)
    and if db.analyst_until.row(user_id) is some(until) {
      until < contest.known_since
    } else {
      true
    }
}

// Whether `offer` is the ad that the contest has on offer, or none if it has none.
spec fn is_current(offer: Offer?, db: State, id: Str) -> Bool {
  number = db.ad_on_offer(id) else return offer is none
  offer is some(sent)
    and sent.number == number
    and db.contests.row(id) is some(contest)
    and contest.ads.get(number) == sent.ad
}

export query queue(user: User, db: State) -> List<WaitingSearch> {
  claim succeeds == is_reviewer(db, user.id, user.role)
  claim if succeeds {
    every waiting in result {
      may_judge(db, user.id, user.role, waiting.id) and db.ad_on_offer(waiting.id) is not none
    }
  }

  claim every id: Text {
    if may_judge(db, user.id, user.role, id) and db.ad_on_offer(id) is not none {
      succeeds and any waiting in result { waiting.id == id }
    }
  }

  reviewer = access.reviewer(db, user.id, user.role)
  access.contests_to_judge(db, reviewer).map(((id, contest)) => {
    WaitingSearch { id, search: contest.search, note: contest.note, entered_at: contest.entered_at }
  })
}

export query question(user: User, db: State, id: Text) -> Question {
  claim succeeds == may_judge(db, user.id, user.role, id)
  claim if succeeds { is_current(result.offer, db, id) }

  contest = access.contest_to_judge(db, access.reviewer(db, user.id, user.role), id)
  Question { search: contest.search, note: contest.note, offer: offer_in(db, id, contest) }
}

fn offer_in(db: State, id: Str, contest: Contest) -> Offer? {
  number = try db.ad_on_offer(id)
  Offer { number, ad: contest.ads[number] }
}

// Returns the next ad on offer. An ad never changes, so its number says just what the reviewer saw.
export mutation judge(
  edit db: State,
  edit tx: Tx,
  id: Text,
  number: Int,
  verdict: Verdict,
) -> Offer? {
  spec reviewer_id = (old tx).user_id
  claim succeeds
    == (may_judge(old db, reviewer_id, (old tx).role, id)
      and (old db).ad_on_offer(id) is some(offered)
      and offered == number)
  claim if succeeds {
    db.judgments.differs_only_at((old db).judgments, (id, number))
      and db.judgments.row((id, number)) is some(saved)
      and saved.verdict == verdict
      and saved.reviewer_id == reviewer_id
  }

  claim identical(db, State { ..old db, judgments: db.judgments })
  claim if succeeds { is_current(result, db, id) }

  // Just the verdict that settles it leaves a mail to send, and none is accepted after that.
  claim result_mail.add.calls.size == if succeeds and db.is_settled(id) { 1 } else { 0 }
  claim before result_mail.add(_, _, settled_id) { settled_id == id }
  claim if (old db).is_settled(id) { fails }

  contest = access.contest_to_judge(db, access.reviewer(db, tx.user_id, tx.role), id)
  if db.judgments.get((id, number)) is some(first) {
    who = if first.reviewer_id == tx.user_id { "You have" } else { "Another reviewer has" }
    fail calls.invalid("{who} already judged this ad, and the first verdict stands.")
  }

  if not db.is_on_offer(id, number) { fail calls.invalid("This ad doesn't need a verdict now.") }

  turn = db.judgments.count_under(id) + 1
  db.judgments.insert((id, number), Judgment {
    verdict,
    reviewer_id: tx.user_id,
    turn,
    saved_at: tx.now,
  })

  // It wasn't paused, so if it has stopped asking, this verdict has settled it.
  next = offer_in(db, id, contest)
  if next is none and db.has_stopped_asking(id) { result_mail.add(edit tx, contest.author_id, id) }
  next
}

pub data GivenVerdict {
  id: Text,
  search: Text,
  title: Text,
  byline: Text,
  verdict: Verdict,
  saved_at: Moment,
}

pub GivenVerdict is fields.Fields

pub data History { total: Int, latest: List<GivenVerdict> }

const history_size = 200

export query history(user: User, db: State) -> History {
  reviewer = access.reviewer(db, user.id, user.role)
  latest = access.latest_judgments(db, reviewer, history_size).map((((id, number), judgment)) => {
    contest = db.contests.get(id) else panic("a contest that has a verdict is never deleted")
    GivenVerdict {
      id: "{id}-{number}",
      search: contest.search,
      title: contest.ads[number].title,
      byline: contest.ads[number].byline(),
      verdict: judgment.verdict,
      saved_at: judgment.saved_at,
    }
  })

  History { total: access.judgment_count(db, reviewer), latest }
}
