// Proves that reviewers learn nothing from the rankings except which ad is on offer.
//
// Each function makes one of their calls twice, the second time with any other rankings in place of
// all the saved ones. So the methods, their names, the gaps, the scores and the results may all
// differ. Nothing calls this code. Add a function here for each new export in judging.stet.
import server/backend { Tx, User }
import server/private_rows { Private }
import server/store
import ../share/scoring { Verdict }
import ./judging
import ./state { Rankings, State }

pub type AllRankings = store.Table<Text, Private<Rankings>>

fn with_rankings(db: State, rankings: AllRankings) -> State {
  var other = copy db
  other.rankings = copy rankings
  other
}

// A refusal can give a secret away too, so those are compared as well.
type Reply<T, E> = answered(T) | refused(E)

fn reply_to<T, E>(call: fn() -> T fails E) -> Reply<T, E> {
  :answered(call() catch refusal { return :refused(refusal) })
}

pub fn queue_is_blind(user: User, db: State, rankings: AllRankings) -> ProofOnly<Bool>
    fails nothing {
  claim result

  other = with_rankings(db, rankings)
  first = reply_to(() => judging.queue(user, db))
  second = reply_to(() => judging.queue(user, other))
  proof_only(
    if every id: Text {
      (db.ad_on_offer(id) is none) == (other.ad_on_offer(id) is none)
    } {
      identical(first, second)
    }
  )
}

pub fn question_is_blind(user: User, db: State, rankings: AllRankings, id: Text) -> ProofOnly<Bool>
    fails nothing {
  claim result

  other = with_rankings(db, rankings)
  first = reply_to(() => judging.question(user, db, id))
  second = reply_to(() => judging.question(user, other, id))
  proof_only(db.ad_on_offer(id) != other.ad_on_offer(id) or identical(first, second))
}

pub fn judge_is_blind(
  edit db: State,
  edit tx: Tx,
  rankings: AllRankings,
  id: Text,
  number: Int,
  verdict: Verdict,
) -> ProofOnly<Bool> fails nothing {
  claim result

  var other = with_rankings(db, rankings), other_tx = copy tx
  if db.ad_on_offer(id) != other.ad_on_offer(id) { return proof_only(true) }

  first = reply_to(() => judging.judge(edit db, edit tx, id, number, verdict))

  // allow(lost-edit): this run is only for comparing
  second = reply_to(() => judging.judge(edit other, edit other_tx, id, number, verdict))

  // It saves the same either way, so it leaves no trace of the rankings for a later call to show.
  proof_only(
    db.judgments.row((id, number)) == other.judgments.row((id, number))
      and (db.ad_on_offer(id) != other.ad_on_offer(id) or identical(first, second))
  )
}

pub fn history_is_blind(user: User, db: State, rankings: AllRankings) -> ProofOnly<Bool>
    fails nothing {
  claim result

  other = with_rankings(db, rankings)
  first = reply_to(() => judging.history(user, db))
  second = reply_to(() => judging.history(user, other))
  proof_only(identical(first, second))
}
