// Proves that reviewers learn nothing from the rankings or the studies except which ad is on offer.
//
// Each function makes one of their calls twice, the second time with any others in place of all the
// saved ones. So the methods, their names, the gaps, the scores and the results may all differ, and
// so may which searches are in a study. Nothing calls this code. Add a function here for each new
// export in judging.stet.
import server/backend { Tx, User }
import server/private_rows { Private }
import server/store
import ../share/scoring { Verdict }
import ./judging
import ./state { Rankings, State, Study }

// All that's saved about the rankings and the studies.
pub data Secrets {
  rankings: store.Table<Text, Private<Rankings>>,
  studies: store.Table<Text, Study>,
  study_ids: store.Table<Text, Text>,
  paused_studies: store.Table<Text, Moment>,
}

fn with_secrets(db: State, secrets: Secrets) -> State {
  var other = copy db
  other.rankings = copy secrets.rankings
  other.studies = copy secrets.studies
  other.study_ids = copy secrets.study_ids
  other.paused_studies = copy secrets.paused_studies
  other
}

// A refusal can give a secret away too, so those are compared as well.
type Reply<T, E> = answered(T) | refused(E)

fn reply_to<T, E>(call: fn() -> T fails E) -> Reply<T, E> {
  :answered(call() catch refusal { return :refused(refusal) })
}

pub fn queue_is_blind(user: User, db: State, secrets: Secrets) -> ProofOnly<Bool> fails nothing {
  claim result

  other = with_secrets(db, secrets)
  first = reply_to(() => judging.queue(user, db))
  second = reply_to(() => judging.queue(user, other))
  proof_only(
    if every id: Text {
      (db.ad_on_offer(id) is none) == (other.ad_on_offer(id) is none)
    } {
      identical(first, second)
    }
  )
}

pub fn question_is_blind(user: User, db: State, secrets: Secrets, id: Text) -> ProofOnly<Bool>
    fails nothing {
  claim result

  other = with_secrets(db, secrets)
  first = reply_to(() => judging.question(user, db, id))
  second = reply_to(() => judging.question(user, other, id))
  proof_only(db.ad_on_offer(id) != other.ad_on_offer(id) or identical(first, second))
}

// A Tx holds the mail that's waiting, which depends on the results. So the second run has any other
// Tx with the same caller and time.
pub fn judge_is_blind(
  edit db: State,
  edit tx: Tx,
  edit other_tx: Tx,
  secrets: Secrets,
  id: Text,
  number: Int,
  verdict: Verdict,
) -> ProofOnly<Bool> fails nothing {
  claim result

  if (tx.user_id, tx.role, tx.now) != (other_tx.user_id, other_tx.role, other_tx.now) {
    return proof_only(true)
  }

  var other = with_secrets(db, secrets)
  if db.ad_on_offer(id) != other.ad_on_offer(id) { return proof_only(true) }

  first = reply_to(() => judging.judge(edit db, edit tx, id, number, verdict))

  // allow(lost-edit): this run is only for comparing
  second = reply_to(() => judging.judge(edit other, edit other_tx, id, number, verdict))

  prove (first is :answered(_)) == (second is :answered(_))
  prove db.judgments.row((id, number)) == other.judgments.row((id, number))
  prove if first is :refused(_) { identical(first, second) }
  prove if first is :answered(_) and db.ad_on_offer(id) == other.ad_on_offer(id) {
    identical(first, second)
  }

  // It saves the same rows either way, so they have no trace of the rankings for a later call.
  proof_only(
    db.judgments.row((id, number)) == other.judgments.row((id, number))
      and (db.ad_on_offer(id) != other.ad_on_offer(id) or identical(first, second))
  )
}

pub fn history_is_blind(user: User, db: State, secrets: Secrets) -> ProofOnly<Bool> fails nothing {
  claim result

  other = with_secrets(db, secrets)
  first = reply_to(() => judging.history(user, db))
  second = reply_to(() => judging.history(user, other))
  proof_only(identical(first, second))
}
