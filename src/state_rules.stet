// The rules that every change has to follow. One that breaks a rule saves nothing, and each
// `proved require` has `stet prove` show that no mutation would, even one that's added later.
part of state

pub State is saved_state.Stored {
  keeps_members = true
  keeps_jobs = true
  staff_role = Role.analyst.rank()  // The lowest rank for an export that takes `Staff`.

  fn rules(before: State, after: State, edit tx: saved_state.Tx) {
    // A new table won't compile until it's listed here. Give it its rules below.
    State {
      names: _,
      given_roles: _,
      analyst_until: _,
      inviters: _,
      contests: _,
      deleted_searches: _,
      ad_dates: _,
      rankings: _,
      paused_at: _,
      judgments,
      studies: _,
      study_ids: _,
      paused_studies: _,
    } = after

    keep_people_rules(before, after, edit tx)
    keep_contest_rules(before, after, edit tx)
    keep_study_rules(before, after, edit tx)
    keep_date_rules(before, after, edit tx)
    keep_verdict_rules(before, after, edit tx)

    // One rule has to stay here. A function only passes its helpers' `proved require` lines on to
    // its callers, which are the mutations, if it has such a line itself.
    was_on_offer =
      judgments.all_changes(before.judgments, (key, _, _) => before.is_on_offer(key.0, key.1))
    kept_on_offer = tx.keeps_rule("only the ad on offer is judged", was_on_offer)
    proved require kept_on_offer
  }

  fn invariants(before: State, after: State, edit checks: saved_state.Checks) {
    State { contests, rankings, .. } = after

    are_paired = contests.all_changes(before.contests, (id, _, _) => is_paired(after, id))
      and rankings.all_changes(before.rankings, (id, _, _) => is_paired(after, id))
    kept_paired = checks.keeps_rule("a contest and its rankings come and go together", are_paired)
    proved require kept_paired
  }
}

fn keep_people_rules(before: State, after: State, edit tx: saved_state.Tx) {
  State { names, given_roles, analyst_until, inviters, .. } = after

  only_own_name = names.all_changes(before.names, (id, _, _) => id == tx.user_id)
  tx.guard_rule("only an admin can set someone else's name", only_own_name or is_admin(tx))

  is_by_admin = given_roles.all_changes(before.given_roles, (_, _, _) => is_admin(tx))
  kept_roles = tx.keeps_rule("only an admin records a role", is_by_admin)
  proved require kept_roles

  is_remembered = analyst_until.all_changes(before.analyst_until, (_, was, now) => {
    now is some(until) and until >= tx.now and until >= (was else until)
  })

  kept_remembered = tx.keeps_rule("it's never forgotten that someone was an analyst", is_remembered)
  proved require kept_remembered

  is_sender = inviters.all_changes(before.inviters, (_, _, now) => {
    is_admin(tx) and (now is none or now == tx.user_id)
  })

  kept_senders = tx.keeps_rule("only an admin sends an invitation, in their own name", is_sender)
  proved require kept_senders
}

fn keep_contest_rules(before: State, after: State, edit tx: saved_state.Tx) {
  State { contests, rankings, paused_at, .. } = after

  is_author = contests.all_new_values(
    before.contests,
    it => it.author_id,
    id => id == tx.user_id and is_analyst(tx),
  )
  kept_authors = tx.keeps_rule("only an analyst enters a contest, in their own name", is_author)
  proved require kept_authors

  is_unedited = contests.all_changes(before.contests, (_, was, now) => was is none or now is none)
    and rankings.all_changes(before.rankings, (_, was, now) => was is none or now is none)
  kept_unedited = tx.keeps_rule("a contest's search, ads and rankings never change", is_unedited)
  proved require kept_unedited

  is_by_owner = contests.all_old_rows(before.contests, it => it.author_id == tx.user_id)
    and paused_at.all_changes(
      before.paused_at,
      (id, _, _) => before.contests.get(id)?.author_id == tx.user_id,
    )
  kept_owners = tx.keeps_rule(
    "only its author or an admin pauses or deletes a contest",
    is_by_owner or is_admin(tx),
  )
  proved require kept_owners

  are_kept = contests.all_changes(
    before.contests,
    (id, _, now) => now is not none or before.judgments.count_under(id) == 0,
  )
  kept_judged = tx.keeps_rule("a contest that has a verdict is never deleted", are_kept)
  proved require kept_judged
}

fn keep_study_rules(before: State, after: State, edit tx: saved_state.Tx) {
  State { contests, paused_at, studies, study_ids, paused_studies, .. } = after

  is_own_study = studies.all_new_values(
    before.studies,
    it => it.author_id,
    id => id == tx.user_id and is_analyst(tx),
  )
  kept_own_study = tx.keeps_rule("only an analyst enters a study, in their own name", is_own_study)
  proved require kept_own_study

  is_by_study_owner = studies.all_old_rows(before.studies, it => it.author_id == tx.user_id)
    and paused_studies.all_changes(
      before.paused_studies,
      (id, _, _) => before.studies.get(id)?.author_id == tx.user_id,
    )
  kept_study_owners = tx.keeps_rule(
    "only its author or an admin pauses or deletes a study",
    is_by_study_owner or is_admin(tx),
  )
  proved require kept_study_owners

  is_whole = studies.all_changes(before.studies, (id, was, now) => match (was, now) {
    (none, some(study)) => study.search_ids.all(search_id => {
      not before.contests.has(search_id)
        and contests.has(search_id)
        and study_ids.get(search_id) == id
    })
    (some(study), none) => study.search_ids.all(search_id => not contests.has(search_id))
    else => false
  })

  kept_whole = tx.keeps_rule("a study is saved or deleted whole, and never edited", is_whole)
  proved require kept_whole

  are_fixed = study_ids.all_changes(before.study_ids, (id, was, now) => match (was, now) {
    (none, some(study_id)) => not before.studies.has(study_id)
      and studies.get(study_id) is some(study)
      and study.search_ids.has(id)
    (some(study_id), none) => not studies.has(study_id)
    else => false
  })
    and contests.all_changes(
      before.contests,
      (id, _, now) => now is not none or not study_ids.has(id),
    )
  kept_fixed = tx.keeps_rule("no single search joins or leaves a study", are_fixed)
  proved require kept_fixed

  are_unpaused =
    paused_at.all_changes(before.paused_at, (id, _, now) => now is none or not study_ids.has(id))
  kept_unpaused = tx.keeps_rule("a study's search isn't paused by itself", are_unpaused)
  proved require kept_unpaused
}

// dates.stet says what these dates are for.
fn keep_date_rules(before: State, after: State, edit tx: saved_state.Tx) {
  State { contests, deleted_searches, ad_dates, .. } = after

  is_dated = contests.all_new_values(
    before.contests,
    it => (it.search, it.ads, it.known_since),
    ((search, listed, since)) => {
      search_date = before.search_known_since(search, tx.now)
      since <= search_date
        and listed.all(ad => since <= before.ad_known_since(ad, tx.now))
        and (since == search_date or listed.any(ad => since == before.ad_known_since(ad, tx.now)))
    },
  )
  kept_dated =
    tx.keeps_rule("a contest is dated from when its search or an ad was first known", is_dated)
  proved require kept_dated

  leaves_date = contests.all_old_rows(before.contests, contest => {
    deleted_searches.get(search_key(contest.search)) is some(since) and since <= contest.known_since
  })

  dates_last =
    deleted_searches.all_changes(before.deleted_searches, (_, was, now) => is_kept(was, now))

  kept_dates = tx.keeps_rule("a search's date outlasts its contests", leaves_date and dates_last)
  proved require kept_dates

  are_ads_dated = contests.all_new_values(
    before.contests,
    it => it.ads,
    listed => {
      listed.all(ad => ad_dates.get(ad.identity()) is some(since) and since <= tx.now)
    },
  )

  ad_dates_last = ad_dates.all_changes(before.ad_dates, (_, was, now) => is_kept(was, now))
  kept_ad_dates =
    tx.keeps_rule("an ad keeps the date of its first entry", are_ads_dated and ad_dates_last)
  proved require kept_ad_dates
}

fn keep_verdict_rules(before: State, after: State, edit tx: saved_state.Tx) {
  State { analyst_until, contests, judgments, .. } = after

  are_final = judgments.all_old_rows(before.judgments, _ => false)
  kept_final = tx.keeps_rule("the first saved verdict is never changed or removed", are_final)
  proved require kept_final

  is_own = judgments.all_new_values(
    before.judgments,
    it => it.reviewer_id,
    id => id == tx.user_id and not is_analyst(tx) and not before.was_made_staff(id),
  )
  kept_own = tx.keeps_rule("only a reviewer gives a verdict, in their own name", is_own)
  proved require kept_own

  is_in_turn = judgments.all_changes(before.judgments, (key, was, now) => {
    judgment = now else return true
    was is not none or judgment.turn == before.judgments.count_under(key.0) + 1
  })

  kept_turns = tx.keeps_rule("a contest's verdicts are numbered as they're saved", is_in_turn)
  proved require kept_turns

  is_blind = judgments.all_changes(before.judgments, (key, _, _) => {
    until = analyst_until.get(tx.user_id) else return true
    contests.get(key.0) is some(contest) and contest.known_since > until
  })

  kept_blind = tx.keeps_rule("a former analyst judges only later searches", is_blind)
  proved require kept_blind

  was_running = judgments.all_changes(before.judgments, (key, _, _) => not before.is_paused(key.0))
  kept_running = tx.keeps_rule("a paused contest takes no verdict", was_running)
  proved require kept_running
}

fn is_analyst(tx: saved_state.Tx) -> Bool { tx.role >= Role.analyst.rank() }
fn is_admin(tx: saved_state.Tx) -> Bool { tx.role >= Role.admin.rank() }

// A date may only become earlier.
fn is_kept(was: Moment?, now: Moment?) -> Bool {
  earlier = was else return true
  now is some(since) and since <= earlier
}

fn is_paired(db: State, id: Str) -> Bool { db.contests.has(id) == db.rankings.has(id) }
