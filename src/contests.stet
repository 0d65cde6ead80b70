// What analysts do with contests.
import calls
import server/backend { Staff, Tx }
import ../share/lineup { Lineup }
import ../share/ranking_reader { read_list }
import ../share/scoring { Range }
import ../share/searches { Search, SeekerNote }
import ./access
import ./account
import ./roles { Role }
import ./state { Rankings, State }

pub type MethodName = state.MethodName

// Ten of the longest ads fit in this, so it only stops a paste of something else.
pub type RankingText = Text where it.size <= 60_000, "That's too long for ten ads."

// A contest as an analyst types it.
pub data Proposal {
  search: Search,
  note: SeekerNote = "",
  old_name: MethodName = "",
  new_name: MethodName = "",
  old_ads: RankingText,
  new_ads: RankingText,
}

// Returns the new contest's id.
export mutation enter(_analyst: Staff, edit db: State, edit tx: Tx, proposal: Proposal) -> Text {
  claim if lineup.read(proposal.old_ads, proposal.new_ads) succeeds { succeeds }
  claim if succeeds {
    db.contests.row(result) is some(contest)
      and db.saved_rankings(result) is some(rankings)
      and lineup.lines_up(
        contest.ads,
        rankings.placings,
        read_list(proposal.old_ads),
        read_list(proposal.new_ads),
      )
      and (contest.search, contest.note) == (proposal.search, proposal.note)
      and contest.entered_at == (old tx).now
      and (rankings.old_name, rankings.new_name) == (proposal.old_name, proposal.new_name)
  }

  // No reviewer can tell the methods' ads apart by a part that only one ranking has.
  claim if succeeds
      and lineup.has_one_sided_part(read_list(proposal.old_ads), read_list(proposal.new_ads)) {
    lineup.are_all_shared(db.saved_placings(result))
  }

  Proposal { search, note, old_name, new_name, old_ads, new_ads } = proposal
  Lineup { ads, placings } = lineup.read(old_ads, new_ads) catch problem {
    field = if problem.method is :old_method { "old_ads" } else { "new_ads" }
    fail calls.invalid(problem.message, field: field)
  }

  entered = db.new_contest(tx, search, note, ads)
  db.date_ads(entered.ads, tx.now)
  id = tx.new_id()
  db.insert_contest(id, entered, Rankings { old_name, new_name, placings })
  id
}

export mutation set_paused(analyst: Staff, edit db: State, edit tx: Tx, id: Text, is_paused: Bool) {
  claim succeeds
    == ((old db).contests.row(id) is some(contest)
      and not (old db).study_ids.has(id)
      and (contest.author_id == (old tx).user_id or (old tx).role >= Role.admin.rank()))
  claim if succeeds { db.paused_at.has(id) == is_paused }

  access.check_may_manage(db, analyst, tx, id)
  if is_paused { db.paused_at.put(id, tx.now) } else { db.paused_at.remove(id) }
}

// All that can change after a contest was shown is that it gains a verdict, which is checked here.
export mutation delete(analyst: Staff, edit db: State, edit tx: Tx, id: Text) {
  access.check_may_manage(db, analyst, tx, id)
  if db.judgments.count_under(id) != 0 {
    fail calls.invalid("This contest has a verdict now, so it can't be deleted.")
  }

  db.delete_contest(id, access.contest(db, analyst, id))
}

pub data Summary {
  key id: Text,
  search: Text,
  old_name: Text,
  new_name: Text,
  range: Range,
  is_paused: Bool,
  judged_count: Int,
  ad_count: Int,
  author: Text,
  entered_at: Moment,
}

export query list(analyst: Staff, db: State) -> List<Summary> {
  claim if db.was_made_reviewer(analyst.id) { fails or result.is_empty() } else { succeeds }
  claim if succeeds {
    every id: Text {
      (db.contests.has(id) and not db.study_ids.has(id))
        == any summary in result { summary.id == id }
    }
  }

  claim fails or every summary in result {
    summary.range == scoring.range(db.saved_entries(summary.id))
      and summary.judged_count == db.saved_entries(summary.id).count(it => it.verdict is not none)
      and summary.search == db.contests.row(summary.id)?.search
      and summary.old_name == db.saved_rankings(summary.id)?.old_name
      and summary.new_name == db.saved_rankings(summary.id)?.new_name
  }

  access.contests(db, analyst).map(((id, contest)) => {
    rankings = access.rankings(db, analyst, id)
    entries = db.entries(id, rankings.placings)
    Summary {
      id,
      search: contest.search,
      old_name: rankings.old_name,
      new_name: rankings.new_name,
      range: scoring.range(entries),
      is_paused: db.paused_at.has(id),
      judged_count: scoring.judged_count(entries),
      ad_count: entries.size,
      author: account.name_of(db, contest.author_id),
      entered_at: contest.entered_at,
    }
  })
}
