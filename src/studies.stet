// What analysts do with studies. Each search is saved as a contest, which is all that reviewers
// see.
import calls
import server/backend { Staff, Tx }
import server/private_rows { Private }
import ../share/scoring { Range }
import ../share/study_file { ListedSearch }
import ../share/study_rows { Problem }
import ./access
import ./account
import ./roles { Role }
import ./state { Contest, MethodName, Rankings, SearchIds, State, Study, StudyName }

pub data Names { name: StudyName, old_name: MethodName = "", new_name: MethodName = "" }

// Returns the new study's id.
export mutation enter(
  _analyst: Staff,
  edit db: State,
  edit tx: Tx,
  names: Names,
  file: calls.Upload<1_000_000>,
) -> Text {
  listed = study_file.read(file.bytes) catch bad {
    fail calls.invalid(refusal_words(bad.problems), field: "file")
  }

  Names { name, old_name, new_name } = names
  contests = listed.map(it => contest_for(it, db, tx))
  id = tx.new_id()
  var search_ids = List<Text>()
  for at, contest in contests {
    search_id = tx.new_id()
    rankings = Rankings { old_name, new_name, placings: listed[at].lineup.placings }
    db.date_ads(contest.ads, tx.now)
    db.contests.insert(search_id, contest)
    db.rankings.insert(search_id, Private(state.analysts, rankings))
    db.study_ids.insert(search_id, id)
    search_ids.push(search_id)
  }

  db.studies.insert(id, Study {
    name,
    search_ids: SearchIds.of(search_ids) else panic("a file has 2 to 100 searches"),
    author_id: tx.user_id,
    entered_at: tx.now,
  })

  id
}

fn contest_for(listed: ListedSearch, db: State, tx: Tx) -> Contest {
  Contest {
    search: listed.search,
    note: listed.note,
    ads: listed.lineup.ads,
    author_id: tx.user_id,
    entered_at: tx.now,
    known_since: db.known_since(listed.search, listed.lineup.ads, tx.now),
  }
}

// The form lists every problem before it sends a file, so this spells out just the first.
fn refusal_words(problems: [Problem]) -> Text {
  first: Text = "{problems[0].subject}: {problems[0].reason}"
  if problems.size == 1 { return first }
  "{first} That's the first of {problems.size.with_commas()} problems."
}

export mutation set_paused(analyst: Staff, edit db: State, edit tx: Tx, id: Text, is_paused: Bool) {
  claim succeeds
    == ((old db).studies.row(id) is some(study)
      and (study.author_id == (old tx).user_id or (old tx).role >= Role.admin.rank()))
  claim if succeeds { db.paused_studies.has(id) == is_paused }

  _ = access.study_to_manage(db, analyst, tx, id)
  if is_paused { db.paused_studies.put(id, tx.now) } else { db.paused_studies.remove(id) }
}

// All that can change after a study was shown is that it gains a verdict, which is checked here.
export mutation delete(analyst: Staff, edit db: State, edit tx: Tx, id: Text) {
  study = access.study_to_manage(db, analyst, tx, id)
  if study.search_ids.any(search_id => db.judgments.count_under(search_id) != 0) {
    fail calls.invalid("This study has a verdict now, so it can't be deleted.")
  }

  for search_id in study.search_ids {
    db.delete_contest(search_id, access.contest(db, analyst, search_id))
    db.study_ids.remove(search_id)
  }

  db.studies.remove(id)
  db.paused_studies.remove(id)
}

pub data Summary {
  key id: Text,
  name: Text,
  old_name: Text,
  new_name: Text,
  range: Range,
  is_paused: Bool,
  search_count: Int,
  judged_count: Int,
  ad_count: Int,
  author: Text,
  entered_at: Moment,
}

export query list(analyst: Staff, db: State) -> List<Summary> {
  claim if db.was_made_reviewer(analyst.id) { fails or result.is_empty() } else { succeeds }
  claim if succeeds {
    every id: Text {
      db.studies.has(id) == any summary in result { summary.id == id }
    }
  }

  claim fails or every summary in result {
    summary.range == scoring.study_range(db.saved_searches(summary.id))
  }

  access.studies(db, analyst).map(((id, study)) => summary_of(db, analyst, id, study))
}

fn summary_of(db: State, analyst: Staff, id: Str, study: Study) -> Summary {
  searches = access.searches(db, analyst, study)
  Rankings { old_name, new_name, .. } = access.rankings(db, analyst, study.search_ids[0])
  Summary {
    id,
    name: study.name,
    old_name,
    new_name,
    range: scoring.study_range(searches),
    is_paused: db.paused_studies.has(id),
    search_count: searches.size,
    judged_count: searches.sum(search => search.count(entry => entry.verdict is not none)),
    ad_count: searches.sum(search => search.size),
    author: account.name_of(db, study.author_id),
    entered_at: study.entered_at,
  }
}
