// What analysts do with studies. Each search is saved as a contest, which is all that reviewers
// see.
import calls
import unicode
import server/backend { Staff, Tx }
import ../share/scoring { Entry, Progress, Range }
import ../share/study_file { ListedSearch }
import ../share/study_rows { Problem }
import ./access
import ./account
import ./roles { Role }
import ./state { MethodName, Rankings, SearchIds, State, Study, StudyName }

pub data Names { name: StudyName, old_name: MethodName = "", new_name: MethodName = "" }

spec fn is_saved_as(listed: ListedSearch, db: State, id: Str) -> Bool {
  db.contests.row(id) is some(contest)
    and (contest.search, contest.note) == (listed.search, listed.note)
    and contest.ads == listed.lineup.ads
    and db.saved_placings(id) == listed.lineup.placings
}

// Returns the new study's id.
export mutation enter(
  _analyst: Staff,
  edit db: State,
  edit tx: Tx,
  names: Names,
  file: calls.Upload<1_000_000>,
) -> Text {
  claim succeeds == (study_file.read(file.bytes) succeeds)

  // It has every search that was read from the file, and no others.
  claim if succeeds and study_file.read(file.bytes) returns in_file {
    db.studies.row(result) is some(study)
      and study.search_ids.size == in_file.searches.size
      and every at in 0..in_file.searches.size {
        is_saved_as(in_file.searches[at], db, study.search_ids[at])
      }
  }

  listed = study_file.read(file.bytes).searches catch bad {
    fail calls.invalid(refusal_words(bad.problems), field: "file")
  }

  Names { name, old_name, new_name } = names
  contests = listed.map(it => db.new_contest(tx, it.search, it.note, it.lineup.ads))
  db.date_ads(contests.flat_map(it => it.ads), tx.now)
  prove every contest in contests {
    every ad in contest.ads {
      db.ad_dates.row(ad.identity()) is some(since) and since <= tx.now
    }
  }

  id = tx.new_id()
  var search_ids = List<Text>()
  for at, contest in contests {
    invariant search_ids.size == at
    invariant every i in 0..at {
      not (old db).contests.has(search_ids[i])
        and not (old db).study_ids.has(search_ids[i])
        and db.contests.row(search_ids[i]) == contests[i]
        and db.study_ids.row(search_ids[i]) == id
    }

    invariant every i in 0..at { is_saved_as(listed[i], db, search_ids[i]) }
    invariant every other: Text {
      search_ids.has(other)
        or (db.contests.row(other) == (old db).contests.row(other)
          and db.study_ids.row(other) == (old db).study_ids.row(other))
    }

    search_id = tx.new_id()
    rankings = Rankings { old_name, new_name, placings: listed[at].lineup.placings }
    db.insert_contest(search_id, contest, rankings)
    db.study_ids.insert(search_id, id)
    search_ids.push(search_id)
  }

  db.studies.insert(id, Study {
    name,
    search_ids: SearchIds.of(search_ids) else panic("a file has 2 to 100 searches"),
    author_id: tx.user_id,
    entered_at: tx.now,
  })

  id
}

// The form lists every problem before it sends a file, so this spells out just the first.
fn refusal_words(problems: [Problem]) -> Text {
  first: Text = "{problems[0].subject}: {problems[0].reason}"
  if problems.size == 1 { return first }
  "{first} That's the first of {problems.size.with_commas()} problems."
}

export mutation set_paused(analyst: Staff, edit db: State, edit tx: Tx, id: Text, is_paused: Bool) {
  claim succeeds
    == ((old db).studies.row(id) is some(study)
      and (study.author_id == (old tx).user_id or (old tx).role >= Role.admin.rank()))
  claim if succeeds { db.paused_studies.has(id) == is_paused }

  _ = access.study_to_manage(db, analyst, tx, id)
  if is_paused { db.paused_studies.put(id, tx.now) } else { db.paused_studies.remove(id) }
}

// All that can change after a study was shown is that it gains a verdict, which is checked here.
export mutation delete(analyst: Staff, edit db: State, edit tx: Tx, id: Text) {
  study = access.study_to_manage(db, analyst, tx, id)
  if study.search_ids.any(search_id => db.judgments.count_under(search_id) != 0) {
    fail calls.invalid("This study has a verdict now, so it can't be deleted.")
  }

  for search_id in study.search_ids {
    db.delete_contest(search_id, access.search(db, analyst, id, study, search_id))
    db.study_ids.remove(search_id)
  }

  db.studies.remove(id)
  db.paused_studies.remove(id)
}

pub data Summary {
  key id: Text,
  name: Text,
  old_name: Text,
  new_name: Text,
  range: Range,
  is_paused: Bool,
  search_count: Int,
  judged_count: Int,
  ad_count: Int,
  author: Text,
  entered_at: Moment,
}

export query list(analyst: Staff, db: State) -> List<Summary> {
  claim if db.was_made_reviewer(analyst.id) { fails or result.is_empty() } else { succeeds }
  claim if succeeds {
    every id: Text {
      db.studies.has(id) == any summary in result { summary.id == id }
    }
  }

  claim fails or every summary in result {
    summary.range == scoring.study_range(db.saved_searches(summary.id))
  }

  access.studies(db, analyst).map(((id, study)) => {
    summary_of(db, analyst, id, study, access.searches(db, analyst, study))
  })
}

fn summary_of(
  db: State,
  analyst: Staff,
  id: Str,
  study: Study,
  searches: [List<Entry>],
) -> Summary {
  Rankings { old_name, new_name, .. } = access.rankings(db, analyst, study.search_ids[0])
  Summary {
    id,
    name: study.name,
    old_name,
    new_name,
    range: scoring.study_range(searches),
    is_paused: db.paused_studies.has(id),
    search_count: searches.size,
    judged_count: searches.sum(search => scoring.judged_count(search)),
    ad_count: searches.sum(search => search.size),
    author: account.name_of(db, study.author_id),
    entered_at: study.entered_at,
  }
}

// One of a study's searches. `id` is its contest's.
pub data SearchSummary {
  key id: Text,
  search: Text,
  range: Range,
  progress: Progress,
  judged_count: Int,
  ad_count: Int,
}

spec fn is_true_of(listed: SearchSummary, db: State) -> Bool {
  listed.range == scoring.range(db.saved_entries(listed.id))
    and (listed.progress is :with_reviewers) == (db.ad_on_offer(listed.id) is not none)
}

// `searches` begins with the best for the old method.
pub data Overview {
  summary: Summary,
  may_manage: Bool,
  old_score: Int,
  new_score: Int,
  first_range: Range,
  searches: List<SearchSummary>,
}

export query get(analyst: Staff, db: State, id: Text) -> Overview {
  spec saved = db.saved_searches(id)
  claim succeeds == (db.studies.has(id) and not db.was_made_reviewer(analyst.id))
  claim if succeeds {
    result.summary.range == scoring.study_range(saved)
      and result.old_score == saved.sum(search => scoring.score(search, :old_method))
      and result.new_score == saved.sum(search => scoring.score(search, :new_method))
  }

  claim fails or every listed in result.searches { is_true_of(listed, db) }
  claim if succeeds and db.studies.row(id) is some(saved_study) {
    result.searches.size == saved_study.search_ids.size
      and every search_id in saved_study.search_ids {
        any listed in result.searches { listed.id == search_id }
      }
  }

  study = access.study(db, analyst, id)
  searches = access.searches(db, analyst, study)
  listed = search_summaries(db, analyst, id, study, searches)
  unjudged = searches.map(search => search.map(entry => Entry { ..entry, verdict: none }))
  Overview {
    summary: summary_of(db, analyst, id, study, searches),
    may_manage: access.may_manage(analyst.id, analyst.role, study.author_id),
    old_score: searches.sum(search => scoring.score(search, :old_method)),
    new_score: searches.sum(search => scoring.score(search, :new_method)),
    first_range: scoring.study_range(unjudged),
    searches: listed.sorted_by(it => (it.range.low + it.range.high, unicode.name_key(it.search))),
  }
}

fn search_summaries(
  db: State,
  analyst: Staff,
  id: Str,
  study: Study,
  searches: [List<Entry>],
) -> List<SearchSummary> {
  proved require db.studies.row(id) == study and searches == db.saved_searches(id)
  claim result.size == study.search_ids.size
  claim every at in 0..result.size { result[at].id == study.search_ids[at] }
  claim every listed in result { is_true_of(listed, db) }

  (gap, is_paused) = (scoring.widest_open_gap(searches), db.paused_studies.has(id))
  List.filled_by(searches.size, at => SearchSummary {
    id: study.search_ids[at],
    search: access.search(db, analyst, id, study, study.search_ids[at]).search,
    range: scoring.range(searches[at]),
    progress: scoring.progress(searches[at], gap, is_paused),
    judged_count: scoring.judged_count(searches[at]),
    ad_count: searches[at].size,
  })
}
