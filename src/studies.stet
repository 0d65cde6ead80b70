// What analysts do with studies. Each search is saved as a contest, which is all that reviewers
// see.
import calls
import server/backend { Staff, Tx }
import server/private_rows { Private }
import ../share/scoring { Range }
import ../share/study_file { ListedSearch }
import ../share/study_rows { Problem }
import ./access
import ./account
import ./state { Contest, MethodName, Rankings, SearchIds, State, Study, StudyName }

pub data Names { name: StudyName, old_name: MethodName = "", new_name: MethodName = "" }

// Returns the new study's id.
export mutation enter(
  _analyst: Staff,
  edit db: State,
  edit tx: Tx,
  names: Names,
  file: calls.Upload<1_000_000>,
) -> Text {
  listed = study_file.read(file.bytes) catch bad {
    fail calls.invalid(refusal_words(bad.problems), field: "file")
  }

  Names { name, old_name, new_name } = names
  contests = listed.map(it => contest_for(it, db, tx))
  id = tx.new_id()
  var search_ids = List<Text>()
  for at, contest in contests {
    search_id = tx.new_id()
    rankings = Rankings { old_name, new_name, placings: listed[at].lineup.placings }
    db.date_ads(contest.ads, tx.now)
    db.contests.insert(search_id, contest)
    db.rankings.insert(search_id, Private(state.analysts, rankings))
    db.study_ids.insert(search_id, id)
    search_ids.push(search_id)
  }

  db.studies.insert(id, Study {
    name,
    search_ids: SearchIds.of(search_ids) else panic("a file has 2 to 100 searches"),
    author_id: tx.user_id,
    entered_at: tx.now,
  })

  id
}

fn contest_for(listed: ListedSearch, db: State, tx: Tx) -> Contest {
  Contest {
    search: listed.search,
    note: listed.note,
    ads: listed.lineup.ads,
    author_id: tx.user_id,
    entered_at: tx.now,
    known_since: db.known_since(listed.search, listed.lineup.ads, tx.now),
  }
}

// The form lists every problem before it sends a file, so this spells out just the first.
fn refusal_words(problems: [Problem]) -> Text {
  first: Text = "{problems[0].subject}: {problems[0].reason}"
  if problems.size == 1 { return first }
  "{first} That's the first of {problems.size.with_commas()} problems."
}

pub data Summary {
  key id: Text,
  name: Text,
  old_name: Text,
  new_name: Text,
  range: Range,
  search_count: Int,
  judged_count: Int,
  ad_count: Int,
  author: Text,
  entered_at: Moment,
}

export query list(analyst: Staff, db: State) -> List<Summary> {
  claim if db.was_made_reviewer(analyst.id) { fails or result.is_empty() } else { succeeds }
  claim if succeeds {
    every id: Text {
      db.studies.has(id) == any summary in result { summary.id == id }
    }
  }

  claim fails or every summary in result {
    summary.range == scoring.study_range(db.saved_searches(summary.id))
  }

  access.studies(db, analyst).map(((id, study)) => summary_of(db, analyst, id, study))
}

fn summary_of(db: State, analyst: Staff, id: Str, study: Study) -> Summary {
  searches = access.searches(db, analyst, study)
  Rankings { old_name, new_name, .. } = access.rankings(db, analyst, study.search_ids[0])
  Summary {
    id,
    name: study.name,
    old_name,
    new_name,
    range: scoring.study_range(searches),
    search_count: searches.size,
    judged_count: searches.sum(search => search.count(entry => entry.verdict is not none)),
    ad_count: searches.sum(search => search.size),
    author: account.name_of(db, study.author_id),
    entered_at: study.entered_at,
  }
}
