// Makes a study's searches from its file. The form runs this before sending, and the server again.
import unicode
import ./ads { Ad, Ranking }
import ./cleaning { looks_blank }
import ./lineup { BadRanking, Lineup }
import ./place_numbers { begins_with_place }
import ./scoring { fewest_searches, list_size, Method, most_searches }
import ./searches { Search, SeekerNote }
import ./study_rows { BadStudy, Problem, Row }

pub const max_bytes = 1_000_000

pub data ListedSearch { search: Search, note: SeekerNote, lineup: Lineup }

// The searches are in alphabetical order. Reviewers see that order, and the file's own might have
// come from the rankings, as when it's sorted by a score.
pub data Contents { searches: List<ListedSearch>, ignored_columns: List<Text> }

pub fn read(file: [u8]) -> Contents {
  claim if succeeds { 2 <= result.searches.size <= 100 }

  if file.size > max_bytes {
    fail study_rows.refusal("Keep it to {max_bytes.with_commas()} bytes.")
  }

  text = file.utf8() else fail study_rows.refusal("It isn't UTF-8 text. Save it as “CSV UTF-8”.")
  sheet = study_rows.read(text)
  groups = by_search(sheet.rows)

  var listed = List<ListedSearch>(), problems = List<Problem>()
  if not (fewest_searches <= groups.size <= most_searches) {
    needed: Text = "A study needs {fewest_searches} to {most_searches} searches."
    problems.push(study_rows.about_file("{needed} This has {groups.size.with_commas()}."))
  }

  for done, rows in groups {
    invariant not problems.is_empty() or (listed.size == done and 2 <= groups.size <= 100)

    search = search_from(rows) catch problem {
      problems.push(problem)
      continue
    }

    listed.push(search)
  }

  if not problems.is_empty() { fail BadStudy { problems } }
  Contents { searches: listed, ignored_columns: sheet.ignored_columns }
}

// Each search's rows, in the order that the file has them.
fn by_search(rows: [Row]) -> List<List<Row>> {
  var groups = Map<Text, List<Row>>()
  for row in rows {
    groups.get_or_insert(unicode.name_key(row.search), []).push(row)
  }

  groups.keys().sorted().map(key => groups[key])
}

fn search_from(rows: [Row]) -> ListedSearch {
  claim if succeeds {
    (old_ads, new_ads) = (ranking(rows, :old_method), ranking(rows, :new_method))
    lineup.lines_up(result.lineup.ads, result.lineup.placings, old_ads, new_ads)
      and (not lineup.has_one_sided_part(old_ads, new_ads)
        or lineup.are_all_shared(result.lineup.placings))
  }

  // Each method has a title that doesn't begin with its place.
  claim fails or every method: Method {
    any row in rows {
      row.method == method and not begins_with_place(row.ad.title, row.place)
    }
  }

  search = rows[0].search
  joined = lineup.join(ranking(rows, :old_method), ranking(rows, :new_method)) catch bad {
    fail about_ranking(search, bad.method, bad.message)
  }

  first_note = rows.first_where(row => not looks_blank(row.note))?.note else ""
  note = SeekerNote.of(first_note)
    else fail Problem { subject: "“{search}”", reason: "Keep the note to 500 characters." }
  for method in [Method.old_method, :new_method] {
    if rows.all(row => row.method != method or begins_with_place(row.ad.title, row.place)) {
      fail about_ranking(search, method, numbered_reason)
    }
  }

  ListedSearch { search, note, lineup: joined }
}

const numbered_reason =
  "These titles begin with their places, which reviewers would see. Take the numbers off."

fn about_ranking(search: Str, method: Method, reason: Str) -> Problem {
  side = if method is :old_method { "old" } else { "new" }
  Problem { subject: "“{search}”, {side} method", reason }
}

// One method's ads for a search, from first place to tenth.
fn ranking(rows: [Row], method: Method) -> List<Ad> {
  claim if succeeds { result.size == 10 and ads.are_different(result) }

  // No row is dropped or moved, and no ad is made up.
  claim fails or every row in rows {
    if row.method == method { result[row.place - 1] == row.ad }
  }

  claim fails or every at in 0..10 {
    any row in rows { row.method == method and row.place == at + 1 }
  }

  var ranked = Ranking()
  for place in 1..=list_size {
    invariant ranked.ads.size == place - 1 and ads.are_different(ranked.ads)
    invariant every row in rows {
      if row.method == method and row.place < place { ranked.ads[row.place - 1] == row.ad }
    }

    ad = ad_in_place(rows, method, place)
    ranked.add(ad) catch repeat { fail BadRanking { method, message: repeat.message } }
  }

  ranked.ads
}

fn ad_in_place(rows: [Row], method: Method, place: Int) -> Ad {
  found = rows.filter(row => row.method == method and row.place == place)
  if found.size == 1 { return found[0].ad }

  count: Text = if found.is_empty() { "no row" } else { "{found.size.with_commas()} rows" }
  fail BadRanking { method, message: "Place {place} has {count}. Give each place once." }
}
