// The contests and studies that scenes enter.
import calls
import server/scenarios { TestClient, anonymous }
import ../../share/ads { Ad }
import ../../share/sample_files { four }
import ../../share/sample_rankings { lettered, new_ranking, other_ten, the_ten, with_parts }
import ../../share/scoring { Entry }
import ../../share/searches { Search }
import ../contests { Proposal }
import ../reports
import ../state { StudyName }
import ../studies { Names }
import ./accounts { signed_in }

// ## The sample

// The contest that most scenes use. These are its ads in the order that they're offered, with the
// points that each adds to the new method's lead if it's suitable:
//   K +10, A -8, I +6, C -5, H -2, J -1
// B, D, E, F and G are in the same place in both. So the lead starts between -16 and +16.
pub fn sample(search: Search = "night nurse") -> Proposal {
  Proposal {
    search,
    old_name: "Keywords",
    new_name: "Vectors",
    old_ads: lettered("ABCDEFGHIJ"),
    new_ads: lettered("KBIDEFGCAH"),
  }
}

// The numbers of its first two ads on offer.
pub const ad_k = 10
pub const ad_a = 0

pub fn enter_sample(author: TestClient, search: Search = "night nurse") -> Text {
  author.send(Server.contests.enter(sample(search)))
}

// The sample with an employer after each title, so that its ads are in no other employer's contest.
pub fn sample_from(employer: Str, search: Search) -> Proposal {
  Proposal {
    ..sample(search),
    old_ads: with_parts(sample().old_ads, employer),
    new_ads: with_parts(sample().new_ads, employer),
  }
}

// Enters a contest that has no ad in common with those of other searches.
pub fn enter_unrelated(author: TestClient, search: Search) -> Text {
  author.send(Server.contests.enter(sample_from(search, search)))
}

// ## Contests of the ten titles

// The numbers of the two ads that matter in the ten against the other ten.
pub const baker = 0
pub const florist = 5

pub fn enter_contest(author: TestClient, search: Search, old_ads: Str, new_ads: Str) -> Text {
  author.send(Server.contests.enter(Proposal { search, old_ads, new_ads }))
}

// For a scene in which the author and the search don't matter.
pub fn enter_rankings(old_ads: Str, new_ads: Str) -> Text {
  enter_contest(signed_in("admin"), "jobs", old_ads, new_ads)
}

// Enters the ten against the other ten, all at this employer.
pub fn enter_at(author: TestClient, search: Search, employer: Str) -> Text {
  enter_contest(author, search, with_parts(the_ten, employer), with_parts(other_ten, employer))
}

// Enters a contest with the rankings of the search that it's `like`.
pub fn enter_like(author: TestClient, like: Str, search: Search) -> Text {
  enter_contest(author, search, the_ten, new_ranking(like))
}

// What was saved of a contest's rankings.
pub data Saved { ads: List<Ad>, entries: List<Entry> }

pub fn saved(id: Str) -> Saved {
  report = signed_in("admin").send(Server.reports.get(id))
  Saved { ads: report.ads, entries: report.entries }
}

// ## Studies

pub fn upload(file: Str) -> calls.Upload<1_000_000> {
  calls.Upload { client_file_name: "study.csv", client_content_type: "text/csv", bytes: file.bytes }
}

pub fn enter_study(author: TestClient, file: Str, name: StudyName = "Spring") -> Text {
  names = Names { name, old_name: "Keywords", new_name: "Vectors" }
  author.send(Server.studies.enter(names, upload(file)))
}

// two_worlds can't make up a file, so its scenes have their outsiders send one.
pub fn try_to_enter_study(reviewer: TestClient) {
  for outsider in [reviewer, anonymous()] { expect enter_study(outsider, four()) fails _ }
}

pub fn search_id(staff: TestClient, study_id: Str, search: Str) -> Text {
  listed = staff.send(Server.studies.get(study_id)).searches
  copy (listed.first_where(it => it.search == search) else panic("it isn't in the study")).id
}
