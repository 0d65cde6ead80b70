// What the server saves. Rows are held in memory, and each change is synced to a log on disk before
// the reply is sent. state_rules.stet says how they may change.
part dates
part offers
part saved_contests
part state_rules
part upgrade

import server/members
import server/private_rows { Private }
import server/saved_state
import server/store
import ../share/ads { Ad, Identity }
import ../share/cleaning { emptied_if_blank }
import ../share/lineup { Placing, Placings }
import ../share/scoring { Entry, fewest_searches, most_searches, Verdict }
import ../share/searches { Search, search_key, SeekerNote }
import ./example
import ./roles { Role }

// A form shows the message that follows each `where`.
pub type UserName = Text
  where not it.is_blank() and it.char_count() <= 100, "Enter a name of up to 100 characters."

pub type MethodName = Text where it.char_count() <= 40, "Keep the name to 40 characters."

pub type StudyName = Text
  where not it.is_blank() and it.char_count() <= 120, "Enter a name of up to 120 characters."

// Nothing here says which method returned an ad. An ad's number is its position in `ads`.
pub data Contest {
  search: Search,
  note: SeekerNote,
  ads: List<Ad>,
  author_id: Text,
  entered_at: Moment,
  // When the analysts could first see this search or any of these ads. See dates.stet.
  known_since: Moment,
}

pub data ContestIndexes { search: store.Index<Text> }

pub ContestIndexes is store.Indexes<Text, Contest> {
  fn add_keys(edit self, _id: Text, contest: Contest) { @search.add(search_key(contest.search)) }
}

// What reviewers must never see. `placings` has an item for each of the contest's ads.
pub data Rankings { old_name: MethodName, new_name: MethodName, placings: Placings }

// Each of a study's searches is saved as a contest, and these are their ids.
pub type SearchIds = List<Text> where fewest_searches <= it.size <= most_searches

// Its methods' names are in each search's rankings.
pub data Study { name: StudyName, search_ids: SearchIds, author_id: Text, entered_at: Moment }

// The analysts share all rankings, so this is the owner of each private row.
pub const analysts = "analysts"

// A saved verdict. `turn` counts a contest's verdicts from 1.
pub data Judgment { verdict: Verdict, reviewer_id: Text, turn: Int, saved_at: Moment }

// A contest's id and an ad's number, so an ad has room for only one verdict.
pub type AdKey = (Text, Int)

pub data JudgmentIndexes { reviewer: store.Index<(Text, Moment)> }

pub JudgmentIndexes is store.Indexes<AdKey, Judgment> {
  fn add_keys(edit self, _key: AdKey, judgment: Judgment) {
    @reviewer.add((judgment.reviewer_id, judgment.saved_at))
  }
}

pub type State {
  // By user id. These are what reports show, and not email addresses.
  pub names: store.Table<Text, UserName> = store.Table(),
  // By user id, the role that each person was last given. A request has the role that its caller
  // had when it began, which may be out of date by the time that it has all arrived.
  pub given_roles: store.Table<Text, Role> = store.Table(),
  // By user id, when each former analyst last lost sight of the rankings.
  pub analyst_until: store.Table<Text, Moment> = store.Table(),
  // By user id, the admin who last sent their invitation. Earlier releases didn't record it.
  pub inviters: store.Table<Text, Text> = store.Table(),
  // by id
  pub contests: store.Table<Text, Contest, store.InMemory, ContestIndexes> = store.Table(),
  // By `search_key`, the `known_since` that outlasts a deleted contest.
  pub deleted_searches: store.Table<Text, Moment> = store.Table(),
  // By `identity`, when each ad was first entered, even if that contest has been deleted.
  pub ad_dates: store.Table<Identity, Moment> = store.Table(),
  pub rankings: store.Table<Text, Private<Rankings>> = store.Table(),  // by contest id
  pub paused_at: store.Table<Text, Moment> = store.Table(),  // by contest id, while it's paused
  pub judgments: store.Table<AdKey, Judgment, store.InMemory, JudgmentIndexes> = store.Table(),
  pub studies: store.Table<Text, Study> = store.Table(),  // by id
  // By contest id, the study that it's a search of, if any.
  pub study_ids: store.Table<Text, Text> = store.Table(),
  pub paused_studies: store.Table<Text, Moment> = store.Table(),  // by id, while it's paused
}

pub State is store.Tables

// A contest's placings, each with the verdict on its ad.
pub fn State.entries(self, contest_id: Str, placings: [Placing]) -> List<Entry> {
  claim result.size == placings.size
  claim every number in 0..placings.size {
    result[number] == placings[number].with_verdict(@judgments.row((contest_id, number))?.verdict)
  }

  claim if placings == @saved_placings(contest_id) { result == @saved_entries(contest_id) }

  List.filled_by(placings.size, number => {
    placings[number].with_verdict(@judgments.get((contest_id, number))?.verdict)
  })
}

// A study's search is paused with its study.
pub fn State.is_paused(self, contest_id: Str) -> Bool {
  study_id = @study_ids.get(contest_id) else return @paused_at.has(contest_id)
  @paused_studies.has(study_id)
}

// The row for a contest, or a study's search, that this change's caller enters.
pub fn State.new_contest(
  self,
  tx: saved_state.Tx,
  take search: Search,
  take note: SeekerNote,
  take ads: List<Ad>,
) -> Contest {
  known_since = @known_since(search, ads, tx.now)
  Contest { search, note, ads, author_id: tx.user_id, entered_at: tx.now, known_since }
}

pub fn State.insert_contest(edit self, id: Str, take contest: Contest, take rankings: Rankings) {
  @contests.insert(id, contest)
  @rankings.insert(id, Private(analysts, rankings))
}

pub fn State.delete_contest(edit self, id: Str, contest: Contest) {
  // Its rankings have been seen, so the search mustn't count as new if it's entered again.
  @date_deleted_search(contest.search, contest.known_since)

  @contests.remove(id)
  @rankings.remove(id)
  @paused_at.remove(id)
}

pub fn State.was_made_staff(self, user_id: Str) -> Bool {
  @given_roles.get(user_id) is some(:analyst | :admin)
}

pub fn State.was_made_reviewer(self, user_id: Str) -> Bool {
  @given_roles.get(user_id) is some(:reviewer)
}

pub const database = saved_state.Database<State>.new()

// Users sign in with an email address that they've shown is theirs. Their session is in a cookie.
pub const store_options: saved_state.Options = saved_state.Options {
  members: members.Options {
    token_transport: :cookie,
    names: :confirmed_emails,
    // Any admin can demote or disable the rest, so that one who leaves can be removed.
    top_role: Role.admin.rank(),
  },
}
