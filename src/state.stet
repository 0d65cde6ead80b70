// What the server saves. Rows are held in memory, and each change is synced to a log on disk before
// the reply is sent. state_rules.stet says how they may change.
part saved_contests
part state_rules

import server/members
import server/private_rows { Private }
import server/saved_state
import server/store
import ../share/ads { Ad, Identity }
import ../share/cleaning { emptied_if_blank }
import ../share/lineup { Placing, Placings }
import ../share/scoring { Entry, fewest_searches, most_searches, Verdict }
import ../share/searches { Search, search_key, SeekerNote }
import ./example
import ./roles { Role }

// A form shows the message that follows each `where`.
pub type UserName = Text
  where not it.is_blank() and it.char_count() <= 100, "Enter a name of up to 100 characters."

pub type MethodName = Text where it.char_count() <= 40, "Keep the name to 40 characters."

pub type StudyName = Text
  where not it.is_blank() and it.char_count() <= 120, "Enter a name of up to 120 characters."

// Nothing here says which method returned an ad. An ad's number is its position in `ads`.
pub data Contest {
  search: Search,
  note: SeekerNote,
  ads: List<Ad>,
  author_id: Text,
  entered_at: Moment,
  // When the analysts could first see this search or any of these ads. It's earlier for a copy.
  known_since: Moment,
}

pub data ContestIndexes { search: store.Index<Text> }

pub ContestIndexes is store.Indexes<Text, Contest> {
  fn add_keys(edit self, _id: Text, contest: Contest) { @search.add(search_key(contest.search)) }
}

// What reviewers must never see. `placings` has an item for each of the contest's ads.
pub data Rankings { old_name: MethodName, new_name: MethodName, placings: Placings }

// Each of a study's searches is saved as a contest, and these are their ids.
pub type SearchIds = List<Text> where fewest_searches <= it.size <= most_searches

// Its methods' names are in each search's rankings.
pub data Study { name: StudyName, search_ids: SearchIds, author_id: Text, entered_at: Moment }

// The analysts share all rankings, so this is the owner of each private row.
pub const analysts = "analysts"

// A saved verdict. `turn` counts a contest's verdicts from 1.
pub data Judgment { verdict: Verdict, reviewer_id: Text, turn: Int, saved_at: Moment }

// A contest's id and an ad's number, so an ad has room for only one verdict.
pub type AdKey = (Text, Int)

pub data JudgmentIndexes { reviewer: store.Index<(Text, Moment)> }

pub JudgmentIndexes is store.Indexes<AdKey, Judgment> {
  fn add_keys(edit self, _key: AdKey, judgment: Judgment) {
    @reviewer.add((judgment.reviewer_id, judgment.saved_at))
  }
}

pub type State {
  // By user id. These are what reports show, and not email addresses.
  pub names: store.Table<Text, UserName> = store.Table(),
  // By user id, the role that each person was last given. A request has the role that its caller
  // had when it began, which may be out of date by the time that it has all arrived.
  pub given_roles: store.Table<Text, Role> = store.Table(),
  // By user id, when each former analyst last lost sight of the rankings.
  pub analyst_until: store.Table<Text, Moment> = store.Table(),
  // By user id, the admin who last sent their invitation. Earlier releases didn't record it.
  pub inviters: store.Table<Text, Text> = store.Table(),
  // by id
  pub contests: store.Table<Text, Contest, store.InMemory, ContestIndexes> = store.Table(),
  // By `search_key`, the `known_since` that outlasts a deleted contest.
  pub deleted_searches: store.Table<Text, Moment> = store.Table(),
  // By `identity`, when each ad was first entered, even if that contest has been deleted.
  pub ad_dates: store.Table<Identity, Moment> = store.Table(),
  pub rankings: store.Table<Text, Private<Rankings>> = store.Table(),  // by contest id
  pub paused_at: store.Table<Text, Moment> = store.Table(),  // by contest id, while it's paused
  pub judgments: store.Table<AdKey, Judgment, store.InMemory, JudgmentIndexes> = store.Table(),
  pub studies: store.Table<Text, Study> = store.Table(),  // by id
  // By contest id, the study that it's a search of, if any.
  pub study_ids: store.Table<Text, Text> = store.Table(),
  pub paused_studies: store.Table<Text, Moment> = store.Table(),  // by id, while it's paused
}

pub State is store.Tables

// A contest's placings, each with the verdict on its ad.
pub fn State.entries(self, contest_id: Str, placings: [Placing]) -> List<Entry> {
  claim result.size == placings.size
  claim every number in 0..placings.size {
    result[number] == placings[number].with_verdict(@judgments.row((contest_id, number))?.verdict)
  }

  claim if placings == @saved_placings(contest_id) { result == @saved_entries(contest_id) }

  List.filled_by(placings.size, number => {
    placings[number].with_verdict(@judgments.get((contest_id, number))?.verdict)
  })
}

// The number of the ad that reviewers are asked about. It's all that they learn from the rankings.
pub fn State.ad_on_offer(self, contest_id: Str) -> Size? {
  claim (result is not none) == @is_asking(contest_id)
  claim if result is some(number) {
    scoring.is_first_of_widest(@saved_entries(contest_id), number)
  }

  if @study_ids.get(contest_id) is some(study_id) {
    return scoring.next_in_study(@read_entries(contest_id), @study_gap(study_id))
  }

  if @paused_at.has(contest_id) { return none }
  scoring.next_to_judge(@read_entries(contest_id))
}

// The ids of the contests that have an ad on offer. This reads each study once, where
// `ad_on_offer` would read it again for each of its searches.
pub fn State.contests_asking(self) -> Set<Text> {
  claim every id: Text {
    result.has(id) == (@contests.has(id) and @ad_on_offer(id) is not none)
  }

  gaps = Map.of(@studies.all().keys(), id => (id, @study_gap(id)))
  Set.of(@contests.all().keys().filter(id => {
    study_id = @study_ids.get(id) else return @ad_on_offer(id) is not none
    scoring.next_in_study(@read_entries(id), gaps[study_id]) is not none
  }))
}

// Whether no ad is on offer in a contest, or in the whole study that it's a search of.
pub fn State.has_stopped_asking(self, contest_id: Str) -> Bool {
  claim result == (@is_paused(contest_id) or @is_settled(contest_id))

  study_id = @study_ids.get(contest_id) else return @ad_on_offer(contest_id) is none
  @study_gap(study_id) is none
}

// The gap that a study's searches are measured against, or none if it asks about nothing.
fn State.study_gap(self, study_id: Str) -> Int? {
  if @paused_studies.has(study_id) { return none }

  study = try @studies.get(study_id)
  scoring.widest_open_gap(study.search_ids.map(id => @read_entries(id)))
}

// main.stet keeps this for working out what's on offer.
fn State.read_entries(self, contest_id: Str) -> List<Entry> {
  claim result == @saved_entries(contest_id)

  stored = @rankings.get(contest_id) else return []
  rankings = stored.read(private_rows.read_as(analysts)) else return []
  @entries(contest_id, rankings.placings)
}

// A study's search is paused with its study.
pub fn State.is_paused(self, contest_id: Str) -> Bool {
  study_id = @study_ids.get(contest_id) else return @paused_at.has(contest_id)
  @paused_studies.has(study_id)
}

pub fn State.is_on_offer(self, contest_id: Str, number: Int) -> Bool {
  @ad_on_offer(contest_id) is some(offered) and offered == number
}

// When the analysts could first see this search, if it's entered now.
fn State.search_known_since(self, search: Str, now: Moment) -> Moment {
  spec wanted = search_key(search)
  claim result <= now
  claim if @deleted_searches.row(wanted) is some(since) { result <= since }
  claim every id: Text {
    if @contests.row(id) is some(other) and search_key(other.search) == wanted {
      result <= other.known_since
    }
  }

  // It's no earlier than it has to be, so a search that's new is dated now.
  claim result == now or @deleted_searches.row(wanted) == result or any id: Text {
    @contests.row(id) is some(other)
      and search_key(other.search) == wanted
      and other.known_since == result
  }

  key = search_key(search)
  var earliest = min(now, @deleted_searches.get(key) else now)
  for row in @contests.all_with_key(it => it.search, key) {
    invariant every id, other in @contests.rows_with(it => it.search, key) {
      earliest <= other.known_since or _rest.rows_left().get(id) == other
    }

    earliest = min(earliest, row.read(contest => contest.known_since))
  }

  earliest
}

// When the analysts could first see this ad, if it's entered now. They've always had the example.
fn State.ad_known_since(self, ad: Ad, now: Moment) -> Moment {
  spec saved = @ad_dates.row(ad.identity())
  claim if example.has_ad(ad.identity()) {
    result <= Moment.epoch()
  } else {
    result <= now and result <= (saved else now) and (result == now or saved == result)
  }

  identity = ad.identity()
  min(now, if example.has_ad(identity) { Moment.epoch() } else { @ad_dates.get(identity) else now })
}

// The date for a contest that's entered now.
pub fn State.known_since(self, search: Str, ads: [Ad], now: Moment) -> Moment {
  spec search_date = @search_known_since(search, now)
  claim result <= search_date and every ad in ads { result <= @ad_known_since(ad, now) }
  claim result == search_date or any ad in ads { result == @ad_known_since(ad, now) }

  var earliest = @search_known_since(search, now)
  for ad in ads { earliest = min(earliest, @ad_known_since(ad, now)) }
  earliest
}

pub fn State.date_ads(edit self, ads: [Ad], entered_at: Moment) {
  claim every ad in ads {
    @ad_dates.row(ad.identity()) is some(since) and since <= entered_at
  }

  claim every identity: Identity {
    is_kept((old @ad_dates).row(identity), @ad_dates.row(identity))
  }

  for ad in ads { @date_ad(ad.identity(), entered_at) }
}

fn State.date_ad(edit self, identity: Identity, entered_at: Moment) {
  if @ad_dates.get(identity) is some(since) and since <= entered_at { return }
  @ad_dates.put(identity, entered_at)
}

pub fn State.delete_contest(edit self, id: Str, contest: Contest) {
  // Its rankings have been seen, so the search mustn't count as new if it's entered again.
  @date_deleted_search(contest.search, contest.known_since)

  @contests.remove(id)
  @rankings.remove(id)
  @paused_at.remove(id)
}

fn State.date_deleted_search(edit self, search: Str, known_since: Moment) {
  key = search_key(search)
  if @deleted_searches.get(key) is some(since) and since <= known_since { return }
  @deleted_searches.put(key, known_since)
}

// For the searches that an earlier release deleted, whose keys kept their spacing.
pub fn State.date_saved_searches(edit self) {
  claim every search: Text {
    if (old @deleted_searches).row(search) is some(was) {
      @deleted_searches.row(search_key(search)) is some(since) and since <= was
    }
  }

  saved = @deleted_searches.all().to_list()
  for done, (search, known_since) in saved {
    invariant every at in 0..done {
      @deleted_searches.row(search_key(saved[at].0)) is some(since) and since <= saved[at].1
    }

    @date_deleted_search(search, known_since)
  }
}

// For the ads that earlier releases saved. The first of those dated only their searches, and later
// ones kept an employer or a location that showed nothing.
pub fn State.date_saved_ads(edit self) {
  for id in @contests.all().keys() {
    if @contests.get(id) is some(contest) { @date_ads(contest.ads, contest.entered_at) }
  }

  for ((title, employer, location), since) in @ad_dates.all().to_list() {
    @date_ad((title, emptied_if_blank(employer), emptied_if_blank(location)), since)
  }
}

// Returns `now`, unless the clock has been set back and something is dated later.
pub fn State.latest_date(self, now: Moment) -> Moment {
  claim result >= now and @is_all_dated_by(result)
  claim if @is_all_dated_by(now) { result == now }

  dates = @contests.all().values().map(contest => contest.known_since)
    + @deleted_searches.all().values()
    + @ad_dates.all().values()
  max(now, dates.max() else now)
}

pub fn State.was_made_staff(self, user_id: Str) -> Bool {
  @given_roles.get(user_id) is some(:analyst | :admin)
}

pub fn State.was_made_reviewer(self, user_id: Str) -> Bool {
  @given_roles.get(user_id) is some(:reviewer)
}

// Whether someone who is now a reviewer was an analyst while this search or any of its ads was
// there.
pub fn State.could_have_seen(self, user_id: Str, contest: Contest) -> Bool {
  @analyst_until.get(user_id) is some(until) and contest.known_since <= until
}

pub const database = saved_state.Database<State>.new()

// Users sign in with an email address that they've shown is theirs. Their session is in a cookie.
pub const store_options: saved_state.Options = saved_state.Options {
  members: members.Options {
    token_transport: :cookie,
    names: :confirmed_emails,
    // Any admin can demote or disable the rest, so that one who leaves can be removed.
    top_role: Role.admin.rank(),
  },
}
