// Which ad is on offer in each contest. It's all that reviewers learn from the rankings.
part of state

// The number of the ad that reviewers are asked about.
pub fn State.ad_on_offer(self, contest_id: Str) -> Size? {
  claim (result is not none) == @is_asking(contest_id)
  claim if result is some(number) {
    scoring.is_first_of_widest(@saved_entries(contest_id), number)
  }

  if @study_ids.get(contest_id) is some(study_id) {
    return scoring.next_in_study(@read_entries(contest_id), @study_gap(study_id))
  }

  if @paused_at.has(contest_id) { return none }
  scoring.next_to_judge(@read_entries(contest_id))
}

pub fn State.is_on_offer(self, contest_id: Str, number: Int) -> Bool {
  @ad_on_offer(contest_id) is some(offered) and offered == number
}

// The ids of the contests that have an ad on offer. This reads each study once, where
// `ad_on_offer` would read it again for each of its searches.
pub fn State.contests_asking(self) -> Set<Text> {
  claim every id: Text {
    result.has(id) == (@contests.has(id) and @ad_on_offer(id) is not none)
  }

  gaps = Map.of(@studies.all().keys(), id => (id, @study_gap(id)))
  Set.of(@contests.all().keys().filter(id => {
    study_id = @study_ids.get(id) else return @ad_on_offer(id) is not none
    scoring.next_in_study(@read_entries(id), gaps[study_id]) is not none
  }))
}

// Whether no ad is on offer in a contest, or in the whole study that it's a search of.
pub fn State.has_stopped_asking(self, contest_id: Str) -> Bool {
  claim result == (@is_paused(contest_id) or @is_settled(contest_id))

  study_id = @study_ids.get(contest_id) else return @ad_on_offer(contest_id) is none
  @study_gap(study_id) is none
}

// The gap that a study's searches are measured against, or none if it asks about nothing.
fn State.study_gap(self, study_id: Str) -> Int? {
  if @paused_studies.has(study_id) { return none }

  study = try @studies.get(study_id)
  scoring.widest_open_gap(study.search_ids.map(id => @read_entries(id)))
}

// main.stet keeps this for working out what's on offer.
fn State.read_entries(self, contest_id: Str) -> List<Entry> {
  claim result == @saved_entries(contest_id)

  stored = @rankings.get(contest_id) else return []
  rankings = stored.read(private_rows.read_as(analysts)) else return []
  @entries(contest_id, rankings.placings)
}
