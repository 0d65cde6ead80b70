// Brings the rows that earlier releases saved up to date. Nothing records that this has been done,
// so it runs at every start. It only adds dates or makes them earlier, so repeating it is harmless.
part of state

pub fn State.upgrade_rows(edit self) {
  @upgrade_deleted_searches()
  @upgrade_ad_dates()
}

// Earlier releases filed a deleted search under a key that kept its spacing.
fn State.upgrade_deleted_searches(edit self) {
  claim every search: Text {
    if (old @deleted_searches).row(search) is some(was) {
      @deleted_searches.row(search_key(search)) is some(since) and since <= was
    }
  }

  saved = @deleted_searches.all().to_list()
  for done, (search, known_since) in saved {
    invariant every at in 0..done {
      @deleted_searches.row(search_key(saved[at].0)) is some(since) and since <= saved[at].1
    }

    @date_deleted_search(search, known_since)
  }
}

// The first releases didn't date ads, and later ones kept an employer or a location that was blank.
fn State.upgrade_ad_dates(edit self) {
  for id in @contests.all().keys() {
    if @contests.get(id) is some(contest) { @date_ads(contest.ads, contest.entered_at) }
  }

  for ((title, employer, location), since) in @ad_dates.all().to_list() {
    @date_ad((title, emptied_if_blank(employer), emptied_if_blank(location)), since)
  }
}
