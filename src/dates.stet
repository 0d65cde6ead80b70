// The dates that keep a former analyst from judging rankings that they could have seen.
//
// Analysts see every contest, so nothing records who looked at what. Two dates are compared:
// - A person's `analyst_until` is when they were last made a reviewer, having been an analyst or an
//   admin. people.give_role saves it.
// - A contest's `known_since` is when its search or any one of its ads was first entered, in this
//   contest or another. It's worked out as the contest is entered, and never changes.
// They may judge the contest only if its date is the later of the two.
//
// Say that Ann sees "night nurse" on Monday, and is made a reviewer on Tuesday. On Wednesday
// someone enters that search with new ads, or a new search with one of Monday's ads. Either contest
// is known since Monday, so she's kept from it. One that's new throughout is known since Wednesday.
//
// Deleting a contest mustn't make what was in it new again. So every ad is dated in `ad_dates` as
// it's entered, and those rows stay. A search's date is the earliest `known_since` of its contests,
// even if that came from an ad, and is copied to `deleted_searches` when one is deleted.
// state_rules.stet lets these dates only become earlier, and `analyst_until` only later.
part of state

// Whether someone who is now a reviewer was an analyst while this search or any of its ads was
// there.
pub fn State.could_have_seen(self, user_id: Str, contest: Contest) -> Bool {
  @analyst_until.get(user_id) is some(until) and contest.known_since <= until
}

// ## Reading the dates

// The date for a contest that's entered now.
pub fn State.known_since(self, search: Str, ads: [Ad], now: Moment) -> Moment {
  spec search_date = @search_known_since(search, now)
  claim result <= search_date and every ad in ads { result <= @ad_known_since(ad, now) }
  claim result == search_date or any ad in ads { result == @ad_known_since(ad, now) }

  var earliest = @search_known_since(search, now)
  for ad in ads { earliest = min(earliest, @ad_known_since(ad, now)) }
  earliest
}

// When the analysts could first see this search, if it's entered now.
fn State.search_known_since(self, search: Str, now: Moment) -> Moment {
  spec wanted = search_key(search)
  claim result <= now
  claim if @deleted_searches.row(wanted) is some(since) { result <= since }
  claim every id: Text {
    if @contests.row(id) is some(other) and search_key(other.search) == wanted {
      result <= other.known_since
    }
  }

  // It's no earlier than it has to be, so a search that's new is dated now.
  claim result == now or @deleted_searches.row(wanted) == result or any id: Text {
    @contests.row(id) is some(other)
      and search_key(other.search) == wanted
      and other.known_since == result
  }

  key = search_key(search)
  var earliest = min(now, @deleted_searches.get(key) else now)
  for row in @contests.all_with_key(it => it.search, key) {
    invariant every id, other in @contests.rows_with(it => it.search, key) {
      earliest <= other.known_since or _rest.rows_left().get(id) == other
    }

    earliest = min(earliest, row.read(contest => contest.known_since))
  }

  earliest
}

// When the analysts could first see this ad, if it's entered now. They've always had the example.
fn State.ad_known_since(self, ad: Ad, now: Moment) -> Moment {
  spec saved = @ad_dates.row(ad.identity())
  claim if example.has_ad(ad.identity()) {
    result <= Moment.epoch()
  } else {
    result <= now and result <= (saved else now) and (result == now or saved == result)
  }

  identity = ad.identity()
  min(now, if example.has_ad(identity) { Moment.epoch() } else { @ad_dates.get(identity) else now })
}

// The `analyst_until` for someone who is demoted now. It's `now`, unless the clock has been set
// back and something that they could have seen is dated later.
pub fn State.latest_date(self, now: Moment) -> Moment {
  claim result >= now and @is_all_dated_by(result)
  claim if @is_all_dated_by(now) { result == now }

  dates = @contests.all().values().map(contest => contest.known_since)
    + @deleted_searches.all().values()
    + @ad_dates.all().values()
  max(now, dates.max() else now)
}

// Whether every contest, search and ad that has been entered is dated `moment` or earlier.
pub spec fn State.is_all_dated_by(self, moment: Moment) -> Bool {
  every id: Text {
    if @contests.row(id) is some(contest) { contest.known_since <= moment }
  }
    and every search: Text {
      if @deleted_searches.row(search) is some(since) { since <= moment }
    }
    and every ad: Identity {
      if @ad_dates.row(ad) is some(since) { since <= moment }
    }
}

// ## Recording them

pub fn State.date_ads(edit self, ads: [Ad], entered_at: Moment) {
  claim every ad in ads {
    @ad_dates.row(ad.identity()) is some(since) and since <= entered_at
  }

  claim every identity: Identity {
    is_kept((old @ad_dates).row(identity), @ad_dates.row(identity))
  }

  for ad in ads { @date_ad(ad.identity(), entered_at) }
}

fn State.date_ad(edit self, identity: Identity, entered_at: Moment) {
  if @ad_dates.get(identity) is some(since) and since <= entered_at { return }
  @ad_dates.put(identity, entered_at)
}

fn State.date_deleted_search(edit self, search: Str, known_since: Moment) {
  key = search_key(search)
  if @deleted_searches.get(key) is some(since) and since <= known_since { return }
  @deleted_searches.put(key, known_since)
}
