// A saved contest as claims see it, read straight from its rows. None of this is ever run, so it
// can't show the rankings to anyone.
part of state

pub spec fn State.saved_rankings(self, id: Str) -> Rankings? {
  stored = try @rankings.row(id)
  stored.read(private_rows.read_as(analysts))
}

pub spec fn State.saved_placings(self, id: Str) -> [Placing] {
  if @saved_rankings(id) is some(rankings) { rankings.placings } else { [] }
}

// Each search's `saved_entries`, for a study.
pub spec fn State.saved_searches(self, study_id: Str) -> [List<Entry>] {
  study = @studies.row(study_id) else return []
  study.search_ids.map(id => @saved_entries(id))
}

// Each ad's saved places, with its saved verdict.
pub spec fn State.saved_entries(self, id: Str) -> [Entry] {
  placings = @saved_placings(id)
  range_list(0, placings.size).map(number => Entry {
    old_place: placings[number].old_place,
    new_place: placings[number].new_place,
    verdict: @judgments.row((id, number))?.verdict,
  })
}

// The range that decides a contest, which for a study's search is the study's.
pub spec fn State.deciding_range(self, id: Str) -> scoring.Range {
  study_id = @study_ids.row(id) else return scoring.range(@saved_entries(id))
  scoring.study_range(@saved_searches(study_id))
}

pub spec fn State.is_settled(self, id: Str) -> Bool { @deciding_range(id).outcome() is not :open }

// Whether a contest should have an ad on offer. A study's search does while the study is open and
// unpaused, and it has an unjudged ad whose gap is at least half of every unjudged gap there.
pub spec fn State.is_asking(self, id: Str) -> Bool {
  study_id = @study_ids.row(id)
    else return not @paused_at.has(id) and scoring.outcome(@saved_entries(id)) is :open
  searches = @saved_searches(study_id)
  not @paused_studies.has(study_id)
    and scoring.study_range(searches).outcome() is :open
    and any own in @saved_entries(id) {
      own.needs_verdict() and every search in searches {
        every other in search { other.verdict is not none or other.gap() <= 2 * own.gap() }
      }
    }
}
