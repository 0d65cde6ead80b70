// A saved contest as claims see it, read straight from its rows. None of this is ever run, so it
// can't show the rankings to anyone.
part of state

pub spec fn State.saved_rankings(self, id: Str) -> Rankings? {
  stored = try @rankings.row(id)
  stored.read(private_rows.read_as(analysts))
}

pub spec fn State.saved_placings(self, id: Str) -> [Placing] {
  if @saved_rankings(id) is some(rankings) { rankings.placings } else { [] }
}

// Each ad's saved places, with its saved verdict.
pub spec fn State.saved_entries(self, id: Str) -> [Entry] {
  placings = @saved_placings(id)
  range_list(0, placings.size).map(number => Entry {
    old_place: placings[number].old_place,
    new_place: placings[number].new_place,
    verdict: @judgments.row((id, number))?.verdict,
  })
}
