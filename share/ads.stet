// What a job ad is, and when two are the same.
import unicode
import ./cleaning { looks_blank }

pub data Ad { title: Text, employer: Text = "", location: Text = "", summary: Text = "" }

pub type Identity = (Text, Text, Text)

// The parts that a line may leave out, in the order that they're typed.
pub table Part | plural: Str {
  employer     | "employers"
  location     | "locations"
  summary      | "summaries"
}

// Why a typed line or a study's row is refused, in words for the analyst.
pub data BadLine { message: Text }

const max_heading_length = 120
const max_summary_length = 1_000

// Two lines are the same ad if these are equal. Ads are put in order by it too.
pub fn Ad.identity(self) -> Identity {
  (unicode.name_key(@title), unicode.name_key(@employer), unicode.name_key(@location))
}

// The claims about rankings call `identity` too, so this says what it has to mean.
pub proof fn only_the_summary_may_differ(a: Ad, b: Ad) {
  claim (a.identity() == b.identity())
    == (are_alike(a.title, b.title)
      and are_alike(a.employer, b.employer)
      and are_alike(a.location, b.location))
}

spec fn are_alike(a: Str, b: Str) -> Bool { unicode.name_key(a) == unicode.name_key(b) }

// The employer and the location, or whichever of them there is.
pub fn Ad.byline(self) -> Text {
  [@employer, @location].filter(part => not part.is_empty()).join(" · ")
}

pub fn Ad.gives(self, part: Part) -> Bool {
  match part {
    :employer => not looks_blank(@employer)
    :location => not looks_blank(@location)
    :summary => not looks_blank(@summary)
  }
}

pub spec fn are_different(ads: [Ad]) -> Bool {
  every later in 0..ads.size {
    every earlier in 0..later { ads[earlier].identity() != ads[later].identity() }
  }
}

// Refuses an ad that has no title, or has a part that's too long.
pub fn check_valid(ad: Ad, place: Int) {
  if looks_blank(ad.title) { fail BadLine { message: "Ad {place} has no title." } }

  if [ad.title, ad.employer, ad.location].any(part => part.char_count() > max_heading_length) {
    fail BadLine {
      message: "Keep ad {place}'s title, employer and location to {max_heading_length} characters each.",
    }
  }

  if ad.summary.char_count() > max_summary_length {
    fail BadLine {
      message: "Keep ad {place}'s summary to {max_summary_length.with_commas()} characters.",
    }
  }
}

// A ranking that's being put together from its first place down, which refuses a repeated ad.
pub type Ranking { pub readonly ads: List<Ad>, places: Map<Identity, Int> }
  claim are_different(@ads) and every ad in @ads { @places.has(ad.identity()) }

pub fn Ranking.new() -> Ranking { Ranking { ads: [], places: Map() } }

pub fn Ranking.add(edit self, take ad: Ad) {
  claim if succeeds { @ads == old @ads + [ad] }

  (identity, place) = (ad.identity(), @ads.size + 1)
  if @places.get(identity) is some(earlier) {
    fail BadLine { message: "Ads {earlier} and {place} are the same ad." }
  }

  @places[identity] = place
  @ads.push(ad)
}
