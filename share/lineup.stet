// Joins two typed rankings into one set of ads, so that an ad in both gets just one verdict.
import ./ads { Ad }
import ./scoring { Entry, list_size, Method, Place }

// Where the two methods put one ad.
pub data Placing { old_place: Place?, new_place: Place? }

// Each method has exactly one ad in each of its ten places.
pub type Placings = List<Placing> where fills_each_place_once(it), "must fill each place once"

pub fn fills_each_place_once(placings: [Placing]) -> Bool {
  every_place = List.filled_by(list_size, at => at + 1)
  placings.filter_map(it => it.old_place.map(place => Int(place))).sorted() == every_place
    and placings.filter_map(it => it.new_place.map(place => Int(place))).sorted() == every_place
}

// `placings` has an item for each of `ads`. Those are in alphabetical order, and come out the same
// whichever ranking is called the old one, so they're safe to show to reviewers.
pub data Lineup { ads: List<Ad>, placings: Placings }

// What's wrong with one method's ranking, in words for the analyst.
pub data BadRanking { method: Method, message: Text }

pub fn read(old_text: Str, new_text: Str) -> Lineup {
  (old_ads, new_ads) = (read_top_ten(old_text, :old_method), read_top_ten(new_text, :new_method))
  var all_ads = copy old_ads
  for ad in new_ads {
    match position_of(ad, old_ads) {
      some(at) => all_ads[at] = merged(old_ads[at], ad)
      none => all_ads.push(ad)
    }
  }

  all_ads.sort_by(ad => ad.identity())
  placings = all_ads.map(ad => Placing {
    old_place: place_of(ad, old_ads),
    new_place: place_of(ad, new_ads),
  })

  Lineup {
    ads: all_ads,
    placings: Placings.of(placings) else panic("each list has ten different ads"),
  }
}

fn read_top_ten(text: Str, method: Method) -> List<Ad> {
  listed = ads.read_list(text) catch problem {
    fail BadRanking { method, message: problem.message }
  }

  if listed.size != list_size {
    fail BadRanking { method, message: "Enter ten ads, one on each line. This has {listed.size}." }
  }

  listed
}

fn position_of(ad: Ad, ranking: [Ad]) -> Size? {
  identity = ad.identity()
  ranking.find_where(other => other.identity() == identity)
}

fn place_of(ad: Ad, ranking: [Ad]) -> Place? { Place.of(try position_of(ad, ranking) + 1) }

// An ad that's in both rankings needs its summary in only one. The spelling that's kept mustn't
// depend on which method it came from, so it's the one that sorts first.
fn merged(a: Ad, b: Ad) -> Ad {
  if a.summary != b.summary and not a.summary.is_empty() and not b.summary.is_empty() {
    fail BadRanking {
      method: :new_method,
      message: "“{b.title}” has a different summary in each ranking. Keep just one.",
    }
  }

  Ad {
    title: first_of(a.title, b.title),
    employer: first_of(a.employer, b.employer),
    location: first_of(a.location, b.location),
    summary: if a.summary.is_empty() { b.summary } else { a.summary },
  }
}

fn first_of(a: Str, b: Str) -> Text {
  if a < b { a } else { b }
}

pub fn Placing.with_verdict(self, verdict: scoring.Verdict?) -> Entry {
  Entry { old_place: @old_place, new_place: @new_place, verdict }
}
