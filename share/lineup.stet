// Joins two rankings into one set of ads, so that an ad in both gets just one verdict.
import ./ads { Ad, Part }
import ./ranking_reader { read_list }
import ./scoring { Entry, list_size, Method, Place }

// A ranking that gives a part on this many lines needs the other to give it too.
const most_lines = 6

// Where the two methods put one ad.
pub data Placing { old_place: Place?, new_place: Place? }

// Each method has exactly one ad in each of its ten places.
pub type Placings = List<Placing> where fills_each_place_once(it), "must fill each place once"

pub fn fills_each_place_once(placings: [Placing]) -> Bool {
  every_place = List.filled_by(list_size, at => at + 1)
  placings.filter_map(it => it.old_place.map(place => Int(place))).sorted() == every_place
    and placings.filter_map(it => it.new_place.map(place => Int(place))).sorted() == every_place
}

// `placings` has an item for each of `ads`. Those are in alphabetical order, and come out the same
// whichever ranking is called the old one, so they're safe to show to reviewers.
pub data Lineup { ads: List<Ad>, placings: Placings }

// What's wrong with one method's ranking, in words for the analyst.
pub data BadRanking { method: Method, message: Text }

// Whether `place` is the line that this ad is on in `ranking`, or none if it isn't there.
spec fn is_place_of(ad: Ad, place: Place?, ranking: [Ad]) -> Bool {
  line = place else return not has_ad(ranking, ad)
  line <= ranking.size and ranking[line - 1].identity() == ad.identity()
}

spec fn has_ad(listed: [Ad], ad: Ad) -> Bool {
  any other in listed { other.identity() == ad.identity() }
}

// Whether an ad's text is as it was typed. This treats both rankings alike, so the text can't say
// which of them it came from.
spec fn is_as_typed(ad: Ad, old_ads: [Ad], new_ads: [Ad]) -> Bool {
  if not has_ad(new_ads, ad) { return old_ads.has(ad) }
  if not has_ad(old_ads, ad) { return new_ads.has(ad) }
  any a in old_ads {
    any b in new_ads { is_merge_of(ad, a, b) }
  }
}

spec fn is_merge_of(ad: Ad, a: Ad, b: Ad) -> Bool {
  a.identity() == b.identity()
    and is_first_of(ad.title, a.title, b.title)
    and is_first_of(ad.employer, a.employer, b.employer)
    and is_first_of(ad.location, a.location, b.location)
    and (ad.summary == a.summary or ad.summary == b.summary)
    and (ad.summary == a.summary or a.summary.is_empty())
    and (ad.summary == b.summary or b.summary.is_empty())
}

spec fn is_first_of(kept: Str, a: Str, b: Str) -> Bool {
  (kept == a and a <= b) or (kept == b and b <= a)
}

// Whether `all_ads` has each ad of the two rankings once, in alphabetical order, and no others.
spec fn is_union(all_ads: [Ad], old_ads: [Ad], new_ads: [Ad]) -> Bool {
  every ad in old_ads { has_ad(all_ads, ad) }
    and every ad in new_ads { has_ad(all_ads, ad) }
    and every ad in all_ads { is_as_typed(ad, old_ads, new_ads) }
    and every at in 1..all_ads.size { all_ads[at - 1].identity() < all_ads[at].identity() }
}

// Whether these are just the ads of two top tens, each with the places that it has in them.
pub spec fn lines_up(all_ads: [Ad], placings: [Placing], old_ads: [Ad], new_ads: [Ad]) -> Bool {
  opaque

  old_ads.size == 10
    and new_ads.size == 10
    and is_union(all_ads, old_ads, new_ads)
    and placings.size == all_ads.size
    and every number in 0..all_ads.size {
      is_place_of(all_ads[number], placings[number].old_place, old_ads)
        and is_place_of(all_ads[number], placings[number].new_place, new_ads)
    }
}

// Whether one ranking has some part on most of its lines, and the other has it on none.
pub spec fn has_one_sided_part(old_ads: [Ad], new_ads: [Ad]) -> Bool {
  any part: Part {
    (old_count, new_count) =
      (old_ads.count(ad => ad.gives(part)), new_ads.count(ad => ad.gives(part)))
    (old_count > 5 and new_count == 0) or (new_count > 5 and old_count == 0)
  }
}

// Whether both methods returned every ad, so that nothing about an ad can point to one of them.
pub spec fn are_all_shared(placings: [Placing]) -> Bool {
  every placing in placings {
    placing.old_place is not none and placing.new_place is not none
  }
}

pub fn read(old_text: Str, new_text: Str) -> Lineup {
  claim if succeeds {
    lines_up(result.ads, result.placings, read_list(old_text), read_list(new_text))
  }

  claim if succeeds and has_one_sided_part(read_list(old_text), read_list(new_text)) {
    are_all_shared(result.placings)
  }

  join(read_top_ten(old_text, :old_method), read_top_ten(new_text, :new_method))
}

pub fn join(old_ads: [Ad], new_ads: [Ad]) -> Lineup {
  proved require old_ads.size == 10 and ads.are_different(old_ads)
  proved require new_ads.size == 10 and ads.are_different(new_ads)
  claim if succeeds { lines_up(result.ads, result.placings, old_ads, new_ads) }
  claim if succeeds and has_one_sided_part(old_ads, new_ads) { are_all_shared(result.placings) }

  all_ads = union(old_ads, new_ads)
  placings = all_ads.map(ad => Placing {
    old_place: place_of(ad, old_ads),
    new_place: place_of(ad, new_ads),
  })

  // An ad that's in both rankings can't point to either method.
  if placings.any(it => it.old_place is none or it.new_place is none) {
    check_parts(old_ads, new_ads)
  }

  Lineup {
    ads: all_ads,
    placings: Placings.of(placings) else panic("each list has ten different ads"),
  }
}

// A part that only one ranking gives would show reviewers its ads, or make two ads of one.
fn check_parts(old_ads: [Ad], new_ads: [Ad]) {
  claim fails == has_one_sided_part(old_ads, new_ads)

  for part in Part.all {
    old_count = old_ads.count(ad => ad.gives(part))
    new_count = new_ads.count(ad => ad.gives(part))
    if min(old_count, new_count) == 0 and max(old_count, new_count) >= most_lines {
      fail BadRanking {
        method: if old_count == 0 { :old_method } else { :new_method },
        message: "The other ranking has {part.plural}, and this one has none. Give them in both or in neither.",
      }
    }
  }
}

fn union(old_ads: [Ad], new_ads: [Ad]) -> List<Ad> {
  proved require ads.are_different(old_ads) and ads.are_different(new_ads)
  claim if succeeds { is_union(result, old_ads, new_ads) }

  var all_ads: List<Ad> = old_ads
  for done, ad in new_ads {
    invariant all_ads.size >= old_ads.size
    invariant every at in 0..old_ads.size { all_ads[at].identity() == old_ads[at].identity() }
    invariant every at in old_ads.size..all_ads.size { has_ad(new_ads[..done], all_ads[at]) }
    invariant every at in 0..done { has_ad(all_ads, new_ads[at]) }
    invariant ads.are_different(all_ads)
    invariant every kept in all_ads { is_as_typed(kept, old_ads, new_ads[..done]) }

    match position_of(ad, old_ads) {
      some(at) => all_ads[at] = merged(old_ads[at], ad)
      none => all_ads.push(ad)
    }
  }

  all_ads.sort_by(ad => ad.identity())
  all_ads
}

fn read_top_ten(text: Str, method: Method) -> List<Ad> {
  claim if succeeds {
    result == read_list(text) and result.size == 10 and ads.are_different(result)
  }

  listed = read_list(text) catch problem { fail BadRanking { method, message: problem.message } }

  if listed.size != list_size {
    fail BadRanking { method, message: "Enter ten ads, one on each line. This has {listed.size}." }
  }

  listed
}

fn position_of(ad: Ad, ranking: [Ad]) -> Size? {
  claim if result is some(at) {
    at < ranking.size and ranking[at].identity() == ad.identity()
  } else {
    not has_ad(ranking, ad)
  }

  identity = ad.identity()
  ranking.find_where(other => other.identity() == identity)
}

fn place_of(ad: Ad, ranking: [Ad]) -> Place? { Place.of(try position_of(ad, ranking) + 1) }

// An ad that's in both rankings needs its summary in only one. The spelling that's kept mustn't
// depend on which method it came from, so it's the one that sorts first.
fn merged(a: Ad, b: Ad) -> Ad {
  claim if succeeds and a.identity() == b.identity() {
    result.identity() == a.identity() and is_merge_of(result, a, b)
  }

  if a.summary != b.summary and not a.summary.is_empty() and not b.summary.is_empty() {
    fail BadRanking {
      method: :new_method,
      message: "“{b.title}” has a different summary in each ranking. Keep just one.",
    }
  }

  Ad {
    title: first_of(a.title, b.title),
    employer: first_of(a.employer, b.employer),
    location: first_of(a.location, b.location),
    summary: if a.summary.is_empty() { b.summary } else { a.summary },
  }
}

fn first_of(a: Str, b: Str) -> Text {
  if a < b { a } else { b }
}

pub fn Placing.with_verdict(self, verdict: scoring.Verdict?) -> Entry {
  Entry { old_place: @old_place, new_place: @new_place, verdict }
}
