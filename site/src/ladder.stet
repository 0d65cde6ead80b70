// The two rankings side by side, with a line between the two places of each ad that's in both.
import icons { Icon }
import ../../share/ads { Ad }
import ../../share/scoring { Entry, Method, Place, Verdict }
import ./wording { method_class, method_word, verdict_word }

// `entries` has an item for each of `ads`, and `on_offer` is a position in them.
pub view Ladder(ads: [Ad], entries: [Entry], on_offer: Int? = none) {
  var hovered: Int? = none

  <div class="ladder" on.pointerleave={@hovered = none}>
    for method in Method.all {
      <div class="ranking {method_class(method)}">
        <h3>"{method_word(method)} method"</h3>
        <ol>
          for number in scoring.in_ranked_order(entries, method) {
            <Rung
              ad={ads[number]}
              entry={entries[number]}
              method={method}
              class.on-offer={on_offer == number}
              class.hovered={@hovered == number}
              on.pointerenter={@hovered = number}
            />
          }
        </ol>
      </div>
    }
    <svg viewBox="0 0 100 100" preserveAspectRatio="none" aria-hidden="true">
      for number, entry in entries key number {
        old_place = entry.old_place else continue
        new_place = entry.new_place else continue
        (from, to) = (height_of(old_place), height_of(new_place))
        <path
          d="M 0 {from} C 50 {from} 50 {to} 100 {to}"
          class={verdict_class(entry.verdict)}
          class.on-offer={on_offer == number}
          class.hovered={@hovered == number}
        />
      }
    </svg>
  </div>
}

view Rung(ad: Ad, entry: Entry, method: Method, ...li) {
  place = entry.place(method) else return

  <li
    class={verdict_class(entry.verdict)}
    data-tip={if not ad.summary.is_empty() { ad.summary }}
    tabindex={if not ad.summary.is_empty() { 0 }}
    ...
  >
    <span class="place">{place}</span>
    <div class="ad">
      <span class="title">{ad.title}</span>
      <small>{ad.byline()}</small>
    </div>
    if entry.old_place is none or entry.new_place is none {
      <span class="badge wide-only">"Only here"</span>
    }
    <span class="points">
      if entry.verdict is some(verdict) {
        <Icon name={if verdict is :suitable { icons.check } else { icons.x }}/>
        <span class="sr-only">"{verdict_word(verdict)}: "</span>
        {entry.earned(method)}
      } else {
        "0 or {scoring.points(place)}"
      }
    </span>
  </li>
}

// How far down the drawing the middle of a place's row is, out of 100.
fn height_of(place: Place) -> Int { place * 10 - 5 }

table verdict_class(verdict: Verdict?) -> Literal {
  some(:suitable)   => "suitable"
  some(:unsuitable) => "unsuitable"
  none              => "unjudged"
}
