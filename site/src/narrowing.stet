// A contest's verdicts in order, each with the range that it left, and then the ad that's on offer.
import widgets/relative_time { RelativeTime }
import ../../share/ads { Ad }
import ../../share/result_text { range_words }
import ../../share/scoring { Range, Verdict }
import ../../src/reports { Report }
import ./forecast
import ./range_bar { RangeBar }
import ./wording { VerdictBadge }

pub view Narrowing(report: Report) {
  <ol class="narrowing">
    <li>
      <div class="muted">"Before any verdict"</div>
      <Effect range={report.first_range} within={report.first_range}/>
    </li>
    for turn in report.turns {
      <li class="turn">
        <AdName ad={report.ads[turn.number]}>
          "Judged by {turn.reviewer} " <RelativeTime at={turn.saved_at} is_past={true}/>
        </AdName>
        <Effect range={turn.range} within={report.first_range}>
          <VerdictBadge verdict={turn.verdict}/>
        </Effect>
      </li>
    }
    if report.on_offer is some(number) { <OnOffer report={report} number={number}/> }
  </ol>
}

view OnOffer(report: Report, number: Int) {
  <li class="asking">
    <AdName ad={report.ads[number]}>
      "With reviewers now, and worth {report.entries[number].gap().with_noun("point", "points")}"
    </AdName>
    <div>
      for verdict in Verdict.all {
        <Effect
          range={forecast.range_after(report.entries, number, verdict)}
          within={report.first_range}
        >
          "If {verdict.name}"
        </Effect>
      }
    </div>
  </li>
}

view AdName(ad: Ad, children: view()) {
  <div>
    <b>{ad.title}</b>
    <span class="muted">" {ad.byline()}"</span>
    <small>children()</small>
  </div>
}

view Effect(range: Range, within: Range, children: view()) {
  <div class="effect">
    <span>children()</span>
    <RangeBar range={range} within={within}/>
    <span class="range">{range_words(range)}</span>
  </div>
}
