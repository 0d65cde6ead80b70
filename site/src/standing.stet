// The top of a report: the result so far, the scores, and the range of possible outcomes.
import icons { Icon }
import ../../share/scoring { Entry, Method, Range }
import ../../src/reports { Report }
import ./forecast
import ./range_bar { RangeBar }
import ./wording { lead_words, method_class, method_word }

pub view Standing(report: Report) {
  range = scoring.range(report.entries)

  <div class="card standing">
    <Score method={:old_method} name={report.old_name} entries={report.entries}/>
    <div class="result" role="status">
      <h2 class.old={range.outcome() is :old_wins} class.new={range.outcome() is :new_wins}>
        if range.outcome() is :old_wins | :new_wins { <Icon name={icons.trophy}/> }
        {headline(range, report.is_paused)}
      </h2>
      <p>{explanation(report)}</p>
    </div>
    <Score method={:new_method} name={report.new_name} entries={report.entries}/>
    <div class="outcomes">
      <div class="axis" aria-hidden="true">
        <span>"← Old wins"</span> <span>"Tie"</span> <span>"New wins →"</span>
      </div>
      <RangeBar range={range} within={report.first_range}/>
      <dl>
        <div><dt>"Best case for the old"</dt><dd>{lead_words(range.low)}</dd></div>
        <div><dt>"Best case for the new"</dt><dd>{lead_words(range.high)}</dd></div>
      </dl>
    </div>
  </div>
}

view Score(method: Method, name: Str, entries: [Entry]) {
  <div class="score {method_class(method)}">
    <b>"{method_word(method)} method"</b>
    if not name.is_blank() { <span>{name}</span> }
    <strong>{scoring.score(entries, method)}</strong>
    <small>"points from judged ads"</small>
  </div>
}

fn headline(range: Range, is_paused: Bool) -> Text {
  match range.outcome() {
    :old_wins => "The old method wins"
    :new_wins => "The new method wins"
    :tie => "It's a tie"
    :open if is_paused => "Paused, with no winner"
    :open => "No winner yet"
  }
}

fn explanation(report: Report) -> Text {
  judged: Text = "{report.turns.size} of {report.ads.size} ads judged."
  if scoring.outcome(report.entries) is not :open {
    return "{judged} No further verdict could change the result."
  }

  fewest = forecast.fewest_verdicts_left(report.entries)
  "{judged} It needs at least {fewest.with_noun("more verdict", "more verdicts")}."
}
