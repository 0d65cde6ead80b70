// The top of a report or a study: the result so far, the scores, and the range of possible
// outcomes.
import icons { Icon }
import ../../share/result_text { headline, judged_words, lead_words, settled_words }
import ../../share/scoring { Method, Progress, Range }
import ../../src/reports { Report }
import ./forecast
import ./range_bar { RangeBar }
import ./wording { method_class, method_word }

// A method's name, and what it has earned so far.
pub data Side { name: Text, score: Int }

pub view Standing(report: Report) {
  <Scoreboard
    old_side={Side { name: report.old_name, score: scoring.score(report.entries, :old_method) }}
    new_side={Side { name: report.new_name, score: scoring.score(report.entries, :new_method) }}
    range={scoring.range(report.entries)}
    first_range={report.first_range}
    is_paused={report.is_paused}
    caption={explanation(report)}
  />
}

pub view Scoreboard(
  old_side: Side,
  new_side: Side,
  range: Range,
  first_range: Range,
  is_paused: Bool,
  caption: Str,
) {
  <div class="card standing">
    <Score method={:old_method} side={old_side}/>
    <div class="result" role="status">
      <h2 class.old={range.outcome() is :old_wins} class.new={range.outcome() is :new_wins}>
        if range.outcome() is :old_wins | :new_wins { <Icon name={icons.trophy}/> }
        {headline(range, is_paused)}
      </h2>
      <p>{caption}</p>
    </div>
    <Score method={:new_method} side={new_side}/>
    <div class="outcomes">
      <div class="axis" aria-hidden="true">
        <span>"← Old wins"</span> <span>"Tie"</span> <span>"New wins →"</span>
      </div>
      <RangeBar range={range} within={first_range}/>
      <dl>
        <div><dt>"Best case for the old"</dt><dd>{lead_words(range.low)}</dd></div>
        <div><dt>"Best case for the new"</dt><dd>{lead_words(range.high)}</dd></div>
      </dl>
    </div>
  </div>
}

view Score(method: Method, side: Side) {
  <div class="score {method_class(method)}">
    <b>"{method_word(method)} method"</b>
    if not side.name.is_blank() { <span>{side.name}</span> }
    <strong>{side.score.with_commas()}</strong>
    <small>"points from judged ads"</small>
  </div>
}

fn explanation(report: Report) -> Text {
  judged = judged_words(report.turns.size, report.ads.size)
  if report.study is some(study) { return "{judged} {progress_sentence(study.progress)}" }
  if scoring.outcome(report.entries) is not :open { return "{judged} {settled_words}" }

  fewest = forecast.fewest_verdicts_left(report.entries)
  "{judged} It needs at least {fewest.with_noun("more verdict", "more verdicts")}."
}

// A study's search isn't judged until it has a winner, but for as long as the study needs it.
table progress_sentence(progress: Progress) -> Str {
  :with_reviewers => "It's with reviewers."
  :waiting        => "It's waiting while the study's wider gaps are judged."
  :paused         => "It's paused with its study."
  :not_needed     => "It's no longer needed."
}
