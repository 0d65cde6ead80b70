// How a table shows the result and the range of a contest, a study or a study's search.
import ../../share/result_text { range_words }
import ../../share/scoring { Range }
import ./range_bar { RangeBar }

pub view ResultBadge(range: Range, words: Str) {
  <span class="badge result {range.outcome().name}">{words}</span>
}

pub view RangeCell(range: Range, within: Range) {
  <div class="range">
    <RangeBar range={range} within={within}/>
    <small class="muted">{range_words(range)}</small>
  </div>
}
