// Draws a range of leads, with the old method's wins on the left and the new one's on the right.
import ../../share/result_text { range_words }
import ../../share/scoring { Range }

// A contest whose rankings barely differ would otherwise be drawn as if it were wide open.
const least_reach = 10

// Each lead is one unit wide, and `within` is the range that the whole track stands for.
pub view RangeBar(range: Range, within: Range) {
  reach = max(least_reach, max(-within.low, within.high))
  width = 2 * reach + 1

  <svg
    class="range-bar"
    viewBox="{-reach} 0 {width} 10"
    preserveAspectRatio="none"
    role="img"
    aria-label={range_words(range)}
  >
    <rect class="track" x={-reach} y="2" width={width} height="6"/>
    <Stretch side="old" low={range.low} high={min(range.high, -1)}/>
    <Stretch side="level" low={max(range.low, 0)} high={min(range.high, 0)}/>
    <Stretch side="new" low={max(range.low, 1)} high={range.high}/>
    <line x1="0.5" y1="0" x2="0.5" y2="10"/>
  </svg>
}

view Stretch(side: Literal, low: Int, high: Int) {
  if low <= high {
    <rect class="stretch {side}" x={low} y="2" width={high - low + 1} height="6"/>
  }
}
