// The analysts' list of every contest.
import icons { Icon }
import extra/data_table
import ../../share/scoring { Outcome, Range }
import ../../src/contests { Summary }
import ./layout { Shell }
import ./result_table { ResultTable, Row }
import ./wording { methods_words, outcome_words, result_words }

// Every bar is drawn to this scale, which is that of two rankings with no ad in common.
const widest_range = Range { low: -55, high: 55 }

view ContestsScreen() at "/contests" in Shell {
  live summaries = await Server.contests.list()

  <title>"Contests"</title>
  <header>
    <hgroup>
      <h1>"Contests"</h1>
      <p>"An old matching method against a new one, a search at a time."</p>
    </hgroup>
    <a class="button primary" href="/contests/new"><Icon name={icons.plus}/>"New contest"</a>
  </header>
  if @summaries.is_empty() { <NoContests/> } else { <ContestTable rows={@summaries.map(row_for)}/> }
}

view NoContests() {
  <div class="empty">
    <Icon name={icons.git_compare_arrows}/>
    <h2>"No contests yet"</h2>
    <p>
      <a href="/contests/new">"Enter a search"</a> " with each method's top ten, and have an admin "
      <a href="/people">"invite reviewers"</a>
      ". They'll be asked only about the ads that could settle it."
    </p>
  </div>
}

view ContestTable(rows: List<Row>) {
  live columns = [
    result_table.name_column("Search"),
    result_table.methods_column,
    result_table.result_column,
    result_table.range_column,
    result_table.judged_column,
    result_table.analyst_column,
    result_table.entered_column,
  ]
  live table = data_table.table(rows, row => row.id, @columns)

  <Tally rows={@table.matching_rows()}/>
  <ResultTable table={@table} label="Contests" section="contests" scale={widest_range}/>
}

// This counts only the rows that match, so a filter gives the score between two methods.
view Tally(rows: List<Row>) {
  <dl class="stats">
    for outcome in Outcome.all {
      <div>
        <dt>{outcome_words(outcome)}</dt>
        <dd class="count {outcome.name}">{rows.count(row => row.range.outcome() == outcome)}</dd>
      </div>
    }
    <div>
      <dt>"Ads judged"</dt>
      <dd>"{rows.sum(row => row.judged_count)} of {rows.sum(row => row.ad_count)}"</dd>
    </div>
  </dl>
}

fn row_for(summary: Summary) -> Row {
  Summary { id, search, range, judged_count, ad_count, author, entered_at, .. } = summary
  Row {
    id,
    name: search,
    methods: methods_words(summary.old_name, summary.new_name),
    result: result_words(range, summary.is_paused),
    range,
    judged_count,
    ad_count,
    author,
    entered_at,
  }
}
