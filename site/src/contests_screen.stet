// The analysts' list of every contest.
import fields
import icons { Icon }
import extra/data_table { DataTable }
import widgets/relative_time { RelativeTime }
import ../../share/scoring { Outcome, Range }
import ../../src/contests { Summary }
import ./layout { Shell }
import ./result_cells { RangeCell, ResultBadge }
import ./wording { methods_words, outcome_words, result_words }

// A contest as the table sorts, searches and filters it.
data Row {
  id: Text,
  search: Text,
  methods: Text,
  result: Text,
  low: Int,
  high: Int,
  judged_count: Int,
  ad_count: Int,
  author: Text,
  entered_at: Moment,
}

Row is fields.Fields

// Every bar is drawn to this scale, which is that of two rankings with no ad in common.
const widest_range = Range { low: -55, high: 55 }

view ContestsScreen() at "/contests" in Shell {
  live summaries = await Server.contests.list()

  <title>"Contests"</title>
  <header>
    <hgroup>
      <h1>"Contests"</h1>
      <p>"An old matching method against a new one, a search at a time."</p>
    </hgroup>
    <a class="button primary" href="/contests/new"><Icon name={icons.plus}/>"New contest"</a>
  </header>
  if @summaries.is_empty() { <NoContests/> } else { <ContestTable rows={@summaries.map(row_for)}/> }
}

view NoContests() {
  <div class="empty">
    <Icon name={icons.git_compare_arrows}/>
    <h2>"No contests yet"</h2>
    <p>
      <a href="/contests/new">"Enter a search"</a> " with each method's top ten, and have an admin "
      <a href="/people">"invite reviewers"</a>
      ". They'll be asked only about the ads that could settle it."
    </p>
  </div>
}

view ContestTable(rows: List<Row>) {
  live columns = [
    data_table.column("search", "Search", cell_class: "wrap"),
    data_table.column("methods", "Methods", filter: true, cell_class: "wrap"),
    data_table.column("result", "Result", filter: true),
    data_table.column("range", "Possible outcomes", has_data: false),
    data_table.column("judged_count", "Judged", searchable: false),
    data_table.column("author", "Analyst", filter: true),
    data_table.column("entered_at", "Entered", searchable: false),
  ]
  live table = data_table.table(rows, row => row.id, @columns)

  <Tally rows={@table.matching_rows()}/>
  <DataTable table={@table} label="Contests">
    view cell(row, field) {
      match field {
        "search" => <a class="row-link" href="/contests/{row.id}"><b>{row.search}</b></a>
        "result" => <ResultBadge range={row.range()} words={row.result}/>
        "range" => <RangeCell range={row.range()} within={widest_range}/>
        "judged_count" => <span class="judged">"{row.judged_count} of {row.ad_count}"</span>
        "entered_at" => <RelativeTime at={row.entered_at} is_past={true}/>
        else => "{@table.cell_text(row, field)}"
      }
    }
  </DataTable>
}

// This counts only the rows that match, so a filter gives the score between two methods.
view Tally(rows: List<Row>) {
  <dl class="stats">
    for outcome in Outcome.all {
      <div>
        <dt>{outcome_words(outcome)}</dt>
        <dd class="count {outcome.name}">{rows.count(row => row.range().outcome() == outcome)}</dd>
      </div>
    }
    <div>
      <dt>"Ads judged"</dt>
      <dd>"{rows.sum(row => row.judged_count)} of {rows.sum(row => row.ad_count)}"</dd>
    </div>
  </dl>
}

fn Row.range(self) -> Range { Range { low: @low, high: @high } }

fn row_for(summary: Summary) -> Row {
  Summary { id, search, range, judged_count, ad_count, author, entered_at, .. } = summary
  Row {
    id,
    search,
    methods: methods_words(summary.old_name, summary.new_name),
    result: result_words(range, summary.is_paused),
    low: range.low,
    high: range.high,
    judged_count,
    ad_count,
    author,
    entered_at,
  }
}
