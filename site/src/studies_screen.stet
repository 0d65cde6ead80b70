// The analysts' list of every study.
import icons { Icon }
import extra/data_table
import ../../src/studies { Summary }
import ./layout { Shell }
import ./result_table { ResultTable, Row }
import ./wording { methods_words, result_words }

view StudiesScreen() at "/studies" in Shell {
  live summaries = await Server.studies.list()

  <title>"Studies"</title>
  <header>
    <hgroup>
      <h1>"Studies"</h1>
      <p>"An old matching method against a new one, over many searches at once."</p>
    </hgroup>
    <a class="button primary" href="/studies/new"><Icon name={icons.plus}/>"New study"</a>
  </header>
  if @summaries.is_empty() { <NoStudies/> } else { <StudyTable rows={@summaries.map(row_for)}/> }
}

view NoStudies() {
  <div class="empty">
    <Icon name={icons.layers}/>
    <h2>"No studies yet"</h2>
    <p>
      <a href="/studies/new">"Enter a file of searches"</a>
      ", and their margins will add up to one result."
    </p>
  </div>
}

view StudyTable(rows: List<Row>) {
  live columns = [
    result_table.name_column("Study"),
    result_table.methods_column,
    result_table.result_column,
    result_table.range_column,
    result_table.searches_column,
    result_table.analyst_column,
    result_table.entered_column,
  ]
  live table = data_table.table(rows, row => row.id, @columns)

  // Studies differ too much in size to share a scale.
  <ResultTable table={@table} label="Studies" section="studies" scale={none}/>
}

fn row_for(summary: Summary) -> Row {
  Summary { id, name, range, search_count, author, entered_at, .. } = summary
  Row {
    id,
    name,
    methods: methods_words(summary.old_name, summary.new_name),
    result: result_words(range, summary.is_paused),
    range,
    search_count,
    author,
    entered_at,
  }
}
