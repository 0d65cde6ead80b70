// The analysts' list of every study.
import fields
import icons { Icon }
import extra/data_table { DataTable }
import widgets/relative_time { RelativeTime }
import ../../share/scoring { Range }
import ../../src/studies { Summary }
import ./layout { Shell }
import ./result_cells { RangeCell, ResultBadge }
import ./wording { methods_words, result_words }

// A study as the table sorts, searches and filters it.
data Row {
  id: Text,
  name: Text,
  methods: Text,
  result: Text,
  low: Int,
  high: Int,
  search_count: Int,
  author: Text,
  entered_at: Moment,
}

Row is fields.Fields

view StudiesScreen() at "/studies" in Shell {
  live summaries = await Server.studies.list()

  <title>"Studies"</title>
  <header>
    <hgroup>
      <h1>"Studies"</h1>
      <p>"An old matching method against a new one, over many searches at once."</p>
    </hgroup>
    <a class="button primary" href="/studies/new"><Icon name={icons.plus}/>"New study"</a>
  </header>
  if @summaries.is_empty() { <NoStudies/> } else { <StudyTable rows={@summaries.map(row_for)}/> }
}

view NoStudies() {
  <div class="empty">
    <Icon name={icons.layers}/>
    <h2>"No studies yet"</h2>
    <p>
      <a href="/studies/new">"Enter a file of searches"</a>
      ", and their margins will add up to one result."
    </p>
  </div>
}

view StudyTable(rows: List<Row>) {
  live columns = [
    data_table.column("name", "Study", cell_class: "wrap"),
    data_table.column("methods", "Methods", filter: true, cell_class: "wrap"),
    data_table.column("result", "Result", filter: true),
    data_table.column("range", "Possible outcomes", has_data: false),
    data_table.column("search_count", "Searches", searchable: false),
    data_table.column("author", "Analyst", filter: true),
    data_table.column("entered_at", "Entered", searchable: false),
  ]
  live table = data_table.table(rows, row => row.id, @columns)

  <DataTable table={@table} label="Studies">
    view cell(row, field) {
      match field {
        "name" => <a class="row-link" href="/studies/{row.id}"><b>{row.name}</b></a>
        "result" => <ResultBadge range={row.range()} words={row.result}/>
        // Studies differ too much in size to share a scale.
        "range" => <RangeCell range={row.range()} within={row.range()}/>
        "entered_at" => <RelativeTime at={row.entered_at} is_past={true}/>
        else => "{@table.cell_text(row, field)}"
      }
    }
  </DataTable>
}

fn Row.range(self) -> Range { Range { low: @low, high: @high } }

fn row_for(summary: Summary) -> Row {
  Summary { id, name, range, search_count, author, entered_at, .. } = summary
  Row {
    id,
    name,
    methods: methods_words(summary.old_name, summary.new_name),
    result: result_words(range, summary.is_paused),
    low: range.low,
    high: range.high,
    search_count,
    author,
    entered_at,
  }
}
