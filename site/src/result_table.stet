// The table that lists contests, studies, or a study's searches, each with its result and range.
import fields
import extra/data_table { DataTable }
import widgets/relative_time { RelativeTime }
import ../../share/result_text { range_words }
import ../../share/scoring { Range }
import ./range_bar { RangeBar }

// What the table sorts, searches and filters. A list leaves out the fields that it has no column
// for.
pub data Row {
  id: Text,
  name: Text,
  result: Text,
  range: Range,
  methods: Text = "",
  judged_count: Int = 0,
  ad_count: Int = 0,
  search_count: Int = 0,
  progress: Text = "",
  author: Text = "",
  entered_at: Moment? = none,
}

pub Row is fields.Fields

pub fn name_column(label: Str) -> data_table.Column {
  data_table.column("name", label, cell_class: "wrap")
}

pub const methods_column = data_table.column("methods", "Methods", filter: true, cell_class: "wrap")
pub const result_column = data_table.column("result", "Result", filter: true)
pub const range_column = data_table.column("range", "Possible outcomes", has_data: false)
pub const judged_column = data_table.column("judged_count", "Judged", searchable: false)
pub const searches_column = data_table.column("search_count", "Searches", searchable: false)
pub const status_column = data_table.column("progress", "Status", filter: true)
pub const analyst_column = data_table.column("author", "Analyst", filter: true)
pub const entered_column = data_table.column("entered_at", "Entered", searchable: false)

// Each row links to its id under `section`. Its bar is drawn to `scale`, or else to its own.
pub view ResultTable(table: data_table.table<Row>, label: Str, section: Str, scale: Range?) {
  <DataTable table={table} label={label}>
    view cell(row, field) {
      match field {
        "name" => <a class="row-link" href="/{section}/{row.id}"><b>{row.name}</b></a>
        "result" => <span class="badge result {row.range.outcome().name}">{row.result}</span>
        "range" => <div class="range">
          <RangeBar range={row.range} within={scale else row.range}/>
          <small class="muted">{range_words(row.range)}</small>
        </div>
        "judged_count" => <span class="judged">"{row.judged_count} of {row.ad_count}"</span>
        "progress" => <span class="progress">{row.progress}</span>
        "entered_at" => if row.entered_at is some(at) { <RelativeTime at={at} is_past={true}/> }
        else => "{table.cell_text(row, field)}"
      }
    }
  </DataTable>
}
