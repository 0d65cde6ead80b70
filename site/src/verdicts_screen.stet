// A reviewer's own verdicts.
import extra/data_table { DataTable }
import widgets/relative_time { RelativeTime }
import ../../src/judging
import ./layout { Shell }
import ./wording { VerdictBadge }

view VerdictsScreen() at "/verdicts" in Shell {
  live history = await Server.judging.history()
  live columns = [
    data_table.column("title", "Ad", cell_class: "wrap", also_shows: ["byline"]),
    data_table.column("search", "Search", cell_class: "wrap"),
    data_table.column("verdict", "Verdict", filter: true),
    data_table.column("saved_at", "Saved", searchable: false),
  ]
  live table = data_table.table(@history.latest, given => given.id, @columns)

  <title>"Your verdicts"</title>
  <header>
    <hgroup>
      <h1>"Your verdicts"</h1>
      <p>
        "You've judged {@history.total.with_noun("ad", "ads")}."
        if @history.total > @history.latest.size { " These are the latest {@history.latest.size}." }
      </p>
    </hgroup>
  </header>
  <DataTable
    table={@table}
    label="Your verdicts"
    empty="The verdicts that you save will be listed here."
  >
    view cell(given, field) {
      match field {
        "title" => <div class="two-lines"><b>{given.title}</b> <small>{given.byline}</small></div>
        "verdict" => <VerdictBadge verdict={given.verdict}/>
        "saved_at" => <RelativeTime at={given.saved_at} is_past={true}/>
        else => "{@table.cell_text(given, field)}"
      }
    }
  </DataTable>
}
