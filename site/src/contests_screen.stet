// The analysts' list of every contest.
import extra/data_table { DataTable }
import ../../src/contests
import ./layout { Shell }

view ContestsScreen() at "/contests" in Shell {
  live summaries = await Server.contests.list()
  live columns = [data_table.column("search", "Search"), data_table.column("author", "Analyst")]
  live table = data_table.table(@summaries, summary => summary.id, @columns)

  <title>"Contests"</title>
  <h1>"Contests"</h1>
  <DataTable table={@table} label="Contests" empty="No contests yet"/>
}
