// The form in which an analyst enters a study from a CSV file.
import fields
import icons { Icon }
import router
import uploads
import extra/data_table
import ../../share/scoring { fewest_searches, most_searches }
import ../../share/study_file { Contents, max_bytes }
import ../../share/study_rows { Column, Problem }
import ../../src/studies { Names }
import ./layout { Field, Shell }

// A file that has been chosen and read. What's sent is the bytes that were checked, even if the
// file has been edited since.
type Checked =
  | accepted(bytes: List<u8>, search_count: Int, ad_count: Int, ignored_columns: List<Text>)
  | refused(List<Problem>)

view NewStudyScreen() at "/studies/new" in Shell {
  var file_name = ""
  var checked: Checked? = none

  action choose(file: File) {
    restart if running

    (@file_name, @checked) = (Files.name(file), none)

    // One byte more is enough to show that it's too large.
    bytes = await Files.read_bytes(Files.slice(file, 0, max_bytes + 1))
    @checked = check(bytes)
  }

  fn start(names: Names) {
    some(:accepted(bytes, _, _, _)) = @checked else return
    id = await Server.studies.enter(names, Files.from_bytes(@file_name, "text/csv", bytes))
    router.push("/studies/{id}")
  }

  <title>"New study"</title>
  <header>
    <hgroup>
      <h1>"New study"</h1>
      <p>
        "Compare two methods over {fewest_searches} to {most_searches} searches, with one result."
      </p>
    </hgroup>
  </header>

  // allow(unchecked-edit): the fields start blank, and this only adds a study
  <form
    on.submit={
      await start(form)
      form.reset()
    }
  >
    <Field label="Study's name" name="name" placeholder="Only analysts see this" required/>
    <div class="columns">
      <Field label="Old method's name (optional)" name="old_name"/>
      <Field label="New method's name (optional)" name="new_name"/>
    </div>
    <ColumnGuide/>
    <uploads.DropZone class="empty" on.files={if value.first() is some(file) { choose(file) }}>
      <uploads.FileButton
        accept=".csv,text/csv"
        multiple={false}
        on.files={if value.first() is some(file) { choose(file) }}
      >
        <Icon name={icons.file_up}/>"Choose a CSV file"
      </uploads.FileButton>
      <p>"Or drop it here. It can have up to {max_bytes.with_commas()} bytes."</p>
    </uploads.DropZone>
    if @checked is some(outcome) { <Findings file_name={@file_name} checked={outcome}/> }
    <footer>
      <button class="primary" disabled={@checked is not some(:accepted(_, _, _, _))}>
        "Start the study"
      </button>
    </footer>
  </form>
}

fn check(chosen: List<u8>?) -> Checked {
  bytes = chosen else return :refused([study_rows.about_file("It can't be read.")])
  Contents { searches, ignored_columns } = study_file.read(bytes) catch bad {
    return :refused(bad.problems)
  }

  :accepted(bytes, searches.size, searches.sum(it => it.lineup.ads.size), ignored_columns)
}

view ColumnGuide() {
  <div class="stack guide">
    <hgroup>
      <h2>"The file"</h2>
      <p>
        "Its first row names these columns, in any order, and other columns are ignored. Each other row is one ad, and the rows can come in any order."
      </p>
    </hgroup>
    <dl>
      for column in Column.all {
        <dt>
          {column.heading}
          if not column.is_required { <small class="muted">" (optional)"</small> }
        </dt>
        <dd>{meaning(column)}</dd>
      }
    </dl>
    <p class="muted">
      "Give the same parts in both rankings of a search. Reviewers see the search, its note and each ad as they're written, so leave out anything that gives away a method or a place, such as a number before a title."
    </p>
  </div>
}

table meaning(column: Column) -> Str {
  :search   => "What a job seeker typed. Capitals and spacing make no difference."
  :method   => "Which method returned the ad: old or new."
  :place    => "From 1 to 10. A search needs every place once for each method."
  :title    => "The ad's title."
  :employer => "Who the job is with."
  :location => "Where it is. Rows with the same title, employer and location are the same ad."
  :summary  => "More about the job. An ad that's in both rankings needs it only once."
  :note     => "A note for reviewers. A search takes its first that isn't blank."
}

view Findings(file_name: Str, checked: Checked) {
  match checked {
    :accepted(_, search_count, ad_count, ignored) => <div class="stack" role="status">
      <p class="alert success">
        "{file_name} has {search_count} searches and {ad_count.with_commas()} ads. They can't be changed once the study starts."
      </p>
      if not ignored.is_empty() {
        <p class="alert warning">"Ignored columns: {ignored.join(", ")}."</p>
      }
    </div>
    :refused(problems) => <div class="stack">
      <p class="alert danger" role="alert">
        "{file_name} has {problems.size.with_noun("problem", "problems")}. Correct the file, and choose it again."
      </p>
      <ProblemTable problems={problems}/>
    </div>
  }
}

data Row { id: Text, subject: Text, reason: Text }

Row is fields.Fields

view ProblemTable(problems: List<Problem>) {
  live rows = List.filled_by(problems.size, at => {
    Row { id: "{at}", subject: problems[at].subject, reason: problems[at].reason }
  })

  live columns = [
    data_table.column("subject", "Where", sortable: false, cell_class: "wrap"),
    data_table.column("reason", "Problem", sortable: false, cell_class: "wrap"),
  ]
  live table = data_table.table(@rows, row => row.id, @columns)

  <data_table.Table table={@table} label="Problems"/>
  if @table.page_count > 1 { <data_table.Footer table={@table}/> }
}
