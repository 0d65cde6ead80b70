// One study, as analysts see it. It follows the verdicts as they're saved.
import browser
import icons { Icon }
import router
import extra/data_table
import widgets/relative_time { RelativeTime }
import ../../share/result_text { judged_words, settled_words }
import ../../share/scoring { Range }
import ../../src/reports
import ../../src/studies { Overview, SearchSummary, Summary }
import ./layout { Shell }
import ./report_actions { DeleteButton, PauseButton }
import ./report_sheet
import ./result_table { ResultTable, Row }
import ./standing { Scoreboard, Side }
import ./wording { outcome_words, progress_words }

view StudyScreen(id: Text) at "/studies/{id}" in Shell {
  live study = await Server.studies.get(id)
  live summary = @study.summary

  <title>{@summary.name}</title>
  <header>
    <hgroup>
      <h1>{@summary.name}</h1>
      <p>
        "A study of {@summary.search_count} searches, entered by {@summary.author} "
        <RelativeTime at={@summary.entered_at} is_past={true}/>
      </p>
    </hgroup>
    <StudyActions study={@study}/>
  </header>
  <Scoreboard
    old_side={Side { name: @summary.old_name, score: @study.old_score }}
    new_side={Side { name: @summary.new_name, score: @study.new_score }}
    range={@summary.range}
    first_range={@study.first_range}
    is_paused={@summary.is_paused}
    caption={caption(@summary)}
  />
  <section>
    <hgroup>
      <h2>"The searches"</h2>
      <p>
        "The study adds up their margins, and the best for the old method come first. A search waits while its widest unjudged gap is less than half the widest in the study."
      </p>
    </hgroup>
    <SearchTable rows={@study.searches.map(row_for)}/>
  </section>
}

fn caption(summary: Summary) -> Text {
  judged = judged_words(summary.judged_count, summary.ad_count)
  if summary.range.outcome() is :open { judged } else { "{judged} {settled_words}" }
}

view StudyActions(study: Overview) {
  Summary { id, name, range, is_paused, judged_count, .. } = study.summary

  <div class="row">
    <button
      class="ghost"
      on.click={
        all_reports = await Server.reports.of_study(id)
        Files.download(File([report_sheet.text(all_reports)], "study.csv"))
      }
    >
      <Icon name={icons.download}/>"Download CSV"
    </button>
    if study.may_manage and range.outcome() is :open {
      <PauseButton is_paused={is_paused} on.change={await Server.studies.set_paused(id, value)}/>
    }
    if study.may_manage and judged_count == 0 {
      <DeleteButton
        question="Delete “{name}” and all of its searches?"
        on.delete={
          await Server.studies.delete(id)
          router.replace("/studies")
        }
      />
    }
  </div>
}

view SearchTable(rows: List<Row>) {
  live columns = [
    result_table.name_column("Search"),
    result_table.result_column,
    result_table.range_column,
    result_table.judged_column,
    result_table.status_column,
  ]
  live table = data_table.table(rows, row => row.id, @columns)

  // Every bar is drawn to one scale.
  live widest = Range {
    low: rows.map(row => row.range.low).min() else 0,
    high: rows.map(row => row.range.high).max() else 0,
  }

  <ResultTable table={@table} label="Searches" section="contests" scale={@widest}/>
}

fn row_for(listed: SearchSummary) -> Row {
  SearchSummary { id, search, range, progress, judged_count, ad_count } = listed
  Row {
    id,
    name: search,
    result: outcome_words(range.outcome()),
    range,
    judged_count,
    ad_count,
    progress: progress_words(progress),
  }
}
