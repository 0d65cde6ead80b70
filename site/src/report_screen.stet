// One contest, as analysts see it. It follows the verdicts as they're saved.
import widgets/relative_time { RelativeTime }
import ../../src/reports { Report }
import ./ladder { Ladder }
import ./layout { Shell }
import ./narrowing { Narrowing }
import ./report_actions { ReportActions }
import ./standing { Standing }

view ReportScreen(id: Text) at "/contests/{id}" in Shell {
  live report = await Server.reports.get(id)

  task highlight_studies {
    if @report.study is not none { layout.list_under_studies(id) }
  }

  <title>{@report.search}</title>
  <header>
    <hgroup>
      <h1>"“{@report.search}”"</h1>
      <p>"Entered by {@report.author} " <RelativeTime at={@report.entered_at} is_past={true}/></p>
      if @report.study is some(study) {
        <p>"A search in the study " <a href="/studies/{study.id}">{study.name}</a></p>
      }
      if not @report.note.is_blank() { <p>"Note for reviewers: {@report.note}"</p> }
    </hgroup>
    <ReportActions id={id} report={@report}/>
  </header>
  <Standing report={@report}/>
  <section>
    <h2>"How each verdict narrows the range"</h2>
    <Narrowing report={@report}/>
  </section>
  <section>
    <hgroup>
      <h2>"The two rankings"</h2>
      <p>
        "A suitable ad earns ten points in first place, down to one in tenth. An ad in the same place in both can't affect the result, so nobody is asked about it."
      </p>
    </hgroup>
    <Ladder ads={@report.ads} entries={@report.entries} on_offer={@report.on_offer}/>
  </section>
}
