// What an analyst can do with a contest.
import browser
import icons { Icon }
import router
import widgets/dialog
import ../../share/scoring
import ../../src/contests
import ../../src/reports { Report }
import ./report_sheet

pub view ReportActions(id: Text, report: Report) {
  <div class="row">
    <button
      class="ghost"
      on.click={Files.download(File([report_sheet.text(report)], "contest.csv"))}
    >
      <Icon name={icons.download}/>"Download CSV"
    </button>
    <a class="button ghost" href="/contests/{id}/copy">
      <Icon name={icons.copy_plus}/>"Start from a copy"
    </a>
    if report.may_manage and scoring.outcome(report.entries) is :open {
      if report.is_paused {
        <button class="primary" on.click={await Server.contests.set_paused(id, false)}>
          <Icon name={icons.play}/>"Resume"
        </button>
      } else {
        <button class="ghost" on.click={await Server.contests.set_paused(id, true)}>
          <Icon name={icons.pause}/>"Pause"
        </button>
      }
    }
    if report.may_manage and report.turns.is_empty() {
      <DeleteButton id={id} search={report.search}/>
    }
  </div>
}

view DeleteButton(id: Text, search: Text) {
  <button
    class="ghost"
    on.click={
      if await dialog.confirm("Delete “{search}”?", accept: "Delete it", is_destructive: true) {
        await Server.contests.delete(id)
        router.replace("/contests")
      }
    }
  >
    <Icon name={icons.trash}/>"Delete"
  </button>
}
