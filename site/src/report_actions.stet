// What an analyst can do with a contest.
import browser
import icons { Icon }
import router
import widgets/dialog
import ../../share/scoring
import ../../src/contests
import ../../src/reports { Report }
import ./report_sheet

pub view ReportActions(id: Text, report: Report) {
  <div class="row">
    <button
      class="ghost"
      on.click={Files.download(File([report_sheet.text([report])], "contest.csv"))}
    >
      <Icon name={icons.download}/>"Download CSV"
    </button>
    <a class="button ghost" href="/contests/{id}/copy">
      <Icon name={icons.copy_plus}/>"Start from a copy"
    </a>
    if report.may_manage and scoring.outcome(report.entries) is :open {
      <PauseButton
        is_paused={report.is_paused}
        on.change={await Server.contests.set_paused(id, value)}
      />
    }
    if report.may_manage and report.turns.is_empty() {
      <DeleteButton
        question="Delete “{report.search}”?"
        on.delete={
          await Server.contests.delete(id)
          router.replace("/contests")
        }
      />
    }
  </div>
}

// `on.change` is given whether to be paused.
pub view PauseButton(is_paused: Bool, on.change: Bool) {
  if is_paused {
    <button class="primary" on.click={await on.change(false)}>
      <Icon name={icons.play}/>"Resume"
    </button>
  } else {
    <button class="ghost" on.click={await on.change(true)}>
      <Icon name={icons.pause}/>"Pause"
    </button>
  }
}

pub view DeleteButton(question: Text, on.delete) {
  <button
    class="ghost"
    on.click={
      if await dialog.confirm(question, accept: "Delete it", is_destructive: true) {
        await on.delete()
      }
    }
  >
    <Icon name={icons.trash}/>"Delete"
  </button>
}
