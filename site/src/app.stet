// The page. Each screen is a view with an address.
import calls { CallError }
import router
import site
import ../../src/account
import ./layout { Layout, Shell }
import ./account_screen
import ./contests_screen
import ./judge_screen
import ./new_contest_screen
import ./new_study_screen
import ./people_screen
import ./queue_screen
import ./report_screen
import ./reset_screens
import ./studies_screen
import ./study_screen
import ./verdicts_screen
import ./welcome { Welcome }

// Stet reads the page's settings from here. They're all at their defaults.
const config = site.Config {}

// Sends each person on to their own work.
view Home() at "/" in Shell {
  live is_analyst = await Server.account.is_analyst()

  task move_on {
    if @is_analyst { router.replace("/contests") } else { router.replace("/review") }
  }
}

// This takes a screen's place if there's no such address, or if a query that the screen awaits is
// refused.
view ErrorPage(error: CallError) at else in Layout {
  // If a session has just ended, the layout is already offering a sign-in.
  if error.kind is :signed_out and not Server.session_ended {
    <Welcome/>
  } else {
    <main class="flow narrow">
      <h1>{error.message}</h1>
      <a href="/">"Go to the start"</a>
    </main>
  }
}
