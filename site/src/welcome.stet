// What a visitor sees: what the app is for, and the form to sign in.
import ../../share/scoring { Range }
import ./layout { app_name }
import ./range_bar { RangeBar }
import ./sign_in { SignInForm }

// A made-up contest's range after each verdict, for the picture.
const pictured = [
  Range { low: -24, high: 24 },
  Range { low: -15, high: 24 },
  Range { low: -7, high: 24 },
  Range { low: -7, high: 16 },
  Range { low: -1, high: 16 },
  Range { low: 4, high: 16 },
]

pub view Welcome() {
  <main class="welcome">
    <div class="stack">
      <h1>{app_name}</h1>
      <p class="muted">
        "Compare two rankings of job ads, and judge only the ads that could settle the contest."
      </p>
      <div aria-hidden="true">
        for i, range in pictured key i { <RangeBar range={range} within={pictured[0]}/> }
      </div>
    </div>
    <SignInForm/>
  </main>
}
