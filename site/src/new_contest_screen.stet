// The form in which an analyst enters a search and its two rankings.
import drafts
import editing { Draft }
import icons { Icon }
import router
import widgets/dialog
import ../../share/lineup { BadRanking, Lineup }
import ../../share/ranking_reader { read_list }
import ../../share/ranking_writer { write_list }
import ../../share/scoring { list_size, Method }
import ../../src/contests { MethodName, Proposal, RankingText }
import ../../src/example
import ../../src/reports { Report }
import ./ladder { Ladder }
import ./layout { Field, Shell }
import ./wording { method_class, method_word }

view NewContestScreen() at "/contests/new" in Shell { <ContestForm copied={none}/> }

// Rankings can't be edited, so this is how to correct one, or to try another method on a search.
view CopyContestScreen(id: Text) at "/contests/{id}/copy" in Shell {
  live report = await Server.reports.get(id)

  <ContestForm copied={proposal_from(@report)}/>
}

fn proposal_from(report: Report) -> Proposal {
  Report { search, note, old_name, new_name, .. } = report
  (old_ads, new_ads) = (ranking_text(report, :old_method), ranking_text(report, :new_method))
  Proposal { search, note, old_name, new_name, old_ads, new_ads }
}

fn ranking_text(report: Report, method: Method) -> Text {
  write_list(scoring.in_ranked_order(report.entries, method).map(number => report.ads[number]))
}

// The two rankings as they've been typed so far. What's wrong is shown at each field, and again by
// the server if the form is sent.
type Checked = accepted(Lineup) | refused(BadRanking)

fn check(old_ads: Str, new_ads: Str) -> Checked {
  :accepted(lineup.read(old_ads, new_ads) catch problem { return :refused(problem) })
}

view ContestForm(copied: Proposal?) {
  var draft =
    Draft<Proposal>.blank().preset((edit new) => if copied is some(proposal) { new.set(proposal) })
  live checked = check(@draft.old_ads.text(), @draft.new_ads.text())
  live is_blank = @draft.search.text().is_blank()
    and @draft.note.text().is_blank()
    and @draft.old_name.text().is_blank()
    and @draft.new_name.text().is_blank()
    and @draft.old_ads.text().is_blank()
    and @draft.new_ads.text().is_blank()

  <title>"New contest"</title>
  <header>
    <hgroup>
      <h1>"New contest"</h1>
      <p>"Enter a sample search, and the top ten ads that each method returned for it."</p>
    </hgroup>
    if @is_blank {
      <button
        on.click={
          proposal = await Server.example.proposal()
          @draft.set(proposal)
        }
      >
        <Icon name={icons.sparkles}/>"Fill in an example"
      </button>
    }
  </header>
  <form
    edits={edit @draft}
    key={1}
    on.submit={
      id = await Server.contests.enter(form)
      form.reset()
      router.push("/contests/{id}")
    }
  >
    <div class="columns">
      <Field
        label="Sample search"
        value={edit @draft.search}
        placeholder="As a job seeker would type it"
        required
      />
      <div>
        <label>
          "Note for reviewers (optional)"
          <textarea
            value={edit @draft.note}
            rows="4"
            placeholder="What is this job seeker looking for?"
          ></textarea>
        </label>
      </div>
    </div>
    <p class="muted help">
      "Put one ad on each line, best first, as "
      <code>"Title | Employer | Location | Summary"</code>
      ", or paste rows from a spreadsheet. Only the title is needed, but give the same parts in both rankings. Lines with the same title, employer and location are the same ad. Reviewers see the whole line, so leave out anything that gives away its method."
    </p>
    <div class="columns">
      <RankingFields
        method={:old_method}
        name={edit @draft.old_name}
        text={edit @draft.old_ads}
        checked={@checked}
      />
      <RankingFields
        method={:new_method}
        name={edit @draft.new_name}
        text={edit @draft.new_ads}
        checked={@checked}
      />
    </div>
    if @checked is :accepted(typed) { <Preview typed={typed}/> }
    <drafts.Autosave name="new contest"/>
    <footer>
      <button
        type="button"
        class="ghost"
        on.click={
          if await dialog.confirm("Clear all that you've typed?", accept: "Clear it") {
            form.reset()
          }
        }
      >
        "Clear"
      </button>
      <button class="primary">"Start the contest"</button>
    </footer>
  </form>
}

view RankingFields(
  method: Method,
  edit name: Draft<MethodName>,
  edit text: Draft<RankingText>,
  checked: Checked,
) {
  word = method_word(method)

  <div class="card stack method-card {method_class(method)}">
    <Field
      label="{word} method's name (optional)"
      value={edit @name}
      placeholder="Only analysts see this"
    />
    <div>
      <label>
        "{word} method's top ten"
        <textarea
          value={edit @text}
          rows="10"
          spellcheck="false"
          placeholder="Title | Employer | Location | Summary"
          required
        ></textarea>
      </label>
    </div>
    (tone, progress) = progress_of(@text.text(), method, checked)
    <p class="status progress {tone}">{progress}</p>
  </div>
}

// Lets the analyst see that the right ads were matched, before the rankings are fixed.
view Preview(typed: Lineup) {
  entries = typed.placings.map(placing => placing.with_verdict(none))
  shared_count = 2 * list_size - entries.size
  to_judge = entries.count(entry => entry.needs_verdict())

  <div class="stack preview">
    <hgroup>
      <h2>"Check the match"</h2>
      <p>
        if to_judge == 0 {
          "The rankings are the same, so this will be a tie with nothing to judge."
        } else {
          "The rankings share {shared_count.with_noun("ad", "ads")}. Reviewers will be asked about {to_judge} at most. Rankings can't be edited once the contest starts."
        }
      </p>
    </hgroup>
    <Ladder ads={typed.ads} entries={entries}/>
  </div>
}

// A tone and a few words for how far along a typed ranking is.
fn progress_of(text: Str, method: Method, checked: Checked) -> (Literal, Text) {
  count = (read_list(text) catch problem { return ("danger", problem.message) }).size
  if count > list_size {
    return ("danger", "{count} ads, which is {count - list_size} too many")
  }

  // A ranking of ten ads can only be refused for how it compares with the other's ten.
  if count == list_size and checked is :refused(problem) and problem.method == method {
    return ("danger", problem.message)
  }

  (if count == list_size { "success" } else { "muted" }, "{count} of {list_size} ads")
}
