// Runs drawn histories on the server and on a plain model. Each proof is about one call, so this is
// for mistakes that take several, such as a demotion, a delete and a new contest.
import server/scenarios { TestClient, checkpoint, kill, start, wait }
import ../share/sample_files { heading, rows_of }
import ../share/scoring { Range, Verdict }
import ../share/searches { Search }
import ./contests { Proposal }
import ./helpers/accounts { invited, signed_in }
import ./helpers/entering { enter_study, sample_from, search_id }
import ./judging
import ./main { play }
import ./people
import ./reports
import ./studies

// The sample's ads in the order that they're offered, each with its number and its points.
const offers: List<(Int, Int)> = [(10, 10), (0, -8), (8, 6), (2, -5), (7, -2), (9, -1)]

// Two jobs have just one ad in common if they have the same agency, and otherwise none.
table Job | search: Search | agency: Str {
  nurse   | "nurse"        | "Care Co"
  carer   | "carer"        | "Care Co"
  cook    | "cook"         | "Chefs Co"
}

fn Job.proposal(self) -> Proposal {
  own = sample_from(@search, @search)
  Proposal { ..own, new_ads: own.new_ads.replace("Ad K | {@search}", "Ad K | {@agency}") }
}

// A study's file, with a search for each of these jobs.
fn study_file_for(jobs: [Job]) -> Text {
  rows = jobs.flat_map(job => rows_of(job.search, job.proposal().old_ads, job.proposal().new_ads))
  "{heading},Employer\n{rows.join("\n")}\n"
}

data ModelContest {
  id: Text,
  job: Job,
  study_id: Text? = none,
  is_paused: Bool = false,
  verdicts: List<Verdict> = [],
}

// Every lead that these contests can still end with between them, lowest first.
fn leads_of(contests: [ModelContest]) -> List<Int> {
  var leads: List<Int> = [0]
  for contest in contests {
    for turn, (_, points) in offers {
      if_suitable = leads.map(lead => lead + points)
      match contest.verdicts.get(turn) {
        some(:suitable) => leads = if_suitable
        some(:unsuitable) => continue
        none => leads += if_suitable.filter(lead => not leads.has(lead))
      }
    }
  }

  leads.sorted()
}

fn range_of(contests: [ModelContest]) -> Range {
  leads = leads_of(contests)
  Range { low: leads[0], high: leads[leads.size - 1] }
}

fn ModelContest.widest_gap(self) -> Int { (offers.get(@verdicts.size)?.1 else 0).abs() }

// Whether two contests share a result, and are paused and deleted together.
fn ModelContest.goes_with(self, other: ModelContest) -> Bool {
  @id == other.id or (@study_id is not none and @study_id == other.study_id)
}

// It has no dates. `known_jobs` are the searches that were entered before Bo's last demotion.
// `mails` has the subject and the first line of each that should have been sent.
type Model {
  contests: List<ModelContest> = [],
  entered_jobs: List<Job> = [],
  known_jobs: List<Job> = [],
  is_bo_an_analyst: Bool = false,
  mails: List<(Text, Text)> = [],
}

fn Model.group_of(self, contest: ModelContest) -> List<ModelContest> {
  @contests.filter(other => other.goes_with(contest))
}

fn Model.on_offer(self, contest: ModelContest) -> Int? {
  group = @group_of(contest)
  results = Set.of(leads_of(group).map(lead => lead.clamp(-1, 1)))
  waits = group.any(other => other.widest_gap() > 2 * contest.widest_gap())
  if contest.is_paused or results.size == 1 or waits { return none }
  offers[contest.verdicts.size].0
}

// The mail that's due after a verdict in this contest, if just one result is left.
fn Model.mail_for(self, contest: ModelContest) -> (Text, Text)? {
  leads = leads_of(@group_of(contest))
  name = if contest.study_id is none { contest.job.search } else { "Spring" }
  if leads.all(lead => lead > 0) { return ("Settled: {name}", "The new method wins") }
  if leads.all(lead => lead < 0) { return ("Settled: {name}", "The old method wins") }
  if leads.all(lead => lead == 0) { ("Settled: {name}", "It's a tie") } else { none }
}

fn Model.may_bo_judge(self, contest: ModelContest) -> Bool {
  has_seen_an_ad = @known_jobs.any(job => job.agency == contest.job.agency)
  not @is_bo_an_analyst and not has_seen_an_ad and @on_offer(contest) is not none
}

// A step that names a job is about that job's oldest contest, and is skipped if it has none. If
// that's a study's search, it's the study that's paused or deleted.
type Step =
  | enter(Job)
  | enter_study
  | delete(Job)
  | pause_or_resume(Job)
  | judge(Job, Verdict)
  | change_role
  | restart

type Steps = List<Step> where it.size <= 24

data People { admin: TestClient, bo: TestClient, bo_id: Text }

fn Model.take_step(edit self, step: Step, cast: People) {
  People { admin, bo, bo_id } = cast
  match step {
    :enter(job) => {
      @contests.push(ModelContest { id: admin.send(Server.contests.enter(job.proposal())), job })
      @entered_jobs.push(job)
    }
    :enter_study => {
      jobs = [Job.cook, :nurse]
      study_id = enter_study(admin, study_file_for(jobs))
      for job in jobs {
        @contests.push(ModelContest { id: search_id(admin, study_id, job.search), job, study_id })
        @entered_jobs.push(job)
      }
    }
    :delete(job) => {
      contest = copy (@contests.first_where(it => it.job == job) else return)
      var status = admin.post_call(Server.contests.delete(contest.id)).status()
      if contest.study_id is some(study_id) {
        expect status == 403
        status = admin.post_call(Server.studies.delete(study_id)).status()
      }

      expect status < 500
        and (status == 200) == @group_of(contest).all(it => it.verdicts.is_empty())
      if status == 200 { @contests.retain(it => not it.goes_with(contest)) }
    }
    :pause_or_resume(job) => {
      contest = copy (@contests.first_where(it => it.job == job) else return)
      is_paused = not contest.is_paused
      for edit other in @contests {
        if other.goes_with(contest) { other.is_paused = is_paused }
      }

      match contest.study_id {
        some(study_id) => admin.send(Server.studies.set_paused(study_id, is_paused))
        none => admin.send(Server.contests.set_paused(contest.id, is_paused))
      }
    }
    :judge(job, verdict) => {
      at = @contests.find_where(it => it.job == job) else return
      (number, _) = offers.get(@contests[at].verdicts.size) else return
      status = bo.post_call(Server.judging.judge(@contests[at].id, number, verdict)).status()
      expect status < 500 and (status == 200) == @may_bo_judge(@contests[at])
      if status != 200 { return }
      @contests[at].verdicts.push(verdict)
      if @mail_for(@contests[at]) is some(due) { @mails.push(due) }
    }
    :change_role => {
      admin.send(
        Server.people.set_role(bo_id, if @is_bo_an_analyst { :reviewer } else { :analyst })
      )
      if @is_bo_an_analyst { @known_jobs = @entered_jobs }
      @is_bo_an_analyst = not @is_bo_an_analyst
    }
    :restart => {
      kill()
      start([])
    }
  }
}

fn Model.compare(self, cast: People) {
  People { admin, bo, .. } = cast
  expect admin.send(Server.contests.list())
      .map(it => (it.id, it.range, it.is_paused, it.judged_count))
    == @contests.reversed()
      .filter(it => it.study_id is none)
      .map(it => (it.id, range_of([it]), it.is_paused, Int(it.verdicts.size)))

  // Each study has one search for a cook.
  cooks = @contests.reversed().filter(it => it.study_id is not none and it.job is :cook)
  expect admin.send(Server.studies.list()).map(it => (some(it.id), it.range, it.is_paused))
    == cooks.map(it => (it.study_id, range_of(@group_of(it)), it.is_paused))

  for contest in @contests {
    report = admin.send(Server.reports.get(contest.id))
    expect report.on_offer == @on_offer(contest) and report.is_paused == contest.is_paused
    expect report.turns.map(turn => turn.verdict) == contest.verdicts
  }

  if @is_bo_an_analyst { return }
  expect bo.send(Server.judging.queue()).map(it => it.id)
    == @contests.filter(it => @may_bo_judge(it)).map(it => it.id)
  expect bo.send(Server.judging.history()).total == @contests.sum(it => it.verdicts.size)
}

fn check_history(steps: [Step]) {
  play(() => {
    (bo, bo_id) = invited("bo")
    cast = People { admin: signed_in("admin"), bo, bo_id }
    var model = Model {}
    since = checkpoint()
    for step in steps {
      wait(1s)
      model.take_step(step, cast)
      model.compare(cast)
    }

    wait(1s)
    expect since.outgoing_calls("MAIL").map(it => (it.header("subject"), Text(it.body.lines()[0])))
      == model.mails
  })
}

test "the server agrees with a plain model" (steps: Steps) with scenarios {
  set_time_limit(5m)
  check_history([Step.enter(:nurse)] + steps)
}

test "the server agrees with the model, beginning with a study" (steps: Steps) with scenarios {
  set_time_limit(5m)
  check_history([Step.enter_study] + steps)
}

test "the server agrees with the model through every kind of step" with scenarios {
  check_history([
    :enter(:nurse), :change_role, :judge(:nurse, :suitable), :change_role, :enter(:nurse),
    :delete(:nurse), :delete(:nurse), :restart, :enter(:nurse), :judge(:nurse, :suitable),
    :enter(:cook), :judge(:cook, :suitable), :delete(:cook), :pause_or_resume(:cook), :restart,
    :judge(:cook, :unsuitable), :pause_or_resume(:cook), :judge(:cook, :unsuitable),
    :judge(:cook, :suitable), :delete(:nurse), :enter(:carer), :judge(:carer, :suitable),
  ])
}

test "the server agrees with the model while a study's search waits, and after it's deleted"
    with scenarios {
  check_history([
    :enter_study, :pause_or_resume(:cook), :delete(:nurse), :enter_study, :enter(:carer),
    :judge(:cook, :suitable), :judge(:cook, :suitable), :judge(:cook, :unsuitable),
    :judge(:cook, :suitable), :judge(:cook, :suitable), :delete(:nurse), :restart,
    :pause_or_resume(:nurse), :judge(:nurse, :unsuitable), :pause_or_resume(:cook),
    :judge(:nurse, :unsuitable), :judge(:nurse, :suitable), :judge(:nurse, :unsuitable),
    :judge(:cook, :suitable), :change_role, :change_role, :enter_study,
  ])
}
