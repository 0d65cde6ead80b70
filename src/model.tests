// Runs drawn histories on the server and on a plain model. Each proof is about one call, so this is
// for mistakes that take several, such as a demotion, a delete and a new contest.
import server/scenarios { TestClient, kill, start, wait }
import ../share/scoring { Range, Verdict }
import ../share/searches { Search }
import ./account { signed_in }
import ./contests { Proposal, sample_from }
import ./judging
import ./main { play }
import ./people { invited }
import ./reports

// The sample's ads in the order that they're offered, each with its number and its points.
const offers: List<(Int, Int)> = [(10, 10), (0, -8), (8, 6), (2, -5), (7, -2), (9, -1)]

// Two jobs have just one ad in common if they have the same agency, and otherwise none.
table Job | search: Search | agency: Str {
  nurse   | "nurse"        | "Care Co"
  carer   | "carer"        | "Care Co"
  cook    | "cook"         | "Chefs Co"
}

fn Job.proposal(self) -> Proposal {
  own = sample_from(@search, @search)
  Proposal { ..own, new_ads: own.new_ads.replace("Ad K | {@search}", "Ad K | {@agency}") }
}

data ModelContest { id: Text, job: Job, is_paused: Bool = false, verdicts: List<Verdict> = [] }

// Every lead that the contest can still end with.
fn ModelContest.leads(self) -> List<Int> {
  var leads: List<Int> = [0]
  for turn, (_, points) in offers {
    if_suitable = leads.map(lead => lead + points)
    match @verdicts.get(turn) {
      some(:suitable) => leads = if_suitable
      some(:unsuitable) => continue
      none => leads += if_suitable
    }
  }

  leads
}

fn ModelContest.range(self) -> Range {
  leads = @leads().sorted()
  Range { low: leads[0], high: leads[leads.size - 1] }
}

fn ModelContest.on_offer(self) -> Int? {
  results = Set.of(@leads().map(lead => lead.clamp(-1, 1)))
  if @is_paused or results.size == 1 { none } else { offers[@verdicts.size].0 }
}

// It has no dates. `known_jobs` are the searches that were entered before Bo's last demotion.
type Model {
  contests: List<ModelContest> = [],
  entered_jobs: List<Job> = [],
  known_jobs: List<Job> = [],
  is_bo_an_analyst: Bool = false,
}

fn Model.may_bo_judge(self, contest: ModelContest) -> Bool {
  has_seen_an_ad = @known_jobs.any(job => job.agency == contest.job.agency)
  not @is_bo_an_analyst and not has_seen_an_ad and contest.on_offer() is not none
}

// A step that names a job is about that job's oldest contest, and is skipped if it has none.
type Step =
  | enter(Job)
  | delete(Job)
  | pause_or_resume(Job)
  | judge(Job, Verdict)
  | change_role
  | restart

type Steps = List<Step> where it.size <= 24

data People { admin: TestClient, bo: TestClient, bo_id: Text }

fn Model.take_step(edit self, step: Step, cast: People) {
  People { admin, bo, bo_id } = cast
  match step {
    :enter(job) => {
      @contests.push(ModelContest { id: admin.send(Server.contests.enter(job.proposal())), job })
      @entered_jobs.push(job)
    }
    :delete(job) => {
      at = @contests.find_where(it => it.job == job) else return
      status = admin.post_call(Server.contests.delete(@contests[at].id)).status()
      expect status < 500 and (status == 200) == @contests[at].verdicts.is_empty()
      if status == 200 { @contests.remove(at) }
    }
    :pause_or_resume(job) => {
      at = @contests.find_where(it => it.job == job) else return
      @contests[at].is_paused = not @contests[at].is_paused
      admin.send(Server.contests.set_paused(@contests[at].id, @contests[at].is_paused))
    }
    :judge(job, verdict) => {
      at = @contests.find_where(it => it.job == job) else return
      (number, _) = offers.get(@contests[at].verdicts.size) else return
      status = bo.post_call(Server.judging.judge(@contests[at].id, number, verdict)).status()
      expect status < 500 and (status == 200) == @may_bo_judge(@contests[at])
      if status == 200 { @contests[at].verdicts.push(verdict) }
    }
    :change_role => {
      admin.send(
        Server.people.set_role(bo_id, if @is_bo_an_analyst { :reviewer } else { :analyst })
      )
      if @is_bo_an_analyst { @known_jobs = @entered_jobs }
      @is_bo_an_analyst = not @is_bo_an_analyst
    }
    :restart => {
      kill()
      start([])
    }
  }
}

fn Model.compare(self, cast: People) {
  People { admin, bo, .. } = cast
  expect admin.send(Server.contests.list())
      .map(it => (it.id, it.range, it.is_paused, it.judged_count))
    == @contests.reversed().map(it => (it.id, it.range(), it.is_paused, Int(it.verdicts.size)))

  for contest in @contests {
    report = admin.send(Server.reports.get(contest.id))
    expect report.on_offer == contest.on_offer() and report.is_paused == contest.is_paused
    expect report.turns.map(turn => turn.verdict) == contest.verdicts
  }

  if @is_bo_an_analyst { return }
  expect bo.send(Server.judging.queue()).map(it => it.id)
    == @contests.filter(it => @may_bo_judge(it)).map(it => it.id)
  expect bo.send(Server.judging.history()).total == @contests.sum(it => it.verdicts.size)
}

fn check_history(steps: [Step]) {
  play(() => {
    (bo, bo_id) = invited("bo")
    cast = People { admin: signed_in("admin"), bo, bo_id }
    var model = Model {}
    for step in steps {
      wait(1s)
      model.take_step(step, cast)
      model.compare(cast)
    }
  })
}

test "the server agrees with a plain model" (steps: Steps) with scenarios {
  set_time_limit(5m)
  check_history([Step.enter(:nurse)] + steps)
}

test "the server agrees with the model through every kind of step" with scenarios {
  check_history([
    :enter(:nurse), :change_role, :judge(:nurse, :suitable), :change_role, :enter(:nurse),
    :delete(:nurse), :delete(:nurse), :restart, :enter(:nurse), :judge(:nurse, :suitable),
    :enter(:cook), :judge(:cook, :suitable), :delete(:cook), :pause_or_resume(:cook), :restart,
    :judge(:cook, :unsuitable), :pause_or_resume(:cook), :judge(:cook, :unsuitable),
    :judge(:cook, :suitable), :delete(:nurse), :enter(:carer), :judge(:carer, :suitable),
  ])
}
