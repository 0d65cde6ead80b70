// Scenes that are played twice, with a secret changed, to see that a reviewer can't tell which.
import server/scenarios { TestClient, anonymous }
import server/two_worlds
import ../share/sample_files { file_for, with_methods_swapped }
import ../share/sample_rankings { lettered, the_ten, two_swapped, with_baker_swapped }
import ../share/scoring { Verdict }
import ./account
import ./contests { Proposal }
import ./helpers/accounts { analyst, invited, joined }
import ./helpers/entering { enter_sample, sample, try_to_enter_study, upload }
import ./helpers/reviewing { judge_in, judge_next, queued }
import ./judging
import ./main { play }
import ./people
import ./roles { Role }
import ./studies { Names }

// Gets the refusals that two_worlds doesn't reach by itself.
fn make_refused_calls(reviewer: TestClient, id: Str) {
  ad_d = 3  // It's in the same place in both rankings.
  expect reviewer.send(Server.judging.judge(id, ad_d, :suitable)) fails _

  // With the right password, the reviewer would be signed out for all the calls that follow.
  change = Server.account.change_password("a-wrong-password", "another-password")
  expect anonymous().send(change) fails e and e.kind is :signed_out
  expect reviewer.send(change) fails _
  expect reviewer.send(Server.judging.history()) succeeds
  try_to_enter_study(reviewer)
}

// The scene is played twice, with the methods the other way round. Bo then makes every call,
// including any that's added later, and the test fails if a byte of any reply differs.
test "nothing that a reviewer is sent says which method returned an ad" with scenarios {
  set_time_limit(5m)
  verdicts = [Verdict.suitable, Verdict.unsuitable][..each(0, 1, 2)]
  two_worlds.run(play, worlds => {
    (ann, bo, usual) = (analyst("ann"), joined("bo"), sample())
    swapped = Proposal {
      search: usual.search,
      old_name: usual.new_name,
      new_name: usual.old_name,
      old_ads: usual.new_ads,
      new_ads: usual.old_ads,
    }

    _ = worlds.secretly_either(
      owner: ann,
      outsiders: [bo, anonymous()],
      () => ann.post_call(Server.contests.enter(usual)),
      () => ann.post_call(Server.contests.enter(swapped)),
    )

    id = bo.send(Server.judging.queue())[0].id
    for verdict in verdicts { _ = judge_next(bo, id, verdict) }
    make_refused_calls(bo, id)
  })
}

// Swapping the methods keeps every gap, and keeps a tie a tie. These rankings offer the sample's
// ads in the same order, but no gap is the same: K -8, A +6, I +5, C -4, H +3, J -2. And the
// verdicts that tie the sample give this contest a winner.
fn rival() -> Proposal {
  Proposal {
    search: sample().search,
    old_ads: lettered("CEKDJBAIFG"),
    new_ads: lettered("AEIDCBJHFG"),
  }
}

const tying_verdicts: List<Verdict> = [
  :suitable, :suitable, :unsuitable, :unsuitable, :suitable, :unsuitable,
]

test "the same questions and answers can end in a tie or in a win" with scenarios {
  play(() => {
    (ann, bo) = (analyst("ann"), joined("bo"))
    for proposal in [sample(), rival()] {
      id = ann.send(Server.contests.enter(proposal))
      expect tying_verdicts.map(verdict => judge_next(bo, id, verdict)).join("\n")
        == lettered("KAICHJ")
    }

    expect ann.send(Server.contests.list()).map(it => it.range.outcome()) == [:new_wins, :tie]
  })
}

test "nothing that a reviewer is sent gives away a gap, a score or the result" with scenarios {
  set_time_limit(5m)
  verdicts = tying_verdicts[..each(0, 5, 6)]
  two_worlds.run(play, worlds => {
    (ann, bo) = (analyst("ann"), joined("bo"))
    _ = worlds.secretly_either(
      owner: ann,
      outsiders: [bo, anonymous()],
      () => ann.post_call(Server.contests.enter(sample())),
      () => ann.post_call(Server.contests.enter(rival())),
    )

    id = bo.send(Server.judging.queue())[0].id
    for verdict in verdicts { _ = judge_next(bo, id, verdict) }
    make_refused_calls(bo, id)
  })
}

// The top of the range is New by 1 in one world and New by 2 in the other. Both offer Baker.
test "the changes that an analyst makes afterwards tell a reviewer nothing" with scenarios {
  set_time_limit(5m)
  role = each(Role.analyst, :admin)
  two_worlds.run(play, worlds => {
    ((ann, ann_id), bo) = (invited("ann", role), joined("bo"))
    usual = Proposal { search: "jobs", old_ads: the_ten, new_ads: two_swapped }
    chef_first = with_baker_swapped(3)
    _ = worlds.secretly_either(
      owner: ann,
      outsiders: [bo, anonymous()],
      () => ann.post_call(Server.contests.enter(usual)),
      () => ann.post_call(Server.contests.enter(Proposal { ..usual, new_ads: chef_first })),
    )

    id = bo.send(Server.judging.queue())[0].id
    ann.send(Server.contests.delete(enter_sample(ann)))
    for is_paused in [true, false] { ann.send(Server.contests.set_paused(id, is_paused)) }

    expect bo.send(Server.judging.question(id)).offer?.ad.title == "Baker"
    expect bo.send(Server.account.my_name()) == "bo"
    make_refused_calls(bo, id)
    for outsider in [bo, anonymous()] {
      expect outsider.send(Server.people.withdraw(ann_id)) fails _
    }
  })
}

// The second world has another name, the methods exchanged, and the searches in another order.
test "nothing that a reviewer is sent gives away a study, or which method is which" with scenarios {
  set_time_limit(5m)
  last_verdict = each(none, some(Verdict.suitable), some(Verdict.unsuitable))
  two_worlds.run(play, worlds => {
    (ann, bo) = (analyst("ann"), joined("bo"))
    (usual, swapped) =
      (file_for(["bakery", "market"]), with_methods_swapped(file_for(["market", "bakery"])))
    _ = worlds.secretly_either(
      owner: ann,
      outsiders: [bo, anonymous()],
      () => ann.post_call(Server.studies.enter(Names { name: "Spring" }, upload(usual))),
      () => ann.post_call(Server.studies.enter(Names { name: "Autumn" }, upload(swapped))),
    )

    market = queued(bo, "market")
    judge_in(bo, "bakery", "Baker", :suitable)
    judge_in(bo, "bakery", "Florist", :unsuitable)
    judge_in(bo, "market", "Baker", :unsuitable)
    if last_verdict is some(verdict) { judge_in(bo, "market", "Florist", verdict) }
    make_refused_calls(bo, market)
  })
}
